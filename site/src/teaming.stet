// Saying yes to a partner, and the team that comes of it.
import avatar { Avatar }
import calls
import icons { Icon }
import locale
import router
import widgets/dialog
import ../../share/typed { in_sentence }
import ../../src/partners { Partnership }
import ../../src/teams { OwnTeam }
import ./address { Address }

pub view YesCard(round_id: Str, other_id: Str, both: Partnership) {
  live decision = calls.deciding_on(both.terms)

  action say_yes() {
    skip if running

    if await Server.teams.say_yes(round_id, other_id, @decision.seen) { router.replace("/") }
  }

  <aside class="card stack yes">
    <div class="row">
      <h2>"Stay together?"</h2><span class="badge end"><Icon name={icons.lock}/>"Sealed"</span>
    </div>
    <p class="muted">
      "Nobody is told of your yes unless {in_sentence(both.partner.name)} says it too. Then you're a team at once: "
      "this trial ends, your rankings are hidden again, and neither of you is suggested to anyone, "
      "in any round. Either of you can part later."
    </p>
    <div class="row">
      if both.yes_refusal is some(reason) {
        <p>{reason}</p>
      } else if both.has_said_yes {
        <span class="badge success" role="status">"You've said yes"</span>
        <button on.click={await Server.teams.take_back_yes(round_id, other_id, @decision.seen)}>
          "Take it back"
        </button>
      } else {
        <button class="primary" on.click={say_yes()}>"I'd like to team up"</button>
      }
    </div>
  </aside>
}

pub view TeamCard(team: OwnTeam) {
  live decision = calls.deciding_on(team.membership)

  action confirm_parting() {
    skip if running

    detail =
      "They'll be told, and you'll both be suggested again. Teaming up again takes a new trial."
    if await dialog.confirm(
      "Part from {in_sentence(team.name)}?",
      detail: detail,
      accept: "Part",
      is_destructive: true,
    ) {
      await Server.teams.part(@decision.seen)
    }
  }

  <aside class="card stack own-team" aria-label="Your team">
    <div class="who">
      <Avatar name={team.name}/>
      <h2>"You're in a team with {in_sentence(team.name)}"</h2>
      <Address email={team.email}/>
    </div>
    <div class="row">
      <dl class="facts">
        <div>
          <dt>"From"</dt>
          <dd><a href="/rounds/{team.membership.round_id}">{team.round_title}</a></dd>
        </div>
        <div><dt>"Since"</dt><dd>{locale.moment_date(team.membership.since)}</dd></div>
      </dl>
      <button class="end" on.click={confirm_parting()}>"Part ways"</button>
    </div>
  </aside>
}
