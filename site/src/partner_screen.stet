// Two partners' rankings side by side, and what they have to argue about.
import avatar { Avatar }
import calls
import icons { Icon }
import locale
import router
import widgets/dialog
import ../../share/brief { Idea }
import ../../share/disagreement { Pair }
import ../../share/typed { in_sentence }
import ../../src/partners { Partnership, Side }
import ../../src/rounds
import ./address { Address }
import ./arguments { Arguments, Score }
import ./braid { Strands }
import ./ideas { IdeaText }
import ./layout { Shell }
import ./offers { ProjectSummary }
import ./teaming { YesCard }
import ../../src/trials

view PartnerScreen(id: Text, other_id: Text) at "/rounds/{id}/with/{other_id}" in Shell {
  live round = await Server.rounds.one(id)
  live both = await Server.partners.compare(id, other_id)
  live count = @both.arguments.size
  var marked: Pair? = none

  <title>"You and {in_sentence(@both.partner.name)}"</title>
  <a class="back" href="/rounds/{id}"><Icon name={icons.arrow_left}/>{@round.brief.title}</a>
  <hgroup>
    <h1>"You and {in_sentence(@both.partner.name)}"</h1>
    <p>
      "You differ on {@count} of {@round.brief.pair_count()} pairs. Only the two of you can see this."
    </p>
  </hgroup>
  <Comparison ideas={@round.brief.ideas} both={@both} marked={@marked}/>
  <div class="two-columns">
    <Arguments
      round_id={id}
      other_id={other_id}
      ideas={@round.brief.ideas}
      both={@both}
      on.mark={@marked = value}
    />
    <div class="stack">
      <TrialCard round_id={id} other_id={other_id} both={@both}/>
      <YesCard round_id={id} other_id={other_id} both={@both}/>
    </div>
  </div>
}

view Comparison(ideas: List<Idea>, both: Partnership, marked: Pair?) {
  <div class="card stack comparison">
    <div class="sides">
      <Statement side={both.me} label="You"/>
      <Statement side={both.partner} label={both.partner.name} email={both.partner_email}/>
    </div>
    <div class="braid">
      <ol class="ends mine" aria-label="Your ranking">
        for position in both.me.order { <li><IdeaText ideas={ideas} position={position}/></li> }
      </ol>
      <div><Strands left={both.me.order} right={both.partner.order} marked={marked}/></div>
      <ol class="ends theirs" aria-label="{in_sentence(both.partner.name)}'s ranking">
        for position in both.partner.order {
          <li><IdeaText ideas={ideas} position={position}/></li>
        }
      </ol>
    </div>
  </div>
}

view Statement(side: Side, label: Str, email: Str? = none) {
  <div class="statement">
    <div class="row"><Avatar name={side.name}/><h3>{label}</h3></div>
    if email is some(theirs) { <Address email={theirs}/> }
    if not side.defense.is_blank() { <p>"“{in_sentence(side.defense)}”"</p> }
  </div>
}

view TrialCard(round_id: Str, other_id: Str, both: Partnership) {
  live terms = both.terms
  live due = @terms.project.due(@terms.since)
  live decision = calls.deciding_on(@terms)

  action end_trial() {
    skip if running

    are_free = both.yes_refusal is none
    detail = "You'll stop seeing each other's rankings"
      + if are_free { ", and both be free to pair up again." } else { "." }
    if await dialog.confirm(
      "End this trial?",
      detail: detail,
      accept: "End it",
      is_destructive: true,
    ) {
      await Server.trials.end(round_id, other_id, @decision.seen)
      router.replace("/rounds/{round_id}")
    }
  }

  <aside class="card stack">
    <div class="row">
      <h2>"Your trial"</h2>
      if both.is_overdue { <span class="badge warning end">"Time's up"</span> }
    </div>
    <ProjectSummary project={@terms.project}/>
    <dl class="facts dates">
      <div><dt>"Agreed"</dt><dd>{locale.moment_date(@terms.since)}</dd></div>
      <div><dt>"Due"</dt><dd>{locale.moment_date(@due)}</dd></div>
    </dl>
    <Score arguments={both.arguments}/>
    <div class="row"><button on.click={end_trial()}>"End the trial"</button></div>
  </aside>
}
