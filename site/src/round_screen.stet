// One round, as the person who has opened it stands in it.
import calls
import router
import widgets/dialog
import widgets/relative_time { RelativeTime }
import ../../share/typed { in_sentence }
import ../../src/account
import ../../src/entries
import ../../src/rounds { PostedRound }
import ../../src/suggestions
import ../../src/teams
import ./ideas { IdeaList }
import ./layout { Shell }
import ./own_entry { OwnEntry }
import ./ranking_form { RankingForm }
import ./suggestion_list { SuggestionList }

view RoundScreen(id: Text) at "/rounds/{id}" in Shell {
  live round = await Server.rounds.one(id)
  live mine = await Server.entries.mine(id)
  live suggested = await Server.suggestions.list(id)
  live candidates = await Server.suggestions.candidate_count(id)
  live team = await Server.teams.mine()
  live usual_craft = await Server.entries.usual_craft()
  live is_director = await Server.account.is_director()

  <title>{@round.brief.title}</title>
  <header>
    <hgroup>
      <h1>{@round.brief.title}</h1>
      <p>
        "Posted by {in_sentence(@round.author)}, "
        <RelativeTime at={@round.posted_at} is_past={true}/>
      </p>
    </hgroup>
    if @is_director { <DirectorButtons round={@round}/> }
  </header>
  if not @round.brief.background.is_blank() { <p class="lede">{@round.brief.background}</p> }
  if @mine is some(mine) {
    <div class="two-columns">
      <SuggestionList
        round={@round}
        mine={mine}
        suggested={@suggested}
        candidates={@candidates}
        teammate={@team?.name}
      />
      <OwnEntry round_id={id} brief={@round.brief} mine={mine}/>
    </div>
  } else if @round.is_open {
    <RankingForm round={@round} usual_craft={@usual_craft}/>
  } else {
    <p class="alert">"This round closed before you ranked it, so it has no matches for you."</p>
    <IdeaList ideas={@round.brief.ideas}/>
  }
}

view DirectorButtons(round: PostedRound) {
  live decision = calls.deciding_on(round.brief)

  <div class="row">
    <a class="button" href="/rounds/{round.id}/desk">"Director's desk"</a>
    <button on.click={await Server.rounds.set_open(round.id, not round.is_open)}>
      if round.is_open { "Close the round" } else { "Reopen the round" }
    </button>
    if round.turnout.total == 0 {
      <a class="button" href="/rounds/{round.id}/edit">"Edit"</a>
      <button
        on.click={
          if await dialog.confirm("Delete this round?", accept: "Delete it", is_destructive: true) {
            await Server.rounds.delete(round.id, @decision.seen)
            router.replace("/")
          }
        }
      >
        "Delete"
      </button>
    }
  </div>
}
