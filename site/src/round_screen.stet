// One round, as the person who has opened it stands in it.
import calls
import router
import widgets/dialog
import widgets/relative_time { RelativeTime }
import ../../src/account
import ../../src/rounds { PostedRound }
import ./ideas { IdeaList }
import ./layout { Shell }

view RoundScreen(id: Text) at "/rounds/{id}" in Shell {
  live round = await Server.rounds.one(id)
  live is_director = await Server.account.is_director()

  <title>{@round.brief.title}</title>
  <header>
    <hgroup>
      <h1>{@round.brief.title}</h1>
      <p>"Posted by {@round.author}, " <RelativeTime at={@round.posted_at} is_past={true}/></p>
    </hgroup>
    if @is_director { <DirectorButtons round={@round}/> }
  </header>
  if not @round.brief.background.is_blank() { <p class="lede">{@round.brief.background}</p> }
  <IdeaList ideas={@round.brief.ideas}/>
}

view DirectorButtons(round: PostedRound) {
  live decision = calls.deciding_on(round.brief)

  <div class="row">
    <a class="button" href="/rounds/{round.id}/edit">"Edit"</a>
    <button
      on.click={
        if await dialog.confirm("Delete this round?", accept: "Delete it", is_destructive: true) {
          await Server.rounds.delete(round.id, @decision.seen)
          router.replace("/")
        }
      }
    >
      "Delete"
    </button>
  </div>
}
