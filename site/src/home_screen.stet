// The first screen, which lists the rounds.
import widgets/relative_time { RelativeTime }
import ../../src/account
import ../../src/rounds { PostedRound }
import ./layout { Shell }

view Home() at "/" in Shell {
  live posted = await Server.rounds.list()
  live is_director = await Server.account.is_director()

  <header>
    <hgroup>
      <h1>"Rounds"</h1>
      <p>"Rank a handful of ideas, and meet someone who's wrong about just enough of them."</p>
    </hgroup>
    if @is_director {
      <a class="button primary" href="/new-round">"Post a round"</a>
    }
  </header>
  if @posted.is_empty() {
    <div class="empty">
      <h2>"Nothing to argue about yet"</h2>
      <p>"When a creative director posts some ideas, they'll be here."</p>
    </div>
  }
  <ul class="cards">
    for round in @posted { <RoundCard round={round}/> }
  </ul>
}

view RoundCard(round: PostedRound) {
  <li class="card stack round-card">
    <h2><a href="/rounds/{round.id}">{round.brief.title}</a></h2>
    <small class="muted">
      "{round.brief.ideas.size} ideas from {round.author}, "
      <RelativeTime at={round.posted_at} is_past={true}/>
    </small>
  </li>
}
