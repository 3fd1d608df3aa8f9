// The first screen, which has the user's team and lists the rounds.
import widgets/relative_time { RelativeTime }
import ../../share/typed { in_sentence }
import ../../src/account
import ../../src/rounds { PostedRound, Progress }
import ../../src/teams
import ./ideas { Letter }
import ./layout { Shell }
import ./teaming { TeamCard }

view Home() at "/" in Shell {
  live posted = await Server.rounds.list()
  live is_director = await Server.account.is_director()
  live team = await Server.teams.mine()

  if @team is some(team) { <TeamCard team={team}/> }
  <header>
    <hgroup>
      <h1>"Rounds"</h1>
      <p>"Rank a handful of ideas, and meet someone who's wrong about just enough of them."</p>
    </hgroup>
    if @is_director {
      <a class="button primary" href="/new-round">"Post a round"</a>
    }
  </header>
  if @posted.is_empty() {
    <div class="empty">
      <h2>"Nothing to argue about yet"</h2>
      <p>"When a creative director posts some ideas, they'll be here."</p>
    </div>
  }
  <ul class="cards">
    for listed in @posted key listed.round.id {
      <RoundCard round={listed.round} progress={listed.progress}/>
    }
  </ul>
  <HowItWorks/>
}

view RoundCard(round: PostedRound, progress: Progress) {
  (words, tone) = badge(progress)

  <li class="card stack round-card">
    <hgroup>
      <h2><a href="/rounds/{round.id}">{round.brief.title}</a></h2>
      <p>"{in_sentence(round.author)}, " <RelativeTime at={round.posted_at} is_past={true}/></p>
    </hgroup>
    <ul class="headlines">
      for position, idea in round.brief.ideas key idea.id {
        <li><Letter position={position}/>{idea.headline}</li>
      }
    </ul>
    <div class="row">
      <span class="badge {tone}">{words}</span>
      <small class="muted end">
        "{round.turnout.total} ranked" if not round.is_open { ", closed" }
      </small>
    </div>
  </li>
}

fn badge(progress: Progress) -> (Text, Literal) {
  match progress {
    :to_rank => ("Waiting for your ranking", "warning")
    :missed => ("You didn't rank this one", "")
    :observing => ("Ranked, not looking", "")
    :suggested(0) => ("No suggestions yet", "")
    :suggested(count) => (count.with_noun("suggestion", "suggestions"), "hue-1")
    :offered(count) => ("{count.with_noun("offer", "offers")} to answer", "warning")
    :partnered(name) => ("In a trial with {in_sentence(name)}", "success")
    :teamed(name) => ("In a team with {in_sentence(name)}", "success")
  }
}

view HowItWorks() {
  <section class="how">
    <div>
      <h3>"1. Rank"</h3>
      <p>"Put the ideas in order, say how much disagreement you enjoy, and lock it in."</p>
    </div>
    <div>
      <h3>"2. Meet"</h3>
      <p>
        "We count the pairs you'd each put the other way round, and suggest whoever suits you both."
      </p>
    </div>
    <div>
      <h3>"3. Argue"</h3>
      <p>"Agree to a trial project. Only then do the two of you see each other's rankings."</p>
    </div>
  </section>
}
