// Where a creative director follows a round: who has ranked it, and who has paired up.
import fields
import icons { Icon }
import locale
import extra/data_table
import ../../share/typed { in_sentence }
import ../../src/desk { Attendee, RunningTrial, StandingTeam }
import ./layout { Shell }
import ./offers { ProjectSummary }

view DeskScreen(id: Text) at "/rounds/{id}/desk" in Shell {
  live overview = await Server.desk.overview(id)
  live people = @overview.people

  <title>"Director's desk"</title>
  <a class="back" href="/rounds/{id}"><Icon name={icons.arrow_left}/>{@overview.title}</a>
  <hgroup>
    <h1>"Director's desk"</h1>
    <p>"You see who has ranked and who has paired up. Rankings, ranges and offers stay private."</p>
  </hgroup>
  <dl class="stats">
    <div><dt>"Writers"</dt><dd>"{@people.count(it => it.craft == :writer)}"</dd></div>
    <div><dt>"Art directors"</dt><dd>"{@people.count(it => it.craft == :art_director)}"</dd></div>
    <div><dt>"Not looking"</dt><dd>"{@people.count(it => it.craft == :observer)}"</dd></div>
    <div><dt>"Yet to rank"</dt><dd>"{@people.count(it => it.craft is none)}"</dd></div>
  </dl>
  <div class="two-columns">
    <div class="stack">
      <h2>"Trials under way"</h2>
      if @overview.trials is some(trials) {
        <Trials trials={trials}/>
      } else {
        <div class="empty">
          <h3>"Rank the ideas first"</h3>
          <p>"Nobody sees a match before submitting a ranking, and that goes for you too."</p>
          <a class="button" href="/rounds/{id}">"Go to the ideas"</a>
        </div>
      }
      if @overview.teams is some(teams) { <h2>"Teams"</h2><Teams teams={teams}/> }
    </div>
    <div class="stack">
      <h2>"Who has ranked"</h2><RollCall people={@people.sorted_by(it => it.name)}/>
    </div>
  </div>
}

view Trials(trials: List<RunningTrial>) {
  if trials.is_empty() { <p class="empty">"No trial is under way."</p> }
  <ul class="suggestions">
    for i, trial in trials.sorted_by(it => it.project.due(it.since)) key i {
      <li class="card stack trial">
        <hgroup>
          <h3>"{in_sentence(trial.writer)} & {in_sentence(trial.art_director)}"</h3>
          <p>"Due {locale.moment_date(trial.project.due(trial.since))}"</p>
        </hgroup>
        <ProjectSummary project={trial.project}/>
      </li>
    }
  </ul>
}

view Teams(teams: List<StandingTeam>) {
  if teams.is_empty() {
    <p class="empty">"No standing team came from this round."</p>
  }
  <ul class="suggestions">
    for i, team in teams.sorted_by(it => it.since) key i {
      <li class="card standing-team">
        <hgroup>
          <h3>"{in_sentence(team.writer)} & {in_sentence(team.art_director)}"</h3>
          <p>"Since {locale.moment_date(team.since)}"</p>
        </hgroup>
      </li>
    }
  </ul>
}

data Line { number: Int, name: Text, status: Text }

Line is fields.Fields

view RollCall(people: List<Attendee>) {
  live lines = List.filled_by(people.size, number => Line {
    number,
    name: people[number].name,
    status: people[number].craft?.title() else "Yet to rank",
  })

  live columns = [
    data_table.column("name", "Name", cell_class: "wrap"),
    data_table.column("status", "Ranked as"),
  ]
  live table = data_table.table(@lines, line => "{line.number}", @columns, default_sort: "status")

  <data_table.Table table={@table} label="Who has ranked"/>
  if @table.page_count > 1 { <data_table.Footer table={@table}/> }
}
