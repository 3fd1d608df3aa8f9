// The people and the round that most scenes start from.
import calls { Edit, ExportCall, Seen }
import server/scenarios { Checkpoint, TestClient, wait }
import ../share/brief { Brief, Idea }
import ../share/crafts { Craft }
import ../share/projects { Project }
import ../share/ranges { Range }
import ./account { Profile, signed_in }
import ./entries { Submission }
import ./people { invited }
import ./roles { Role }
import ./rounds
import ./suggestions { Suggestion }
import ./teams
import ./trials { Terms }

pub data Colleague { client: TestClient, id: Text }

pub fn hire(name: Str, role: Role = :member) -> Colleague {
  (client, id) = invited(name, role)
  Colleague { client, id }
}

pub fn Colleague.set_profile(self, name: Str, about: Str = "") {
  change = Edit.of(@client.send(Server.account.my_profile()), Profile { name, about })
  _ = @client.send(Server.account.edit_profile(change))
}

// Returns the id of a new round of `oat_milk`.
pub fn post_round(director: Colleague) -> Text {
  director.client.send(Server.rounds.post(oat_milk()))
}

// Scenes call these ideas A to E, as the page does.
pub fn oat_milk() -> Brief {
  brief_of("Oat milk", [
    "Ask a cow", "Barista tears", "Cereal killer", "Dairy diary", "Eat a field",
  ])
}

pub fn brief_of(title: Str, headlines: [Str]) -> Brief {
  ideas = List.filled_by(headlines.size, id => Idea { id, headline: headlines[id] })
  Brief { title, ideas }
}

// Reads a ranking that's written as letters, such as "BACDE".
pub fn order_of(letters: Str) -> List<Int> { letters.bytes.map(letter => Int(letter) - 65) }

pub fn submitting(
  round: Str,
  craft: Craft,
  letters: Str,
  low: Int = 0,
  high: Int = 10,
) -> ExportCall<()> {
  submission = Submission { craft, order: order_of(letters), range: Range { low, high } }
  Server.entries.submit(round, Seen.of(oat_milk()), submission)
}

// Returns a new colleague who has ranked the round.
pub fn entrant(
  round: Str,
  name: Str,
  craft: Craft,
  letters: Str,
  low: Int = 0,
  high: Int = 10,
) -> Colleague {
  colleague = hire(name)
  colleague.client.send(submitting(round, craft, letters, low, high))
  colleague
}

// A round in which Wes, a writer, and Ada, an art director, differ on A and B, A and C, and D and
// E.
pub fn matched_pair() -> (Text, Colleague, Colleague) {
  round = post_round(hire("Dee", :director))
  (
    round,
    entrant(round, "Wes", :writer, "ABCDE", 2, 6),
    entrant(round, "Ada", :art_director, "BCAED", 3, 7),
  )
}

pub fn posters() -> Project {
  Project { title: "Three posters", plan: "Bus stops first.", weeks: 2 }
}

pub fn Colleague.view_of(self, round: Str, other: Colleague) -> Suggestion {
  suggested = @client.send(Server.suggestions.list(round)).map(it => it.suggestion)
  suggested.first_where(it => it.person_id == other.id) else panic("they aren't suggested")
}

// The offer or the trial, as this colleague's page would show it now.
pub fn Colleague.sees(self, round: Str, other: Colleague) -> Seen<Terms> {
  Seen.of(@view_of(round, other).terms else panic("there has been no offer"))
}

pub fn Colleague.offer(self, round: Str, other: Colleague) {
  @client.send(Server.trials.offer(round, other.id, posters()))
}

pub fn Colleague.take_back(self, round: Str, other: Colleague) {
  @client.send(Server.trials.take_back(round, other.id, @sees(round, other)))
}

pub fn Colleague.accept(self, round: Str, other: Colleague) {
  @client.send(Server.trials.accept(round, other.id, @sees(round, other)))
}

pub fn Colleague.decline(self, round: Str, other: Colleague) {
  @client.send(Server.trials.decline(round, other.id, @sees(round, other)))
}

pub fn Colleague.end_trial(self, round: Str, other: Colleague) {
  @client.send(Server.trials.end(round, other.id, @sees(round, other)))
}

pub fn pair_up(round: Str, proposer: Colleague, other: Colleague) {
  proposer.offer(round, other)
  other.accept(round, proposer)
}

// Returns whether that made them a team.
pub fn Colleague.say_yes(self, round: Str, other: Colleague) -> Bool {
  @client.send(Server.teams.say_yes(round, other.id, @sees(round, other)))
}

pub fn Colleague.take_back_yes(self, round: Str, other: Colleague) {
  @client.send(Server.teams.take_back_yes(round, other.id, @sees(round, other)))
}

// They have to be in a trial.
pub fn team_up(round: Str, one: Colleague, other: Colleague) {
  expect not one.say_yes(round, other)
  expect other.say_yes(round, one)
}

pub fn Colleague.teammate(self) -> Text? { @client.send(Server.teams.mine())?.name }

// The call that this colleague's page would make now, to part.
pub fn Colleague.parting(self) -> ExportCall<()> {
  team = @client.send(Server.teams.mine()) else panic("they aren't in a team")
  Server.teams.part(Seen.of(team.membership))
}

pub fn Colleague.part(self) { @client.send(@parting()) }

pub fn Colleague.set_left(self, has_left: Bool) {
  signed_in("admin").send(Server.people.set_disabled(@id, has_left))
}

// Lets the mail that's on its way arrive, so that it isn't counted.
pub fn after_the_mail() -> Checkpoint {
  wait(20s)
  scenarios.checkpoint()
}

// Each mail since then, as in "ada: Wes has offered you a trial", in alphabetical order.
pub fn mail_since(since: Checkpoint) -> List<Text> {
  wait(20s)
  lines: List<Text> = since.outgoing_calls("MAIL").map(mail => {
    "{mail.text.replace("MAIL ", "").cut('@').0}: {mail.header("subject")}"
  })

  lines.sorted()
}
