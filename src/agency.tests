// The helpers that scenes share: the people, the rounds that they start from, and what each can do.
//
// `Server.FILE.NAME(…)` makes the call that the page would. A client's `send` sends it and returns
// the result, or fails as it would on the page. `post_call` returns the whole reply.
import calls { Edit, ExportCall, Seen }
import test_tabs { BrowserTab, css }
import server/scenarios {
  Checkpoint, TestClient, anonymous, as_user, becomes_true, checkpoint, last_as_reply, wait,
}
import ../share/brief { Brief, Idea }
import ../share/crafts { Craft }
import ../share/projects { Project }
import ../share/ranges { Range }
import ./account { Profile }
import ./entries { Submission }
import ./people
import ./reset
import ./roles { Role }
import ./rounds
import ./suggestions { Suggestion }
import ./teams
import ./trials { Terms }

// ## People
// Someone called Wes signs in as wes@example.com.

pub data Colleague { client: TestClient, id: Text }

// Returns someone whom the admin has invited, and who has chosen a password and signed in.
pub fn hire(name: Str, role: Role = :member) -> Colleague {
  admin = signed_in("admin")
  anonymous().send(Server.reset.set_password(invite(admin, name, role), "a-password"))
  Colleague {
    client: signed_in(name),
    id: listed(admin, name)?.id else panic("they aren't listed"),
  }
}

// Returns the code in the link that's mailed.
pub fn invite(sender: TestClient, name: Str, role: Role = :member) -> Text {
  since = checkpoint()
  sender.send(Server.people.invite(name, "{name.lower_ascii()}@example.com", role))
  mailed_code(name, since)
}

// The settings in `play` add an admin, who is `signed_in("admin")`.
pub fn signed_in(name: Str) -> TestClient {
  signing_in = Server.account.sign_in("{name}@example.com", "a-password")
  as_user(name).with_login(anonymous().post_call(signing_in))
}

// Their row on People.
pub fn listed(staff: TestClient, name: Str) -> people.Person? {
  everyone = staff.send(Server.people.list())
  everyone.first_where(it => it.email == "{name.lower_ascii()}@example.com")
}

pub fn Colleague.set_profile(self, name: Str, about: Str = "") {
  change = Edit.of(@client.send(Server.account.my_profile()), Profile { name, about })
  _ = @client.send(Server.account.edit_profile(change))
}

// The call that this director's or admin's People would make now, once they've confirmed.
pub fn disabling(staff: TestClient, id: Str) -> ExportCall<()> {
  shown = staff.send(Server.people.list()).first_where(it => it.id == id)
  Server.people.disable(id, Seen.of(shown?.teammate?.id))
}

// The admin disables or enables them.
pub fn Colleague.set_left(self, has_left: Bool) {
  admin = signed_in("admin")
  admin.send(if has_left { disabling(admin, @id) } else { Server.people.enable(@id) })
}

// ## Rounds and rankings

// Returns the id of a new round of `oat_milk`.
pub fn post_round(director: Colleague) -> Text {
  director.client.send(Server.rounds.post(oat_milk()))
}

// Scenes call these ideas A to E, as the page does.
pub fn oat_milk() -> Brief {
  brief_of("Oat milk", [
    "Ask a cow", "Barista tears", "Cereal killer", "Dairy diary", "Eat a field",
  ])
}

pub fn brief_of(title: Str, headlines: [Str]) -> Brief {
  ideas = List.filled_by(headlines.size, id => Idea { id, headline: headlines[id] })
  Brief { title, ideas }
}

// Reads a ranking that's written as letters, such as "BACDE".
pub fn order_of(letters: Str) -> List<Int> { letters.bytes.map(letter => Int(letter) - 65) }

// The call to lock in a ranking, from a page that shows `seen`.
pub fn submitting(
  round: Str,
  craft: Craft,
  letters: Str,
  low: Int = 0,
  high: Int = 10,
  defense: Str = "",
  seen: Brief = oat_milk(),
) -> ExportCall<()> {
  submission = Submission { craft, order: order_of(letters), range: Range { low, high }, defense }
  Server.entries.submit(round, Seen.of(seen), submission)
}

// Sends that call, about the round as it is now.
pub fn Colleague.rank(
  self,
  round: Str,
  craft: Craft,
  letters: Str,
  low: Int = 0,
  high: Int = 10,
  defense: Str = "",
) {
  seen = @client.send(Server.rounds.one(round)).brief
  @client.send(submitting(round, craft, letters, low, high, defense, seen))
}

// Returns a new colleague who has ranked the round.
pub fn entrant(
  round: Str,
  name: Str,
  craft: Craft,
  letters: Str,
  low: Int = 0,
  high: Int = 10,
) -> Colleague {
  colleague = hire(name)
  colleague.client.send(submitting(round, craft, letters, low, high))
  colleague
}

// A round in which Wes, a writer, and Ada, an art director, differ on A and B, A and C, and D and
// E.
pub fn matched_pair() -> (Text, Colleague, Colleague) {
  round = post_round(hire("Dee", :director))
  (
    round,
    entrant(round, "Wes", :writer, "ABCDE", 2, 6),
    entrant(round, "Ada", :art_director, "BCAED", 3, 7),
  )
}

// Two rounds, in which each writer fits each art director. Dee is a director, and hasn't ranked.
pub data TwoRounds {
  oats: Text,
  tea: Text,
  dee: Colleague,
  wes: Colleague,
  win: Colleague,
  ada: Colleague,
  mal: Colleague,
}

// Wes and Ada have just begun a trial in Oat milk.
pub fn two_rounds() -> TwoRounds {
  dee = hire("Dee", :director)
  oats = post_round(dee)
  tea = dee.client.send(Server.rounds.post(Brief { ..oat_milk(), title: "Tea" }))
  (wes, win, ada, mal) = (hire("Wes"), hire("Win"), hire("Ada"), hire("Mal"))
  for round in [oats, tea] {
    for writer in [wes, win] { writer.rank(round, :writer, "ABCDE", 2, 6) }
    for art_director in [ada, mal] { art_director.rank(round, :art_director, "BCAED", 3, 7) }
  }

  pair_up(oats, wes, ada)
  TwoRounds { oats, tea, dee, wes, win, ada, mal }
}

// ## Trials

pub fn posters() -> Project {
  Project { title: "Three posters", plan: "Bus stops first.", weeks: 2 }
}

pub fn Colleague.view_of(self, round: Str, other: Colleague) -> Suggestion {
  suggested = @client.send(Server.suggestions.list(round)).map(it => it.suggestion)
  suggested.first_where(it => it.person_id == other.id) else panic("they aren't suggested")
}

// The offer or the trial, as this colleague's page would show it now.
pub fn Colleague.sees(self, round: Str, other: Colleague) -> Seen<Terms> {
  Seen.of(@view_of(round, other).terms else panic("there has been no offer"))
}

pub fn Colleague.offer(self, round: Str, other: Colleague) {
  @client.send(Server.trials.offer(round, other.id, posters()))
}

pub fn Colleague.take_back(self, round: Str, other: Colleague) {
  @client.send(Server.trials.take_back(round, other.id, @sees(round, other)))
}

pub fn Colleague.accept(self, round: Str, other: Colleague) {
  @client.send(Server.trials.accept(round, other.id, @sees(round, other)))
}

pub fn Colleague.decline(self, round: Str, other: Colleague) {
  @client.send(Server.trials.decline(round, other.id, @sees(round, other)))
}

pub fn Colleague.end_trial(self, round: Str, other: Colleague) {
  @client.send(Server.trials.end(round, other.id, @sees(round, other)))
}

pub fn pair_up(round: Str, proposer: Colleague, other: Colleague) {
  proposer.offer(round, other)
  other.accept(round, proposer)
}

// ## Teams

// Returns whether that made them a team.
pub fn Colleague.say_yes(self, round: Str, other: Colleague) -> Bool {
  @client.send(Server.teams.say_yes(round, other.id, @sees(round, other)))
}

pub fn Colleague.take_back_yes(self, round: Str, other: Colleague) {
  @client.send(Server.teams.take_back_yes(round, other.id, @sees(round, other)))
}

// They have to be in a trial.
pub fn team_up(round: Str, one: Colleague, other: Colleague) {
  expect not one.say_yes(round, other)
  expect other.say_yes(round, one)
}

pub fn Colleague.teammate(self) -> Text? { @client.send(Server.teams.mine())?.name }

// The call that this colleague's page would make now, to part.
pub fn Colleague.parting(self) -> ExportCall<()> {
  team = @client.send(Server.teams.mine()) else panic("they aren't in a team")
  Server.teams.part(Seen.of(team.membership))
}

pub fn Colleague.part(self) { @client.send(@parting()) }

// ## Mail

// Lets the mail that's on its way arrive, so that it isn't counted.
pub fn after_the_mail() -> Checkpoint {
  wait(20s)
  scenarios.checkpoint()
}

// Each mail since then, as in "ada: Wes has offered you a trial", in alphabetical order.
pub fn mail_since(since: Checkpoint) -> List<Text> {
  wait(20s)
  lines: List<Text> = since.outgoing_calls("MAIL").map(mail => {
    "{mail.text.replace("MAIL ", "").cut('@').0}: {mail.header("subject")}"
  })

  lines.sorted()
}

// Returns the code at the end of the link in the newest mail to them.
pub fn mailed_code(name: Str, since: Checkpoint) -> Text {
  to_them: Text = "MAIL {name.lower_ascii()}@example.com"
  expect becomes_true(20s, () => not since.outgoing_calls(to_them).is_empty())
  line = copy last_as_reply(since.outgoing_calls(to_them)).body.lines()[0]
  Text(line.cut('#').1 else panic("the mail starts with a link"))
}

// ## The page

pub fn sign_in_by_form(tab: BrowserTab, name: Str, password: Str) {
  tab.type("Email", "{name}@example.com")
  tab.type("Password", password)
  tab.click("Sign in")
}

// The heading and the sentences of the dialog that's open, if any.
pub fn question(tab: BrowserTab) -> List<Text> { tab.texts(css("dialog :is(h2, p)")) }

// The label of the ranking form's text area.
pub const defense_field = "Why is your favorite the best? (optional)"

// The letters of the ideas in the list that this selector finds, as in "BACDE".
pub fn letters_in(tab: BrowserTab, list: Str) -> Text { tab.texts(css("{list} .letter")).join("") }

// Puts the ideas in this order, by dragging each in turn onto the one that's in its place.
pub fn arrange(tab: BrowserTab, letters: Str) {
  for place in 0..letters.size {
    (wanted, there) = (letters[place..=place], letters_in(tab, ".ranking")[place..=place])
    if wanted != there {
      tab.drag(css(".ranking .letter", text: wanted), css(".ranking .letter", text: there))
    }
  }

  expect letters_in(tab, ".ranking") == letters
}
