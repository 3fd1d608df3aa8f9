// These tests break each rule on purpose. The mutations never do, so nothing else would notice if a
// rule were weakened or removed.
import calls { Seen }
import server/backend { fake_user }
import ./agency { brief_of, oat_milk, order_of, posters }
import ./entries { Submission }

// The round "shut" is closed. In "oats", Win and Abe are in a trial. Wes has made offers to Ada and
// Abe, and Win has made one to Ada. Ari has passed on Wes's offer, and Aya has ended their trial.
fn sample_state() -> State {
  var sample = State {}
  sample.rounds.insert("oats", oats_round())
  sample.rounds.insert("shut", Round { ..oats_round(), is_open: false })
  enter(edit sample, "wes", :writer, "ABCDE", 2, 5)
  enter(edit sample, "win", :writer, "CBADE")
  enter(edit sample, "fussy", :art_director, "CBADE", 4, 5)
  enter(edit sample, "far", :art_director, "DCBAE")
  enter(edit sample, "obi", :observer, "CBADE")
  for id in ["ada", "abe", "amy", "ari", "aya"] { enter(edit sample, id, :art_director, "CBADE") }
  set_trial(edit sample, "wes", "ada", :offered)
  set_trial(edit sample, "wes", "abe", :offered)
  set_trial(edit sample, "wes", "ari", :declined)
  set_trial(edit sample, "wes", "aya", :ended)
  set_trial(edit sample, "win", "ada", :offered)
  set_trial(edit sample, "win", "abe", :agreed)
  sample.concessions.put(("oats", "win", "abe", 0), "abe")
  for id in ["wes", "win", "ada", "abe", "amy"] {
    sample.people.put(id, Person { name: "Someone" })
  }

  sample
}

// The writer is the one who offered.
fn set_trial(
  edit db: State,
  writer: Str,
  art_director: Str,
  stage: Stage,
  project: Project = posters(),
) {
  trial = Trial { proposer_id: writer, project, stage, since: Moment.epoch() }
  db.trials.put(("oats", writer, art_director), trial)
}

fn enter(
  edit db: State,
  id: Str,
  craft: Craft,
  letters: Str,
  low: Int = 0,
  high: Int = 10,
  round: Str = "oats",
) {
  db.entries.put((round, id), Entry { craft, range: Range { low, high } })
  db.rankings.put((round, id), Private(id, Ranking { order: order_of(letters) }))
}

fn oats_round() -> Round {
  Round { brief: oat_milk(), author_id: "dee", posted_at: Moment.epoch() }
}

// Returns the name of the rule that stops this edit, or "" if it's allowed. Dee is the director.
fn broken_rule(user_id: Str, make_edit: fn(edit State), now: Moment = Moment.epoch()) -> Text {
  rule_broken_from(sample_state(), user_id, make_edit, now)
}

fn rule_broken_from(
  before: State,
  user_id: Str,
  make_edit: fn(edit State),
  now: Moment = Moment.epoch(),
) -> Text {
  role = if user_id == "dee" { Role.director } else { Role.member }
  var after = copy before, tx = saved_state.fake_tx(user_id, now, role.rank())
  make_edit(edit after)
  saved_state.run_rules(before, after, edit tx)
  if tx.broken_rule is some(rule) { "{rule.text()}" } else { "" }
}

test "only a director can change someone else's profile" {
  expect broken_rule(each("wes", "dee"), db => db.people.put("wes", Person { name: "Wes" })) == ""
  expect broken_rule("ada", db => db.people.put("wes", Person { name: "Wes" }))
    .contains("someone else's profile")
}

test "only a director can post or change a round" {
  expect broken_rule("dee", db => db.rounds.put("tea", oats_round())) == ""
  expect broken_rule("wes", db => db.rounds.put("tea", oats_round())).contains("only a director")
  expect broken_rule("wes", db => db.rounds.remove("oats")).contains("only a director")
}

test "a round that has been ranked isn't reworded or deleted" {
  soy = Round { ..oats_round(), brief: Brief { ..oat_milk(), title: "Soy" } }
  expect broken_rule("dee", db => db.rounds.put("shut", soy)) == ""
  expect broken_rule("dee", db => db.rounds.put("oats", soy)).contains("isn't reworded")
  expect broken_rule("dee", db => db.rounds.remove("oats")).contains("or deleted")
}

test "a round that was saved with two headlines alike can still be ranked and closed" {
  brief = brief_of("Tea", ["Ask a cow", "Ask  a cow", "Stir", "Sip"])
  var before = sample_state()
  before.rounds.put("tea", Round { ..oats_round(), brief })
  sent = Submission { craft: :writer, order: order_of("BADC"), range: Range { low: 0, high: 6 } }
  var ranked = copy before
  entries.submit(fake_user("wes"), edit ranked, "tea", Seen.of(brief), sent)
  expect rule_broken_from(before, "wes", db => { db = copy ranked }) == ""
  closed = Round { ..oats_round(), brief, is_open: false }
  expect rule_broken_from(ranked, "dee", db => db.rounds.put("tea", closed)) == ""
}

test "people rank for themselves, every idea, while the round is open" {
  rule = "rank for themselves"
  expect broken_rule("new", db => enter(edit db, "new", :writer, "EDCBA")) == ""
  expect broken_rule("dee", db => enter(edit db, "new", :writer, "EDCBA")).contains(rule)
  expect broken_rule("new", db => enter(edit db, "new", :writer, "DCBA")).contains(rule)
  expect broken_rule(
    "new",
    db => enter(edit db, "new", :writer, "EDCBA", round: each("shut", "gone")),
  ).contains(rule)
}

test "a submitted ranking is locked" {
  expect broken_rule("wes", db => enter(edit db, "wes", :writer, "BACDE", 2, 5)).contains("locked")
  expect broken_rule("wes", db => db.rankings.remove(("oats", "wes"))).contains("locked")
}

fn set_entry(edit db: State, id: Str, craft: Craft, low: Int, high: Int) {
  db.entries.put(("oats", id), Entry { craft, range: Range { low, high } })
}

test "an entry comes with a ranking, and then only its range widens" {
  rule = "only its range widens"
  expect broken_rule("wes", db => set_entry(edit db, "wes", :writer, 0, 6)) == ""
  expect broken_rule("dee", db => set_entry(edit db, "wes", :writer, 0, 6)).contains(rule)
  expect broken_rule("wes", db => set_entry(edit db, "wes", :writer, each(1, 3), 6)).contains(rule)
  expect broken_rule("wes", db => set_entry(edit db, "wes", :art_director, 2, 5)).contains(rule)
  expect broken_rule("wes", db => db.entries.remove(("oats", "wes"))).contains(rule)
  expect broken_rule("new", db => set_entry(edit db, "new", :writer, 2, 5)).contains(rule)
}

test "a trial joins a writer and an art director within both ranges" {
  expect broken_rule("wes", db => set_trial(edit db, "wes", "amy", :offered)) == ""
  (writer, other) = each(
    ("wes", "fussy"),
    ("wes", "far"),
    ("wes", "win"),
    ("wes", "obi"),
    ("wes", "new"),
    ("amy", "ada"),
  )
  expect broken_rule(writer, db => set_trial(edit db, writer, other, :offered))
    .contains("both ranges")
}

test "one of the two offers a trial, and only the other accepts it" {
  rule = "only the other accepts"
  longer = Project { ..posters(), weeks: 9 }
  expect broken_rule("ada", db => set_trial(edit db, "wes", "ada", :agreed)) == ""
  expect broken_rule(each("wes", "dee"), db => set_trial(edit db, "wes", "ada", :agreed))
    .contains(rule)
  expect broken_rule("ada", db => set_trial(edit db, "wes", "ada", :agreed, longer)).contains(rule)
  expect broken_rule("amy", db => set_trial(edit db, "wes", "amy", each(:offered, :agreed)))
    .contains(rule)
  expect broken_rule("dee", db => db.trials.remove(("oats", "win", "abe"))).contains(rule)
}

// Tries every row that one of the two could save for their trial, and no row at all, which is
// "gone". Returns those that the rules allow. "Longer" ones are for another project.
fn moves_open_to(user_id: Str, writer: Str, art_director: Str) -> List<Text> {
  key: DuoKey = ("oats", writer, art_director)
  saved = sample_state().trials.get(key)
  var moves = List<Text>()
  if saved is not none and broken_rule(user_id, db => db.trials.remove(key)) == "" {
    moves.push("gone")
  }

  for stage in Stage.all {
    for proposer_id in [writer, art_director, "dee"] {
      for (label, project) in [("", posters()), (", longer", Project { ..posters(), weeks: 9 })] {
        trial = Trial { proposer_id, project, stage, since: Moment.epoch() }
        if saved != trial and broken_rule(user_id, db => db.trials.put(key, trial)) == "" {
          moves.push("{proposer_id}'s {stage.name}{label}")
        }
      }
    }
  }

  moves
}

test moves_open_to {
  // There has been no offer, so there's nothing to answer or to end.
  "wes", "wes", "amy" => ["wes's offered", "wes's offered, longer"]
  "amy", "wes", "amy" => ["amy's offered", "amy's offered, longer"]

  // Wes's offer is waiting. He can't swap it, and she can't make it vanish.
  "wes", "wes", "ada" => ["gone"]
  "ada", "wes", "ada" => ["wes's declined", "wes's agreed"]

  // Ari said no.
  "wes", "wes", "ari" => []
  "ari", "wes", "ari" => ["ari's offered", "ari's offered, longer"]

  // Their trial is under way.
  "win", "win", "abe" => ["win's ended"]
  "abe", "win", "abe" => ["win's ended"]

  // Their trial has ended, so it takes a new offer to start another.
  "wes", "wes", "aya" => ["wes's offered", "wes's offered, longer"]
  "aya", "wes", "aya" => ["aya's offered", "aya's offered, longer"]
}

test "nobody else can touch two people's trial, at any stage" {
  (writer, art_director) =
    each(("wes", "amy"), ("wes", "ada"), ("wes", "ari"), ("win", "abe"), ("wes", "aya"))
  expect moves_open_to(each("dee", "obi"), writer, art_director) == []
}

test "a trial's dates can't be moved" {
  later = Moment.epoch() + 24h
  expect broken_rule("ada", db => {
    _ = db.trials.update(("oats", "wes", "ada"), it => {
      it = Trial { ..it, stage: :agreed, since: later }
    })
  }).contains("dated now")

  expect broken_rule("win", db => {
    _ = db.trials.update(("oats", "win", "abe"), it => { it.since = later })
  }).contains("only the other accepts")
}

fn mark_reminded(edit db: State, writer: Str, art_director: Str, weeks: Int = 2) {
  _ = db.trials.update(("oats", writer, art_director), it => {
    it = Trial { ..it, project: Project { ..it.project, weeks }, is_reminded: true }
  })
}

test "a job can only mark a trial as reminded, once it's due and if it's under way" {
  due = Moment.epoch() + 24h * 14
  rule = "only the other accepts"
  expect broken_rule("", db => mark_reminded(edit db, "win", "abe"), now: due) == ""
  expect broken_rule("", db => mark_reminded(edit db, "win", "abe"), now: due - 1ms).contains(rule)
  expect broken_rule("", db => mark_reminded(edit db, "win", "abe", 3), now: due).contains(rule)
  expect broken_rule("", db => mark_reminded(edit db, "wes", each("ada", "aya")), now: due)
    .contains(rule)
}

test "a trial can't begin as reminded" {
  expect broken_rule("ada", db => {
    set_trial(edit db, "wes", "ada", :agreed)
    mark_reminded(edit db, "wes", "ada")
  }).contains("dated now")
}

test "nobody has two partners at once in a round" {
  expect broken_rule("ada", db => set_trial(edit db, "win", "ada", :agreed))
    .contains("two partners")
  expect broken_rule("abe", db => set_trial(edit db, "wes", "abe", :agreed))
    .contains("two partners")
}

test "partners concede only for themselves" {
  rule = "concede only for themselves"
  expect broken_rule("win", db => db.concessions.put(("oats", "win", "abe", 1), "win")) == ""
  expect broken_rule("win", db => db.concessions.put(("oats", "win", "abe", 1), "abe"))
    .contains(rule)
  expect broken_rule("win", db => db.concessions.remove(("oats", "win", "abe", 0))).contains(rule)
  expect broken_rule("dee", db => db.concessions.put(("oats", "win", "abe", 1), "dee"))
    .contains(rule)
  expect broken_rule("wes", db => db.concessions.put(("oats", "wes", "ada", 0), "wes"))
    .contains(rule)
}

// ## Teams

const their_trial: DuoKey = ("oats", "win", "abe")
const tea_trial: DuoKey = ("tea", "wes", "abe")

// Win has said yes to Abe.
fn after_a_yes() -> State {
  var sample = sample_state()
  sample.yeses.add(their_trial, "win")
  sample
}

// Win or Abe is in a team with someone else.
fn with_a_team(take sample: State) -> State {
  sample.teams.put(each(("tea", "win", "amy"), tea_trial), Moment.epoch())
  sample
}

fn make_team(edit db: State, since: Moment = Moment.epoch()) {
  set_trial(edit db, "win", "abe", :ended)
  db.yeses.wipe_trial(their_trial)
  db.teams.put(their_trial, since)
}

test "partners say yes only for themselves, in a trial that's under way" {
  rule = "say yes only for themselves"
  expect broken_rule("win", db => db.yeses.add(their_trial, "win")) == ""
  expect broken_rule(each("abe", "dee"), db => db.yeses.add(their_trial, "win")).contains(rule)
  expect broken_rule("dee", db => db.yeses.add(their_trial, "dee")).contains(rule)
  expect broken_rule("wes", db => db.yeses.add(("oats", "wes", "ada"), "wes")).contains(rule)

  said = after_a_yes()
  expect rule_broken_from(said, "win", db => db.yeses.wipe_trial(their_trial)) == ""
  expect rule_broken_from(said, "abe", db => db.yeses.wipe_trial(their_trial)).contains(rule)
  expect rule_broken_from(said, "abe", db => db.yeses.add(their_trial, "abe")).contains(rule)
}

test "nobody says yes while either partner is in a team or has left" {
  var left = sample_state()
  disable(edit left, each("win", "abe"))
  for before in [left, with_a_team(sample_state())] {
    expect rule_broken_from(before, "win", db => db.yeses.add(their_trial, "win"))
      .contains("while both are free")
  }
}

test "a yes is wiped when its trial ends, or a partner joins a team" {
  var said = after_a_yes()
  expect rule_broken_from(said, "abe", db => set_trial(edit db, "win", "abe", :ended))
    .contains("is wiped")

  said.yeses.add(tea_trial, each("wes", "abe"))
  expect rule_broken_from(said, "abe", db => make_team(edit db)).contains("is wiped")
}

test "a team takes a yes from both partners in one trial, which it ends" {
  (rule, said) = ("a yes from both", after_a_yes())
  expect rule_broken_from(said, "abe", db => make_team(edit db)) == ""
  expect rule_broken_from(said, "win", db => make_team(edit db)).contains(rule)
  expect broken_rule("abe", db => make_team(edit db)).contains(rule)
  expect rule_broken_from(with_a_team(after_a_yes()), "abe", db => make_team(edit db))
    .contains(rule)
  expect rule_broken_from(said, "abe", db => make_team(edit db, Moment.epoch() + 1s)).contains(rule)
  expect rule_broken_from(said, "abe", db => {
    db.yeses.wipe_trial(their_trial)
    db.teams.put(their_trial, Moment.epoch())
  }).contains(rule)
}

test "nobody joins two teams in one change" {
  var said = after_a_yes()
  said.trials.put(tea_trial, said.trials.get(their_trial) else panic("it's in the sample"))
  said.yeses.add(tea_trial, "wes")
  expect rule_broken_from(said, "abe", db => {
    make_team(edit db)
    _ = db.trials.update(tea_trial, it => { it.stage = :ended })
    db.yeses.wipe_trial(tea_trial)
    db.teams.put(tea_trial, Moment.epoch())
  }).contains("two teams")
}

test "no offer is made or accepted by or to someone in a team" {
  rule = "someone in a team"
  var before = sample_state()
  before.teams.put(each(("tea", "wes", "aya"), ("tea", "win", "ada")), Moment.epoch())
  expect rule_broken_from(before, "ada", db => set_trial(edit db, "wes", "ada", :agreed))
    .contains(rule)
  before.trials.remove(("oats", "wes", "ada"))
  expect rule_broken_from(before, "wes", db => set_trial(edit db, "wes", "ada", :offered))
    .contains(rule)
}

fn disable(edit db: State, id: Str) { db.people.put(id, Person { name: "Gone", has_left: true }) }

test "a yes is wiped when either partner leaves" {
  leaver = each("win", "abe")
  expect rule_broken_from(after_a_yes(), "dee", db => disable(edit db, leaver)).contains("is wiped")
  expect rule_broken_from(after_a_yes(), "dee", db => {
    disable(edit db, leaver)
    db.yeses.wipe_person(leaver)
  }) == ""
}

test "a team ends only if a teammate parts or leaves, and never outlasts their leaving" {
  (rule, teammate) = ("parts or leaves", each("wes", "abe"))
  var before = sample_state()
  before.teams.put(tea_trial, Moment.epoch())
  expect rule_broken_from(before, teammate, db => db.teams.remove(tea_trial)) == ""
  expect rule_broken_from(before, each("dee", "win"), db => db.teams.remove(tea_trial))
    .contains(rule)
  expect rule_broken_from(before, "dee", db => disable(edit db, teammate)).contains(rule)
  expect rule_broken_from(before, "dee", db => {
    disable(edit db, teammate)
    db.teams.remove(tea_trial)
  }) == ""
}

test "an invitation belongs to whoever sent it, and never outlasts their leaving" {
  rule = "an invitation belongs"
  expect broken_rule("dee", db => db.invitations.put("new", "dee")) == ""
  expect broken_rule("dee", db => db.invitations.put("new", "amy")).contains(rule)

  var before = sample_state()
  before.invitations.put("new", "amy")
  expect rule_broken_from(before, "dee", db => disable(edit db, "amy")).contains(rule)
  expect rule_broken_from(before, "dee", db => {
    disable(edit db, "amy")
    db.invitations.remove("new")
  }) == ""
}
