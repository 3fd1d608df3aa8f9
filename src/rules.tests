// These tests break each rule on purpose. The mutations never do, so nothing else would notice if a
// rule were weakened or removed.
import ./agency { oat_milk, order_of, posters }

// The round "shut" is closed. In "oats", Win and Abe are in a trial. Wes has made offers to Ada and
// Abe, and Win has made one to Ada.
fn sample_state() -> State {
  var sample = State {}
  sample.rounds.insert("oats", oats_round())
  sample.rounds.insert("shut", Round { ..oats_round(), is_open: false })
  enter(edit sample, "wes", :writer, "ABCDE", 2, 5)
  enter(edit sample, "win", :writer, "CBADE")
  enter(edit sample, "fussy", :art_director, "CBADE", 4, 5)
  enter(edit sample, "far", :art_director, "DCBAE")
  enter(edit sample, "obi", :observer, "CBADE")
  for id in ["ada", "abe", "amy"] { enter(edit sample, id, :art_director, "CBADE") }
  set_trial(edit sample, "wes", "ada", :offered)
  set_trial(edit sample, "wes", "abe", :offered)
  set_trial(edit sample, "win", "ada", :offered)
  set_trial(edit sample, "win", "abe", :agreed)
  sample.concessions.put(("oats", "win", "abe", 0), "abe")
  sample
}

// The writer is the one who offered.
fn set_trial(
  edit db: State,
  writer: Str,
  art_director: Str,
  stage: Stage,
  project: Project = posters(),
) {
  trial = Trial { proposer_id: writer, project, stage, since: Moment.epoch() }
  db.trials.put(("oats", writer, art_director), trial)
}

fn enter(
  edit db: State,
  id: Str,
  craft: Craft,
  letters: Str,
  low: Int = 0,
  high: Int = 10,
  round: Str = "oats",
) {
  db.entries.put((round, id), Entry { craft, range: Range { low, high } })
  db.rankings.put((round, id), Private(id, Ranking { order: order_of(letters) }))
}

fn oats_round() -> Round {
  Round { brief: oat_milk(), author_id: "dee", posted_at: Moment.epoch() }
}

// Returns the name of the rule that stops this edit, or "" if it's allowed. Dee is the director.
fn broken_rule(user_id: Str, make_edit: fn(edit State)) -> Text {
  before = sample_state()
  role = if user_id == "dee" { Role.director } else { Role.member }
  var after = copy before, tx = saved_state.fake_tx(user_id, Moment.epoch(), role.rank())
  make_edit(edit after)
  saved_state.run_rules(before, after, edit tx)
  if tx.broken_rule is some(rule) { "{rule.text()}" } else { "" }
}

test "only a director can change someone else's profile" {
  expect broken_rule(each("wes", "dee"), db => db.people.put("wes", Person { name: "Wes" })) == ""
  expect broken_rule("ada", db => db.people.put("wes", Person { name: "Wes" }))
    .contains("someone else's profile")
}

test "only a director can post or change a round" {
  expect broken_rule("dee", db => db.rounds.put("tea", oats_round())) == ""
  expect broken_rule("wes", db => db.rounds.put("tea", oats_round())).contains("only a director")
  expect broken_rule("wes", db => db.rounds.remove("oats")).contains("only a director")
}

test "a round that has been ranked isn't reworded or deleted" {
  soy = Round { ..oats_round(), brief: Brief { ..oat_milk(), title: "Soy" } }
  expect broken_rule("dee", db => db.rounds.put("shut", soy)) == ""
  expect broken_rule("dee", db => db.rounds.put("oats", soy)).contains("isn't reworded")
  expect broken_rule("dee", db => db.rounds.remove("oats")).contains("or deleted")
}

test "people rank for themselves, every idea, while the round is open" {
  rule = "rank for themselves"
  expect broken_rule("new", db => enter(edit db, "new", :writer, "EDCBA")) == ""
  expect broken_rule("dee", db => enter(edit db, "new", :writer, "EDCBA")).contains(rule)
  expect broken_rule("new", db => enter(edit db, "new", :writer, "DCBA")).contains(rule)
  expect broken_rule(
    "new",
    db => enter(edit db, "new", :writer, "EDCBA", round: each("shut", "gone")),
  ).contains(rule)
}

test "a submitted ranking is locked" {
  expect broken_rule("wes", db => enter(edit db, "wes", :writer, "BACDE", 2, 5)).contains("locked")
  expect broken_rule("wes", db => db.rankings.remove(("oats", "wes"))).contains("locked")
}

fn set_entry(edit db: State, id: Str, craft: Craft, low: Int, high: Int) {
  db.entries.put(("oats", id), Entry { craft, range: Range { low, high } })
}

test "an entry comes with a ranking, and then only its range widens" {
  rule = "only its range widens"
  expect broken_rule("wes", db => set_entry(edit db, "wes", :writer, 0, 6)) == ""
  expect broken_rule("dee", db => set_entry(edit db, "wes", :writer, 0, 6)).contains(rule)
  expect broken_rule("wes", db => set_entry(edit db, "wes", :writer, each(1, 3), 6)).contains(rule)
  expect broken_rule("wes", db => set_entry(edit db, "wes", :art_director, 2, 5)).contains(rule)
  expect broken_rule("wes", db => db.entries.remove(("oats", "wes"))).contains(rule)
  expect broken_rule("new", db => set_entry(edit db, "new", :writer, 2, 5)).contains(rule)
}

test "a trial joins a writer and an art director within both ranges" {
  expect broken_rule("wes", db => set_trial(edit db, "wes", "amy", :offered)) == ""
  (writer, other) = each(
    ("wes", "fussy"),
    ("wes", "far"),
    ("wes", "win"),
    ("wes", "obi"),
    ("wes", "new"),
    ("amy", "ada"),
  )
  expect broken_rule(writer, db => set_trial(edit db, writer, other, :offered))
    .contains("both ranges")
}

test "one of the two offers a trial, and only the other accepts it" {
  rule = "only the other accepts"
  longer = Project { ..posters(), weeks: 9 }
  expect broken_rule("ada", db => set_trial(edit db, "wes", "ada", :agreed)) == ""
  expect broken_rule(each("wes", "dee"), db => set_trial(edit db, "wes", "ada", :agreed))
    .contains(rule)
  expect broken_rule("ada", db => set_trial(edit db, "wes", "ada", :agreed, longer)).contains(rule)
  expect broken_rule("amy", db => set_trial(edit db, "wes", "amy", each(:offered, :agreed)))
    .contains(rule)
  expect broken_rule("dee", db => db.trials.remove(("oats", "win", "abe"))).contains(rule)
}

test "nobody has two partners at once in a round" {
  expect broken_rule("ada", db => set_trial(edit db, "win", "ada", :agreed))
    .contains("two partners")
  expect broken_rule("abe", db => set_trial(edit db, "wes", "abe", :agreed))
    .contains("two partners")
}

test "partners concede only for themselves" {
  rule = "concede only for themselves"
  expect broken_rule("win", db => db.concessions.put(("oats", "win", "abe", 1), "win")) == ""
  expect broken_rule("win", db => db.concessions.put(("oats", "win", "abe", 1), "abe"))
    .contains(rule)
  expect broken_rule("win", db => db.concessions.remove(("oats", "win", "abe", 0))).contains(rule)
  expect broken_rule("dee", db => db.concessions.put(("oats", "win", "abe", 1), "dee"))
    .contains(rule)
  expect broken_rule("wes", db => db.concessions.put(("oats", "wes", "ada", 0), "wes"))
    .contains(rule)
}
