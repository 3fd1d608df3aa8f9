// These tests break each rule on purpose. The mutations never do, so nothing else would notice if a
// rule were weakened or removed.
import ./agency { oat_milk }

fn sample_state() -> State {
  var sample = State {}
  sample.rounds.insert("oats", oats_round())
  sample
}

fn oats_round() -> Round {
  Round { brief: oat_milk(), author_id: "dee", posted_at: Moment.epoch() }
}

// Returns the name of the rule that stops this edit, or "" if it's allowed. Dee is the director.
fn broken_rule(user_id: Str, make_edit: fn(edit State)) -> Text {
  before = sample_state()
  role = if user_id == "dee" { Role.director } else { Role.member }
  var after = copy before, tx = saved_state.fake_tx(user_id, Moment.epoch(), role.rank())
  make_edit(edit after)
  saved_state.run_rules(before, after, edit tx)
  if tx.broken_rule is some(rule) { "{rule.text()}" } else { "" }
}

test "only a director can set someone else's name" {
  expect broken_rule(each("wes", "dee"), db => db.names.put("wes", "Wes")) == ""
  expect broken_rule("ada", db => db.names.put("wes", "Wes")).contains("someone else's name")
}

test "only a director can post or change a round" {
  expect broken_rule("dee", db => db.rounds.put("tea", oats_round())) == ""
  expect broken_rule("wes", db => db.rounds.put("tea", oats_round())).contains("only a director")
  expect broken_rule("wes", db => db.rounds.remove("oats")).contains("only a director")
}
