// Each of these plays a scene twice, changing only a secret, and fails if any route then sends an
// outsider something different.
import calls { Edit, Seen }
import server/scenarios { Reply, TestClient, anonymous }
import server/two_worlds
import ../share/ranges { Range }
import ./account { signed_in }
import ./agency {
  Colleague, entrant, hire, matched_pair, oat_milk, order_of, post_round, posters, submitting,
}
import ./entries { Submission }
import ./main { play }
import ./rounds
import ./trials
import ./people

with scenarios

// two_worlds can't make up the arguments for these, so each outsider sends them in the scene.
fn try_the_briefs(outsiders: [TestClient], round: Str) {
  for outsider in outsiders {
    _ = outsider.post_call(Server.rounds.post(oat_milk()))
    _ = outsider.post_call(Server.rounds.reword(round, Edit.of(oat_milk(), oat_milk())))
    _ = outsider.post_call(Server.rounds.delete(round, Seen.of(oat_milk())))
    _ = outsider.post_call(submitting(round, :writer, "ABCDE"))
  }
}

fn submit_art(ada: Colleague, round: Str, letters: Str, range: Range, defense: Str) -> Reply {
  submission = Submission { craft: :art_director, order: order_of(letters), range, defense }
  ada.client.post_call(Server.entries.submit(round, Seen.of(oat_milk()), submission))
}

// Each two rankings give Wes the same count, once it's blurred.
test "nobody but a partner can tell someone's ranking, range or defense" {
  set_time_limit(5m)
  (one, another) = each(("ABCDE", "BACDE"), ("CBADE", "ABEDC"), ("EDCBA", "EDCAB"))
  two_worlds.run(play, worlds => {
    (dee, ada) = (hire("Dee", :director), hire("Ada"))
    round = post_round(dee)
    dee.client.send(submitting(round, :observer, "ABCDE"))
    wes = entrant(round, "Wes", :writer, "ABCDE")
    outsiders = [copy wes.client, copy dee.client, anonymous()]
    _ = worlds.secretly_either(
      owner: ada.client,
      outsiders: outsiders,
      () => submit_art(ada, round, one, Range { low: 0, high: 10 }, "It sings."),
      () => submit_art(ada, round, another, range_around(another), "It sells."),
    )

    wes.offer(round, ada)
    taking_back = Server.trials.take_back(round, ada.id, wes.sees(round, ada))
    for outsider in outsiders { _ = outsider.post_call(taking_back) }
    wes.offer(round, ada)
    try_the_briefs(outsiders, round)
  })
}

fn range_around(letters: Str) -> Range {
  if letters.starts_with("E") { Range { low: 9, high: 10 } } else { Range { low: 0, high: 3 } }
}

test "someone who hasn't ranked can't tell that there's a trial, even as a director" {
  set_time_limit(5m)
  two_worlds.run(play, worlds => {
    (round, wes, ada) = matched_pair()
    outsiders = [hire("New").client, signed_in("dee")]
    signed_in("dee").send(Server.rounds.set_open(round, false))
    wes.offer(round, ada)
    accepting = Server.trials.accept(round, wes.id, ada.sees(round, wes))
    _ = worlds.secretly(
      owner: ada.client,
      outsiders: outsiders,
      () => ada.client.post_call(accepting),
    )
    try_the_briefs(outsiders, round)
  })
}

test "an offer is known only to the two people that it's between" {
  set_time_limit(5m)
  two_worlds.run(play, worlds => {
    (round, wes, ada) = matched_pair()
    dee = signed_in("dee")
    dee.send(submitting(round, :observer, "ABCDE"))
    outsiders = [entrant(round, "Win", :writer, "ABCDE").client, dee]
    offering = Server.trials.offer(round, ada.id, posters())
    _ = worlds.secretly(
      owner: ada.client,
      outsiders: outsiders,
      () => wes.client.post_call(offering),
    )
    try_the_briefs(outsiders, round)
  })
}

test "only directors can tell what a member's email address is" {
  set_time_limit(5m)
  two_worlds.run(play, worlds => {
    (admin, outsiders) = (signed_in("admin"), [hire("Bo").client, anonymous()])
    round = admin.send(Server.rounds.post(oat_milk()))
    _ = worlds.secretly_either(
      owner: admin,
      outsiders: outsiders,
      () => admin.post_call(Server.people.invite("Ann", "ann@example.com", :member)),
      () => admin.post_call(Server.people.invite("Ann", "amy@example.com", :member)),
    )

    try_the_briefs(outsiders, round)
  })
}
