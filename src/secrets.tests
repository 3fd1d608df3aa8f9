// Each of these plays a scene twice, changing only a secret, and fails if any route then sends an
// outsider something different.
import calls { Edit, Seen }
import server/scenarios { Reply, TestClient, anonymous }
import server/two_worlds
import ./access { Membership }
import ./account
import ./agency {
  Colleague, disabling, entrant, hire, matched_pair, oat_milk, pair_up, post_round, posters,
  signed_in, submitting, team_up,
}
import ./main { play }
import ./partners
import ./people
import ./rounds
import ./teams
import ./trials

with scenarios

// two_worlds can't make up the arguments for these, so each outsider sends them in the scene.
fn send_sample_calls(outsiders: [TestClient], round: Str) {
  spare = hire("Spare")  // It only tries to disable the others if it has seen that call work.
  for outsider in outsiders {
    _ = outsider.post_call(Server.rounds.post(oat_milk()))
    _ = outsider.post_call(Server.rounds.reword(round, Edit.of(oat_milk(), oat_milk())))
    _ = outsider.post_call(Server.rounds.delete(round, Seen.of(oat_milk())))
    _ = outsider.post_call(submitting(round, :writer, "ABCDE"))
    _ = outsider.post_call(Server.people.disable(spare.id, Seen.of(none)))
  }
}

// The admin ranks as a writer, so that they have the most that a role and a match can give.
fn ranked_admin(round: Str) -> TestClient {
  admin = signed_in("admin")
  admin.send(submitting(round, :writer, "ABCDE"))
  admin
}

// Each two rankings give Wes the same count, once it's blurred.
test "nobody but a partner can tell someone's ranking, range or defense" {
  set_time_limit(5m)
  (one, another, low, high) =
    each(("ABCDE", "BACDE", 0, 3), ("CBADE", "ABEDC", 0, 3), ("EDCBA", "EDCAB", 9, 10))
  two_worlds.run(play, worlds => {
    (dee, ada) = (hire("Dee", :director), hire("Ada"))
    round = post_round(dee)
    dee.rank(round, :observer, "ABCDE")
    wes = entrant(round, "Wes", :writer, "ABCDE")
    outsiders = [copy wes.client, copy dee.client, ranked_admin(round), anonymous()]
    _ = worlds.secretly_either(
      owner: ada.client,
      outsiders: outsiders,
      () => ada.client.post_call(submitting(round, :art_director, one, 0, 10, "It sings.")),
      () => ada.client.post_call(submitting(round, :art_director, another, low, high, "It sells.")),
    )

    wes.offer(round, ada)
    taking_back = Server.trials.take_back(round, ada.id, wes.sees(round, ada))
    for outsider in outsiders { _ = outsider.post_call(taking_back) }
    wes.offer(round, ada)
    send_sample_calls(outsiders, round)
  })
}

// Ada ranks in secret, and then `go_on` is played with the round, Ada and Wes, who is an outsider.
fn keep_ranking_from_wes(go_on: concurrent fn(Str, Colleague, Colleague)) {
  two_worlds.run(play, worlds => {
    (round, ada) = (post_round(hire("Dee", :director)), hire("Ada"))
    wes = entrant(round, "Wes", :writer, "ABCDE")
    outsiders = [copy wes.client, ranked_admin(round)]
    _ = worlds.secretly_either(
      owner: ada.client,
      outsiders: outsiders,
      () => ada.client.post_call(submitting(round, :art_director, "ABCDE", 0, 10, "It sings.")),
      () => ada.client.post_call(submitting(round, :art_director, "BACDE", 0, 3, "It sells.")),
    )

    go_on(round, ada, wes)
    taking_back = Server.trials.take_back(round, ada.id, wes.sees(round, ada))
    for outsider in outsiders { _ = outsider.post_call(taking_back) }

    // There's an argument to concede in just one of the worlds.
    _ = wes.client.post_call(Server.partners.set_conceded(round, ada.id, 0, true))
    send_sample_calls(outsiders, round)
  })
}

test "making an offer doesn't give a ranking away" {
  set_time_limit(5m)
  keep_ranking_from_wes((round, ada, wes) => ada.offer(round, wes))
}

test "passing on an offer doesn't give a ranking away" {
  set_time_limit(5m)
  keep_ranking_from_wes((round, ada, wes) => {
    wes.offer(round, ada)
    ada.decline(round, wes)
  })
}

test "being in a trial doesn't give a ranking away to anyone but the partner" {
  set_time_limit(5m)
  keep_ranking_from_wes((round, ada, wes) => {
    wes.offer(round, ada)
    win = entrant(round, "Win", :writer, "ABCED")
    pair_up(round, ada, win)
  })
}

test "a partner who didn't look can't find a ranking out once the trial has ended" {
  set_time_limit(5m)
  keep_ranking_from_wes((round, ada, wes) => {
    pair_up(round, wes, ada)
    ada.end_trial(round, wes)
  })
}

// A writer who is also suggested to Ada, a director and an admin, who have all ranked.
fn onlookers(round: Str) -> List<TestClient> {
  dee = signed_in("dee")
  dee.send(submitting(round, :observer, "ABCDE"))
  [entrant(round, "Win", :writer, "ABCDE").client, dee, ranked_admin(round)]
}

test "someone who hasn't ranked can't tell that there's a trial, even as a director or an admin" {
  set_time_limit(5m)
  two_worlds.run(play, worlds => {
    (round, wes, ada) = matched_pair()
    outsiders = [hire("New").client, signed_in("dee"), signed_in("admin")]
    signed_in("dee").send(Server.rounds.set_open(round, false))
    wes.offer(round, ada)
    accepting = Server.trials.accept(round, wes.id, ada.sees(round, wes))
    _ = worlds.secretly(
      owner: ada.client,
      outsiders: outsiders,
      () => ada.client.post_call(accepting),
    )
    send_sample_calls(outsiders, round)
  })
}

test "an offer is known only to the two people that it's between" {
  set_time_limit(5m)
  two_worlds.run(play, worlds => {
    (round, wes, ada) = matched_pair()
    outsiders = onlookers(round)
    offering = Server.trials.offer(round, ada.id, posters())
    _ = worlds.secretly(
      owner: ada.client,
      outsiders: outsiders,
      () => wes.client.post_call(offering),
    )
    send_sample_calls(outsiders, round)
  })
}

test "a no is known only to the two people that it's between" {
  set_time_limit(5m)
  two_worlds.run(play, worlds => {
    (round, wes, ada) = matched_pair()
    outsiders = onlookers(round)
    wes.offer(round, ada)
    declining = Server.trials.decline(round, wes.id, ada.sees(round, wes))
    _ = worlds.secretly(
      owner: wes.client,
      outsiders: outsiders,
      () => ada.client.post_call(declining),
    )
    send_sample_calls(outsiders, round)
  })
}

test "a concession is known only to the two partners" {
  set_time_limit(5m)
  two_worlds.run(play, worlds => {
    (round, wes, ada) = matched_pair()
    outsiders = onlookers(round)
    pair_up(round, wes, ada)
    conceding = Server.partners.set_conceded(round, wes.id, 0, true)
    _ = worlds.secretly(
      owner: wes.client,
      outsiders: outsiders,
      () => ada.client.post_call(conceding),
    )
    send_sample_calls(outsiders, round)
  })
}

// Wes says yes in secret, and then `go_on` is played with the round, Wes and Ada, who is an
// outsider. Her own yes may tell her, by making a team, so it's only sent where `go_on` sends it.
fn keep_yes_from_ada(go_on: concurrent fn(Str, Colleague, Colleague)) {
  two_worlds.run(
    play,
    worlds => {
      (round, wes, ada) = matched_pair()
      outsiders = onlookers(round) + [copy ada.client]

      // They've been a team before, which gives the outsiders a call to part.
      pair_up(round, wes, ada)
      team_up(round, wes, ada)
      parting = ada.parting()
      ada.client.send(parting)

      pair_up(round, wes, ada)
      saying_yes = Server.teams.say_yes(round, ada.id, wes.sees(round, ada))
      _ = worlds.secretly(
        owner: wes.client,
        outsiders: outsiders,
        () => wes.client.post_call(saying_yes),
      )
      _ = wes.client.post_call(Server.partners.compare(round, ada.id))
      ada.take_back_yes(round, wes)
      go_on(round, wes, ada)
      for outsider in outsiders { _ = outsider.post_call(parting) }
      send_sample_calls(outsiders, round)
    },
    except: ["POST /_calls/teams/say_yes"],
  )
}

test "nobody can tell that someone has said yes, even their partner" {
  set_time_limit(5m)
  keep_yes_from_ada((_, _, _) => {})
}

test "nobody can tell that there was a yes in a trial that has ended" {
  set_time_limit(5m)
  keep_yes_from_ada((round, wes, ada) => {
    ada.end_trial(round, wes)
    pair_up(round, wes, ada)
    _ = ada.say_yes(round, wes)
  })
}

test "an admin can't tell that there was a yes by disabling someone" {
  set_time_limit(5m)
  keep_yes_from_ada((round, wes, ada) => {
    wes.set_left(true)
    _ = ada.client.post_call(Server.teams.say_yes(round, wes.id, ada.sees(round, wes)))
    wes.set_left(false)
    _ = ada.say_yes(round, wes)
  })
}

test "someone who teams up elsewhere can't tell that there was a yes" {
  set_time_limit(5m)
  keep_yes_from_ada((round, wes, ada) => {
    later = signed_in("dee").send(Server.rounds.post(oat_milk()))
    ada.rank(later, :art_director, "BCAED")
    wyn = entrant(later, "Wyn", :writer, "ABCDE")
    pair_up(later, wyn, ada)
    team_up(later, wyn, ada)
    _ = ada.client.post_call(Server.teams.say_yes(round, wes.id, ada.sees(round, wes)))
  })
}

fn form_two_teams(round: Str, writers: [Colleague], art_directors: [Colleague]) -> Reply {
  for i, writer in writers {
    pair_up(round, writer, art_directors[i])
    team_up(round, writer, art_directors[i])
  }

  writers[0].client.post_call(Server.teams.mine())
}

test "only a director who has ranked its round is told who is in a team with whom" {
  set_time_limit(5m)
  two_worlds.run(play, worlds => {
    (round, wes, ada) = matched_pair()
    writers = [copy wes, entrant(round, "Win", :writer, "ABCDE")]
    mal = entrant(round, "Mal", :art_director, "BCAED")
    outsiders = [
      entrant(round, "Abe", :art_director, "BCAED").client,
      signed_in("dee"),
      signed_in("admin"),
    ]
    signed_in("dee").send(Server.rounds.set_open(round, false))

    // It doesn't help to have ranked another round.
    _ = ranked_admin(signed_in("dee").send(Server.rounds.post(oat_milk())))
    _ = worlds.secretly_either(
      owner: wes.client,
      outsiders: outsiders,
      () => form_two_teams(round, writers, [copy ada, copy mal]),
      () => form_two_teams(round, writers, [copy mal, copy ada]),
    )

    send_sample_calls(outsiders, round)
  })
}

test "a director who hasn't ranked can't tell that there's a team at all" {
  set_time_limit(5m)
  two_worlds.run(play, worlds => {
    (round, wes, ada) = matched_pair()
    outsiders = [signed_in("dee"), signed_in("admin")]
    signed_in("dee").send(Server.rounds.set_open(round, false))
    pair_up(round, wes, ada)
    expect not wes.say_yes(round, ada)
    second_yes = Server.teams.say_yes(round, wes.id, ada.sees(round, wes))
    _ = worlds.secretly(
      owner: ada.client,
      outsiders: outsiders,
      () => ada.client.post_call(second_yes),
    )

    guess = Membership { teammate_id: ada.id, round_id: round, since: Moment.epoch() }
    for outsider in outsiders {
      _ = outsider.post_call(Server.teams.part(Seen.of(guess)))
      _ = outsider.post_call(Server.people.withdraw(ada.id))
      _ = outsider.post_call(Server.people.disable(ada.id, Seen.of(some(wes.id))))
      _ = outsider.post_call(Server.people.disable(wes.id, Seen.of(none)))
    }

    send_sample_calls(outsiders, round)
  })
}

test "only directors can tell the address of someone who hasn't ranked" {
  set_time_limit(5m)
  two_worlds.run(play, worlds => {
    (admin, outsiders) = (signed_in("admin"), [hire("Bo").client, anonymous()])
    round = admin.send(Server.rounds.post(oat_milk()))
    _ = worlds.secretly_either(
      owner: admin,
      outsiders: outsiders,
      () => admin.post_call(Server.people.invite("Ann", "ann@example.com", :member)),
      () => admin.post_call(Server.people.invite("Ann", "amy@example.com", :member)),
    )

    send_sample_calls(outsiders, round)
  })
}

// Ann signs in as `login`, and differs from ABCDE on 3 pairs.
fn rank_as_ann(round: Str, login: Str, has_left: Bool) -> Reply {
  ann = entrant(round, login, :art_director, "BCAED", 3, 7)
  ann.set_profile("Ann")

  // Outsiders repeat the scene's calls, so they would otherwise sign in as her.
  ann.client.send(Server.account.change_password("a-password", "her-own-password"))
  admin = signed_in("admin")
  admin.post_call(if has_left { disabling(admin, ann.id) } else { Server.people.enable(ann.id) })
}

test "a member can't tell the address of someone who has ranked, but isn't suggested to them" {
  set_time_limit(5m)
  has_left = each(false, true)
  two_worlds.run(play, worlds => {
    round = post_round(hire("Dee", :director))

    // Wes's ranking is too close for her, unless she has left, when he would otherwise suit her.
    wes = entrant(round, "Wes", :writer, if has_left { "ABCDE" } else { "BCADE" })
    outsiders = [wes.client, entrant(round, "Abe", :art_director, "ABCDE").client]
    _ = worlds.secretly_either(
      owner: signed_in("admin"),
      outsiders: outsiders,
      () => rank_as_ann(round, "ann", has_left),
      () => rank_as_ann(round, "amy", has_left),
    )

    send_sample_calls(outsiders, round)
  })
}
