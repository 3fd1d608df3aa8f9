import tasks
import test_tabs { css }
import server/scenarios { becomes_true, wait }
import ./agency { TwoRounds, entrant, hire, matched_pair, pair_up, posters, two_rounds }
import ./main { play }
import ./suggestions { Standing }

with scenarios

test "an offer becomes a trial only when the other person accepts it" {
  play(() => {
    (round, wes, ada) = matched_pair()
    wes.offer(round, ada)
    expect wes.accept(round, ada) fails e and e.message == "You can't answer your own offer."
    expect wes.view_of(round, ada).standing is :you_offered
    expect ada.view_of(round, wes).standing is :they_offered

    seen = ada.sees(round, wes)
    expect ada.client.send(Server.trials.take_back(round, wes.id, seen)) fails e
      and e.kind is :forbidden
    win = entrant(round, "Win", :writer, "ABCDE")
    expect win.client.send(Server.trials.accept(round, each(ada.id, wes.id), seen)) fails e
      and e.kind is :not_found

    ada.accept(round, wes)
    expect wes.view_of(round, ada).standing is :partners
    expect wes.client.send(Server.trials.take_back(round, ada.id, seen)) fails e
      and e.message == "That offer has already been answered."
  })
}

test "a trial can't be offered to anyone who isn't a match, or before ranking" {
  play(() => {
    (round, wes, ada) = matched_pair()
    unmatched = [
      entrant(round, "Far", :art_director, "EDCBA"),
      entrant(round, "Fussy", :art_director, "BCAED", 4, 6),
      entrant(round, "Win", :writer, "BCAED"),
      entrant(round, "Obi", :observer, "BCAED"),
      hire("New"),
      copy wes,
    ]

    for other in unmatched {
      expect wes.offer(round, other) fails e and e.message.contains("has been suggested to you")
      expect other.offer(round, wes) fails e and e.message.contains("has been suggested to you")
    }

    expect ada.offer("no-such-round", wes) fails e and e.kind is :not_found
  })
}

test "after a no, only the person who said it can make the next offer" {
  play(() => {
    (round, wes, ada) = matched_pair()
    wes.offer(round, ada)
    ada.decline(round, wes)
    expect ada.accept(round, wes) fails e and e.kind is :forbidden
    expect wes.take_back(round, ada) fails _
    expect wes.offer(round, ada) fails e and e.message.contains("the next move is theirs")
    expect not wes.view_of(round, ada).may_offer and ada.view_of(round, wes).may_offer
    pair_up(round, ada, wes)
  })
}

test "a no holds only in its own round" {
  play(() => {
    TwoRounds { oats, tea, win, mal, .. } = two_rounds()
    win.offer(oats, mal)
    mal.decline(oats, win)
    expect not win.view_of(oats, mal).may_offer
    pair_up(tea, win, mal)
  })
}

test "an offer that has been swapped for another isn't accepted unread" {
  play(() => {
    (round, wes, ada) = matched_pair()
    wes.offer(round, ada)
    seen = ada.sees(round, wes)
    wes.take_back(round, ada)
    expect ada.client.send(Server.trials.accept(round, wes.id, seen)) fails e
      and e.message.contains("taken back")
    wes.client.send(Server.trials.offer(round, ada.id, Project { ..posters(), weeks: 12 }))
    expect ada.client.send(Server.trials.accept(round, wes.id, seen)) fails e
      and e.code == "changed_elsewhere"
  })
}

test "other offers wait while someone is in a trial, and can be accepted once it ends" {
  play(() => {
    (round, wes, ada) = matched_pair()
    (abe, amy) =
      (entrant(round, "Abe", :art_director, "BCAED"), entrant(round, "Amy", :art_director, "BCAED"))
    abe.offer(round, wes)
    pair_up(round, wes, ada)
    expect wes.accept(round, abe) fails e
      and e.message == "You're already in a trial from this round."
    expect wes.offer(round, amy) fails e
      and e.message == "You're already in a trial from this round."
    expect amy.offer(round, wes) fails e and e.message == "Wes is in a trial with someone else."
    expect abe.end_trial(round, wes) fails e and e.kind is :not_found

    ada.end_trial(round, wes)
    wes.accept(round, abe)
  })
}

test "three art directors accept one writer's offers at once, and just one gets the trial" {
  play(() => {
    (round, wes, ada) = matched_pair()
    rivals = [
      ada,
      entrant(round, "Abe", :art_director, "BCAED"),
      entrant(round, "Amy", :art_director, "BCAED"),
    ]
    for rival in rivals { wes.offer(round, rival) }
    answers = rivals.map(rival => Server.trials.accept(round, wes.id, rival.sees(round, wes)))
    simulate(only: [], () => {
      replies = tasks.map_index(3, i => rivals[i].client.post_call(answers[i]))
      expect replies.map(reply => Int(reply.status())).sorted() == [200, 403, 403]
      expect rivals.count(rival => wes.view_of(round, rival).standing is :partners) == 1
    })
  })
}

test "if two people offer at once, one is told to answer the other" {
  play(() => {
    (round, wes, ada) = matched_pair()
    both = [wes, ada]
    simulate(only: [], () => {
      replies = tasks.map_index(
        2,
        i => both[i].client.post_call(Server.trials.offer(round, both[1 - i].id, posters())),
      )
      expect replies.count(reply => reply.status() == 200) == 1
      expect replies.count(reply => reply.contains("Answer that one")) == 1
    })
  })
}

test "if an offer is answered just as it's taken back, only one of the two happens" {
  (answer, standing) = each(("accept", Standing.partners), ("decline", Standing.they_declined))
  play(() => {
    (round, wes, ada) = matched_pair()
    wes.offer(round, ada)
    seen = ada.sees(round, wes)
    answering = if answer == "accept" {
      Server.trials.accept(round, wes.id, seen)
    } else {
      Server.trials.decline(round, wes.id, seen)
    }

    moves = [
      (copy ada.client, answering),
      (copy wes.client, Server.trials.take_back(round, ada.id, seen)),
    ]
    simulate(only: [], () => {
      statuses = tasks.map_index(2, i => Int(moves[i].0.post_call(moves[i].1).status()))
      outcome = (statuses, wes.view_of(round, ada).standing)
      expect outcome == ([200, 403], standing) or outcome == ([404, 200], :untried)
    })
  })
}

test "an acceptance is saved once, even if the server crashes or its disk fails" {
  play(() => {
    (round, wes, ada) = matched_pair()
    wes.offer(round, ada)
    accepting = Server.trials.accept(round, wes.id, ada.sees(round, wes))
    same_call = ada.client.with_header("idempotency-key", "yes")
    _ = simulate(() => same_call.post_call(accepting))
    same_call.send(accepting)
    expect wes.view_of(round, ada).standing is :partners
  })
}

test "a leaver's offer can't be accepted, but a trial with them can be ended" {
  play(() => {
    (round, wes, ada) = matched_pair()
    abe = entrant(round, "Abe", :art_director, "BCAED")
    abe.offer(round, wes)
    seen = wes.sees(round, abe)
    pair_up(round, wes, ada)
    for leaver in [ada, abe] { leaver.set_left(true) }
    wes.end_trial(round, ada)
    expect wes.client.send(Server.trials.accept(round, abe.id, seen)) fails e
      and e.message == "Abe has left the agency."
  })
}

// ## Through the page

test "a writer offers a trial, and an art director reads it and accepts" with test_tabs {
  play(() => {
    (round, wes, ada) = matched_pair()
    _ = entrant(round, "Al", :writer, "ABCED", 0, 10)
    _ = entrant(round, "Bea", :writer, "ACBDE", 0, 10)
    (his, hers) = (wes.client.open_tab("/rounds/{round}"), ada.client.open_tab("/rounds/{round}"))
    expect hers.texts(css(".suggestion h3")) == ["Bea", "Wes"]
    his.click("Offer Ada a trial")
    his.type("Project", "Radio spot")
    his.type("What you have in mind (optional)", "Thirty seconds of mooing.")
    his.type("Weeks", "13")
    his.click("Send the offer")
    expect his.is_visible("A trial lasts from 1 to 12 weeks.")
    his.type("Weeks", "3")
    his.set_network(each(:ok, :lost_reply(1)))
    his.click("Send the offer")
    wait(45s)
    expect his.is_visible("Offer sent") and not his.is_visible("Send the offer")

    expect hers.texts(css(".suggestion h3")) == ["Wes", "Bea"]
    expect hers.texts(css(".project p")) == ["Radio spot, for 3 weeks", "Thirty seconds of mooing."]
    hers.click("Accept Wes's offer")
    hers.click("Start the trial")
    expect hers.address() == "/rounds/{round}/with/{wes.id}"
    expect becomes_true(15s, () => his.is_visible("Your partner"))
    hers.visit("/rounds/{round}")
    expect hers.is_visible("You're already in a trial from this round.")
    expect not hers.is_visible("Offer Bea a trial")
  })
}

test "an offer is taken back, or passed on" with test_tabs {
  play(() => {
    (round, wes, ada) = matched_pair()
    wes.offer(round, ada)
    his = wes.client.open_tab("/rounds/{round}")
    his.click("Take back your offer to Ada")
    expect his.is_visible("Offer Ada a trial")

    wes.offer(round, ada)
    hers = ada.client.open_tab("/rounds/{round}")
    hers.click("Pass on Wes's offer")
    hers.click(css("dialog button", text: "Pass"))
    expect hers.is_visible("You passed") and hers.is_visible("Offer Wes a trial")
    expect becomes_true(15s, () => his.is_visible("They passed"))
      and not his.is_visible("Offer Ada a trial")
  })
}

test "taking an offer back clears an earlier no" with test_tabs {
  play(() => {
    (round, wes, ada) = matched_pair()
    wes.offer(round, ada)
    ada.decline(round, wes)
    expect wes.offer(round, ada) fails e and e.kind is :forbidden
    ada.offer(round, wes)
    ada.take_back(round, wes)
    his = wes.client.open_tab("/rounds/{round}")
    expect his.count(css(".suggestion .badge")) == 0 and his.is_visible("Offer Ada a trial")
    wes.offer(round, ada)
  })
}

test "of two who accept the same writer, the slower is told why not" with test_tabs {
  play(() => {
    (round, wes, ada) = matched_pair()
    abe = entrant(round, "Abe", :art_director, "BCAED")
    wes.offer(round, ada)
    wes.offer(round, abe)
    slow = abe.client.open_tab("/rounds/{round}")
    slow.click("Accept Wes's offer")
    slow.set_network(:late_request(2s))
    slow.click("Start the trial")
    ada.accept(round, wes)
    expect becomes_true(15s, () => slow.is_visible("On hold. Wes is in a trial with someone else."))
    expect not slow.is_visible("Accept Wes's offer") and not slow.is_visible("Your partner")
  })
}
