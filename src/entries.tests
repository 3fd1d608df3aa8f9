import calls { Edit }
import tasks
import test_tabs { css }
import server/scenarios { becomes_true, kill, start, wait }
import ./agency {
  arrange, brief_of, defense_field, entrant, hire, letters_in, oat_milk, order_of, pair_up,
  post_round, submitting,
}
import ./main { play }
import ./rounds

with scenarios

test "a ranking is locked once it's submitted, even after a restart" {
  play(() => {
    round = post_round(hire("Dee", :director))
    wes = entrant(round, "Wes", :writer, "BACED", 2, 5).client
    kill()
    start([])
    expect wes.send(submitting(round, :art_director, "ABCDE")) fails e
      and e.message.contains("locked")
    expect wes.send(Server.entries.mine(round))
      == Submission { craft: :writer, order: [1, 0, 2, 4, 3], range: Range { low: 2, high: 5 } }
  })
}

test "of two rankings that one person sends at once, just one is kept" {
  play(() => {
    (round, wes) = (post_round(hire("Dee", :director)), hire("Wes").client)
    orders = ["ABCDE", "EDCBA"]
    simulate(only: [], () => {
      replies = tasks.map_index(2, i => wes.post_call(submitting(round, :writer, orders[i])))
      expect replies.count(reply => reply.status() == 200) == 1
      kept = replies.find_where(reply => reply.status() == 200) else never
      expect wes.send(Server.entries.mine(round))?.order == order_of(orders[kept])
    })
  })
}

test "a ranking that leaves an idea out, or a range that could give one away, is refused" {
  play(() => {
    (round, wes) = (post_round(hire("Dee", :director)), hire("Wes").client)
    expect wes.send(submitting(round, :writer, "ABCD")) fails e
      and e.message == "Rank every idea exactly once."
    for (low, high) in [(0, 0), (10, 10), (1, 5), (3, 9), (3, 11)] {
      expect wes.send(submitting(round, :writer, "ABCDE", low, high)) fails e
        and e.message.starts_with("Choose a range from 0 to 10")
    }

    expect wes.send(Server.entries.mine(round)) is none
  })
}

test "a range can be widened, but not narrowed or moved" {
  play(() => {
    round = post_round(hire("Dee", :director))
    wes = entrant(round, "Wes", :writer, "ABCDE", 3, 5).client
    for (low, high) in [(4, 5), (3, 4), (4, 8), (1, 5)] {
      expect wes.send(Server.entries.widen(round, Range { low, high })) fails e
        and e.kind is :invalid
    }

    wes.send(Server.entries.widen(round, Range { low: 2, high: 6 }))
    expect wes.send(Server.entries.mine(round))?.range == Range { low: 2, high: 6 }
    expect hire("Ada").client.send(Server.entries.widen(round, Range { low: 0, high: 10 })) fails e
      and e.message == "Lock in your ranking first."
  })
}

test "a closed round takes no rankings until a director reopens it" {
  play(() => {
    (dee, wes) = (hire("Dee", :director), hire("Wes").client)
    round = post_round(dee)
    dee.client.send(Server.rounds.set_open(round, false))
    expect wes.send(submitting(round, :writer, "ABCDE")) fails e
      and e.message.contains("has closed")
    expect wes.send(Server.rounds.set_open(round, true)) fails e and e.kind is :forbidden
    dee.client.send(Server.rounds.set_open(round, true))
    wes.send(submitting(round, :writer, "ABCDE"))
  })
}

test "ideas can't be reworded under someone who is ranking them, or who has" {
  play(() => {
    (dee, wes) = (hire("Dee", :director), hire("Wes").client)
    (round, soy) = (post_round(dee), Brief { ..oat_milk(), title: "Soy milk" })
    _ = dee.client.send(Server.rounds.reword(round, Edit.of(oat_milk(), soy)))
    expect wes.send(submitting(round, :writer, "ABCDE")) fails e
      and e.message.contains("have changed")

    _ = dee.client.send(Server.rounds.reword(round, Edit.of(soy, oat_milk())))
    wes.send(submitting(round, :writer, "ABCDE"))
    expect dee.client.send(Server.rounds.reword(round, Edit.of(oat_milk(), soy))) fails e
      and e.message.contains("has to stay as it is")
    expect dee.client.send(Server.rounds.delete(round, Seen.of(oat_milk()))) fails e
      and e.message.contains("has to stay as it is")
  })
}

// ## Through the page

test "a writer ranks the ideas, locks them in, and later widens their range" with test_tabs {
  play(() => {
    (round, wes) = (post_round(hire("Dee", :director)), hire("Wes").client)
    tab = wes.open_tab("/rounds/{round}")
    arrange(tab, "CAEBD")
    tab.type("Least disagreement", "3")
    tab.type("Most disagreement", "9")
    expect tab.is_visible("3–10 of 10 pairs")
    expect tab.texts(css("figcaption")) == ["At least: 3 crossings", "At most: 10 crossings"]
    expect letters_in(tab, ".example") == "CAEBD" + "ABCED" + "CAEBD" + "DBEAC"
    expect tab.count(css(".crossing")) == 13
    tab.type(defense_field, "It has a body count.")
    tab.click("Writer")
    tab.click("Lock in my ranking")
    expect tab.is_visible("C, A, E, B, D, best first. Writer. You can't change either afterward.")
    tab.click("Not yet")
    expect wes.send(Server.entries.mine(round)) is none

    tab.click("Lock in my ranking")
    tab.click("Lock it in")
    expect letters_in(tab, ".own-entry") == "CAEBD" and tab.is_visible("It has a body count.")
    expect wes.send(Server.entries.mine(round))?.order == order_of("CAEBD")
    expect not tab.is_visible("Lock in my ranking")

    tab.click("Widen")
    tab.type("Least disagreement", "5")
    tab.click("Widen my range")
    expect tab.is_visible("Your range is 3–10. It can get wider, but not narrower.")
    tab.type("Least disagreement", "1")
    tab.click("Widen my range")
    expect tab.is_visible("0–10 of 10 pairs") and not tab.is_visible("Widen")
  })
}

// With this many, two shuffles are the same only once in 40,320 times.
fn post_eight_ideas() -> Text {
  brief = brief_of("Tea", ["Steep", "Stir", "Sip", "Spill", "Stew", "Sigh", "Strain", "Slurp"])
  hire("Dee", :director).client.send(Server.rounds.post(brief))
}

test "taking a colleague's name doesn't show the order that their ideas started in" with test_tabs {
  play(() => {
    (round, wes, ada) = (post_eight_ideas(), hire("Wes"), hire("Ada").client)
    hers = letters_in(ada.open_tab("/rounds/{round}"), ".ranking")
    wes.set_profile("Ada")
    expect letters_in(wes.client.open_tab("/rounds/{round}"), ".ranking") != hers
  })
}

// One person's devices share all that a colleague or the server could know of them.
test "nothing but the device decides the order that the ideas start in" with test_tabs {
  play(() => {
    (round, ada) = (post_eight_ideas(), hire("Ada").client)
    orders = ["desk", "laptop", "phone"].map(device => {
      tab = ada.open_tab("/rounds/{round}", browser: device)
      order = letters_in(tab, ".ranking")
      tab.reload()
      expect letters_in(tab, ".ranking") == order
      order
    })

    expect Set.of(orders).size == 3
  })
}

test "the smallest and the largest round go from the form to the partners' screen" with test_tabs {
  (size, pairs, blurred) = each((4, 6, "5–6"), (8, 28, "27–28"))
  play(() => {
    (dee, wes, ada) = (hire("Dee", :director), hire("Wes"), hire("Ada"))
    brief =
      brief_of("Tea", ["Steep", "Stir", "Sip", "Spill", "Stew", "Sigh", "Strain", "Slurp"][..size])
    round = dee.client.send(Server.rounds.post(brief))
    tab = wes.client.open_tab("/rounds/{round}")
    letters = letters_in(tab, ".ranking")
    expect letters.size == size
    tab.type("Most disagreement", "{pairs - 1}")
    tab.click("Writer")
    tab.click("Lock in my ranking")
    tab.click("Lock it in")

    ada.rank(round, :art_director, letters.bytes.reversed().utf8_lossy(), high: pairs)
    pair_up(round, ada, wes)
    tab.reload()
    expect tab.texts(css(".gauge p")) == ["You differ on {blurred} of {pairs} pairs"]
    tab.click("Compare rankings")
    expect tab.is_visible(
      "You differ on {pairs} of {pairs} pairs. Only the two of you can see this."
    )
    expect letters_in(tab, ".mine") == letters
    expect tab.count(css(".crossing")) == pairs and tab.count(css(".arguments li")) == pairs
  })
}

test "the form starts from the last craft, and a bad network doesn't upset it" with test_tabs {
  play(() => {
    dee = hire("Dee", :director)
    ada = entrant(post_round(dee), "Ada", :art_director, "ABCDE").client
    round = post_round(dee)
    tab = ada.open_tab("/rounds/{round}")
    expect tab.is_checked("Art director")
    tab.click("Lock in my ranking")
    tab.set_network(each(:lost_request(1), :lost_reply(1), :repeat(5s)))
    tab.click("Lock it in")
    wait(45s)
    expect tab.is_visible("Locked") and not tab.has_text(css("body"), "already ranked")
    expect ada.send(Server.entries.mine(round))?.craft == :art_director
  })
}

test "someone who is ranking keeps their order if an idea is removed, and is warned"
    with test_tabs {
  play(() => {
    (dee, wes) = (hire("Dee", :director), hire("Wes").client)
    round = post_round(dee)
    tab = wes.open_tab("/rounds/{round}")
    arrange(tab, "EDCBA")
    tab.click("Writer")
    fewer = Brief { ..oat_milk(), ideas: oat_milk().ideas.filter(idea => idea.id != 1) }
    _ = dee.client.send(Server.rounds.reword(round, Edit.of(oat_milk(), fewer)))
    expect becomes_true(15s, () => letters_in(tab, ".ranking") == "DCBA")
    expect tab.texts(css(".ranking strong"))
      == ["Eat a field", "Dairy diary", "Cereal killer", "Ask a cow"]

    tab.click("Lock in my ranking")
    tab.click("Lock it in")
    expect tab.has_text(css("body"), "changed") and wes.send(Server.entries.mine(round)) is none
    tab.click("Lock in my ranking")
    tab.click("Lock it in")
    expect wes.send(Server.entries.mine(round))?.range == Range { low: 2, high: 6 }
  })
}

test "a director closes a round, and can't edit one that has been ranked" with test_tabs {
  play(() => {
    dee = hire("Dee", :director)
    round = post_round(dee)
    _ = entrant(round, "Ada", :art_director, "ABCDE")
    (desk, late) =
      (dee.client.open_tab("/rounds/{round}"), hire("Wes").client.open_tab("/rounds/{round}"))
    expect not desk.is_visible("Edit") and not desk.is_visible("Delete")
    desk.click("Close the round")
    expect becomes_true(15s, () => late.has_text(css("main"), "closed before you ranked it"))
    desk.click("Reopen the round")
    expect becomes_true(15s, () => late.is_visible("Lock in my ranking"))
  })
}
