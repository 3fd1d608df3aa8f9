import tasks
import test_tabs { css, in_row }
import server/scenarios { becomes_true, wait }
import ./agency { Colleague, entrant, hire, matched_pair, order_of, pair_up, post_round, signed_in }
import ./main { play }

with scenarios

fn can_compare(colleague: Colleague, round: Str, other: Colleague) -> Bool {
  _ = colleague.client.send(Server.partners.compare(round, other.id)) catch refusal {
    expect refusal.kind is :not_found
    return false
  }

  true
}

test "rankings are shared from when an offer is accepted until the trial ends" {
  play(() => {
    (round, wes, ada) = matched_pair()
    expect not can_compare(wes, round, ada)
    wes.offer(round, ada)
    expect not can_compare(wes, round, ada) and not can_compare(ada, round, wes)
    ada.accept(round, wes)
    expect wes.client.send(Server.partners.compare(round, ada.id)).partner.order
      == order_of("BCAED")
    expect ada.client.send(Server.partners.compare(round, wes.id)).partner.order
      == order_of("ABCDE")
    wes.end_trial(round, ada)
    expect not can_compare(wes, round, ada) and not can_compare(ada, round, wes)
  })
}

test "nobody else sees partners' rankings, and partners don't see another round's" {
  play(() => {
    (round, wes, ada) = matched_pair()
    later = post_round(hire("Dan", :director))
    wes.rank(later, :writer, "ABCDE")
    ada.rank(later, :art_director, "BCAED")
    pair_up(round, wes, ada)
    expect not can_compare(wes, later, ada)

    admin = Colleague { client: signed_in("admin"), id: "" }
    for outsider in [admin, entrant(round, "Win", :writer, "ABCDE")] {
      expect not can_compare(outsider, round, ada) and not can_compare(outsider, round, wes)
    }
  })
}

test "an argument is conceded by one partner, who alone can reopen it" {
  play(() => {
    (round, wes, ada) = matched_pair()
    expect wes.client.send(Server.partners.set_conceded(round, ada.id, 0, true)) fails e
      and e.kind is :not_found
    pair_up(round, wes, ada)
    wes.client.send(Server.partners.set_conceded(round, ada.id, 0, true))
    expect ada.client.send(
      Server.partners.set_conceded(round, wes.id, 0, each(true, false))
    ) fails e and e.message.contains("Take the win")
    for number in [-1, 3] {
      expect ada.client.send(Server.partners.set_conceded(round, wes.id, number, true)) fails e
        and e.kind is :invalid
    }
  })
}

test "if both partners concede an argument at once, the quicker one loses it" {
  play(() => {
    (round, wes, ada) = matched_pair()
    pair_up(round, wes, ada)
    both = [wes, ada]
    simulate(only: [], () => {
      statuses = tasks.map_index(2, i => {
        Int(
          both[i].client.post_call(Server.partners.set_conceded(round, both[1 - i].id, 1, true))
            .status()
        )
      })

      expect statuses.sorted() == [200, 403]
      for i, status in statuses {
        arguments = both[i].client.send(Server.partners.compare(round, both[1 - i].id)).arguments
        expect arguments.map(it => it.outcome)
          == [:open, if status == 200 { :conceded } else { :won }, :open]
      }
    })
  })
}

// ## Through the page

test "partners see both rankings, each argument and the trial's dates" with test_tabs {
  play(() => {
    (round, wes, ada) = matched_pair()
    pair_up(round, wes, ada)
    tab = ada.client.open_tab("/rounds/{round}")
    tab.click("Compare rankings")
    expect tab.is_visible("You differ on 3 of 10 pairs. Only the two of you can see this.")
    expect tab.texts(css(".mine .letter")).join("") == "BCAED"
    expect tab.texts(css(".theirs .letter")).join("") == "ABCDE"
    expect tab.count(css(".crossing")) == 3

    // A's strand runs from third place on her side to first on his.
    strand = tab.attribute(css(".strand.idea-0"), "d") else ""
    expect strand.starts_with("M0 25 ") and strand.ends_with(" 5")
    expect tab.texts(css(".contender .letter")).join("") == "BA" + "CA" + "ED"
    expect tab.texts(css(".arguments li:first-child small")) == ["Your pick", "Their pick"]
    expect tab.texts(css(".dates dd")) == ["Mar 1, 2027", "Mar 15, 2027"]

    tab.hover(css(".arguments li:last-child"))
    expect tab.count(css(".strand.faded")) == 3 and tab.count(css(".crossing.faded")) == 2
    expect tab.count(css(".strand.idea-3.faded, .strand.idea-4.faded")) == 0
  })
}

test "a trial runs from when it's accepted, and goes on after it's due" with test_tabs {
  play(() => {
    (round, wes, ada) = matched_pair()
    wes.offer(round, ada)
    wait(48h)
    ada.accept(round, wes)
    wait(24h * 13)
    expect not wes.client.send(Server.partners.compare(round, ada.id)).is_overdue
    wait(48h)
    tab = wes.client.open_tab("/rounds/{round}/with/{ada.id}")
    expect tab.texts(css(".dates dd")) == ["Mar 3, 2027", "Mar 17, 2027"]
      and tab.is_visible("Time's up")
  })
}

test "when one partner ends the trial, the rankings go from the other's screen" with test_tabs {
  play(() => {
    (round, wes, ada) = matched_pair()
    pair_up(round, wes, ada)
    his = wes.client.open_tab("/rounds/{round}/with/{ada.id}")
    hers = ada.client.open_tab("/rounds/{round}/with/{wes.id}")
    his.click("End the trial")
    his.click("End it")
    expect his.address() == "/rounds/{round}" and his.is_visible("Trial ended")
    expect becomes_true(
      15s,
      () => hers.is_visible("You aren't in a trial together. If you were, it has ended."),
    )
    expect hers.count(css(".letter")) == 0
  })
}

test "each partner's score follows what has been conceded" with test_tabs {
  play(() => {
    round = post_round(hire("Dee", :director))
    (wes, ada) =
      (entrant(round, "Wes", :writer, "ABCDE"), entrant(round, "Ada", :art_director, "EACBD"))
    pair_up(round, wes, ada)
    his = wes.client.open_tab("/rounds/{round}/with/{ada.id}")
    hers = ada.client.open_tab("/rounds/{round}/with/{wes.id}")

    // These are 6, 5, 5, 4 and 2 places apart, adding both rankings together.
    expect his.texts(css(".contender .letter")).join("") == "BE" + "AE" + "DE" + "CE" + "BC"
    his.click("Concede B against C")
    expect becomes_true(15s, () => hers.is_visible("You won"))
    expect hers.texts(css(".score dd")) == ["1", "0", "4"]
      and his.texts(css(".score dd")) == ["0", "1", "4"]
    expect hers.texts(css(".lost strong")) == ["Barista tears"]
      and his.texts(css(".lost strong")) == ["Barista tears"]
    his.click("Reopen B against C")
    expect his.texts(css(".score dd")) == ["0", "0", "5"]
  })
}

test "a concession still stands in the same two people's next trial" with test_tabs {
  play(() => {
    (round, wes, ada) = matched_pair()
    pair_up(round, wes, ada)
    his = wes.client.open_tab("/rounds/{round}/with/{ada.id}")
    his.click("Concede A against B")
    wes.end_trial(round, ada)
    pair_up(round, ada, wes)

    his.reload()
    hers = ada.client.open_tab("/rounds/{round}/with/{wes.id}")
    expect his.texts(css(".score > div")) == ["Won 0", "Conceded 1", "Still open 2"]
    expect hers.texts(css(".score dd")) == ["1", "0", "2"] and hers.is_visible("You won")
    his.click("Reopen A against B")
    expect his.texts(css(".score dd")) == ["0", "0", "3"]
  })
}

test "two who ranked alike are only told so once they're partners" with test_tabs {
  play(() => {
    (round, _, _) = matched_pair()
    (win, mal) =
      (entrant(round, "Win", :writer, "ABCDE"), entrant(round, "Mal", :art_director, "ABCDE"))
    tab = win.client.open_tab("/rounds/{round}")
    expect tab.texts(in_row("mal@example.com", css(".gauge p")))
      == ["You differ on 0–1 of 10 pairs"]

    pair_up(round, win, mal)
    tab.visit("/rounds/{round}/with/{mal.id}")
    expect tab.is_visible("You differ on 0 of 10 pairs. Only the two of you can see this.")
    expect tab.is_visible("You agree on everything. You'll have to find something else.")
    expect tab.count(css(".strand")) == 5 and tab.count(css(".crossing")) == 0
  })
}

test "Tab picks out the strands of each argument, as pointing does, whoever conceded it"
    with test_tabs {
  play(() => {
    (round, wes, ada) = matched_pair()
    pair_up(round, wes, ada)
    ada.client.send(Server.partners.set_conceded(round, wes.id, 0, true))
    wes.client.send(Server.partners.set_conceded(round, ada.id, 1, true))
    tab = wes.client.open_tab("/rounds/{round}/with/{ada.id}")
    var picked_out = List<Text>()
    for _ in 0..20 {
      if tab.is_focused("End the trial") { break }
      tab.press("tab")
      bright = "ABCDE".bytes.filter(it => tab.count(css(".strand.idea-{it - 'A'}.faded")) == 0)
      if bright.size == 2 { picked_out.push(bright.utf8_lossy()) }
    }

    expect picked_out == ["AB", "AC", "DE"]
  })
}
