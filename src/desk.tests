import test_tabs { css }
import server/scenarios { becomes_true }
import ./agency { entrant, hire, matched_pair, pair_up, post_round, signed_in, submitting }
import ./main { play }
import ./rounds

with scenarios

test "the desk is for directors, who see no trials until they've ranked, even in a closed round" {
  play(() => {
    (round, wes, ada) = matched_pair()
    pair_up(round, wes, ada)
    expect wes.client.send(Server.desk.overview(round)) fails e and e.kind is :forbidden
    dee = signed_in("dee")
    dee.send(Server.rounds.set_open(round, each(true, false)))
    expect dee.send(Server.desk.overview(round)).trials is none
  })
}

test "the desk counts each craft, and lists just this round's agreed trials" with test_tabs {
  play(() => {
    (round, wes, ada) = matched_pair()
    (win, abe) =
      (entrant(round, "Win", :writer, "ABCDE"), entrant(round, "Abe", :art_director, "BCAED"))
    _ = entrant(round, "Wyn", :writer, "ABCDE")
    hire("Gone").set_left(true)
    pair_up(round, ada, wes)
    win.offer(round, abe)
    other_round = post_round(hire("Dan", :director))
    win.rank(other_round, :writer, "ABCDE")
    abe.rank(other_round, :art_director, "ABCDE")
    pair_up(other_round, win, abe)

    dee = signed_in("dee")
    tab = dee.open_tab("/rounds/{round}")
    tab.click("Director's desk")
    expect tab.is_visible("Rank the ideas first") and tab.count(css(".trial")) == 0
    expect tab.texts(css(".stats dd")) == ["3", "2", "0", "3"]

    dee.send(submitting(round, :observer, "ABCDE"))
    expect becomes_true(15s, () => tab.texts(css(".trial h3")) == ["Wes & Ada"])
    expect tab.is_visible("Due Mar 15, 2027") and tab.is_visible("Three posters, for 2 weeks")
    expect tab.texts(css(".stats dd")) == ["3", "2", "1", "2"]
    expect tab.texts(css("tbody td")).join(" ")
      == "Abe Art director Ada Art director Dee Not looking Wes Writer Win Writer Wyn Writer Admin Yet to rank Dan Yet to rank"

    wes.end_trial(round, ada)
    expect becomes_true(15s, () => tab.is_visible("No trial is under way."))
  })
}
