import test_tabs { BrowserTab, css }
import server/scenarios { becomes_true, wait }
import ./account { signed_in }
import ./agency { Colleague, entrant, hire, matched_pair, pair_up, post_round, submitting }
import ./entries
import ./main { play }
import ./people
import ./rounds

with scenarios

// Each name, with its count.
fn suggested_to(colleague: Colleague, round: Str) -> List<Text> {
  suggested = colleague.client.send(Server.suggestions.list(round)).map(it => it.suggestion)
  suggested.map(it => "{it.name} {it.count.label()}")
}

test "a suggestion joins a writer and an art director, within both of their ranges" {
  play(() => {
    round = post_round(hire("Dee", :director))
    wes = entrant(round, "Wes", :writer, "ABCDE", 3, 5)

    // Ada and Abe are at the ends of his range, and Al and Amy are just outside it.
    ada = entrant(round, "Ada", :art_director, "CBADE", 3, 3)
    _ = entrant(round, "Abe", :art_director, "DCABE", 2, 5)
    _ = entrant(round, "Al", :art_director, "BCADE")
    _ = entrant(round, "Amy", :art_director, "DCBAE")

    // These three are in its middle, but Ari wants more, Win is a writer, and Obi isn't looking.
    ari = entrant(round, "Ari", :art_director, "BCDEA", 5, 10)
    _ = entrant(round, "Win", :writer, "BCDEA", 4, 4)
    obi = entrant(round, "Obi", :observer, "BCDEA")

    expect suggested_to(wes, round) == ["Abe 5", "Ada 3"]
    expect suggested_to(ada, round) == ["Wes 3"]
    expect suggested_to(ari, round) == [] and suggested_to(obi, round) == []

    ari.client.send(Server.entries.widen(round, Range { low: 4, high: 10 }))
    expect suggested_to(wes, round) == ["Ari 4", "Abe 5", "Ada 3"]
  })
}

test "nobody sees a match before submitting, even if they've ranked another round" {
  play(() => {
    dee = hire("Dee", :director)
    (earlier, round) = (post_round(dee), post_round(dee))
    _ = entrant(round, "Ada", :art_director, "CBADE")
    wes = entrant(earlier, "Wes", :writer, "ABCDE")
    expect suggested_to(wes, round) == [] and suggested_to(dee, round) == []
    wes.client.send(submitting(round, :writer, "ABCDE"))
    expect suggested_to(wes, round) == ["Ada 3"] and suggested_to(wes, earlier) == []
  })
}

test "someone who has left isn't suggested" {
  play(() => {
    round = post_round(hire("Dee", :director))
    (wes, ada) =
      (entrant(round, "Wes", :writer, "ABCDE"), entrant(round, "Ada", :art_director, "CBADE"))
    signed_in("admin").send(Server.people.set_disabled(ada.id, true))
    expect suggested_to(wes, round) == []
    signed_in("admin").send(Server.people.set_disabled(ada.id, false))
    expect suggested_to(wes, round) == ["Ada 3"]
  })
}

test "suggestions appear as people rank, with the extremes blurred" with test_tabs {
  play(() => {
    round = post_round(hire("Dee", :director))
    tab = entrant(round, "Wes", :writer, "ABCDE", 0, 7).client.open_tab("/rounds/{round}")
    expect tab.is_visible("More may appear as people rank. You can also widen your range.")
    _ = entrant(round, "Twin", :art_director, "ABCDE")
    _ = entrant(round, "Ada", :art_director, "CBADE")
    _ = entrant(round, "Foe", :art_director, "EDCBA")
    _ = entrant(round, "Win", :writer, "ABCDE")
    expect becomes_true(
      15s,
      () => tab.is_visible("3 art directors have ranked. 2 fit both your range and their own."),
    )
    expect tab.texts(css(".suggestion h3")) == ["Ada", "Twin"]
    expect tab.texts(css(".gauge p"))
      == ["You differ on 3 of 10 pairs", "You differ on 0–1 of 10 pairs"]
    expect tab.count(css(".suggestion:first-child .cells span")) == 11
    expect tab.count(css(".suggestion:first-child .wanted")) == 8
    expect tab.count(css(".suggestion:first-child .here:nth-child(4)")) == 1
      and tab.count(css(".here")) == 3
  })
}

test "someone who isn't looking sees only the turnout" with test_tabs {
  play(() => {
    (round, _, _) = matched_pair()
    _ = entrant(round, "Win", :writer, "ABCDE")
    tab = entrant(round, "Obi", :observer, "ABCDE").client.open_tab("/rounds/{round}")
    expect tab.has_text(css(".empty"), "2 writers and 1 art director have ranked.")
    expect tab.count(css(".suggestion")) == 0 and not tab.is_visible("Widen")
  })
}

// ## Who is counted

fn set_left(colleague: Colleague, has_left: Bool) {
  signed_in("admin").send(Server.people.set_disabled(colleague.id, has_left))
}

// The sentence above the suggestions, and then any advice, once the page has caught up.
fn summary_on(tab: BrowserTab) -> List<Text> {
  wait(15s)
  tab.texts(css(".two-columns hgroup p, .empty p"))
}

test "someone who has left isn't counted as not fitting, until they're enabled" with test_tabs {
  play(() => {
    (round, wes, ada) = matched_pair()
    tab = wes.client.open_tab("/rounds/{round}")
    set_left(ada, true)
    nobody = "0 art directors have ranked. 0 fit both your range and their own."
    expect summary_on(tab) == [nobody, "More may appear as people rank."]
    expect tab.is_visible("Widen") and wes.client.open_tab("/").is_visible("2 ranked")

    signed_in("dee").send(Server.rounds.set_open(round, false))
    expect summary_on(tab) == [nobody, "The round has closed."] and tab.is_visible("Widen")
    set_left(ada, false)
    expect summary_on(tab) == ["1 art director has ranked. 1 fits both your range and their own."]
  })
}

test "a partner who has left is counted until the trial ends" with test_tabs {
  play(() => {
    (round, wes, ada) = matched_pair()
    _ = entrant(round, "Zed", :art_director, "EDCBA")
    pair_up(round, wes, ada)
    set_left(ada, true)
    tab = wes.client.open_tab("/rounds/{round}")
    expect summary_on(tab) == ["2 art directors have ranked. 1 fits both your range and their own."]
    expect tab.texts(css(".suggestion .address")) == ["ada@example.com"]

    wes.end_trial(round, ada)
    expect summary_on(tab) == [
      "1 art director has ranked. 0 fit both your range and their own.",
      "More may appear as people rank. You can also widen your range.",
    ]
  })
}
