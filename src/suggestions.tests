import calls { Edit, Seen }
import test_tabs { BrowserTab, css }
import server/scenarios { becomes_true, wait }
import ../share/crafts { Craft }
import ./account
import ./agency { Colleague, entrant, hire, matched_pair, oat_milk, pair_up, post_round, signed_in }
import ./entries
import ./main { play }
import ./rounds

with scenarios

// Each name, with its count.
fn suggested_to(colleague: Colleague, round: Str) -> List<Text> {
  suggested = colleague.client.send(Server.suggestions.list(round)).map(it => it.suggestion)
  suggested.map(it => "{it.name} {it.count.label()}")
}

test "a suggestion joins a writer and an art director, within both of their ranges" {
  play(() => {
    round = post_round(hire("Dee", :director))
    wes = entrant(round, "Wes", :writer, "ABCDE", 3, 5)

    // Ada and Abe are at the ends of his range, and Al and Amy are just outside it.
    ada = entrant(round, "Ada", :art_director, "CBADE", 3, 3)
    _ = entrant(round, "Abe", :art_director, "DCABE", 2, 5)
    _ = entrant(round, "Al", :art_director, "BCADE")
    _ = entrant(round, "Amy", :art_director, "DCBAE")

    // These three are in its middle, but Ari wants more, Win is a writer, and Obi isn't looking.
    ari = entrant(round, "Ari", :art_director, "BCDEA", 5, 10)
    _ = entrant(round, "Win", :writer, "BCDEA", 4, 4)
    obi = entrant(round, "Obi", :observer, "BCDEA")

    expect suggested_to(wes, round) == ["Abe 5", "Ada 3"]
    expect suggested_to(ada, round) == ["Wes 3"]
    expect suggested_to(ari, round) == [] and suggested_to(obi, round) == []

    ari.client.send(Server.entries.widen(round, Range { low: 4, high: 10 }))
    expect suggested_to(wes, round) == ["Ari 4", "Abe 5", "Ada 3"]
  })
}

test "nobody sees a match before submitting, even if they've ranked another round" {
  play(() => {
    dee = hire("Dee", :director)
    (earlier, round) = (post_round(dee), post_round(dee))
    _ = entrant(round, "Ada", :art_director, "CBADE")
    wes = entrant(earlier, "Wes", :writer, "ABCDE")
    expect suggested_to(wes, round) == [] and suggested_to(dee, round) == []
    wes.rank(round, :writer, "ABCDE")
    expect suggested_to(wes, round) == ["Ada 3"] and suggested_to(wes, earlier) == []
  })
}

test "someone who has left isn't suggested" {
  play(() => {
    round = post_round(hire("Dee", :director))
    (wes, ada) =
      (entrant(round, "Wes", :writer, "ABCDE"), entrant(round, "Ada", :art_director, "CBADE"))
    ada.set_left(true)
    expect suggested_to(wes, round) == []
    ada.set_left(false)
    expect suggested_to(wes, round) == ["Ada 3"]
  })
}

test "a director enables someone whom an admin disabled, and they're suggested again"
    with test_tabs {
  play(() => {
    (round, wes, ada) = matched_pair()
    ada.set_left(true)
    expect suggested_to(wes, round) == []
    tab = signed_in("dee").open_tab("/people")
    tab.click("Manage ada@example.com")
    tab.click("Enable")
    expect tab.count(css("dialog")) == 0
    expect signed_in("ada").send(Server.account.my_name()) == "Ada"
    expect suggested_to(wes, round) == ["Ada 3"]
  })
}

test "suggestions appear as people rank, with the extremes blurred" with test_tabs {
  play(() => {
    round = post_round(hire("Dee", :director))
    tab = entrant(round, "Wes", :writer, "ABCDE", 0, 7).client.open_tab("/rounds/{round}")
    expect tab.is_visible("More may appear as people rank.")
    _ = entrant(round, "Twin", :art_director, "ABCDE")
    _ = entrant(round, "Ada", :art_director, "CBADE")
    _ = entrant(round, "Foe", :art_director, "EDCBA")
    _ = entrant(round, "Win", :writer, "ABCDE")
    expect becomes_true(
      15s,
      () => tab.is_visible("3 art directors have ranked. 2 fit both your range and their own."),
    )
    expect tab.texts(css(".suggestion h3")) == ["Ada", "Twin"]
    expect tab.texts(css(".gauge p"))
      == ["You differ on 3 of 10 pairs", "You differ on 0–1 of 10 pairs"]
    expect tab.count(css(".suggestion:first-child .cells span")) == 11
    expect tab.count(css(".suggestion:first-child .wanted")) == 8
    expect tab.count(css(".suggestion:first-child .here:nth-child(4)")) == 1
      and tab.count(css(".here")) == 3
  })
}

test "someone who isn't looking sees only the turnout" with test_tabs {
  play(() => {
    (round, _, _) = matched_pair()
    _ = entrant(round, "Win", :writer, "ABCDE")
    tab = entrant(round, "Obi", :observer, "ABCDE").client.open_tab("/rounds/{round}")
    expect tab.has_text(css(".empty"), "2 writers and 1 art director have ranked.")
    expect tab.count(css(".suggestion")) == 0 and not tab.is_visible("Widen")
  })
}

// ## Who is counted

// The sentence above the suggestions, and then any advice, once the page has caught up.
fn summary_on(tab: BrowserTab) -> List<Text> {
  wait(15s)
  tab.texts(css(".two-columns hgroup p, .empty p"))
}

test "someone who has left isn't counted as not fitting, until they're enabled" with test_tabs {
  play(() => {
    (round, wes, ada) = matched_pair()
    tab = wes.client.open_tab("/rounds/{round}")
    ada.set_left(true)
    nobody = "0 art directors have ranked. 0 fit both your range and their own."
    expect summary_on(tab) == [nobody, "More may appear as people rank."]
    expect tab.is_visible("Widen") and wes.client.open_tab("/").is_visible("2 ranked")

    signed_in("dee").send(Server.rounds.set_open(round, false))
    expect summary_on(tab) == [nobody, "The round has closed."] and tab.is_visible("Widen")
    ada.set_left(false)
    expect summary_on(tab) == ["1 art director has ranked. 1 fits both your range and their own."]
  })
}

test "a partner who has left is counted until the trial ends" with test_tabs {
  play(() => {
    (round, wes, ada) = matched_pair()
    _ = entrant(round, "Zed", :art_director, "EDCBA")
    pair_up(round, wes, ada)
    ada.set_left(true)
    tab = wes.client.open_tab("/rounds/{round}")
    expect summary_on(tab) == ["2 art directors have ranked. 1 fits both your range and their own."]
    expect tab.texts(css(".suggestion .address")) == ["ada@example.com"]

    wes.end_trial(round, ada)
    expect summary_on(tab) == [
      "1 art director has ranked. 0 fit both your range and their own.",
      "More may appear as people rank. You can also widen your range.",
    ]
  })
}

// What someone who fits the reader did before they left, if they did leave.
type Tie = untried | offered | ended | partner | partner_in_another_round | someone_elses_partner
type Other = same_craft | not_looking | misfit | fit(Tie)
type Presence = here | left | back

type Others = List<(Other, Presence)>
  where it.size <= 4 and it.count(((other, _)) => other is :fit(:partner)) <= 1

data Reader { colleague: Colleague, craft: Craft, wanted: Craft }

fn add_other(round: Str, reader: Reader, name: Str, other: Other) -> Colleague {
  craft = match other {
    :same_craft => reader.craft
    :not_looking => Craft.observer
    else => reader.wanted
  }

  them = entrant(round, name, craft, "BCAED", low: if other is :misfit { 5 } else { 0 })
  :fit(tie) = other else return them
  match tie {
    :untried | :partner => {}  // A partner would stand in the others' way, so that's done last.
    :offered => them.offer(round, reader.colleague)
    :ended => {
      pair_up(round, them, reader.colleague)
      them.end_trial(round, reader.colleague)
    }
    :partner_in_another_round => {
      later = signed_in("dee").send(Server.rounds.post(oat_milk()))
      reader.colleague.rank(later, reader.craft, "ABCDE")
      them.rank(later, craft, "ABCDE")
      pair_up(later, them, reader.colleague)
    }
    :someone_elses_partner =>
      pair_up(round, them, entrant(round, "{name}-s", reader.craft, "ABCDE"))
  }

  them
}

table advice_for(anyone_counts: Bool, is_open: Bool, can_widen: Bool) -> Str {
  true  | true  | true  => "More may appear as people rank. You can also widen your range."
  _     | true  | _     => "More may appear as people rank."
  false | false | _     => "The round has closed."
  true  | false | true  => "The round has closed, but you can still widen your range."
  true  | false | false => "The round has closed, but someone may still widen their range."
}

test "the page counts just those who are still here, or are the reader's partner" (
  others: Others,
  is_writer: Bool,
  is_open: Bool,
  can_widen: Bool,
) with test_tabs {
  set_time_limit(5m)
  play(() => {
    round = post_round(hire("Dee", :director))
    (craft, wanted) = if is_writer {
      (Craft.writer, Craft.art_director)
    } else {
      (:art_director, :writer)
    }

    me = entrant(round, "Me", craft, "ABCDE", high: if can_widen { 6 } else { 10 })
    var colleagues = List<Colleague>()
    for i, (other, _) in others {
      colleagues.push(add_other(round, Reader { colleague: me, craft, wanted }, "p{i}", other))
    }

    var counted = 0, fitting = 0
    for i, (other, presence) in others {
      if other is :fit(:partner) { pair_up(round, me, colleagues[i]) }
      if presence is not :here { colleagues[i].set_left(true) }
      if presence is :back { colleagues[i].set_left(false) }
      if presence is :left and other is not :fit(:partner) { continue }
      if other is :misfit | :fit(_) { counted += 1 }
      if other is :fit(_) { fitting += 1 }
    }

    signed_in("dee").send(Server.rounds.set_open(round, is_open))
    noun = wanted.title().lower_ascii()
    ranked = if counted == 1 { "1 {noun} has" } else { "{counted} {noun}s have" }
    fit = if fitting == 1 { "1 fits" } else { "{fitting} fit" }
    var expected: List<Text> = ["{ranked} ranked. {fit} both your range and their own."]
    if fitting == 0 { expected.push(advice_for(counted > 0, is_open, can_widen)) }
    tab = me.client.open_tab("/rounds/{round}")
    expect summary_on(tab) == expected and tab.is_visible("Widen") == can_widen
  })
}

test "every other count still has those who have left" with test_tabs {
  play(() => {
    dee = hire("Dee", :director)
    round = post_round(dee)
    entrant(round, "Ada", :art_director, "BCAED").set_left(true)
    brief = oat_milk()
    expect dee.client.send(Server.rounds.delete(round, Seen.of(brief))) fails e
      and e.kind is :forbidden
    expect dee.client.send(Server.rounds.reword(round, Edit.of(brief, brief))) fails e
      and e.kind is :forbidden

    tab = dee.client.open_tab("/")
    expect tab.is_visible("1 ranked")
    tab.visit("/rounds/{round}/desk")
    expect tab.texts(css(".stats dd"))[..2] == ["0", "1"]
    tab.visit("/rounds/{round}")
    expect not tab.is_visible("Edit") and not tab.is_visible("Delete")
    dee.rank(round, :observer, "ABCDE")
    tab.reload()
    expect tab.has_text(css(".empty"), "0 writers and 1 art director have ranked.")
  })
}
