// Cards move as offers come and go, so an answer has to stay with the offer that was asked about.
import test_tabs { BrowserTab, css }
import server/scenarios { becomes_true, wait }
import ../share/projects { Project }
import ./agency { Colleague, entrant, hire, post_round, posters, question }
import ./main { play }
import ./partners
import ./suggestions { Standing }
import ./trials

with scenarios, test_tabs

// The round, Wes, Ada and Mal. Ada's card goes above Mal's when both have made an offer.
fn wes_and_two_matches() -> (Text, Colleague, Colleague, Colleague) {
  round = post_round(hire("Dee", :director))
  (
    round,
    entrant(round, "Wes", :writer, "ABCDE", 2, 6),
    entrant(round, "Ada", :art_director, "BCAED"),
    entrant(round, "Mal", :art_director, "CBEDA"),
  )
}

fn Colleague.offer_project(self, round: Str, other: Colleague, title: Str) {
  @client.send(Server.trials.offer(round, other.id, Project { ..posters(), title }))
}

fn cards(tab: BrowserTab) -> List<Text> { tab.texts(css(".suggestion h3")) }

fn confirm(tab: BrowserTab) { tab.click(css("dialog button:first-child")) }

test "a press that lands on an offer which has just moved there doesn't answer it" {
  play(() => {
    (round, wes, ada, mal) = wes_and_two_matches()
    mal.offer(round, wes)
    tab = wes.client.open_tab("/rounds/{round}")
    ada.offer(round, wes)
    expect becomes_true(15s, () => cards(tab) == ["Ada", "Mal"])
    wait(1s)
    tab.click(css(".suggestion:first-child button:nth-child({each(1, 2)})"))
    expect wes.view_of(round, ada).standing is :they_offered
    expect ada.client.send(Server.partners.compare(round, wes.id)) fails e and e.kind is :not_found
  })
}

test "accepting asks first, and the question stays about that offer when another arrives" {
  play(() => {
    (round, wes, ada, mal) = wes_and_two_matches()
    mal.offer(round, wes)
    tab = wes.client.open_tab("/rounds/{round}")
    tab.click("Accept Mal's offer")
    about_mal: List<Text> = [
      "Start a trial with Mal?",
      "mal@example.com",
      "You'll each see the other's full ranking.",
      "Three posters, for 2 weeks",
      "Bus stops first.",
    ]
    expect question(tab) == about_mal

    ada.offer_project(round, wes, "A jingle")
    expect becomes_true(15s, () => cards(tab) == ["Ada", "Mal"])
    expect question(tab) == about_mal
    confirm(tab)
    expect tab.address() == "/rounds/{round}/with/{mal.id}"
    expect wes.view_of(round, mal).standing is :partners
    expect ada.client.send(Server.partners.compare(round, wes.id)) fails e and e.kind is :not_found
    expect ada.client.open_tab("/rounds/{round}")
      .is_visible("On hold. Wes is in a trial with someone else.")
  })
}

test "passing asks first, and cancelling changes nothing" {
  play(() => {
    (round, wes, ada, mal) = wes_and_two_matches()
    for other in [ada, mal] { other.offer(round, wes) }
    tab = wes.client.open_tab("/rounds/{round}")
    tab.click("Pass on Ada's offer")
    expect question(tab) == [
      "Pass on Ada's offer?",
      "ada@example.com",
      "Three posters, for 2 weeks",
      "Bus stops first.",
    ]

    // Enter cancels too, so that a key that's pressed twice does no harm.
    way_out = each("Cancel", "escape", "enter")
    if way_out == "Cancel" { tab.click(way_out) } else { tab.press(way_out) }
    expect question(tab) == []
    expect [ada, mal].all(other => wes.view_of(round, other).standing is :they_offered)

    tab.click("Pass on Ada's offer")
    confirm(tab)
    expect question(tab) == [] and wes.view_of(round, ada).standing is :you_declined
    expect wes.view_of(round, mal).standing is :they_offered
  })
}

test "an offer that's replaced while the question is open has to be asked about afresh" {
  play(() => {
    (round, wes, _, mal) = wes_and_two_matches()
    mal.offer(round, wes)
    tab = wes.client.open_tab("/rounds/{round}")
    tab.click("Accept Mal's offer")
    mal.take_back(round, wes)
    mal.offer_project(round, wes, "A radio spot")

    // The page has heard of it by then, or else only the server knows.
    wait(each(15s, 0s))
    for _ in 0..2 {
      confirm(tab)
      expect tab.has_text(css("dialog"), "That offer has been replaced.")
      expect question(tab).has("Three posters, for 2 weeks")
      expect wes.view_of(round, mal).standing is :they_offered
      wait(5s)
    }

    tab.click("Cancel")
    tab.click("Accept Mal's offer")
    expect question(tab).has("A radio spot, for 2 weeks")
    confirm(tab)
    expect wes.view_of(round, mal).standing is :partners
  })
}

test "the longest offer doesn't push the name or the address out of the question on a phone" {
  play(() => {
    (round, wes, _, mal) = wes_and_two_matches()
    mal.set_profile("W".repeat(100))
    longest = Project { title: "W".repeat(80), plan: "W\n".repeat(200), weeks: 12 }
    mal.client.send(Server.trials.offer(round, wes.id, longest))
    tab = wes.client.open_tab("/rounds/{round}")
    tab.resize(390, 800)
    tab.click(css(".suggestion .primary"))
    for box in tab.bounding_boxes(css("dialog :is(h2, .address, button)")) {
      expect 0.0 <= box.y and box.y + box.height <= 800.0
    }

    expect not tab.overflows_horizontally(css("html, dialog, dialog .project"))
  })
}

// ## Whatever happens between the press and the answer

// `reoffer` takes back any offer that's waiting, and makes another.
type Move = reoffer | take_back | swap_names | leave | hear_of_it
type Turn { is_ada: Bool, move: Move }
type Turns = List<Turn> where it.size <= 4

// Each offer's title is new, so that no two can be mistaken for each other.
fn take_turns(turns: Turns, round: Str, wes: Colleague, others: [Colleague], label: Str) {
  for at, turn in turns {
    other = others[if turn.is_ada { 0 } else { 1 }]
    shown = offer_from(other, round, wes) else continue
    match turn.move {
      :reoffer | :take_back => {
        if shown.0 is :they_offered { other.take_back(round, wes) }
        if turn.move is :reoffer { other.offer_project(round, wes, "{label} {at}") }
      }
      :swap_names => other.set_profile(if turn.is_ada { "Mal" } else { "Ada" })
      :leave => other.set_left(true)
      :hear_of_it => wait(15s)
    }
  }
}

// How things stand between them, and the project's title. It's none if they've left.
fn offer_from(other: Colleague, round: Str, wes: Colleague) -> (Standing, Text?)? {
  listed = wes.client.send(Server.suggestions.list(round)).map(it => it.suggestion)
  found = try listed.first_where(it => it.person_id == other.id)
  (found.standing, found.terms?.project.title)
}

test "only the offer in the question is answered, and only if it's confirmed and still waits" (
  before: Turns,
  on_top_card: Bool,
  accepts: Bool,
  meanwhile: Turns,
  confirms: Bool,
) {
  set_time_limit(5m)
  play(() => {
    (round, wes, ada, mal) = wes_and_two_matches()
    (others, emails) = ([ada, mal], ["ada@example.com", "mal@example.com"])
    for at, other in others { other.offer_project(round, wes, "First {at}") }
    tab = wes.client.open_tab("/rounds/{round}")
    take_turns(before, round, wes, others, "Before")
    wait(15s)
    card = if on_top_card { ".suggestion:first-child" } else { ".suggestion:last-child" }
    if tab.count(css(card), showing: "Offer for you") == 0 { return }

    pressed = tab.texts(css("{card} :is(.address, .project strong)"))
    tab.click(css("{card} button:nth-child({if accepts { 1 } else { 2 }})"))
    asked_about = css("dialog :is(.address, .project strong)")
    expect tab.texts(asked_about) == pressed
    take_turns(meanwhile, round, wes, others, "Meanwhile")
    expect tab.texts(asked_about) == pressed

    var expected = others.map(other => offer_from(other, round, wes))
    asked = emails.find(pressed[0]) else panic("it's one of their cards")
    if confirms and expected[asked] == some((:they_offered, some(pressed[1]))) {
      expected[asked] = (if accepts { :partners } else { :you_declined }, pressed[1])
    }

    if confirms { confirm(tab) } else { tab.click("Cancel") }
    expect others.map(other => offer_from(other, round, wes)) == expected
  })
}
