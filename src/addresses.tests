// People may share a name, so they're told apart by the address that they sign in with.
import test_tabs { BrowserTab, css, in_row }
import unicode
import server/scenarios { Checkpoint, becomes_true, checkpoint, wait }
import ../share/ranges { Range }
import ./agency {
  Colleague, entrant, hire, matched_pair, post_round, signed_in, submitting, team_up,
}
import ./entries
import ./main { play }
import ./partners

with scenarios

// For each mail to this person, the lines that are an address and nothing else.
fn addresses_mailed_to(name: Str, since: Checkpoint) -> List<List<Text>> {
  wait(20s)
  since.outgoing_calls("MAIL {name}@example.com").map(mail => {
    lines = unicode.split_where(mail.body, is_line_break).map(line => Text(unicode.trim(line)))
    lines.filter(line => line.has('@') and not line.has(' '))
  })
}

// A mail reader may start a new line at any of these.
fn is_line_break(c: Char) -> Bool { c is '\n'..='\r' | '\u{85}' | '\u{2028}' | '\u{2029}' }

test "two offers under one name are told apart by their addresses" with test_tabs {
  play(() => {
    (round, wes, ada) = matched_pair()
    mal = entrant(round, "Mal", :art_director, "BCAED", 3, 7)
    mal.set_profile("Ada")
    since = checkpoint()
    mal.offer(round, wes)
    wait(1m)
    ada.offer(round, wes)

    tab = wes.client.open_tab("/rounds/{round}")
    expect tab.texts(css(".suggestion h3")) == ["Ada", "Ada"]
    expect tab.texts(css(".suggestion .address")).sorted() == ["ada@example.com", "mal@example.com"]
    expect addresses_mailed_to("wes", since) == [["mal@example.com"], ["ada@example.com"]]
    expect since.outgoing_calls("MAIL").map(mail => mail.header("subject"))
      == ["Ada has offered you a trial", "Ada has offered you a trial"]

    tab.click(in_row("ada@example.com", "Accept Ada's offer"))
    expect tab.texts(css("dialog .address")) == ["ada@example.com"]
    tab.click("Start the trial")
    expect tab.address() == "/rounds/{round}/with/{ada.id}"
    expect tab.texts(css(".address")) == ["ada@example.com"]
    expect addresses_mailed_to("ada", since) == [["wes@example.com"]]
    expect mal.client.send(Server.partners.compare(round, wes.id)) fails e and e.kind is :not_found
  })
}

test "an address that's typed as a name or a profile doesn't take the real one's place"
    with test_tabs {
  play(() => {
    (round, wes, _) = matched_pair()
    mal = entrant(round, "Mal", :art_director, "BCAED", 3, 7)
    mal.set_profile("Ada ada@example.com", about: "ada@example.com")

    tab = wes.client.open_tab("/rounds/{round}")
    expect tab.texts(css(".suggestion h3")) == ["Ada", "Ada ada@example.com"]
    expect tab.texts(css(".suggestion .address")) == ["ada@example.com", "mal@example.com"]
    tab.click("Offer Ada ada@example.com a trial")
    expect tab.texts(css("dialog .address")) == ["mal@example.com"]

    hers = mal.client.open_tab("/account")
    expect hers.texts(css(".address")) == ["mal@example.com"]
    expect hers.has_text(css("main"), "Those you're suggested to see it")
  })
}

test "to a screen reader, each of a card's buttons is described by that card's address"
    with test_tabs {
  play(() => {
    (round, wes, ada) = matched_pair()
    _ = entrant(round, "Abe", :art_director, "BCAED")
    wes.offer(round, entrant(round, "Amy", :art_director, "BCAED"))
    ada.offer(round, wes)
    tab = wes.client.open_tab("/rounds/{round}")
    labels: List<Text> = [
      "Accept Ada's offer",
      "Pass on Ada's offer",
      "Offer Abe a trial",
      "Take back your offer to Amy",
    ]
    described = labels.flat_map(label => {
      tab.texts(css("#{tab.attribute(label, "aria-describedby") else panic("it has none")}"))
    })

    expect described == ["ada@example.com", "ada@example.com", "abe@example.com", "amy@example.com"]
  })
}

fn expect_whole_on_a_phone(tab: BrowserTab, target: Str, email: Str) {
  box = tab.bounding_box(target)
  expect tab.texts(target) == [email] and 0.0 <= box.x and box.x + box.width <= 390.0
  expect not tab.overflows_horizontally(css("html, dialog, .address, .address span"))
}

test "a long address under a long name can be read whole on a phone" with test_tabs {
  play(() => {
    round = post_round(hire("Dee", :director))
    wes = entrant(round, "Wes", :writer, "ABCDE", 2, 6)
    long = entrant(round, "m".repeat(60), :art_director, "BCAED", 3, 7)
    long.set_profile("W".repeat(100))
    email = "m".repeat(60) + "@example.com"

    tab = wes.client.open_tab("/rounds/{round}")
    tab.resize(390, 800)
    expect_whole_on_a_phone(tab, css(".address"), email)
    tab.click(css(".suggestion button"))
    expect_whole_on_a_phone(tab, css("dialog .address"), email)
    tab.click("Cancel")
    long.offer(round, wes)
    tab.reload()
    expect_whole_on_a_phone(tab, css(".address"), email)
    tab.click(css(".suggestion .primary"))
    expect_whole_on_a_phone(tab, css("dialog .address"), email)
    tab.click("Start the trial")
    expect_whole_on_a_phone(tab, css(".statement .address"), email)

    team_up(round, wes, long)
    tab.visit("/")
    expect_whole_on_a_phone(tab, css(".own-team .address"), email)

    dee = signed_in("dee")
    dee.send(submitting(round, :observer, "ABCDE"))
    office = dee.open_tab("/people")
    office.resize(390, 800)
    expect_whole_on_a_phone(office, css(".address", text: email), email)

    theirs = long.client.open_tab("/account")
    theirs.resize(390, 800)
    expect_whole_on_a_phone(theirs, css(".address"), email)
  })
}

// Of these people, the ones whose address has reached this browser, whether or not it was shown.
fn addresses_sent_to(tab: BrowserTab) -> List<Text> {
  received = tab.received_text()
  names: List<Text> = ["ada", "admin", "bo", "dee", "wes", "zed"]
  names.filter(name => received.contains("{name}@example.com"))
}

fn browse(colleague: Colleague, round: Str) -> BrowserTab {
  tab = colleague.client.open_tab("/")
  for path in ["/account", "/people", "/rounds/{round}/desk", "/rounds/{round}"] { tab.visit(path) }
  tab
}

test "a member is sent their own address, those of their suggestions, and no others"
    with test_tabs {
  play(() => {
    (round, wes, _) = matched_pair()
    (zed, bo) = (entrant(round, "Zed", :art_director, "EDCBA"), hire("Bo"))
    (wes_tab, zed_tab, bo_tab) = (browse(wes, round), browse(zed, round), browse(bo, round))
    expect addresses_sent_to(wes_tab) == ["ada", "wes"]
    expect addresses_sent_to(zed_tab) == ["zed"] and addresses_sent_to(bo_tab) == ["bo"]

    wes.client.send(Server.entries.widen(round, Range { low: 2, high: 10 }))
    wait(15s)
    expect wes_tab.texts(css(".suggestion .address")) == ["ada@example.com", "zed@example.com"]
    expect zed_tab.texts(css(".suggestion .address")) == ["wes@example.com"]
    expect addresses_sent_to(zed_tab) == ["wes", "zed"] and addresses_sent_to(bo_tab) == ["bo"]
  })
}

// ## Whatever someone calls themselves

table Gap        | text: Str {
  space          | " "
  new_line       | "\n"
  crlf           | "\r\n"
  vertical_tab   | "\u{b}"
  next_line      | "\u{85}"
  line_separator | "\u{2028}"
  new_paragraph  | "\u{2029}"
}

table Word | text: Str {
  her_name | "Ada"
  address  | "ada@example.com"
  markup   | "<p class=address>ada@example.com"
}

type Disguise = List<(Word, Gap)> where it.size <= 2

// Wes's cards are known here by their counts, which are 3 for Ada and 4 for Mal.
fn on_card(count: Int, target: Str) -> Text { in_row("You differ on {count} of 10 pairs", target) }

fn expect_own_addresses(tab: BrowserTab, once_it_says: Str) {
  expect becomes_true(15s, () => tab.has_text(on_card(4, css("div")), once_it_says))
  expect tab.texts(on_card(3, css(".address"))) == ["ada@example.com"]
  expect tab.texts(on_card(4, css(".address"))) == ["mal@example.com"]
}

test "at each step of a trial, the page and the mail give the other's own address" (
  gap: Gap,
  disguise: Disguise,
) with test_tabs {
  set_time_limit(5m)
  play(() => {
    (round, wes, _) = matched_pair()
    mal = entrant(round, "Mal", :art_director, "BCDEA")
    typed = "Ada{gap.text}" + disguise.map(((word, after)) => "{word.text}{after.text}").join("")
    mal.set_profile(typed, about: typed)
    (tab, since) = (wes.client.open_tab("/rounds/{round}"), checkpoint())
    expect_own_addresses(tab, "Offer a trial")
    mal.offer(round, wes)
    expect_own_addresses(tab, "Offer for you")
    wes.decline(round, mal)
    expect_own_addresses(tab, "You passed")

    wait(1s)  // A click is dropped if its button has only just moved.
    tab.click(on_card(4, css("button")))
    expect tab.texts(css("dialog .address")) == ["mal@example.com"]
    tab.type("Project", "Tea")
    tab.click("Send the offer")
    expect_own_addresses(tab, "Offer sent")
    mal.accept(round, wes)
    expect_own_addresses(tab, "Your partner")
    tab.visit("/rounds/{round}/with/{mal.id}")
    expect tab.texts(css(".address")) == ["mal@example.com"]
    tab.visit("/rounds/{round}")
    mal.end_trial(round, wes)
    expect_own_addresses(tab, "Trial ended")

    // He's told of her offer, her acceptance and the ending.
    expect addresses_mailed_to("wes", since)
      == [["mal@example.com"], ["mal@example.com"], ["mal@example.com"]]
    expect addresses_mailed_to("mal", since) == [["wes@example.com"]]
  })
}
