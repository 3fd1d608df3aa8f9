// Nothing that people type may turn the app's own words round, on the page or in mail.
import calls { CallError }
import random
import test_tabs { BrowserTab, css }
import server/scenarios { wait }
import ../share/brief { Brief, Idea }
import ../share/crafts { Craft }
import ../share/projects { Project }
import ../share/typed { in_sentence }
import ./agency {
  Colleague, after_the_mail, entrant, hire, mail_since, pair_up, post_round, team_up,
}
import ./main { play }
import ./rounds
import ./trials

with scenarios, test_tabs

test "a right-to-left override in a name or a title doesn't reach the words that follow it" {
  play(() => {
    round = post_round(hire("Dee", :director))
    (wes, ada) =
      (entrant(round, "Wes", :writer, "ABCDE", 2, 6), entrant(round, "Ada", :art_director, "BCAED"))
    wes.set_profile("Wes\u{202e}")
    since = after_the_mail()
    wes.client.send(Server.trials.offer(round, ada.id, Project {
      title: "Posters\u{202e}",
      weeks: 12,
    }))

    expect mail_since(since) == ["ada: Wes has offered you a trial"]

    tab = ada.client.open_tab("/rounds/{round}")
    expect tab.texts(css(".project p")) == ["Posters, for 12 weeks"]
    tab.click("Accept Wes's offer")
    tab.click("Start the trial")
    expect tab.has_text(css(".yes"), "Nobody is told of your yes unless Wes says it too.")
  })
}

test "a Hebrew or an Arabic name is shown as it was typed, and is set apart in a sentence" {
  name = each("מיכל", "ليلى")
  play(() => {
    round = post_round(hire("Dee", :director))
    (wes, mal) =
      (entrant(round, "Wes", :writer, "ABCDE", 2, 6), entrant(round, "Mal", :art_director, "CBEDA"))
    mal.set_profile(name)
    since = after_the_mail()
    mal.offer(round, wes)
    expect wes.client.open_tab("/rounds/{round}").texts(css(".suggestion h3")) == [name]

    // A mail reader would otherwise lay the whole subject out from the right.
    expect mail_since(since) == ["wes: \u{2068}{name}\u{2069} has offered you a trial"]
  })
}

test "when two directors' edits clash, no word or button comes after what the other typed" {
  play(() => {
    (dee, dan) = (hire("Dee", :director), hire("Dan", :director))
    path = "/rounds/{post_round(dee)}/edit"
    (mine, theirs) = (dee.client.open_tab(path), dan.client.open_tab(path))
    for (tab, field, removed) in [(mine, "Headline A", "C"), (theirs, "Headline C", "A")] {
      tab.type("Title", "{removed}\u{202e}")
      tab.type(field, "{removed}\u{202e}")
      tab.click("Remove idea {removed}")
    }

    theirs.click("Save")
    wait(15s)
    mine.click("Save")
    questions = mine.texts(css(":is(.field-error, .form-error):has(button)"))
    expect questions.size == 3
      and questions.all(it => it.ends_with("\u{202e}” Keep mine Use theirs"))
    buttons = mine.bounding_boxes(css(":is(.field-error, .form-error) button"))
    expect buttons.chunks(2).all(pair => pair[0].x < pair[1].x or pair[0].y < pair[1].y)
  })
}

// ## Whatever anyone types

// Every character that steers the direction of text, letters and digits that run from the right,
// and what ends a paragraph, which also ends an isolate.
const awkward: Str = "\u{202a}\u{202b}\u{202c}\u{202d}\u{202e}\u{2066}\u{2067}\u{2068}\u{2069}"
  + "\u{200f}\u{61c}\u{5de}\u{644}\u{663}\u{fefb}\u{1e900}\n\u{85}\u{2029}"

type Awkward = u8 where it < 19
type Word = wes | ada
type Typing = List<Awkward> where it.size <= 5

fn typed_from(typing: Typing) -> Text {
  chars = awkward.chars.list()
  typing.map(at => "{chars[at]}").join("")
}

// By Unicode's rules for direction, this text's left-to-right words stay in order if anything that
// could disturb them is inside an isolate, which nothing there overrides, closes or cuts short.
fn reads_in_order(text: Str) -> Bool {
  var is_inside = false
  for c in text.chars {
    match c {
      '\u{2068}' if not is_inside => is_inside = true
      '\u{2069}' if is_inside => is_inside = false
      '\u{202a}'..='\u{202e}' | '\u{2066}'..='\u{2069}' => return false
      '\n' | '\u{85}' | '\u{2029}' => if is_inside { return false }
      else => if not is_inside and awkward.contains("{c}") { return false }
    }
  }

  not is_inside
}

test "any text reads in order in a sentence, and loses only what overrides direction" (
  parts: List<(Typing, Word)>,
) {
  text = parts.map(((typing, word)) => typed_from(typing) + word.name).join("")
  expect reads_in_order("Ask {in_sentence(text)}, 3 times.")
  overrides = awkward.chars.list()[..9]
  expect in_sentence(text).chars.list().filter(c => not overrides.has(c))
    == text.chars.list().filter(c => not overrides.has(c))
}

// Apart from the awkward characters, all that's typed here is X. What has no word of the app's in
// it may run as it likes.
fn expect_in_order(texts: [Text]) {
  for text in texts {
    is_only_typed = text.chars.all(c => c is 'X' | ' ' or awkward.contains("{c}"))
    expect is_only_typed or reads_in_order(text)
  }
}

fn expect_page_in_order(tab: BrowserTab) {
  expect_in_order(tab.texts(css("h1, h2, h3, p, body :not(:has(*))")) + [tab.title()])
}

// Opens a screen and presses each of the buttons, checking the page at every step.
fn look(person: Colleague, path: Str, buttons: [Text] = []) {
  tab = person.client.open_tab(path)
  expect_page_in_order(tab)
  for button in buttons {
    tab.click(button)
    expect_page_in_order(tab)
  }

  tab.close()
}

fn expect_refusal_in_order(attempt: fn() fails CallError) {
  expect attempt() fails e and reads_in_order(e.message)
}

// Each run visits every screen, so there are few.
type FewTypings = u8 where it < 12

test "every screen, refusal and mail reads in order, from a first offer to a parting" (
  seed: FewTypings,
) {
  set_time_limit(5m)
  var rng = random.new(seed)
  typed = "X" + typed_from(List.filled_by(5, _ => u8(rng.below(19))))
  play(() => {
    (dee, wes, ada, win) = (hire("Dee", :director), hire("Wes"), hire("Ada"), hire("Win"))
    for person in [dee, wes, ada] { person.set_profile(typed, about: typed) }
    ideas = List.filled_by(5, id => Idea { id, headline: "X".repeat(id) + typed, detail: typed })
    brief = Brief { title: typed, background: typed, ideas }
    round = dee.client.send(Server.rounds.post(brief))
    (his_round, desk) = ("/rounds/{round}", "/rounds/{round}/desk")
    look(wes, his_round, [css(".ranking li:first-child button")])
    for (person, craft) in [
      (wes, Craft.writer),
      (win, Craft.writer),
      (ada, Craft.art_director),
      (dee, Craft.observer),
    ] {
      person.rank(round, craft, if craft is :writer { "ABCDE" } else { "BCAED" }, defense: typed)
    }

    since = after_the_mail()
    look(wes, his_round, [css(".suggestion button")])
    ada.client.send(Server.trials.offer(round, wes.id, Project {
      title: typed,
      plan: typed,
      weeks: 1,
    }))

    look(wes, his_round, [
      css(".suggestion .primary"),
      "Cancel",
      css(".suggestion button + button"),
    ])
    wes.accept(round, ada)
    for path in ["/", "{his_round}/with/{ada.id}"] { look(wes, path) }
    look(win, his_round)
    look(dee, desk)
    wait(24h * 8, jumps: 8)

    team_up(round, wes, ada)
    look(wes, "/", ["Part ways"])
    for path in [his_round, "{his_round}/with/{ada.id}"] { look(wes, path) }
    look(dee, desk)
    look(dee, "/people", ["Manage ada@example.com", "Disable"])
    expect_refusal_in_order(() => win.offer(round, ada))

    wes.part()
    pair_up(round, wes, ada)
    ada.end_trial(round, wes)
    ada.set_left(true)
    expect_refusal_in_order(() => win.offer(round, ada))

    wait(20s)
    for mail in since.outgoing_calls("MAIL") {
      expect reads_in_order(mail.header("subject")) and reads_in_order(mail.body)
    }
  })
}
