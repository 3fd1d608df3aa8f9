import random
import test_tabs { BrowserTab, css }
import server/scenarios { anonymous, becomes_true, kill, start }
import ./agency { brief_of, entrant, hire, matched_pair, oat_milk, post_round, signed_in }
import ./main { play }

with scenarios

test "only a director posts a round, and only members see it" {
  play(() => {
    (dee, wes) = (hire("Dee", :director).client, hire("Wes").client)
    expect wes.send(Server.rounds.post(oat_milk())) fails e and e.kind is :forbidden
    _ = dee.send(Server.rounds.post(oat_milk()))
    expect wes.send(Server.rounds.list()).map(it => it.round.brief) == [oat_milk()]
    expect anonymous().send(Server.rounds.list()) fails e and e.kind is :signed_out
  })
}

test "a round is posted once, even if it's sent again after the server is killed" {
  play(() => {
    dee = hire("Dee", :director).client
    same_call = dee.with_header("idempotency-key", "k1")
    id = same_call.send(Server.rounds.post(oat_milk()))
    kill()
    start([])
    expect same_call.send(Server.rounds.post(oat_milk())) == id
    expect dee.send(Server.rounds.list()).size == 1
  })
}

test "two ideas can't have the same headline" {
  play(() => {
    brief = brief_of("Tea", ["Steep", "Stir", "Sip", " STEEP"])
    expect hire("Dee", :director).client.send(Server.rounds.post(brief)) fails e
      and e.message.contains("Give each its own headline")
  })
}

const same_headlines = "Two of the ideas are the same. Give each its own headline."

fn with_headlines(one: Str, other: Str) -> Brief { brief_of("Tea", [one, "Stir", "Sip", other]) }

// Posts a round with these two headlines, and rewords another to have them. Returns each refusal.
fn refusals_of(one: Str, other: Str) -> List<Text> {
  (dee, brief) = (hire("Dee", :director), with_headlines(one, other))
  var refusals = List<Text>()
  _ = dee.client.send(Server.rounds.post(brief)) catch e { refusals.push(e.message) }
  rewording = Server.rounds.reword(post_round(dee), Edit.of(oat_milk(), brief))
  _ = dee.client.send(rewording) catch e { refusals.push(e.message) }
  refusals
}

test "headlines that differ only in white space or an invisible character are the same" {
  twin = each("Ask  a cow", "Ask\ta cow", "Ask\u{a0}a cow", "Ask a\u{200b} cow")
  play(() => {
    expect refusals_of("Ask a cow", twin) == [same_headlines, same_headlines]
  })
}

test "a space between two letters still tells headlines apart" {
  play(() => { expect refusals_of("Now here", "Nowhere") == [] })
}

const spaces: List<Text> = [
  " ",
  "\t",
  "\n",
  "\u{a0}",
  "\u{2003}",
  "\u{202f}",
  "\u{2028}",
  "\u{3000}",
]

const invisibles: List<Text> = [
  "\u{1}",
  "\u{ad}",
  "\u{34f}",
  "\u{200b}",
  "\u{200d}",
  "\u{200e}",
  "\u{202e}",
  "\u{2060}",
  "\u{fe0f}",
  "\u{feff}",
  "\u{e0020}",
]

// Writes the words with any white space between and around them, and invisible characters anywhere.
fn spelling_of(edit rng: random.Rng, words: Str) -> Text {
  var spelled = ""
  for c in " {words} ".chars {
    for _ in 0..if c == ' ' { 1 + rng.below(2) } else { 1 } {
      spelled.add(if c == ' ' { spaces[rng.below(spaces.size)] } else { "{c}" })
      if rng.below(3) == 0 { spelled.add(invisibles[rng.below(invisibles.size)]) }
    }
  }

  spelled
}

test "two headlines are refused just when they read the same, however they're spelled" (seed: u64) {
  readings: List<Text> = ["Now here", "Nowhere", "No where", "Now he\u{301}re"]
  var rng = random.new(seed)
  for one in readings {
    for other in readings {
      brief = with_headlines(spelling_of(edit rng, one), spelling_of(edit rng, other))
      if one == other {
        expect check_ideas_differ(brief) fails e and e.message == same_headlines
      } else {
        check_ideas_differ(brief)
      }
    }
  }
}

test "a member can't reword or delete a round" {
  play(() => {
    (id, wes) = (post_round(hire("Dee", :director)), hire("Wes").client)
    change = Edit.of(oat_milk(), Brief { ..oat_milk(), title: "Mine" })
    expect wes.send(Server.rounds.reword(id, change)) fails e and e.kind is :forbidden
    expect wes.send(Server.rounds.delete(id, Seen.of(oat_milk()))) fails e and e.kind is :forbidden
  })
}

test "a round that another director has reworded isn't deleted from a screen that's behind" {
  play(() => {
    (dee, dan) = (hire("Dee", :director), hire("Dan", :director))
    id = post_round(dee)
    _ = dan.client.send(Server.rounds.reword(id, Edit.of(oat_milk(), Brief {
      ..oat_milk(),
      title: "Soy",
    })))

    expect dee.client.send(Server.rounds.delete(id, Seen.of(oat_milk()))) fails e
      and e.code == "changed_elsewhere"
  })
}

// ## Through the page

test "the newest round is listed first" with test_tabs {
  play(() => {
    dee = hire("Dee", :director).client
    tab = hire("Wes").client.open_tab("/")
    expect tab.is_visible("Nothing to argue about yet")
    _ = dee.send(Server.rounds.post(oat_milk()))
    _ = dee.send(Server.rounds.post(brief_of("Tea", ["Steep", "Stir", "Sip", "Spill"])))
    tab.reload()
    expect tab.texts(css(".round-card h2")) == ["Tea", "Oat milk"]
  })
}

test "a director posts a round, rewords it and deletes it" with test_tabs {
  play(() => {
    tab = hire("Dee", :director).client.open_tab("/")
    tab.click("Post a round")
    tab.type("Title", "Tea")
    expect not tab.is_visible("Remove idea A")
    tab.click("Add an idea")
    for (name, headline) in [
      ("A", "Steep"), ("B", "Stir"), ("C", "Sip"), ("D", "Spill"), ("E", "Sip"),
    ] {
      tab.type("Headline {name}", headline)
    }

    tab.click("Post these ideas")
    expect tab.is_visible("Two of the ideas are the same. Give each its own headline.")
    tab.type("Headline E", "Sigh")
    tab.click("Post these ideas")
    expect tab.texts(css(".idea strong")).sorted() == ["Sigh", "Sip", "Spill", "Steep", "Stir"]

    tab.click("Edit")
    tab.click("Remove idea B")
    tab.type("Headline A", "Stew")
    tab.click("Save")
    expect tab.texts(css(".idea strong")).sorted() == ["Sigh", "Sip", "Spill", "Stew"]

    tab.click("Delete")
    tab.click("Delete it")
    expect tab.is_visible("Nothing to argue about yet")
  })
}

test "a member isn't offered a director's buttons or forms" with test_tabs {
  play(() => {
    id = post_round(hire("Dee", :director))
    tab = hire("Wes").client.open_tab("/")
    expect not tab.is_visible("Post a round") and not tab.is_visible("People")
    tab.click("Oat milk")
    expect not tab.is_visible("Edit") and not tab.is_visible("Delete")
    tab.visit("/new-round")
    expect tab.is_visible("Only a creative director can post a round.")
    tab.visit("/rounds/{id}/edit")
    expect tab.is_visible("Only a creative director can edit a round.")
  })
}

test "a round that closed before someone ranked it shows them its ideas, and no form"
    with test_tabs {
  play(() => {
    (round, _, _) = matched_pair()
    bo = hire("Bo")
    signed_in("dee").send(Server.rounds.set_open(round, false))
    tab = bo.client.open_tab("/")
    expect_card(tab, "You didn't rank this one", "2 ranked, closed")
    tab.click("Oat milk")
    expect tab.is_visible("This round closed before you ranked it, so it has no matches for you.")
    expect tab.texts(css(".alert + .idea-list strong")) == oat_milk().ideas.map(it => it.headline)
    expect tab.count(css("form")) == 0
  })
}

test "someone who has a round open is told when it's deleted" with test_tabs {
  play(() => {
    dee = hire("Dee", :director).client
    brief = Brief { ..oat_milk(), title: "Tea" }
    round = dee.send(Server.rounds.post(brief))
    tab = hire("Bo").client.open_tab("/rounds/{round}")
    dee.send(Server.rounds.delete(round, Seen.of(brief)))
    expect becomes_true(
      5s,
      () => tab.is_visible("There's no such round. It may have been deleted."),
    )
    tab.click("Go to the rounds")
    expect tab.address() == "/"
  })
}

test "a round's card says how far the person has got" with test_tabs {
  play(() => {
    (dee, wes) = (hire("Dee", :director), hire("Wes"))
    round = post_round(dee)
    tab = wes.client.open_tab("/")
    expect_card(tab, "Waiting for your ranking", "0 ranked")
    dee.client.send(Server.rounds.set_open(round, false))
    expect_card(tab, "You didn't rank this one", "0 ranked, closed")
    dee.client.send(Server.rounds.set_open(round, true))
    wes.rank(round, :writer, "ABCDE", 2, 5)
    expect_card(tab, "No suggestions yet", "1 ranked")

    (ada, abe) =
      (entrant(round, "Ada", :art_director, "CBADE"), entrant(round, "Abe", :art_director, "CBADE"))
    _ = entrant(round, "Far", :art_director, "EDCBA")
    wes.offer(round, abe)
    expect_card(tab, "2 suggestions", "4 ranked")
    ada.offer(round, wes)
    expect_card(tab, "1 offer to answer", "4 ranked")
    abe.accept(round, wes)
    expect_card(tab, "In a trial with Abe", "4 ranked")

    dee.rank(round, :observer, "ABCDE")
    expect_card(dee.client.open_tab("/"), "Ranked, not looking", "5 ranked")
  })
}

fn expect_card(tab: BrowserTab, progress: Str, turnout: Str) {
  expect becomes_true(15s, () => tab.texts(css(".round-card .row > *")) == [progress, turnout])
}
