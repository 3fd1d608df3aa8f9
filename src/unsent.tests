// Work that hasn't been sent has to be there when its owner comes back, however they left.
import calls { Edit }
import random
import test_tabs { BrowserTab, css }
import server/scenarios { TestClient, wait }
import ../share/brief { Brief }
import ./agency { defense_field, hire, oat_milk, post_round, sign_in_by_form }
import ./main { play }
import ./rounds

with scenarios, test_tabs

type Interruption = reload | link_and_back | visit_again | close

fn come_back(person: TestClient, tab: BrowserTab, how: Interruption) -> BrowserTab {
  address = tab.address()
  wait(2s)
  match how {
    :reload => tab.reload()
    :link_and_back => {
      tab.click("Account")
      tab.back()
    }
    :visit_again => {
      tab.click("Rounds")
      tab.visit(address)
    }
    :close => {
      tab.close()
      return person.open_tab(address)
    }
  }

  tab
}

const crafts: List<Text> = ["Writer", "Art director", "Not looking"]

fn change_the_ranking(edit rng: random.Rng, tab: BrowserTab) {
  match rng.below(5) {
    0 => {
      tab.press_in("Move {oat_milk().ideas[rng.below(5)].headline}", "enter")
      tab.press(["up", "down"][rng.below(2)])
      tab.press("enter")
    }
    1 => tab.type("Least disagreement", "{1 + rng.below(5)}")
    2 => tab.type("Most disagreement", "{5 + rng.below(5)}")
    3 => tab.click(crafts[rng.below(3)])
    else => tab.type(defense_field, "Reason {rng.below(100)}")
  }
}

fn ranking_in(tab: BrowserTab) -> List<Text> {
  tab.texts(css(".ranking strong, .range-picker output"))
    + crafts.filter(craft => tab.is_checked(craft))
    + [tab.value(defense_field)]
}

// Moving an idea needs Chromium, where each run takes seconds.
type FewSeeds = u64 where it < 8

test "a ranking is as it was left" (seed: FewSeeds, how: Interruption) {
  set_time_limit(5m)
  play(() => {
    (round, wes) = (post_round(hire("Dee", :director)), hire("Wes").client)
    tab = wes.open_tab("/rounds/{round}")
    var rng = random.new(seed)
    for _ in 0..rng.below(8) { change_the_ranking(edit rng, tab) }
    left = ranking_in(tab)
    expect ranking_in(come_back(wes, tab, how)) == left
  })
}

fn idea_letters(tab: BrowserTab) -> List<Text> { tab.texts(css(".idea-fields .letter")) }

fn change_the_brief(edit rng: random.Rng, tab: BrowserTab) {
  letters = idea_letters(tab)
  (letter, words) = (letters[rng.below(letters.size)], "Words {rng.below(100)}")
  match rng.below(5) {
    0 if letters.size < 8 => tab.click("Add an idea")
    1 if letters.size > 4 => tab.click("Remove idea {letter}")
    2 => tab.type(["Title", "Background (optional)"][rng.below(2)], words)
    3 => tab.type("Detail {letter}", words)
    else => tab.type("Headline {letter}", words)
  }
}

fn brief_in(tab: BrowserTab) -> List<Text> {
  ideas = idea_letters(tab).map(it => "{tab.value("Headline {it}")}: {tab.value("Detail {it}")}")
  ideas + [tab.value("Title"), tab.value("Background (optional)")]
}

test "a new round, or a rewording, is as it was left" (seed: u64, how: Interruption, is_new: Bool) {
  set_time_limit(5m)
  play(() => {
    dee = hire("Dee", :director)
    address = if is_new { "/new-round" } else { "/rounds/{post_round(dee)}/edit" }
    tab = dee.client.open_tab(address)
    var rng = random.new(seed)
    for _ in 0..rng.below(10) { change_the_brief(edit rng, tab) }
    left = brief_in(tab)
    expect brief_in(come_back(dee.client, tab, how)) == left
  })
}

test "a ranking waits while the round is closed, and is erased by a sign-out or by locking it in" {
  signs_out = each(true, false)
  play(() => {
    (dee, wes) = (hire("Dee", :director), hire("Wes").client)
    round = post_round(dee)
    tab = wes.open_tab("/rounds/{round}")
    tab.type("Least disagreement", "4")
    tab.type(defense_field, "It sings.")
    tab.click("Writer")
    left = ranking_in(tab)
    for is_open in [false, true] {
      dee.client.send(Server.rounds.set_open(round, is_open))
      wait(5s)
      expect tab.is_visible("Lock in my ranking") == is_open and tab.screen().contains("It sings.")
    }

    expect ranking_in(tab) == left
    if signs_out {
      tab.click("Sign out")
      sign_in_by_form(tab, "wes", "a-password")
      tab.visit("/rounds/{round}")
      expect tab.value(defense_field) == "" and not tab.screen().contains("It sings.")
    } else {
      tab.click("Lock in my ranking")
      tab.click("Lock it in")
      tab.reload()
      expect tab.is_visible("Locked") and tab.screen().split_text("It sings.").list().size == 2
    }
  })
}

test "a ranking can be carried on with if an idea was removed meanwhile, or discarded" {
  play(() => {
    (dee, wes) = (hire("Dee", :director), hire("Wes").client)
    round = post_round(dee)
    tab = wes.open_tab("/rounds/{round}")
    tab.type("Least disagreement", "4")
    tab.type(defense_field, "It sings.")
    order = tab.texts(css(".ranking strong")).filter(it => it != "Ask a cow")
    tab.click("Account")
    fewer = Brief { ..oat_milk(), ideas: oat_milk().ideas[1..] }
    _ = dee.client.send(Server.rounds.reword(round, Edit.of(oat_milk(), fewer)))
    tab.back()
    tab.click("Continue here")
    expect ranking_in(tab) == order + ["4–6 of 6 pairs", "It sings."]

    wait(1s)
    tab.click("Discard")
    tab.click("Discard them all")
    expect tab.is_visible("2–3 of 6 pairs") and tab.value(defense_field) == ""
  })
}

test "a round that has been posted or canceled doesn't come back in the form" {
  button = each("Post these ideas", "Cancel")
  play(() => {
    tab = hire("Dee", :director).client.open_tab("/new-round")
    blank = brief_in(tab)
    tab.type("Title", "Tea")
    for letter in idea_letters(tab) { tab.type("Headline {letter}", "Idea {letter}") }
    tab.click(button)
    tab.visit("/new-round")
    expect brief_in(tab) == blank and not tab.screen().contains("Tea")
  })
}
