// Work that hasn't been sent has to be there when its owner comes back, however they left.
import random
import test_tabs { BrowserTab, css }
import server/scenarios { TestClient, wait }
import ./agency { hire, oat_milk, post_round }
import ./main { play }

with scenarios, test_tabs

type Interruption = reload | link_and_back | visit_again | close

fn come_back(person: TestClient, tab: BrowserTab, how: Interruption) -> BrowserTab {
  address = tab.address()
  wait(2s)
  match how {
    :reload => tab.reload()
    :link_and_back => {
      tab.click("Account")
      tab.back()
    }
    :visit_again => {
      tab.click("Rounds")
      tab.visit(address)
    }
    :close => {
      tab.close()
      return person.open_tab(address)
    }
  }

  tab
}

const defense = "Why is your favorite the best? (optional)"
const crafts: List<Text> = ["Writer", "Art director", "Not looking"]

fn change_the_ranking(edit rng: random.Rng, tab: BrowserTab) {
  match rng.below(5) {
    0 => {
      tab.press_in("Move {oat_milk().ideas[rng.below(5)].headline}", "enter")
      tab.press(["up", "down"][rng.below(2)])
      tab.press("enter")
    }
    1 => tab.type("Least disagreement", "{1 + rng.below(5)}")
    2 => tab.type("Most disagreement", "{5 + rng.below(5)}")
    3 => tab.click(crafts[rng.below(3)])
    else => tab.type(defense, "Reason {rng.below(100)}")
  }
}

fn ranking_in(tab: BrowserTab) -> List<Text> {
  tab.texts(css(".ranking strong, .range-picker output"))
    + crafts.filter(craft => tab.is_checked(craft))
    + [tab.value(defense)]
}

test "a ranking is as it was left" (seed: u64, how: Interruption) {
  set_time_limit(5m)
  play(() => {
    (round, wes) = (post_round(hire("Dee", :director)), hire("Wes").client)
    tab = wes.open_tab("/rounds/{round}")
    var rng = random.new(seed)
    for _ in 0..rng.below(8) { change_the_ranking(edit rng, tab) }
    left = ranking_in(tab)
    expect ranking_in(come_back(wes, tab, how)) == left
  })
}

fn idea_letters(tab: BrowserTab) -> List<Text> { tab.texts(css(".idea-fields .letter")) }

fn change_the_brief(edit rng: random.Rng, tab: BrowserTab) {
  letters = idea_letters(tab)
  (letter, words) = (letters[rng.below(letters.size)], "Words {rng.below(100)}")
  match rng.below(5) {
    0 if letters.size < 8 => tab.click("Add an idea")
    1 if letters.size > 4 => tab.click("Remove idea {letter}")
    2 => tab.type(["Title", "Background (optional)"][rng.below(2)], words)
    3 => tab.type("Detail {letter}", words)
    else => tab.type("Headline {letter}", words)
  }
}

fn brief_in(tab: BrowserTab) -> List<Text> {
  ideas = idea_letters(tab).map(it => "{tab.value("Headline {it}")}: {tab.value("Detail {it}")}")
  ideas + [tab.value("Title"), tab.value("Background (optional)")]
}

test "a new round, or a rewording, is as it was left" (seed: u64, how: Interruption, is_new: Bool) {
  set_time_limit(5m)
  play(() => {
    dee = hire("Dee", :director)
    address = if is_new { "/new-round" } else { "/rounds/{post_round(dee)}/edit" }
    tab = dee.client.open_tab(address)
    var rng = random.new(seed)
    for _ in 0..rng.below(10) { change_the_brief(edit rng, tab) }
    left = brief_in(tab)
    expect brief_in(come_back(dee.client, tab, how)) == left
  })
}
