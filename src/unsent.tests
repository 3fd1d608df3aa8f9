// A ranking or a round that hasn't been sent is there when its owner comes back, even if their
// session has ended. It doesn't outlast signing out, and nobody else at the device is shown it.
import calls { Edit }
import random
import test_tabs { BrowserTab, TabStorageArea, css, open_tab }
import server/scenarios { TestClient, anonymous, as_user, checkpoint, move_clock, wait }
import ../share/brief { Brief }
import ../share/ranges { Range }
import ./account
import ./agency {
  Colleague, arrange, defense_field, hire, invite, letters_in, mailed_code, oat_milk, order_of,
  post_round, sign_in_by_form, signed_in,
}
import ./entries { Submission }
import ./main { play }
import ./reset
import ./roles { Role }
import ./rounds

with scenarios, test_tabs

// ## Leaving a form, and coming back

test "a ranking that isn't locked in yet survives a reload" {
  play(() => {
    (round, wes) = (post_round(hire("Dee", :director)), hire("Wes").client)
    tab = wes.open_tab("/rounds/{round}")
    arrange(tab, "CAEBD")
    tab.type("Least disagreement", "4")
    tab.type(defense_field, "It has a body count.")
    tab.click("Writer")
    tab.reload()
    expect letters_in(tab, ".ranking") == "CAEBD"

    tab.click("Lock in my ranking")
    tab.click("Lock it in")
    expect wes.send(Server.entries.mine(round)) == Submission {
      craft: :writer,
      order: order_of("CAEBD"),
      range: Range { low: 4, high: 6 },
      defense: "It has a body count.",
    }
  })
}

test "a round of five ideas that isn't posted yet survives a reload" {
  play(() => {
    dee = hire("Dee", :director).client
    tab = dee.open_tab("/new-round")
    headlines = ["Steep", "Stir", "Sip", "Spill", "Sigh"]
    tab.type("Title", "Tea")
    tab.click("Add an idea")
    for at, headline in headlines { tab.type("Headline {"ABCDE"[at..=at]}", headline) }
    tab.reload()
    expect tab.value("Title") == "Tea"

    tab.click("Post these ideas")
    expect dee.send(Server.rounds.list())[0].round.brief.ideas.map(it => it.headline).join(" ")
      == headlines.join(" ")
  })
}

type Interruption = reload | link_and_back | visit_again | close

fn come_back(person: TestClient, tab: BrowserTab, how: Interruption) -> BrowserTab {
  address = tab.address()
  wait(2s)
  match how {
    :reload => tab.reload()
    :link_and_back => {
      tab.click("Account")
      tab.back()
    }
    :visit_again => {
      tab.click("Rounds")
      tab.visit(address)
    }
    :close => {
      tab.close()
      return person.open_tab(address)
    }
  }

  tab
}

const crafts: List<Text> = ["Writer", "Art director", "Not looking"]

fn change_the_ranking(edit rng: random.Rng, tab: BrowserTab) {
  match rng.below(5) {
    0 => {
      tab.press_in("Move {oat_milk().ideas[rng.below(5)].headline}", "enter")
      tab.press(["up", "down"][rng.below(2)])
      tab.press("enter")
    }
    1 => tab.type("Least disagreement", "{1 + rng.below(5)}")
    2 => tab.type("Most disagreement", "{5 + rng.below(5)}")
    3 => tab.click(crafts[rng.below(3)])
    else => tab.type(defense_field, "Reason {rng.below(100)}")
  }
}

fn ranking_in(tab: BrowserTab) -> List<Text> {
  tab.texts(css(".ranking strong, .range-picker output"))
    + crafts.filter(craft => tab.is_checked(craft))
    + [tab.value(defense_field)]
}

// Moving an idea needs Chromium, where each run takes seconds.
type FewSeeds = u64 where it < 8

test "a ranking is as it was left" (seed: FewSeeds, how: Interruption) {
  set_time_limit(5m)
  play(() => {
    (round, wes) = (post_round(hire("Dee", :director)), hire("Wes").client)
    tab = wes.open_tab("/rounds/{round}")
    var rng = random.new(seed)
    for _ in 0..rng.below(8) { change_the_ranking(edit rng, tab) }
    left = ranking_in(tab)
    expect ranking_in(come_back(wes, tab, how)) == left
  })
}

fn idea_letters(tab: BrowserTab) -> List<Text> { tab.texts(css(".idea-fields .letter")) }

fn change_the_brief(edit rng: random.Rng, tab: BrowserTab) {
  letters = idea_letters(tab)
  (letter, words) = (letters[rng.below(letters.size)], "Words {rng.below(100)}")
  match rng.below(5) {
    0 if letters.size < 8 => tab.click("Add an idea")
    1 if letters.size > 4 => tab.click("Remove idea {letter}")
    2 => tab.type(["Title", "Background (optional)"][rng.below(2)], words)
    3 => tab.type("Detail {letter}", words)
    else => tab.type("Headline {letter}", words)
  }
}

fn brief_in(tab: BrowserTab) -> List<Text> {
  ideas = idea_letters(tab).map(it => "{tab.value("Headline {it}")}: {tab.value("Detail {it}")}")
  ideas + [tab.value("Title"), tab.value("Background (optional)")]
}

test "a new round, or a rewording, is as it was left" (seed: u64, how: Interruption, is_new: Bool) {
  set_time_limit(5m)
  play(() => {
    dee = hire("Dee", :director)
    address = if is_new { "/new-round" } else { "/rounds/{post_round(dee)}/edit" }
    tab = dee.client.open_tab(address)
    var rng = random.new(seed)
    for _ in 0..rng.below(10) { change_the_brief(edit rng, tab) }
    left = brief_in(tab)
    expect brief_in(come_back(dee.client, tab, how)) == left
  })
}

test "a ranking waits while the round is closed, and is erased by a sign-out or by locking it in" {
  signs_out = each(true, false)
  play(() => {
    (dee, wes) = (hire("Dee", :director), hire("Wes").client)
    round = post_round(dee)
    tab = wes.open_tab("/rounds/{round}")
    tab.type("Least disagreement", "4")
    tab.type(defense_field, "It sings.")
    tab.click("Writer")
    left = ranking_in(tab)
    for is_open in [false, true] {
      dee.client.send(Server.rounds.set_open(round, is_open))
      wait(5s)
      expect tab.is_visible("Lock in my ranking") == is_open and tab.screen().contains("It sings.")
    }

    expect ranking_in(tab) == left
    if signs_out {
      tab.click("Sign out")
      sign_in_by_form(tab, "wes", "a-password")
      tab.visit("/rounds/{round}")
      expect tab.value(defense_field) == "" and not tab.screen().contains("It sings.")
    } else {
      tab.click("Lock in my ranking")
      tab.click("Lock it in")
      tab.reload()
      expect tab.is_visible("Locked") and tab.screen().split_text("It sings.").list().size == 2
    }
  })
}

test "a ranking can be carried on with if an idea was removed meanwhile, or discarded" {
  play(() => {
    (dee, wes) = (hire("Dee", :director), hire("Wes").client)
    round = post_round(dee)
    tab = wes.open_tab("/rounds/{round}")
    tab.type("Least disagreement", "4")
    tab.type(defense_field, "It sings.")
    order = tab.texts(css(".ranking strong")).filter(it => it != "Ask a cow")
    tab.click("Account")
    fewer = Brief { ..oat_milk(), ideas: oat_milk().ideas[1..] }
    _ = dee.client.send(Server.rounds.reword(round, Edit.of(oat_milk(), fewer)))
    tab.back()
    tab.click("Continue here")
    expect ranking_in(tab) == order + ["4–6 of 6 pairs", "It sings."]

    wait(1s)
    tab.click("Discard")
    tab.click("Discard them all")
    expect tab.is_visible("2–3 of 6 pairs") and tab.value(defense_field) == ""
  })
}

test "a round that has been posted or canceled doesn't come back in the form" {
  button = each("Post these ideas", "Cancel")
  play(() => {
    tab = hire("Dee", :director).client.open_tab("/new-round")
    blank = brief_in(tab)
    tab.type("Title", "Tea")
    for letter in idea_letters(tab) { tab.type("Headline {letter}", "Idea {letter}") }
    tab.click(button)
    tab.visit("/new-round")
    expect brief_in(tab) == blank and not tab.screen().contains("Tea")
  })
}

// ## When a session ends

// Every tab that this opens is on the same device.
fn sign_in_at_the_device(name: Str, password: Str = "a-password") -> BrowserTab {
  tab = open_tab("/")
  sign_in_by_form(tab, name, password)
  tab
}

// This leaves the tab on the ranking.
fn type_work(tab: BrowserTab, round: Str, title: Str, statement: Str) {
  tab.visit("/new-round")
  tab.type("Title", title)
  tab.visit("/rounds/{round}")
  tab.type(defense_field, statement)
  wait(2s)
}

fn work_in(tab: BrowserTab, round: Str) -> (Text, Text) {
  tab.visit("/new-round")
  title = tab.value("Title")
  tab.visit("/rounds/{round}")
  (title, tab.value(defense_field))
}

// Those of `phrases` that are on either form's screen, or in any storage that the account can read.
fn traces_of(tab: BrowserTab, round: Str, phrases: [Text]) -> List<Text> {
  if phrases.is_empty() { return [] }
  paths: List<Text> = ["/new-round", "/rounds/{round}"]
  screens = paths.map(path => {
    tab.visit(path)
    tab.screen()
  })

  stored = TabStorageArea.all.flat_map(
    area => tab.stored_keys(area).filter_map(key => tab.stored(area, key))
  )
  phrases.filter(phrase => (screens + stored).any(text => text.contains(phrase)))
}

const dees_work: List<Text> = ["Tea", "It sings."]

fn set_password_by_link(tab: BrowserTab, code: Str, password: Str) {
  tab.visit("/reset#{code}")
  tab.type("Password", password)
  tab.click("Set password")
  tab.click("Sign in with it")
}

type Ending = new_password_elsewhere | runs_out | disabled_for_a_while | reset_at_the_device

// Ends all of their sessions, and returns what their password is afterward.
fn end_sessions(colleague: Colleague, name: Str, old_password: Str, how: Ending) -> Text {
  password = "{old_password}!"
  match how {
    :new_password_elsewhere => {
      reply = anonymous().post_call(Server.account.sign_in("{name}@example.com", old_password))
      as_user("phone")
        .with_login(reply)
        .send(Server.account.change_password(old_password, password))
      password
    }
    :runs_out => {
      wait(24h * 31, jumps: 31)
      old_password
    }
    :disabled_for_a_while => {
      for has_left in [true, false] { colleague.set_left(has_left) }
      old_password
    }
    :reset_at_the_device => {
      wait(11m)  // A link is mailed at most every ten minutes.
      since = checkpoint()
      anonymous().send(Server.reset.send_link("{name}@example.com"))
      tab = open_tab("/")
      set_password_by_link(tab, mailed_code(name, since), password)
      tab.close()
      password
    }
  }
}

test "unsent work outlasts a session that ends while its tab is closed, but not a sign-out" (
  how: Ending,
) {
  play(() => {
    dee = hire("Dee", :director)
    (round, first) = (post_round(dee), sign_in_at_the_device("dee"))
    type_work(first, round, "Tea", "It sings.")
    order = first.texts(css(".ranking strong"))
    first.close()

    password = end_sessions(dee, "dee", "a-password", how)
    tab = sign_in_at_the_device("dee", password)
    expect work_in(tab, round) == ("Tea", "It sings.")
    expect tab.texts(css(".ranking strong")) == order

    tab.click("Rounds")
    tab.click("Sign out")
    sign_in_by_form(tab, "dee", password)
    expect work_in(tab, round) == ("", "")
    expect traces_of(tab, round, dees_work) == []
  })
}

test "whoever signs in next is shown none of it, and their signing out doesn't erase it" {
  play(() => {
    (dee, _) = (hire("Dee", :director), hire("Wes", each(Role.member, Role.director)))
    (round, first) = (post_round(dee), sign_in_at_the_device("dee"))
    type_work(first, round, "Tea", "It sings.")
    first.close()

    password = end_sessions(dee, "dee", "a-password", :new_password_elsewhere)
    tab = sign_in_at_the_device("wes")
    expect traces_of(tab, round, dees_work) == []
    tab.click("Sign out")
    sign_in_by_form(tab, "dee", password)
    expect work_in(tab, round) == ("Tea", "It sings.")
  })
}

// ## However two people share a device

type SignOut =
  | from_the_form
  | from_the_list
  | from_another_tab
  | offline
  | while_sending
  | to_let_someone_in

type Leaving = signs_out(SignOut) | closes_the_tab(Ending) | leaves_the_tab_open(Ending)
type Visit { is_dee: Bool, types: Bool, leaving: Leaving }
type Visits = List<Visit> where it.size <= 3

fn sign_out(tab: BrowserTab, how: SignOut) {
  match how {
    :from_the_form => tab.click("Sign out")
    :from_the_list => {
      tab.click("Rounds")
      tab.click("Sign out")
    }
    :from_another_tab => {
      other = open_tab("/")
      other.click("Sign out")
      other.close()
    }
    :offline | :while_sending => {
      tab.set_network(:offline, optional: true)
      if how is :while_sending {
        for button in ["Writer", "Lock in my ranking", "Lock it in"] { tab.click(button) }
        wait(10s)  // so that the page gives up on it before the sign-out does
      }

      tab.click("Sign out")
      wait(1m)
      tab.set_network(:ok)
    }
    :to_let_someone_in => {
      code = invite(signed_in("admin"), "new{checkpoint().since}")
      set_password_by_link(tab, code, "a-password")
    }
  }

  wait(2s)
}

test "every way of signing out erases unsent work" {
  how = each(SignOut.all)
  play(() => {
    (round, first) = (post_round(hire("Dee", :director)), sign_in_at_the_device("dee"))
    type_work(first, round, "Tea", "It sings.")
    sign_out(first, how)
    tab = sign_in_at_the_device("dee")
    expect traces_of(tab, round, dees_work) == []
  })
}

test "someone else who signs in over a form whose session has ended isn't shown it" {
  play(() => {
    (dee, _) = (hire("Dee", :director), hire("Wes"))
    (round, tab) = (post_round(dee), sign_in_at_the_device("dee"))
    type_work(tab, round, "Tea", "It sings.")
    _ = end_sessions(dee, "dee", "a-password", :new_password_elsewhere)
    wait(1m)
    expect tab.is_visible("Your session has ended.") and not tab.screen().contains("It sings.")
    sign_in_by_form(tab, "wes", "a-password")
    expect tab.value(defense_field) == "" and traces_of(tab, round, dees_work) == []
  })
}

// `kept` is what should be in both of their forms.
type Sharer { name: Text, colleague: Colleague, password: Text = "a-password", kept: Text = "" }

test "each person finds just what they've typed since they last signed out" (visits: Visits) {
  set_time_limit(5m)
  play(() => {
    var sharers = ["dee", "dan"].map(name => Sharer { name, colleague: hire(name, :director) })
    round = post_round(sharers[0].colleague)
    last_looks = [true, false].map(is_dee => Visit {
      is_dee,
      types: false,
      leaving: :signs_out(:from_the_list),
    })

    var ever_typed = List<Text>()
    for at, visit in visits + last_looks {
      edit me = sharers[if visit.is_dee { 0 } else { 1 }]
      tab = sign_in_at_the_device(me.name, me.password)
      expect traces_of(tab, round, ever_typed) == ever_typed.filter(it => it == me.kept)
      expect work_in(tab, round) == (me.kept, me.kept)
      if visit.types {
        me.kept = "Thought {at}"
        ever_typed.push(me.kept)
        type_work(tab, round, me.kept, me.kept)
      }

      match visit.leaving {
        :signs_out(how) => {
          sign_out(tab, how)
          tab.close()
          me.kept = ""
        }
        :closes_the_tab(how) => {
          tab.close()
          me.password = end_sessions(me.colleague, me.name, me.password, how)
        }
        :leaves_the_tab_open(how) => {
          // An open page makes too many requests for a test to wait out a month.
          if how is :runs_out {
            move_clock(24h * 31)
          } else {
            me.password = end_sessions(me.colleague, me.name, me.password, how)
          }

          tab.reload()
          tab.close()
        }
      }
    }
  })
}
