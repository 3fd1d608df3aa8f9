// Unsent work outlasts a session that merely ends. It doesn't outlast signing out, and nobody else
// at the device is shown it.
import test_tabs { BrowserTab, TabStorageArea, css, open_tab }
import server/scenarios { anonymous, as_user, checkpoint, wait }
import ./account { mailed_code, sign_in_by_form }
import ./agency { Colleague, hire, post_round }
import ./main { play }
import ./reset
import ./roles { Role }

with scenarios, test_tabs

const defense = "Why is your favorite the best? (optional)"

// Every tab that this opens is on the same device.
fn sign_in_at_the_device(name: Str, password: Str = "a-password") -> BrowserTab {
  tab = open_tab("/")
  sign_in_by_form(tab, name, password)
  tab
}

// This leaves the tab on the ranking.
fn type_work(tab: BrowserTab, round: Str, title: Str, statement: Str) {
  tab.visit("/new-round")
  tab.type("Title", title)
  tab.visit("/rounds/{round}")
  tab.type(defense, statement)
  wait(2s)
}

fn work_in(tab: BrowserTab, round: Str) -> (Text, Text) {
  tab.visit("/new-round")
  title = tab.value("Title")
  tab.visit("/rounds/{round}")
  (title, tab.value(defense))
}

// Whether either form's screen shows this, or any storage that the signed-in account can read has
// it.
fn has_trace_of(tab: BrowserTab, round: Str, words: Str) -> Bool {
  paths: List<Text> = ["/new-round", "/rounds/{round}"]
  paths.any(path => {
    tab.visit(path)
    tab.screen().contains(words)
  })
    or TabStorageArea.all.any(area => {
      tab.stored_keys(area).any(key => tab.stored(area, key)?.contains(words) == true)
    })
}

type Ending = new_password_elsewhere | runs_out | disabled_for_a_while | reset_at_the_device

// Ends all of their sessions while no tab is open. Returns what their password
// is afterward.
fn end_sessions(colleague: Colleague, name: Str, old_password: Str, how: Ending) -> Text {
  password = "{old_password}!"
  match how {
    :new_password_elsewhere => {
      reply = anonymous().post_call(Server.account.sign_in("{name}@example.com", old_password))
      as_user("phone")
        .with_login(reply)
        .send(Server.account.change_password(old_password, password))
      password
    }
    :runs_out => {
      wait(24h * 31)
      old_password
    }
    :disabled_for_a_while => {
      for has_left in [true, false] { colleague.set_left(has_left) }
      old_password
    }
    :reset_at_the_device => {
      wait(11m)  // A link is mailed at most every ten minutes.
      since = checkpoint()
      anonymous().send(Server.reset.send_link("{name}@example.com"))
      tab = open_tab("/reset#{mailed_code(name, since)}")
      tab.type("Password", password)
      tab.click("Set password")
      tab.click("Sign in with it")
      tab.close()
      password
    }
  }
}

test "unsent work outlasts a session that ends while its tab is closed, but not a sign-out" (
  how: Ending,
) {
  play(() => {
    dee = hire("Dee", :director)
    (round, first) = (post_round(dee), sign_in_at_the_device("dee"))
    type_work(first, round, "Tea", "It sings.")
    order = first.texts(css(".ranking strong"))
    first.close()

    password = end_sessions(dee, "dee", "a-password", how)
    tab = sign_in_at_the_device("dee", password)
    expect work_in(tab, round) == ("Tea", "It sings.")
    expect tab.texts(css(".ranking strong")) == order

    tab.click("Rounds")
    tab.click("Sign out")
    sign_in_by_form(tab, "dee", password)
    expect work_in(tab, round) == ("", "")
    expect not has_trace_of(tab, round, "Tea") and not has_trace_of(tab, round, "It sings.")
  })
}

test "whoever signs in next is shown none of it, and their signing out doesn't erase it" {
  play(() => {
    (dee, _) = (hire("Dee", :director), hire("Wes", each(Role.member, Role.director)))
    (round, first) = (post_round(dee), sign_in_at_the_device("dee"))
    type_work(first, round, "Tea", "It sings.")
    first.close()

    password = end_sessions(dee, "dee", "a-password", :new_password_elsewhere)
    tab = sign_in_at_the_device("wes")
    expect not has_trace_of(tab, round, "Tea") and not has_trace_of(tab, round, "It sings.")
    tab.click("Sign out")
    sign_in_by_form(tab, "dee", password)
    expect work_in(tab, round) == ("Tea", "It sings.")
  })
}
