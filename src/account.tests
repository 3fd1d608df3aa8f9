import test_tabs { css, open_tab }
import server/scenarios { anonymous, checkpoint }
import ./agency { hire, mail_since, sign_in_by_form, signed_in }
import ./main { play }
import ./people

test "signing in takes the right password, which its owner can change" with scenarios, test_tabs {
  play(() => {
    (_, tab) = (hire("ann"), open_tab("/"))
    sign_in_by_form(tab, "ann", "a-wrong-one")
    expect tab.is_visible("Those details don't match an account.")
    sign_in_by_form(tab, "ann", "a-password")
    tab.visit("/account")
    tab.type("Current password", "a-password")
    tab.type("New password", "another-password")
    tab.click("Change password")
    expect tab.is_visible("Your password has been changed.")
  })
}

test "a visitor can only sign in, and a call to join is refused" with scenarios, test_tabs {
  play(() => {
    (tab, since) = (open_tab("/"), checkpoint())
    expect tab.texts(css("button, a")) == ["Sign in", "Forgot your password?"]
    expect tab.is_visible("New here? Ask a creative director to invite you.")

    by_hand = `{"name":"Zed","email":"zed@example.com","password":"a-password","code":null}`
    refusal = anonymous().post("/_calls/account/join", by_hand)
    expect refusal.status() == 400 and refusal.contains("out_of_date")  // There's no such export.
    expect mail_since(since) == []
    expect signed_in("admin").send(Server.people.list()).map(it => it.name) == ["Admin"]
    expect anonymous().send(Server.account.sign_in("zed@example.com", "a-password")) fails _
  })
}

test "someone changes their name, and says how they like to work" with scenarios, test_tabs {
  play(() => {
    ann = hire("ann").client
    tab = ann.open_tab("/account")
    tab.type("Name", " ")
    tab.click("Save profile")
    expect tab.is_visible("Enter a name of up to 100 characters.")
    tab.type("Name", "Ann Lee")
    tab.type("How you like to work", "Loudly")
    tab.click("Save profile")
    expect ann.send(Server.account.my_profile()) == Profile { name: "Ann Lee", about: "Loudly" }
  })
}
