// An invitation that's still waiting only works while whoever sent it keeps their standing.
import test_tabs { css }
import server/scenarios { TestClient, anonymous, checkpoint, kill, start }
import ./account { mailed_code, signed_in }
import ./agency { Colleague, hire }
import ./main { play }
import ./people
import ./reset
import ./roles { Role }

with scenarios

// Returns the code in the link that's mailed.
fn invite(sender: TestClient, name: Str, role: Role = :member) -> Text {
  since = checkpoint()
  sender.send(Server.people.invite(name, "{name.lower_ascii()}@example.com", role))
  mailed_code(name, since)
}

// Returns false if the link is refused.
fn accept(code: Str) -> Bool {
  anonymous().send(Server.reset.set_password(code, "a-password")) catch e {
    expect e.code == "bad-link"
    return false
  }

  true
}

fn listed(name: Str) -> people.Person? {
  signed_in("admin").send(Server.people.list()).first_where(it => it.name == name)
}

fn Colleague.set_role(self, role: Role) {
  signed_in("admin").send(Server.people.set_role(@id, role))
}

const warning = "Any invitations of theirs that are still waiting are withdrawn."

test "disabling an admin withdraws their waiting invitations for good, and no others"
    with test_tabs {
  play(() => {
    (al, dee) = (hire("Al", :admin), hire("Dee", :director))
    hals_link = invite(al.client, "Hal", :admin)
    expect accept(invite(al.client, "Bo"))
    _ = invite(al.client, "Cy")
    cys_link = invite(dee.client, "Cy")

    tab = signed_in("admin").open_tab("/people")
    tab.click("Manage al@example.com")
    tab.click("Disable")
    was_warned = tab.is_visible(warning)
    tab.click(css("dialog button", text: "Disable"))
    expect not accept(hals_link) and not tab.is_visible("hal@example.com") and was_warned

    al.set_left(false)
    expect not accept(hals_link)
    kill()
    start([])
    expect not accept(hals_link) and listed("Hal") is none
    expect signed_in("bo").send(Server.account.my_name()) == "Bo" and accept(cys_link)
  })
}

test "the question before disabling mentions invitations for a director or an admin"
    with test_tabs {
  play(() => {
    role = each(Role.member, Role.director, Role.admin)
    _ = hire("Wes", role)
    tab = signed_in("admin").open_tab("/people")
    tab.click("Manage wes@example.com")
    tab.click("Disable")
    expect tab.is_visible("Disable Wes?") and tab.is_visible(warning) == (role is not :member)
  })
}

test "a promotion keeps someone's invitations, and a demotion withdraws them" {
  play(() => {
    dee = hire("Dee", :director)
    link = invite(dee.client, "Eve")
    dee.set_role(:admin)
    expect listed("Eve")?.is_invited == true
    dee.set_role(:director)
    expect listed("Eve") is none and not accept(link)
    expect accept(invite(dee.client, "Eve"))
  })
}
