import test_tabs { css, open_tab }
import server/scenarios { anonymous, becomes_true, checkpoint }
import ./agency { disabling, hire, listed, mailed_code, signed_in }
import ./main { play }
import ./reset

test "an admin invites someone as a director, demotes them, and disables them"
    with scenarios, test_tabs {
  play(() => {
    (office, since) = (signed_in("admin").open_tab("/account"), checkpoint())
    office.click("People")
    office.type("Their name", "ann")
    office.type("Their email", "ann@example.com")
    office.type("Their role", "Creative director")
    office.click("Invite")
    anonymous().send(Server.reset.set_password(mailed_code("ann", since), "a-password"))

    ann = signed_in("ann")
    expect ann.send(Server.people.list()).size == 2
    roles_shown = css("tbody td:nth-child(2)")
    expect becomes_true(15s, () => office.texts(roles_shown) == ["Admin", "Creative director"])
    office.click("Manage ann@example.com")
    office.click("Make member")
    expect ann.send(Server.people.list()) fails e and e.kind is :forbidden
    office.click("Manage ann@example.com")
    office.click("Disable")
    office.click(css("dialog button", text: "Disable"))
    expect ann.send(Server.people.list()) fails e and e.kind is :signed_out
  })
}

test "a director can't give a role, or change their equals or an admin" with scenarios {
  play(() => {
    (ann, _) = (hire("ann", :director).client, hire("bo", :director))
    inviting = Server.people.invite("cy", "cy@example.com", :director)
    expect ann.send(inviting) fails e and e.kind is :forbidden
    for person in ann.send(Server.people.list()) {
      expect ann.send(disabling(ann, person.id)) fails e and e.kind is :forbidden
      expect ann.send(Server.people.enable(person.id)) fails e and e.kind is :forbidden
    }
  })
}

test "an admin can disable another, even the first, but not themselves" with scenarios {
  play(() => {
    (ann, first) = (hire("ann", :admin), signed_in("admin"))
    first_id = listed(first, "admin")?.id else panic("the settings add an admin")
    ann.client.send(disabling(ann.client, first_id))
    expect first.send(Server.people.list()) fails e and e.kind is :signed_out
    expect ann.client.send(disabling(ann.client, ann.id)) fails e and e.kind is :forbidden
  })
}
