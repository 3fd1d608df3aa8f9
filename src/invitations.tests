// An invitation that's still waiting only works while whoever sent it keeps their standing.
import random
import tasks
import test_tabs { css }
import server/scenarios { anonymous, kill, start }
import ./account
import ./agency { Colleague, disabling, hire, invite, listed, signed_in }
import ./main { play }
import ./reset
import ./roles { Role }

with scenarios

// Returns false if the link is refused.
fn accept(code: Str) -> Bool {
  anonymous().send(Server.reset.set_password(code, "a-password")) catch e {
    expect e.code == "bad-link"
    return false
  }

  true
}

fn on_people(name: Str) -> Person? { listed(signed_in("admin"), name) }

fn Colleague.set_role(self, role: Role) {
  signed_in("admin").send(Server.people.set_role(@id, role))
}

const warning = "Any invitations of theirs that are still waiting are withdrawn."

test "a director withdraws an invitation on People" with test_tabs {
  play(() => {
    dee = hire("Dee", :director)
    link = invite(dee.client, "Eve")
    tab = dee.client.open_tab("/people")
    tab.click("Manage eve@example.com")
    tab.click("Withdraw the invitation")
    expect tab.texts(css("tbody .email")) == ["admin@example.com", "dee@example.com"]
    expect not accept(link)
  })
}

test "disabling an admin withdraws their waiting invitations for good, and no others"
    with test_tabs {
  play(() => {
    (al, dee) = (hire("Al", :admin), hire("Dee", :director))
    hals_link = invite(al.client, "Hal", :admin)
    expect accept(invite(al.client, "Bo"))
    _ = invite(al.client, "Cy")
    cys_link = invite(dee.client, "Cy")

    tab = signed_in("admin").open_tab("/people")
    tab.click("Manage al@example.com")
    tab.click("Disable")
    was_warned = tab.is_visible(warning)
    tab.click(css("dialog button", text: "Disable"))
    expect not accept(hals_link) and not tab.is_visible("hal@example.com") and was_warned

    al.set_left(false)
    expect not accept(hals_link)
    kill()
    start([])
    expect not accept(hals_link) and on_people("Hal") is none
    expect signed_in("bo").send(Server.account.my_name()) == "Bo" and accept(cys_link)
  })
}

test "the question before disabling mentions invitations for a director or an admin"
    with test_tabs {
  play(() => {
    role = each(Role.member, Role.director, Role.admin)
    _ = hire("Wes", role)
    tab = signed_in("admin").open_tab("/people")
    tab.click("Manage wes@example.com")
    tab.click("Disable")
    expect tab.is_visible("Disable Wes?") and tab.is_visible(warning) == (role is not :member)
  })
}

test "a promotion keeps someone's invitations, and a demotion withdraws them" {
  play(() => {
    dee = hire("Dee", :director)
    link = invite(dee.client, "Eve")
    dee.set_role(:admin)
    expect on_people("Eve")?.is_invited == true
    dee.set_role(:director)
    expect on_people("Eve") is none and not accept(link)
    expect accept(invite(dee.client, "Eve"))
  })
}

test "an invitation stays its sender's when someone else promotes the invitee" {
  play(() => {
    (al, dee) = (hire("Al", :admin), hire("Dee", :director))
    link = invite(dee.client, "Eve")
    eve = on_people("Eve") else panic("she has been invited")
    al.client.send(Server.people.set_role(eve.id, :director))
    al.set_left(true)
    expect on_people("Eve")?.is_invited == true
    dee.set_left(true)
    expect on_people("Eve") is none and not accept(link)
  })
}

test "an invitee who was disabled can't be enabled to revive a withdrawn invitation" {
  play(() => {
    (al, admin) = (hire("Al", :admin), signed_in("admin"))
    link = invite(al.client, "Hal", :admin)
    hal = on_people("Hal") else panic("he has been invited")
    admin.send(disabling(admin, hal.id))
    al.set_role(:member)
    expect admin.send(Server.people.enable(hal.id)) fails e and e.kind is :not_found
    expect on_people("Hal") is none and not accept(link)
  })
}

test "an invitation that's sent just as its sender is disabled or demoted doesn't outlast that" {
  is_disabled = each(true, false)
  play(() => {
    (al, admin) = (hire("Al", :admin), signed_in("admin"))
    moves = [
      al.client.new_call(Server.people.invite("Hal", "hal@example.com", :admin)),
      admin.new_call(
        if is_disabled { disabling(admin, al.id) } else { Server.people.set_role(al.id, :director) }
      ),
    ]
    simulate(only: [], () => {
      statuses = tasks.map_index(2, i => Int(moves[i].send().status()))
      expect statuses[1] == 200 and on_people("Hal") is none
    })
  })
}

test "a link that's used just as its sender is disabled makes a whole member, or none" {
  play(() => {
    (al, admin) = (hire("Al", :admin), signed_in("admin"))
    moves = [
      anonymous().new_call(Server.reset.set_password(invite(al.client, "Hal"), "a-password")),
      admin.new_call(disabling(admin, al.id)),
    ]
    simulate(only: [], () => {
      statuses = tasks.map_index(2, i => Int(moves[i].send().status()))
      expect statuses[1] == 200
      expect on_people("Hal")?.is_invited == if statuses[0] == 200 { some(false) } else { none }
    })
  })
}

// ## Whatever directors and admins do

// What the ticket says, kept beside the server. `sender` is a position among the senders.
type Invitee = unknown | waiting(sender: Int, link: Text) | joined
type Sender { name: Text, colleague: Colleague, role: Role, is_disabled: Bool = false }

const invitee_names: List<Text> = ["Bo", "Cy", "Eve"]

fn expect_listed_as(invitees: [Invitee]) {
  everyone = signed_in("admin").send(Server.people.list())
  for at, invitee in invitees {
    is_invited = everyone.first_where(it => it.name == invitee_names[at])?.is_invited
    expect is_invited == if invitee is :unknown { none } else { some(invitee is :waiting(..)) }
  }
}

test "a link works only if it's the latest, and its sender has lost no standing since" (seed: u64) {
  set_time_limit(5m)
  play(() => {
    var senders = [("Al", Role.admin), ("Dee", Role.director)].map(((name, role)) => Sender {
      name,
      colleague: hire(name, role),
      role,
    })

    var invitees = invitee_names.map(_ => Invitee.unknown), links = List<Text>()
    var rng = random.new(seed)
    for _ in 0..16 {
      (from, to) = (rng.below(senders.size), rng.below(invitees.size))
      edit sender = senders[from]
      var has_lost_standing = false
      match rng.below(12) {
        0..=5
            if not sender.is_disabled
              and sender.role is not :member
              and invitees[to] is not :joined => {
          links.push(invite(signed_in(sender.name), invitee_names[to]))
          invitees[to] = :waiting(from, links[links.size - 1])
        }
        6 if invitees[to] is :waiting(_, link) => {
          expect accept(link)
          invitees[to] = :joined
        }
        7..=9 => {
          role = Role.all[rng.below(3)]
          sender.colleague.set_role(role)
          has_lost_standing = role.rank() < sender.role.rank()
          sender.role = role
        }
        10 => {
          sender.colleague.set_left(true)
          (sender.is_disabled, has_lost_standing) = (true, true)
        }
        else => {
          sender.colleague.set_left(false)
          sender.is_disabled = false
        }
      }

      for edit invitee in invitees {
        if has_lost_standing and invitee is :waiting(by, _) and by == from { invitee = :unknown }
      }

      expect_listed_as(invitees)
    }

    for link in links {
      expect accept(link) == invitees.any(it => it is :waiting(_, latest) and latest == link)
    }
  })
}
