// What directors and admins do to other people's accounts. Each can change those of a lower rank,
// and admins can also demote or disable each other. Nobody can change their own, so an admin is
// always left.
//
// Nothing here sets a password or an address, since whoever can do that can sign in as anyone, and
// read what's private to them. People choose their own passwords, by a link that's mailed to them.
import calls { Seen }
import server/backend { After, Staff, Tx }
import server/members
import server/members { Members }
import server/password_reset
import server/saved_state { Database }
import ./access
import ./account
import ./account { UserName }
import ./account_mail
import ./promises { is_known_team }
import ./roles
import ./roles { Role }
import ./state { database, State }
import ./teams

// Nobody can invite the first admin, so the settings name them. If no admin can sign in, a new
// ADMIN_EMAIL adds another, who can then disable the old ones.
pub fn add_first_admin() {
  members.add_admin_from_env_with(
    "ADMIN_EMAIL",
    "ADMIN_PASSWORD",
    database,
    Role.admin.rank(),
    (draft, admin) => {
      draft.state.people.insert(admin.id, state.Person { name: "Admin" })
    },
  )
}

pub data Teammate { id: Text, name: Text, email: Text }

// `teammate` is none until the director has ranked the round that the team came from.
pub data Person {
  key id: Text,
  name: Text,
  email: Text,
  role: Role,
  teammate: Teammate?,
  is_invited: Bool,
  is_disabled: Bool,
  may_change: Bool,
}

export query list(staff: Staff) -> List<Person> {
  claim succeeds
    and any Database<State>.state(_) returned db {
      every it in result { is_their_teammate(db, staff.id, it.id, it.teammate) }
    }

  claim succeeds
    and any Database<State>.members(_) returned accounts {
      every it in result {
        if it.teammate is some(shown) { shown.email == accounts.get(shown.id)?.name }
      }
    }

  // In this order, everyone who has just been added has a name, and every teammate an account.
  everyone = database.members().list().items
  db = database.state()
  accounts = database.members()
  everyone.map(member => Person {
    id: member.id,
    name: account.name_of(db, member.id),
    email: member.name,
    role: roles.with_rank(member.role),
    teammate: shown_teammate(db, accounts, staff, member.id),
    is_invited: member.invited,
    is_disabled: member.disabled,
    may_change: member.role < staff.role
      or (member.role == staff.role and staff.role >= Role.admin.rank() and member.id != staff.id),
  })
}

spec fn is_their_teammate(db: State, director_id: Str, person_id: Str, shown: Teammate?) -> Bool {
  if shown is some(teammate) {
    is_known_team(db, director_id, person_id, teammate.id)
      and teammate.name == (db.people.row(teammate.id)?.name else "")
  } else {
    every id: Text { not is_known_team(db, director_id, person_id, id) }
  }
}

fn shown_teammate(db: State, accounts: Members, staff: Staff, person_id: Str) -> Teammate? {
  id = try access.teammate_of(db, staff, person_id)
  Teammate { id, name: account.name_of(db, id), email: access.teammates_email(accounts, staff, id) }
}

export query may_hide_teams(staff: Staff, db: State) -> Bool {
  access.has_unranked_round(db, staff)
}

// Adds a member, and mails them a link. Until they've used it, inviting them again sends a new one.
// Checking the mail settings needs a port, which a transaction can't use. So this returns `After`,
// and Invitation's `save` is the transaction.
export mutation invite(_: Staff, name: UserName, email: Text, role: Role) -> After<Invitation, ()> {
  account_mail.check_can_send()
  After(Invitation { name, email, role })
}

data Invitation { name: UserName, email: Text, role: Role }

Invitation is backend.Change {
  fn save(self, staff: Staff, edit db: State, edit tx: Tx) {
    if @role is not :member { roles.check_at_least(staff.role, :admin) }
    member = password_reset.invite(edit tx, @email, members.as_staff(staff), database)
    members.set_role(edit tx, member.id, @role.rank(), members.as_staff(staff), database)
    db.people.put(member.id, state.Person { name: @name })
    db.invitations.put(member.id, tx.user_id)
  }
}

// Removes someone who hasn't accepted, which ends their link and frees their address.
export mutation withdraw(staff: Staff, edit db: State, edit tx: Tx, id: Text) {
  members.withdraw_invitation(edit tx, id, members.as_staff(staff), database)
  db.people.remove(id)
  db.invitations.remove(id)
}

// Otherwise someone could invite an address of their own, and come back with their old role.
fn withdraw_all_from(staff: Staff, edit db: State, edit tx: Tx, sender_id: Str) {
  claim if succeeds { db.invitation_count(sender_id) == 0 }
  claim removes_only_invitees(old db, db, sender_id)

  ids = db.invitations.all_with_key(it => it.sender, sender_id).keys()
  for done, id in ids {
    invariant removes_only_invitees(old db, db, sender_id)
    invariant every earlier in ids[..done] { db.invitations.row(earlier) is none }

    if tx.members.get(id)?.invited == true {
      withdraw(staff, edit db, edit tx, id)
    } else {
      db.invitations.remove(id)
    }
  }
}

// Every profile and invitation is as it was, or else has gone and was one of this sender's.
spec fn removes_only_invitees(before: State, after: State, sender_id: Str) -> Bool {
  every id: Text {
    is_theirs = before.invitations.row(id) == sender_id
    (after.people.row(id) == before.people.row(id) or (is_theirs and after.people.row(id) is none))
      and (after.invitations.row(id) == before.invitations.row(id)
        or (is_theirs and after.invitations.row(id) is none))
  }
}

export mutation set_role(staff: Staff, edit db: State, edit tx: Tx, id: Text, role: Role) {
  claim if succeeds and (old tx).members.get(id) is some(was) and role.rank() < was.role {
    db.invitation_count(id) == 0
  }

  roles.check_at_least(staff.role, :admin)
  is_demotion = tx.members.get(id) is some(member) and role.rank() < member.role
  members.set_role(edit tx, id, role.rank(), members.as_staff(staff), database)
  if is_demotion { withdraw_all_from(staff, edit db, edit tx, id) }
}

// For someone who has left. They can't sign in and are no longer suggested. Their rows stay, apart
// from their team, their waiting invitations and any yes by or to them. A team can't be restored,
// so this is refused unless `seen` has the id of the teammate that People should have named, if
// any.
export mutation disable(staff: Staff, edit db: State, edit tx: Tx, id: Text, seen: Seen<Text?>) {
  claim if succeeds { seen.value == access.teammate_of(old db, staff, id) }

  seen.check_unchanged(access.teammate_of(db, staff, id))
  members.disable(edit tx, id, members.as_staff(staff), database)
  teams.break_up(edit db, edit tx, id)
  db.yeses.wipe_person(id)
  withdraw_all_from(staff, edit db, edit tx, id)
  _ = db.people.update(id, person => { person.has_left = true })
}

// This brings back nothing that disabling them removed.
export mutation enable(staff: Staff, edit db: State, edit tx: Tx, id: Text) {
  members.enable(edit tx, id, members.as_staff(staff), database)
  _ = db.people.update(id, person => { person.has_left = false })
}
