// The list of everyone's accounts, for directors and admins. This module's parts change them.
//
// A director or an admin can change the accounts of a lower rank, and admins can also demote or
// disable each other. Nobody can change their own, so an admin is always left.
part invitations, appointments, leaving

import calls { Seen }
import server/backend { After, Staff, Tx }
import server/members
import server/members { Members }
import server/password_reset
import server/saved_state { Database }
import ./access
import ./account
import ./account { UserName }
import ./account_mail
import ./promises { is_known_team }
import ./roles
import ./roles { Role }
import ./state { database, State }
import ./teams

pub data Teammate { id: Text, name: Text, email: Text }

// `teammate` is none until the director has ranked the round that the team came from.
pub data Person {
  key id: Text,
  name: Text,
  email: Text,
  role: Role,
  teammate: Teammate?,
  is_invited: Bool,
  is_disabled: Bool,
  may_change: Bool,
}

export query list(staff: Staff) -> List<Person> {
  claim succeeds
    and any Database<State>.state(_) returned db {
      every it in result { is_their_teammate(db, staff.id, it.id, it.teammate) }
    }

  claim succeeds
    and any Database<State>.members(_) returned accounts {
      every it in result {
        if it.teammate is some(shown) { shown.email == accounts.get(shown.id)?.name }
      }
    }

  // In this order, everyone who has just been added has a name, and every teammate an account.
  everyone = database.members().list().items
  db = database.state()
  accounts = database.members()
  everyone.map(member => Person {
    id: member.id,
    name: account.name_of(db, member.id),
    email: member.name,
    role: roles.with_rank(member.role),
    teammate: shown_teammate(db, accounts, staff, member.id),
    is_invited: member.invited,
    is_disabled: member.disabled,
    may_change: member.role < staff.role
      or (member.role == staff.role and staff.role >= Role.admin.rank() and member.id != staff.id),
  })
}

spec fn is_their_teammate(db: State, director_id: Str, person_id: Str, shown: Teammate?) -> Bool {
  if shown is some(teammate) {
    is_known_team(db, director_id, person_id, teammate.id)
      and teammate.name == (db.people.row(teammate.id)?.name else "")
  } else {
    every id: Text { not is_known_team(db, director_id, person_id, id) }
  }
}

fn shown_teammate(db: State, accounts: Members, staff: Staff, person_id: Str) -> Teammate? {
  id = try access.teammate_of(db, staff, person_id)
  Teammate { id, name: account.name_of(db, id), email: access.teammates_email(accounts, staff, id) }
}

export query may_hide_teams(staff: Staff, db: State) -> Bool { access.may_hide_teams(db, staff) }
