// Saying yes to a partner, the team that comes of it if both do, and parting.
import calls { Seen }
import server/backend { Tx, User }
import server/saved_state { Database }
import ./access { Membership }
import ./account
import ./notices
import ./promises { is_free, is_in_a_team, is_one_of, trial_key }
import ./refusals
import ./state { database, DuoKey, State, other_in }
import ./trials { Terms, stands_at, terms_of }

// `name` and `email` are the teammate's.
pub data OwnTeam { name: Text, email: Text, round_title: Text, membership: Membership }

export query mine(user: User) -> OwnTeam? {
  claim if succeeds {
    any Database<State>.state(_) returned db {
      if result is some(shown) {
        is_their_team(db, user.id, shown)
      } else {
        not is_in_a_team(db, user.id)
      }
    }
  }

  claim if succeeds and result is some(shown) {
    any Database<State>.members(_) returned accounts {
      shown.email == accounts.get(shown.membership.teammate_id)?.name
    }
  }

  db = database.state()
  (_, membership) = try access.own_team(db, user)
  Membership { teammate_id, round_id, .. } = membership
  OwnTeam {
    name: account.name_of(db, teammate_id),
    email: access.colleagues_email(db, database.members(), user, round_id, teammate_id),
    round_title: access.round(db, user, round_id).brief.title,
    membership,
  }
}

spec fn is_their_team(db: State, user_id: Str, shown: OwnTeam) -> Bool {
  Membership { teammate_id, round_id, since } = shown.membership
  (db.teams.row((round_id, user_id, teammate_id)) == since
      or db.teams.row((round_id, teammate_id, user_id)) == since)
    and shown.name == (db.people.row(teammate_id)?.name else "")
    and shown.round_title == db.rounds.row(round_id)?.brief.title
}

// Returns whether that made them a team.
export mutation say_yes(
  user: User,
  edit db: State,
  edit tx: Tx,
  round_id: Text,
  other_id: Text,
  seen: Seen<Terms>,
) -> Bool {
  spec trial_id = trial_key(old db, round_id, user.id, other_id)
  claim if stands_at(old db, round_id, user.id, other_id, :agreed, seen.value) {
    succeeds == (is_free(old db, user.id) and is_free(old db, other_id))
  }

  claim if succeeds { result == (old db).yeses.has(trial_id, other_id) }
  claim if succeeds and result { db.teams.row(trial_id) == tx.now }

  // A first yes changes nothing else.
  claim if succeeds and not result {
    db.yeses.has(trial_id, user.id) and identical(db, State { ..old db, yeses: db.yeses })
  }

  (key, trial) = access.agreed_trial(db, user, round_id, other_id)
  seen.check_unchanged(terms_of(trial))
  if refusals.yes_refusal(db, user, other_id) is some(reason) { fail calls.forbidden("{reason}") }
  if not db.yeses.has(key, other_id) {
    db.yeses.add(key, user.id)
    return false
  }

  trials.finish(edit db, key, trial, tx.now)
  db.teams.insert(key, tx.now)
  db.yeses.wipe_both(user.id, other_id)
  notices.tell_both(edit tx, :teamed, key)
  true
}

// This succeeds whoever has said yes, so that it can't be used to find out.
export mutation take_back_yes(
  user: User,
  edit db: State,
  round_id: Text,
  other_id: Text,
  seen: Seen<Terms>,
) {
  spec trial_id = trial_key(old db, round_id, user.id, other_id)
  claim if stands_at(old db, round_id, user.id, other_id, :agreed, seen.value) { succeeds }
  claim if succeeds {
    not db.yeses.has(trial_id, user.id) and identical(db, State { ..old db, yeses: db.yeses })
  }

  (key, trial) = access.agreed_trial(db, user, round_id, other_id)
  seen.check_unchanged(terms_of(trial))
  db.yeses.take_back(key, user.id)
}

// Either teammate can do this alone.
export mutation part(user: User, edit db: State, edit tx: Tx, seen: Seen<Membership>) {
  claim succeeds == (access.own_team(old db, user)?.1 == seen.value)
  claim if succeeds {
    not is_in_a_team(db, user.id) and identical(db, State { ..old db, teams: db.teams })
  }

  (_, membership) = access.own_team(db, user) else fail calls.not_found("You aren't in a team.")
  seen.check_unchanged(membership)
  break_up(edit db, edit tx, user.id)
}

// Parts any team that someone is in, and tells their teammate.
pub fn break_up(edit db: State, edit tx: Tx, person_id: Str) {
  claim every key: DuoKey {
    db.teams.row(key) == if is_one_of(key, person_id) { none } else { (old db).teams.row(key) }
  }

  claim identical(db, State { ..old db, teams: db.teams })

  keys = db.teams.all_with_key(it => it.person, person_id).keys()
  for done, key in keys {
    invariant every other: DuoKey {
      db.teams.row(other) == if keys[..done].has(other) { none } else { (old db).teams.row(other) }
    }

    db.teams.remove(key)
    (round_id, _, _) = key
    notices.tell(edit tx, :parted, round_id, person_id, other_in(key, person_id))
  }
}
