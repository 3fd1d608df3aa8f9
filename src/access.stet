// Who may see what. Queries and mutations get their rows from these functions, and don't test the
// user themselves. What's only for directors takes `Staff`.
import calls
import server/backend { Staff, User }
import server/members { Members }
import server/private_rows
import ../share/crafts { Craft }
import ../share/typed { in_sentence }
import ./account { name_of }
import ./promises {
  are_partners, has_submitted, is_from, is_in_a_team, is_known_team, is_running, is_suggested,
  ranking_of, teamed_at,
}
import ./state { Duo, DuoKey, Entry, Person, Ranking, Round, State, Trial, other_in }

// ## People

pub fn own_person(db: State, user: User) -> Person {
  db.people.get(user.id) else panic("every account is made with a Person")
}

// ## Addresses
// An account's `name` is the address that it signs in with, which nothing in the app can change.

pub fn own_email(accounts: Members, user: User) -> Text {
  claim result == accounts.get(user.id)?.name

  accounts.get(user.id)?.name else panic("whoever is signed in has an account")
}

// This is a member's only way to another person's address, apart from the mail.
pub fn colleagues_email(
  db: State,
  accounts: Members,
  user: User,
  round_id: Str,
  other_id: Str,
) -> Text {
  proved require is_suggested(db, round_id, user.id, other_id)
    or are_partners(db, round_id, user.id, other_id)
    or teamed_at(db, round_id, user.id, other_id) is not none
  claim result == accounts.get(other_id)?.name

  accounts.get(other_id)?.name else panic("someone who has ranked keeps their account")
}

// Directors may see everyone's address.
pub fn teammates_email(accounts: Members, _director: Staff, teammate_id: Str) -> Text {
  claim result == accounts.get(teammate_id)?.name

  accounts.get(teammate_id)?.name else panic("someone who has ranked keeps their account")
}

// ## Rounds

// Every member may read every round. The newest comes first.
pub fn rounds(db: State, _user: User) -> List<(Text, Round)> {
  db.rounds.all().reversed().to_list()
}

pub fn round(db: State, _user: User, id: Str) -> Round { find_round(db, id) }

// Any director may manage any round, whoever posted it.
pub fn round_to_manage(db: State, _director: Staff, id: Str) -> Round { find_round(db, id) }

fn find_round(db: State, id: Str) -> Round {
  db.rounds.get(id) else fail calls.not_found("There's no such round. It may have been deleted.")
}

// ## Rankings

pub fn has_ranked(db: State, round_id: Str, person_id: Str) -> Bool {
  db.entries.has((round_id, person_id)) and db.rankings.has((round_id, person_id))
}

pub fn own_entry(db: State, user: User, round_id: Str) -> Entry? {
  db.entries.get((round_id, user.id))
}

pub fn own_ranking(db: State, user: User, round_id: Str) -> Ranking? {
  claim if result is not none { db.rankings.row((round_id, user.id))?.owner == user.id }
  claim result == ranking_of(db, round_id, user.id)

  stored = try db.rankings.get((round_id, user.id))
  stored.read(private_rows.read_as(user.id))
}

// A director may know who has ranked a round and as what, but not how.
pub fn roll_call(db: State, _director: Staff, round_id: Str) -> List<(Person, Craft?)> {
  db.people.all().to_list().map(((id, person)) => (person, db.entries.get((round_id, id))?.craft))
}

// ## Trials
// A trial is always found by who the caller is and who the other person is, so there's no way to
// ask for someone else's.

// The duo that these two would make, if one is a writer and the other an art director.
pub fn duo_with(db: State, user: User, round_id: Str, other_id: Str) -> Duo? {
  mine = try db.entries.get((round_id, user.id))
  theirs = try db.entries.get((round_id, other_id))
  match (mine.craft, theirs.craft) {
    (:writer, :art_director) => Duo { writer_id: user.id, art_director_id: other_id }
    (:art_director, :writer) => Duo { writer_id: other_id, art_director_id: user.id }
    else => none
  }
}

pub fn trial_with(db: State, user: User, round_id: Str, other_id: Str) -> (DuoKey, Trial)? {
  key = (try duo_with(db, user, round_id, other_id)).key(round_id)
  (key, try db.trials.get(key))
}

// Returns an offer that's still waiting, which the user made if `is_mine`, or else was made to
// them.
pub fn waiting_offer(
  db: State,
  user: User,
  round_id: Str,
  other_id: Str,
  is_mine: Bool,
) -> (DuoKey, Trial) {
  (key, trial) = trial_with(db, user, round_id, other_id)
    else fail calls.not_found("There's no offer. It may have been taken back.")
  if trial.stage is not :offered {
    fail calls.forbidden("That offer has already been answered.")
  }

  if is_mine != (trial.proposer_id == user.id) {
    fail calls.forbidden(
      if is_mine { "That isn't your offer." } else { "You can't answer your own offer." }
    )
  }

  (key, trial)
}

pub fn agreed_trial(db: State, user: User, round_id: Str, other_id: Str) -> (DuoKey, Trial) {
  if trial_with(db, user, round_id, other_id) is some((key, trial)) and trial.stage is :agreed {
    return (key, trial)
  }

  // Whoever said yes first may still have the partners' screen open.
  if own_team(db, user) is some((_, team))
      and (team.round_id, team.teammate_id) == (round_id, other_id) {
    fail calls.not_found(
      "You and {in_sentence(name_of(db, other_id))} are a team, so your trial has ended."
    )
  }

  fail calls.not_found("You aren't in a trial together. If you were, it has ended.")
}

// A trial is a match too, so even a director sees none before submitting a ranking. Offers and
// refusals stay between the two people.
pub fn agreed_trials(db: State, director: Staff, round_id: Str) -> List<(DuoKey, Trial)>? {
  claim (result is not none) == has_submitted(db, round_id, director.id)
  claim if result is some(rows) {
    every row in rows {
      is_running(db, round_id, row.0) and db.trials.row(row.0) == row.1
    }
  }

  claim if result is some(rows) {
    every key: DuoKey {
      if is_running(db, round_id, key) {
        any row in rows { row.0 == key }
      }
    }
  }

  if not has_ranked(db, round_id, director.id) { return none }
  db.trials.all().under(round_id).to_list().filter(row => row.1.stage is :agreed)
}

// This is the only function that returns another person's ranking. `matching.match_with` opens one
// too, but only to count.
pub fn partners_ranking(db: State, user: User, round_id: Str, other_id: Str) -> Ranking {
  claim if succeeds { are_partners(db, round_id, user.id, other_id) }
  claim if succeeds { ranking_of(db, round_id, other_id) == result }

  _ = agreed_trial(db, user, round_id, other_id)
  stored = db.rankings.get((round_id, other_id)) else panic("a partner has ranked")
  stored.read(private_rows.read_as(other_id)) else panic("a ranking is saved under its owner")
}

// ## Teams

// A team as one of its two sees it. `round_id` is the round that it came from.
pub data Membership { teammate_id: Text, round_id: Text, since: Moment }

pub fn own_team(db: State, user: User) -> (DuoKey, Membership)? {
  claim (result is not none) == is_in_a_team(db, user.id)
  claim if result is some((_, team)) {
    teamed_at(db, team.round_id, user.id, team.teammate_id) is not none
  }

  (key, since) = try db.teams.all_with_key(it => it.person, user.id).to_list().first()
  (round_id, _, _) = key
  (key, Membership { teammate_id: other_in(key, user.id), round_id, since })
}

// This and `teammate_of` are the only ways to learn who is in someone else's team. As with trials,
// even a director has to submit a ranking first.
pub fn standing_teams(db: State, director: Staff, round_id: Str) -> List<(DuoKey, Moment)>? {
  claim (result is not none) == has_submitted(db, round_id, director.id)
  claim every row in result else [] { is_from(row.0, round_id) and db.teams.row(row.0) == row.1 }
  claim if result is some(rows) {
    every key: DuoKey {
      if is_from(key, round_id) and db.teams.row(key) is not none {
        any row in rows { row.0 == key }
      }
    }
  }

  if not has_ranked(db, round_id, director.id) { return none }
  db.teams.all().under(round_id).to_list()
}

// Returns the id of someone's teammate. A team from a round that the director hasn't ranked looks
// just like no team, since two people who were merely marked as taken would give a match away.
pub fn teammate_of(db: State, director: Staff, person_id: Str) -> Text? {
  claim if result is some(id) { is_known_team(db, director.id, person_id, id) }
  claim if result is none {
    every id: Text { not is_known_team(db, director.id, person_id, id) }
  }

  keys = db.teams.all_with_key(it => it.person, person_id).keys()
  key = try keys.first_where(((round_id, _, _)) => has_ranked(db, round_id, director.id))
  other_in(key, person_id)
}

// Whether `teammate_of` may be hiding a team. This mustn't depend on whether it is.
pub fn may_hide_teams(db: State, director: Staff) -> Bool {
  db.rounds.all().keys().any(round_id => not has_ranked(db, round_id, director.id))
}

// A user can only ask about their own yes, as `partners.compare` claims.
pub fn has_said_yes(db: State, user: User, key: DuoKey) -> Bool { db.yeses.has(key, user.id) }
