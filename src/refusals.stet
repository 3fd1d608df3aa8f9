// Why someone can't pair up, start a trial, make an offer or say yes just now. The mutations refuse
// with these words, and the queries ask too, so the page offers only what the server would allow.
import server/backend { User }
import ../share/typed { in_sentence }
import ./account { name_of }
import ./matching { Match }
import ./promises { is_free, is_in_a_team }
import ./state { Stage, State }

// Returns why these two can't pair up in any round, or none if they can. It never says who
// someone's teammate is.
pub fn pairing_refusal(db: State, user: User, other_id: Str) -> Text? {
  claim (result is none) == (is_free(db, other_id) and not is_in_a_team(db, user.id))

  other = db.people.get(other_id) else return "They've left the agency."
  if other.has_left { return "{in_sentence(other.name)} has left the agency." }
  if db.team_count(user.id) > 0 { return "You're in a team." }
  if db.team_count(other_id) > 0 { return "{in_sentence(other.name)} is in a team." }
  none
}

// Returns why these two can't start a trial just now, or none if they can.
pub fn start_refusal(db: State, user: User, round_id: Str, other_id: Str) -> Text? {
  if pairing_refusal(db, user, other_id) is some(reason) { return reason }
  if db.trial_count(round_id, user.id) > 0 { return "You're already in a trial from this round." }
  if db.trial_count(round_id, other_id) > 0 {
    return "{in_sentence(name_of(db, other_id))} is in a trial with someone else."
  }

  none
}

// Returns why the user can't offer this match a trial, or none if they can.
pub fn offer_refusal(db: State, user: User, round_id: Str, found: Match) -> Text? {
  if db.trials.get(found.duo.key(round_id)) is some(trial)
      and reoffer_rules(trial.stage, is_mine: trial.proposer_id == user.id) is some(reason) {
    return "{reason}"
  }

  start_refusal(db, user, round_id, found.other_id)
}

table reoffer_rules(stage: Stage, is_mine: Bool) -> Str? {
  :offered  | true  => "You've already made them an offer."
  :offered  | false => "They've just made you an offer. Answer that one."
  :declined | true  => "They passed on your offer, so the next move is theirs."
  :declined | false => none
  :agreed   | _     => "You're already partners."
  :ended    | _     => none
}

// Returns why the user can't say yes to this partner, or none if they can.
pub fn yes_refusal(db: State, user: User, other_id: Str) -> Text? {
  claim (result is none) == (is_free(db, user.id) and is_free(db, other_id))

  // A call may have been on its way when its sender was disabled.
  if db.people.get(user.id)?.has_left != false { return "You've left the agency." }
  pairing_refusal(db, user, other_id)
}
