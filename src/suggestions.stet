// The partners that are suggested to someone who has ranked a round.
import server/backend { User }
import server/saved_state { Database }
import ../share/ranges { Range }
import ./access
import ./matching { Match }
import ./promises {
  are_matched, has_submitted, is_candidate, is_in_a_team, is_suggested, is_their_count,
  trial_between,
}
import ./refusals
import ./state { database, Stage, State }
import ./trials { Terms, terms_of }

// How things stand between the user and someone who is suggested to them.
pub type Standing =
  | untried
  | you_offered
  | they_offered
  | you_declined
  | they_declined
  | partners
  | ended

// `count` is how many pairs the two put in opposite order, blurred at the extremes. `hindrance` is
// why they couldn't start a trial just now.
pub data Suggestion {
  key person_id: Text,
  name: Text,
  about: Text,
  count: Range,
  standing: Standing,
  terms: Terms?,
  hindrance: Text?,
  may_offer: Bool,
}

// People may share a name, so each suggestion comes with the address that they sign in with.
pub data ListedSuggestion { suggestion: Suggestion, email: Text }

// A partner comes first, then offers to answer, and then those nearest the middle of the user's
// range. It's empty until the user has ranked. A query that takes `db` can't read the accounts.
export query list(user: User, round_id: Text) -> List<ListedSuggestion> {
  claim succeeds
    and any Database<State>.state(_) returned db {
      (every it in result { are_matched(db, round_id, user.id, it.suggestion.person_id) })
        and (has_submitted(db, round_id, user.id) or result.is_empty())
        and are_the_suggestions(db, round_id, user.id, result.map(it => it.suggestion))
    }

  claim succeeds
    and any Database<State>.members(_) returned accounts {
      every it in result { it.email == accounts.get(it.suggestion.person_id)?.name }
    }

  // The accounts are read last, so that everyone in `db` is among them.
  db = database.state()
  accounts = database.members()
  for_user(db, user, round_id).map(suggestion => ListedSuggestion {
    suggestion,
    email: access.colleagues_email(db, accounts, user, round_id, suggestion.person_id),
  })
}

// How many people the user's suggestions are chosen from. Unlike a round's turnout, it leaves out
// those who have left or are in a team, whom no range would bring back.
export query candidate_count(user: User, db: State, round_id: Text) -> Int {
  claim succeeds and result == candidates(db, user, round_id).size

  candidates(db, user, round_id).size
}

// The ids of those who would be suggested to the user if the ranges allowed it.
fn candidates(db: State, user: User, round_id: Str) -> List<Text> {
  claim result.all_distinct(id => id)
  claim every id: Text { result.has(id) == is_candidate(db, round_id, user.id, id) }

  // Nobody is suggested without being counted.
  claim every id: Text {
    if is_suggested(db, round_id, user.id, id) { result.has(id) }
  }

  matching.entrant_ids(db, round_id).filter(id => {
    duo = access.duo_with(db, user, round_id, id) else return false
    is_partner = db.people.has(id) and db.trials.get(duo.key(round_id))?.stage == :agreed
    is_partner or refusals.pairing_refusal(db, user, id) is none
  })
}

// Everyone who should be suggested is listed once, truly, and nobody else is.
pub spec fn are_the_suggestions(
  db: State,
  round_id: Str,
  user_id: Str,
  listed: [Suggestion],
) -> Bool {
  (every it in listed { is_true_suggestion(db, round_id, user_id, it) })
    and listed.all_distinct(it => it.person_id)
    and every other_id: Text {
      if is_suggested(db, round_id, user_id, other_id) {
        any it in listed { it.person_id == other_id }
      }
    }
}

spec fn is_true_suggestion(db: State, round_id: Str, user_id: Str, shown: Suggestion) -> Bool {
  trial = trial_between(db, round_id, user_id, shown.person_id)
  is_suggested(db, round_id, user_id, shown.person_id)
    and db.people.row(shown.person_id)?.name == shown.name
    and is_their_count(db, round_id, user_id, shown.person_id, shown.count)
    and shown.terms?.project == trial?.project
    and (shown.standing is :partners) == (trial?.stage == :agreed)
    and (shown.standing is :they_offered)
      == (trial?.stage == :offered and trial?.proposer_id != user_id)
}

pub fn for_user(db: State, user: User, round_id: Str) -> List<Suggestion> {
  claim are_the_suggestions(db, round_id, user.id, result)

  // Nobody in a team is shown as if they were free, or is shown anyone new.
  claim every it in result {
    it.standing is :partners or not (is_in_a_team(db, user.id) or is_in_a_team(db, it.person_id))
  }

  mine = access.own_entry(db, user, round_id) else return []
  found = matching.matches(db, user, round_id).filter_map(it => suggest(db, user, round_id, it))
  found.sorted_by(
    suggestion => (
      urgency(suggestion.standing),
      distance_between(suggestion.count, mine.range),
      suggestion.name[..],
    )
  )
}

fn suggest(db: State, user: User, round_id: Str, found: Match) -> Suggestion? {
  claim if result is some(shown) { shown.person_id == found.other_id }

  person = try db.people.get(found.other_id)
  trial = access.trial_with(db, user, round_id, found.other_id)?.1
  standing = if trial is some(it) {
    standing_at(it.stage, is_mine: it.proposer_id == user.id)
  } else {
    Standing.untried
  }

  // A partner always stays on the list, or there would be no way to end the trial.
  if standing is not :partners and refusals.pairing_refusal(db, user, found.other_id) is not none {
    return none
  }

  Suggestion {
    person_id: found.other_id,
    name: person.name,
    about: person.about,
    count: found.count,
    standing,
    terms: trial.map(terms_of),
    hindrance: refusals.start_refusal(db, user, round_id, found.other_id),
    may_offer: refusals.offer_refusal(db, user, round_id, found) is none,
  }
}

table standing_at(stage: Stage, is_mine: Bool) -> Standing {
  :offered  | true  => :you_offered
  :offered  | false => :they_offered
  :declined | true  => :they_declined
  :declined | false => :you_declined
  :agreed   | _     => :partners
  :ended    | _     => :ended
}

table urgency(standing: Standing) -> Int {
  :partners     => 0
  :they_offered => 1
  else          => 2
}

// This is twice the distance between their middles, which keeps it whole.
fn distance_between(one: Range, other: Range) -> Int {
  (one.low + one.high - other.low - other.high).abs()
}
