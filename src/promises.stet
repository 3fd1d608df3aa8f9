// The brief's rules, in the form that claims compare the code with. None of this is ever run.
import server/private_rows
import ../share/promised_count { opposite_count, told_as }
import ../share/ranges { Range }
import ./state { DuoKey, Ranking, State, Trial }

pub spec fn has_submitted(db: State, round_id: Str, person_id: Str) -> Bool {
  db.entries.row((round_id, person_id)) is not none
    and db.rankings.row((round_id, person_id)) is not none
}

pub spec fn ranking_of(db: State, round_id: Str, person_id: Str) -> Ranking? {
  stored = try db.rankings.row((round_id, person_id))
  stored.read(private_rows.read_as(person_id))
}

// None unless both of them have submitted a ranking.
pub spec fn count_between(db: State, round_id: Str, writer_id: Str, art_director_id: Str) -> Int? {
  opposite_count(
    (try ranking_of(db, round_id, writer_id)).order,
    (try ranking_of(db, round_id, art_director_id)).order,
  )
}

// One writer and one art director, whose disagreement is within both of their ranges.
pub spec fn is_match(db: State, round_id: Str, writer_id: Str, art_director_id: Str) -> Bool {
  db.entries.row((round_id, writer_id)) is some(writer)
    and db.entries.row((round_id, art_director_id)) is some(art_director)
    and writer.craft is :writer
    and art_director.craft is :art_director
    and count_between(db, round_id, writer_id, art_director_id) is some(count)
    and writer.range.low <= count <= writer.range.high
    and art_director.range.low <= count <= art_director.range.high
}

// The same, whichever of the two is the writer.
pub spec fn are_matched(db: State, round_id: Str, one_id: Str, other_id: Str) -> Bool {
  is_match(db, round_id, one_id, other_id) or is_match(db, round_id, other_id, one_id)
}

pub spec fn are_partners(db: State, round_id: Str, one_id: Str, other_id: Str) -> Bool {
  db.trials.row((round_id, one_id, other_id))?.stage == :agreed
    or db.trials.row((round_id, other_id, one_id))?.stage == :agreed
}

pub spec fn is_from(key: DuoKey, round_id: Str) -> Bool {
  (its_round_id, _, _) = key
  its_round_id == round_id
}

pub spec fn is_one_of(key: DuoKey, person_id: Str) -> Bool {
  (_, writer_id, art_director_id) = key
  writer_id == person_id or art_director_id == person_id
}

// These two are in a trial from this round.
pub spec fn is_running(db: State, round_id: Str, key: DuoKey) -> Bool {
  is_from(key, round_id) and db.trials.row(key)?.stage == :agreed
}

pub spec fn is_in_a_trial(db: State, round_id: Str, person_id: Str) -> Bool {
  any other_id: Text { are_partners(db, round_id, person_id, other_id) }
}

pub spec fn has_one_partner_at_most(db: State, round_id: Str, person_id: Str) -> Bool {
  every one_id: Text {
    every other_id: Text {
      if are_partners(db, round_id, person_id, one_id)
          and are_partners(db, round_id, person_id, other_id) {
        one_id == other_id
      }
    }
  }
}

// This is a standing team, and the person is one of its two.
pub spec fn is_team_of(db: State, key: DuoKey, person_id: Str) -> Bool {
  db.teams.row(key) is not none and is_one_of(key, person_id)
}

pub spec fn is_in_a_team(db: State, person_id: Str) -> Bool {
  any key: DuoKey { is_team_of(db, key, person_id) }
}

pub spec fn has_one_team_at_most(db: State, person_id: Str) -> Bool {
  every one: DuoKey {
    every other: DuoKey {
      if is_team_of(db, one, person_id) and is_team_of(db, other, person_id) { one == other }
    }
  }
}

// When these two became a team, if they're one that came from this round.
pub spec fn teamed_at(db: State, round_id: Str, one_id: Str, other_id: Str) -> Moment? {
  db.teams.row((round_id, one_id, other_id)) else db.teams.row((round_id, other_id, one_id))
}

// These two are a standing team, from a round that the director has ranked.
pub spec fn is_known_team(db: State, director_id: Str, one_id: Str, other_id: Str) -> Bool {
  any round_id: Text {
    teamed_at(db, round_id, one_id, other_id) is not none
      and has_submitted(db, round_id, director_id)
  }
}

// They're at the agency, and in no team.
pub spec fn is_free(db: State, person_id: Str) -> Bool {
  db.people.row(person_id)?.has_left == false and not is_in_a_team(db, person_id)
}

// The two of them, with the writer first.
pub spec fn as_duo(db: State, round_id: Str, one_id: Str, other_id: Str) -> (Str, Str) {
  if db.entries.row((round_id, one_id))?.craft == :writer {
    (one_id, other_id)
  } else {
    (other_id, one_id)
  }
}

pub spec fn trial_key(db: State, round_id: Str, one_id: Str, other_id: Str) -> DuoKey {
  (writer_id, art_director_id) = as_duo(db, round_id, one_id, other_id)
  (round_id, writer_id, art_director_id)
}

// The latest offer between two matched people, and what came of it.
pub spec fn trial_between(db: State, round_id: Str, one_id: Str, other_id: Str) -> Trial? {
  (writer_id, art_director_id) = as_duo(db, round_id, one_id, other_id)
  db.trials.row((round_id, writer_id, art_director_id))
}

// `shown` is these two people's count, with the extremes blurred.
pub spec fn is_their_count(
  db: State,
  round_id: Str,
  one_id: Str,
  other_id: Str,
  shown: Range,
) -> Bool {
  (writer_id, art_director_id) = as_duo(db, round_id, one_id, other_id)
  db.rounds.row(round_id) is some(round)
    and count_between(db, round_id, writer_id, art_director_id) is some(count)
    and told_as(count, round.brief.ideas.size) == (shown.low, shown.high)
}

// The other person is the user's partner. Or else they're free, and the user is in no team.
spec fn is_available(db: State, round_id: Str, user_id: Str, other_id: Str) -> Bool {
  db.people.row(other_id) is not none
    and (trial_between(db, round_id, user_id, other_id)?.stage == :agreed
      or (is_free(db, other_id) and not is_in_a_team(db, user_id)))
}

// Every match who is available is suggested.
pub spec fn is_suggested(db: State, round_id: Str, user_id: Str, other_id: Str) -> Bool {
  db.rounds.row(round_id) is not none
    and are_matched(db, round_id, user_id, other_id)
    and is_available(db, round_id, user_id, other_id)
}

// They've ranked as the other craft, and are available.
pub spec fn is_candidate(db: State, round_id: Str, user_id: Str, other_id: Str) -> Bool {
  (writer_id, art_director_id) = as_duo(db, round_id, user_id, other_id)
  db.entries.row((round_id, writer_id))?.craft == :writer
    and db.entries.row((round_id, art_director_id))?.craft == :art_director
    and is_available(db, round_id, user_id, other_id)
}

// Neither is in a team or in a trial from this round, and the other person is still at the agency.
pub spec fn can_start(db: State, round_id: Str, user_id: Str, other_id: Str) -> Bool {
  is_free(db, other_id)
    and not is_in_a_team(db, user_id)
    and not is_in_a_trial(db, round_id, user_id)
    and not is_in_a_trial(db, round_id, other_id)
}
