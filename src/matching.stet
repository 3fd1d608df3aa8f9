// Finds the people whose disagreement with the user is within both of their ranges.
import server/backend { User }
import server/private_rows
import ../share/disagreement { Order }
import ../share/ranges { Range }
import ./access
import ./promises { are_matched, has_submitted, is_their_count }
import ./state { Duo, State }

// `count` is blurred, so that it can't give away the other's ranking.
pub data Match { other_id: Text, duo: Duo, count: Range }

// Everyone who has ranked the round, as any craft.
pub fn entrant_ids(db: State, round_id: Str) -> List<Text> {
  claim result.all_distinct(id => id)
  claim every id: Text {
    result.has(id) == (db.entries.row((round_id, id)) is not none)
  }

  db.entries.all().under(round_id).keys().map(key => key.1)
}

// This reads the other person's ranking, and lets out only the blurred count, as secrecy.stet
// proves.
pub fn match_with(db: State, user: User, round_id: Str, other_id: Str) -> Match? {
  claim (result is not none)
    == (db.rounds.row(round_id) is not none and are_matched(db, round_id, user.id, other_id))
  claim if result is some(found) {
    found.other_id == other_id
      and found.duo == access.duo_with(db, user, round_id, other_id)
      and is_their_count(db, round_id, user.id, other_id, found.count)
  }

  pairs = (try db.rounds.get(round_id)).brief.pair_count()
  duo = try access.duo_with(db, user, round_id, other_id)
  count = disagreement.count(
    try saved_order(db, round_id, duo.writer_id),
    try saved_order(db, round_id, duo.art_director_id),
  )

  mine = try db.entries.get((round_id, user.id))
  theirs = try db.entries.get((round_id, other_id))
  if not (mine.range.has(count) and theirs.range.has(count)) { return none }
  Match { other_id, duo, count: ranges.blurred(count, pairs) }
}

// This opens anyone's ranking, so main.stet lets only `match_with` reach it.
fn saved_order(db: State, round_id: Str, person_id: Str) -> Order? {
  stored = try db.rankings.get((round_id, person_id))
  stored.read(private_rows.read_as(person_id))?.order
}

pub fn matches(db: State, user: User, round_id: Str) -> List<Match> {
  claim every found in result {
    are_matched(db, round_id, user.id, found.other_id)
      and is_their_count(db, round_id, user.id, found.other_id, found.count)
  }

  claim result.all_distinct(found => found.other_id)
  claim every other_id: Text {
    if db.rounds.row(round_id) is not none and are_matched(db, round_id, user.id, other_id) {
      any found in result { found.other_id == other_id }
    }
  }

  // Nobody sees a match before submitting their own ranking, and nobody is matched with themselves.
  claim has_submitted(db, round_id, user.id) or result.is_empty()
  claim every found in result { found.other_id != user.id }

  entrant_ids(db, round_id).filter_map(id => match_with(db, user, round_id, id))
}
