// The partners that are suggested to someone who has ranked a round.
import server/backend { User }
import ../share/ranges { Range }
import ./access { Match }
import ./state { State }

// `count` is how many pairs the two put in opposite order, blurred at the extremes.
pub data Suggestion { key person_id: Text, name: Text, about: Text, count: Range }

// Those nearest the middle of the user's range come first. It's empty until the user has ranked.
export query list(user: User, db: State, round_id: Text) -> List<Suggestion> {
  mine = access.own_entry(db, user, round_id) else return []
  found = access.matches(db, user, round_id).filter_map(match_found => suggest(db, match_found))
  found.sorted_by(
    suggestion => (distance_between(suggestion.count, mine.range), suggestion.name[..])
  )
}

fn suggest(db: State, found: Match) -> Suggestion? {
  person = try db.people.get(found.other_id)
  if person.has_left { return none }
  Suggestion {
    person_id: found.other_id,
    name: person.name,
    about: person.about,
    count: found.count,
  }
}

// This is twice the distance between their middles, which keeps it whole.
fn distance_between(one: Range, other: Range) -> Int {
  (one.low + one.high - other.low - other.high).abs()
}
