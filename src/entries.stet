// Submitting a ranking, along with the range of disagreement that one would like.
import calls { Seen }
import server/backend { User }
import server/private_rows { Private }
import ../share/brief { Brief, Paragraph }
import ../share/crafts { Craft }
import ../share/disagreement { Order }
import ../share/ranges { Range }
import ./access
import ./promises { ranking_of }
import ./state { Entry, Ranking, State }

pub data Submission { craft: Craft, order: Order, range: Range, defense: Paragraph = "" }

export query mine(user: User, db: State, round_id: Text) -> Submission? {
  claim succeeds
    and if result is some(it) {
      is_saved(db, round_id, user.id, it)
    } else {
      db.entries.row((round_id, user.id)) is none or ranking_of(db, round_id, user.id) is none
    }

  Entry { craft, range } = try access.own_entry(db, user, round_id)
  Ranking { order, defense } = try access.own_ranking(db, user, round_id)
  Submission { craft, order, range, defense }
}

spec fn is_saved(db: State, round_id: Str, person_id: Str, submission: Submission) -> Bool {
  db.entries.row((round_id, person_id))
      == Entry { craft: submission.craft, range: submission.range }
    and ranking_of(db, round_id, person_id)
      == Ranking { order: submission.order, defense: submission.defense }
}

// What the user last ranked as, so that the form can start from that.
export query usual_craft(user: User, db: State) -> Craft? {
  entries = access.rounds(db, user).filter_map(((id, _)) => access.own_entry(db, user, id))
  entries.first()?.craft
}

// `seen` keeps someone from being locked into a ranking of ideas that have been reworded meanwhile.
export mutation submit(
  user: User,
  edit db: State,
  round_id: Text,
  seen: Seen<Brief>,
  submission: Submission,
) {
  claim succeeds == may_submit(old db, round_id, user.id, seen.value, submission)
  claim if succeeds { is_saved(db, round_id, user.id, submission) }

  Submission { craft, order, range, defense } = submission
  round = access.round(db, user, round_id)
  key = (round_id, user.id)
  if db.rankings.has(key) or db.entries.has(key) {
    fail calls.forbidden("You've already ranked these ideas, and that ranking is locked.")
  }

  if not round.is_open {
    fail calls.forbidden("This round has closed, so it takes no more rankings.")
  }

  seen.check_unchanged(
    round.brief,
    message: "The ideas have changed. Check your ranking, and lock it in again.",
  )
  if order.size != round.brief.ideas.size { fail calls.invalid("Rank every idea exactly once.") }
  check_range(range, round.brief)

  db.entries.insert(key, Entry { craft, range })
  db.rankings.insert(key, Private(user.id, Ranking { order, defense }))
}

spec fn may_submit(db: State, round_id: Str, user_id: Str, seen: Brief, sent: Submission) -> Bool {
  db.entries.row((round_id, user_id)) is none
    and db.rankings.row((round_id, user_id)) is none
    and db.rounds.row(round_id) is some(round)
    and round.is_open
    and round.brief == seen
    and sent.order.size == seen.ideas.size
    and sent.range.is_allowed(seen.pair_count())
}

export mutation widen(user: User, edit db: State, round_id: Text, range: Range) {
  claim succeeds == may_widen(old db, round_id, user.id, range)
  claim if succeeds { db.entries.row((round_id, user.id))?.range == range }

  round = access.round(db, user, round_id)
  entry =
    access.own_entry(db, user, round_id) else fail calls.forbidden("Lock in your ranking first.")
  if not range.covers(entry.range) {
    fail calls.invalid("Your range is {entry.range.label()}. It can get wider, but not narrower.")
  }

  check_range(range, round.brief)
  db.entries.put((round_id, user.id), Entry { ..entry, range })
}

// The round needn't be open.
spec fn may_widen(db: State, round_id: Str, user_id: Str, range: Range) -> Bool {
  db.entries.row((round_id, user_id)) is some(entry)
    and db.rounds.row(round_id) is some(round)
    and range.low <= entry.range.low
    and range.high >= entry.range.high
    and range.is_allowed(round.brief.pair_count())
}

fn check_range(range: Range, brief: Brief) {
  pairs = brief.pair_count()
  if not range.is_allowed(pairs) {
    fail calls.invalid(
      "Choose a range from 0 to {pairs} that doesn't split 0 from 1, or {pairs - 1} from {pairs}."
    )
  }
}
