// Proves that a match tells someone no more of another's ranking than their blurred count. That
// matters since `matching.match_with` is the only code that opens a ranking for someone who isn't
// its owner or their partner. Nothing calls this file.
import server/backend { User }
import server/private_rows { Private }
import ../share/disagreement { Order }
import ../share/promised_count { opposite_count, told_as }
import ../share/ranges { Range }
import ./matching
import ./promises { are_matched, is_their_count, ranking_of }
import ./state { Ranking, State }

// Another ranking and defense, to put in place of those that someone has saved.
pub data Swap { round_id: Text, owner_id: Text, ranking: Ranking }

// Whoever the user asks about, in whichever round, the answer is the same after the swap.
pub fn swap_changes_no_match(
  edit db: State,
  user: User,
  swap: Swap,
  round_id: Text,
  other_id: Text,
) -> ProofOnly<Bool> fails nothing {
  proved require looks_the_same(db, user.id, swap)
  claim result

  before = matching.match_with(db, user, round_id, other_id)
  db.rankings.put((swap.round_id, swap.owner_id), Private(swap.owner_id, swap.ranking))
  proof match_stands(old db, db, user.id, swap, round_id, other_id)
  after = matching.match_with(db, user, round_id, other_id)
  proof_only(before == after)
}

// The ranking is someone else's. Either the user hasn't ranked that round, or the old ranking and
// the new one give them the same blurred count.
spec fn looks_the_same(db: State, user_id: Str, swap: Swap) -> Bool {
  if user_id == swap.owner_id { return false }
  round = db.rounds.row(swap.round_id) else return false
  saved = ranking_of(db, swap.round_id, swap.owner_id) else return false
  theirs = db.entries.row((swap.round_id, swap.owner_id)) else return false
  own = ranking_of(db, swap.round_id, user_id) else return true
  mine = db.entries.row((swap.round_id, user_id)) else return true
  size = round.brief.ideas.size

  // rules.stet lets no other ranking or range be saved.
  are_proper = own.order.size == size
    and saved.order.size == size
    and swap.ranking.order.size == size
    and mine.range.is_allowed(round.brief.pair_count())
    and theirs.range.is_allowed(round.brief.pair_count())

  are_proper
    and told_as(opposite_count(own.order, saved.order), size)
      == told_as(opposite_count(own.order, swap.ranking.order), size)
}

// ## The proof

spec fn is_swapped(before: State, after: State, swap: Swap) -> Bool {
  identical(after, State { ..before, rankings: after.rankings })
    and after.rankings.differs_only_at(before.rankings, (swap.round_id, swap.owner_id))
    and ranking_of(after, swap.round_id, swap.owner_id) == swap.ranking
}

proof fn counts_are_sound(mine: Order, theirs: Order) {
  require mine.size == theirs.size
  claim opposite_count(mine, theirs) == opposite_count(theirs, mine)
  claim 0 <= opposite_count(mine, theirs) <= disagreement.pair_count(mine.size)

  disagreement.count_is_mutual(mine, theirs)
  disagreement.count_is_within_the_pairs(mine, theirs)
}

proof fn match_stands(
  before: State,
  after: State,
  user_id: Str,
  swap: Swap,
  round_id: Str,
  other_id: Str,
) {
  require looks_the_same(before, user_id, swap), is_swapped(before, after, swap)
  claim are_matched(before, round_id, user_id, other_id)
    == are_matched(after, round_id, user_id, other_id)
  claim every shown: Range {
    if are_matched(before, round_id, user_id, other_id) {
      is_their_count(before, round_id, user_id, other_id, shown)
        == is_their_count(after, round_id, user_id, other_id, shown)
    }
  }

  prove identical(ranking_of(before, round_id, user_id), ranking_of(after, round_id, user_id))

  if round_id != swap.round_id or other_id != swap.owner_id {
    prove identical(ranking_of(before, round_id, other_id), ranking_of(after, round_id, other_id))
  } else if ranking_of(before, round_id, user_id) is some(own)
      and ranking_of(before, round_id, other_id) is some(saved)
      and before.entries.row((round_id, user_id)) is not none {
    counts_are_sound(own.order, saved.order)
    counts_are_sound(own.order, swap.ranking.order)
  }
}
