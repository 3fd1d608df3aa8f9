// Measures how far two rankings disagree, by the pairs of ideas that they put in opposite order.
import ./brief { most_ideas }
import ./promised_count { are_opposite, is_above, opposite_count, opposite_to }

// The ideas' positions in their round, with the favorite first.
pub type Order = List<Int>
  where it.size <= most_ideas and has_each_once(it), "Rank every idea exactly once."

fn has_each_once(ideas: [Int]) -> Bool {
  claim result == every idea in 0..ideas.size { ideas.has(idea) }

  for idea in 0..ideas.size {
    if not ideas.has(idea) { return false }
  }

  true
}

// A list that has room for just the ideas, and has them all, repeats none and makes none up.
pub proof fn orders_have_nothing_else(order: Order) {
  claim every idea in order { 0 <= idea < order.size }
  claim order.all_distinct(idea => idea)

  pigeonhole(range_list(0, order.size), idea => idea, order)
}

// Two ideas, by their positions in the round. `first` is the one that was posted earlier.
pub data Pair { first: Int, second: Int }

pub fn pair_count(idea_count: Int) -> Int { idea_count * (idea_count - 1) / 2 }

// An idea's place in a ranking, where the favorite's is 0.
pub fn place(order: [Int], idea: Int) -> Int { order.find(idea) else order.size }

pub fn prefers(order: [Int], idea: Int, other: Int) -> Bool {
  claim result == is_above(order, idea, other)

  place(order, idea) < place(order, other)
}

// There are no ties, so a pair is opposite just when each ranking puts a different one higher.
pub proof fn one_is_always_higher(order: Order, idea: Int, other: Int) {
  require 0 <= idea < other < order.size
  claim is_above(order, idea, other) != is_above(order, other, idea)
}

pub fn opposite_pairs(mine: [Int], theirs: [Int]) -> List<Pair> {
  claim every pair in result {
    0 <= pair.first < pair.second < mine.size
      and are_opposite(mine, theirs, pair.first, pair.second)
  }

  claim every second in 0..mine.size {
    every first in 0..second {
      if are_opposite(mine, theirs, first, second) { result.has(Pair { first, second }) }
    }
  }

  // They're in a strict order, so none is counted twice.
  claim every j in 0..result.size {
    every i in 0..j {
      (result[i].second, result[i].first) < (result[j].second, result[j].first)
    }
  }

  claim result.size == opposite_count(mine, theirs)

  var pairs = List<Pair>()
  for second in 0..mine.size {
    // The pairs among the ideas before this one have all been counted.
    invariant pairs.size == range_list(0, second).sum(idea => opposite_to(mine, theirs, idea))

    spec so_far = pairs.size
    for first in 0..second {
      invariant pairs.size
        == so_far
          + range_list(0, first).count(earlier => are_opposite(mine, theirs, earlier, second))

      if prefers(mine, first, second) != prefers(theirs, first, second) {
        pairs.push(Pair { first, second })
      }
    }
  }

  pairs
}

pub fn count(mine: [Int], theirs: [Int]) -> Int {
  claim result == opposite_count(mine, theirs)

  opposite_pairs(mine, theirs).size
}

// Two people are never told different counts, and nobody disagrees with their own ranking.
pub proof fn count_is_mutual(mine: [Int], theirs: [Int]) {
  require mine.size == theirs.size
  claim opposite_count(mine, theirs) == opposite_count(theirs, mine)
  claim opposite_count(mine, mine) == 0
}

// No count is beyond the widest range.
pub proof fn count_is_within_the_pairs(mine: Order, theirs: Order) {
  claim 0 <= opposite_count(mine, theirs) <= pair_count(mine.size)

  first_ideas_are_within(mine, theirs, mine.size)
}

proof fn first_ideas_are_within(mine: [Int], theirs: [Int], size: Int) {
  require size >= 0

  spec total = range_list(0, size).sum(idea => opposite_to(mine, theirs, idea))
  claim 0 <= 2 * total <= size * (size - 1)

  if size > 0 { first_ideas_are_within(mine, theirs, size - 1) }
}
