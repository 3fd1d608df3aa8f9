// Measures how far two rankings disagree, by the pairs of ideas that they put in opposite order.
import ./brief { most_ideas }

// The ideas' positions in their round, with the favorite first.
pub type Order = List<Int>
  where it.size <= most_ideas and has_each_once(it), "Rank every idea exactly once."

fn has_each_once(ideas: [Int]) -> Bool {
  for idea in 0..ideas.size {
    if not ideas.has(idea) { return false }
  }

  true
}

// Two ideas, by their positions in the round. `first` is the one that was posted earlier.
pub data Pair { first: Int, second: Int }

pub fn pair_count(idea_count: Int) -> Int { idea_count * (idea_count - 1) / 2 }

// An idea's place in a ranking, where the favorite's is 0.
pub fn place(order: [Int], idea: Int) -> Int { order.find(idea) else order.size }

pub fn prefers(order: [Int], idea: Int, other: Int) -> Bool {
  place(order, idea) < place(order, other)
}

pub fn opposite_pairs(mine: [Int], theirs: [Int]) -> List<Pair> {
  claim every pair in result {
    0 <= pair.first < pair.second < mine.size
      and prefers(mine, pair.first, pair.second) != prefers(theirs, pair.first, pair.second)
  }

  claim every second in 0..mine.size {
    every first in 0..second {
      if prefers(mine, first, second) != prefers(theirs, first, second) {
        result.has(Pair { first, second })
      }
    }
  }

  // They're in a strict order, so none is counted twice.
  claim every j in 0..result.size {
    every i in 0..j {
      (result[i].second, result[i].first) < (result[j].second, result[j].first)
    }
  }

  var pairs = List<Pair>()
  for second in 0..mine.size {
    for first in 0..second {
      if prefers(mine, first, second) != prefers(theirs, first, second) {
        pairs.push(Pair { first, second })
      }
    }
  }

  pairs
}

pub fn count(mine: [Int], theirs: [Int]) -> Int { opposite_pairs(mine, theirs).size }
