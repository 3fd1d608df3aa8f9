// The brief's count, in the form that claims compare disagreement.stet with. None of this is ever
// run, and it calls none of that code, so that a slip there can't change both sides.

// Reading down the ranking, you come to `idea` before you come to `other`.
pub spec fn is_above(order: [Int], idea: Int, other: Int) -> Bool {
  any at in 0..order.size {
    order[at] == idea and every above in 0..=at { order[above] != other }
  }
}

pub spec fn are_opposite(one: [Int], another: [Int], idea: Int, other: Int) -> Bool {
  is_above(one, idea, other) != is_above(another, idea, other)
}

// How many of the ideas that were posted before this one make an opposite pair with it.
pub spec fn opposite_to(one: [Int], another: [Int], idea: Int) -> Int {
  range_list(0, idea).count(earlier => are_opposite(one, another, earlier, idea))
}

// The number of pairs of ideas that two rankings put in opposite order.
pub spec fn opposite_count(one: [Int], another: [Int]) -> Int {
  range_list(0, one.size).sum(idea => opposite_to(one, another, idea))
}

// The lowest and highest count that someone is told, if they aren't the other's partner.
pub spec fn told_as(count: Int, idea_count: Int) -> (Int, Int) {
  pairs = idea_count * (idea_count - 1) / 2
  if count <= 1 { return (0, 1) }
  if count >= pairs - 1 { (pairs - 1, pairs) } else { (count, count) }
}
