import ../../share/disagreement { all_orders, count, opposite_pairs, pair_count }

test "a braid ends at the other ranking, and crosses each opposite pair once" {
  orders = all_orders(each(4..=6))
  left = orders[7]
  for right in orders {
    braid = weave(left, right, Int.max_value())
    expect braid.steps.first() == left and braid.steps.last() == right
    crossed = braid.crossings.map(crossing => crossing.pair)
    expect crossed.sorted_by(pair => (pair.second, pair.first)) == opposite_pairs(left, right)
  }
}

test "an example disagrees by just as much as was asked for" {
  mine = [3, 7, 0, 5, 1, 6, 2, 4]
  for wanted in 0..=pair_count(8) { expect count(mine, example(mine, wanted)) == wanted }
}

test "each strand runs from its place on the left to its place on the right" {
  braid = weave([0, 1, 2], [1, 2, 0], 9)
  expect strand(braid, 0) == "M0 5 C5 5 5 15 10 15 C15 15 15 25 20 25"
  expect strand(braid, 2) == "M0 25 C5 25 5 25 10 25 C15 25 15 15 20 15"
}
