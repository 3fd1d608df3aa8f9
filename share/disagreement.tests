// Every way to rank this many ideas.
pub fn all_orders(idea_count: Int) -> List<List<Int>> {
  if idea_count == 0 { return [[]] }
  var orders = List<List<Int>>()
  for shorter in all_orders(idea_count - 1) {
    for at in 0..idea_count {
      var order = copy shorter
      order.insert(at, idea_count - 1)
      orders.push(order)
    }
  }

  orders
}

// Another way to the same number: how many swaps of neighbors turn one ranking into the other.
fn swaps_between(start: [Int], goal: [Int]) -> Int {
  var order = List<Int>(), swaps = 0
  order.extend(start)
  for settled, wanted in goal {
    var at = order.find(wanted) else never
    while at > settled {
      order.swap(at - 1, at)
      at -= 1
      swaps += 1
    }
  }

  swaps
}

expect count([0, 1, 2, 3, 4], [0, 1, 2, 3, 4]) == 0
expect count([0, 1, 2, 3, 4], [4, 3, 2, 1, 0]) == 10
expect count([2, 0, 3, 1], [1, 2, 0, 3]) == 3

expect opposite_pairs([1, 2, 0], [2, 0, 1])
  == [Pair { first: 0, second: 1 }, Pair { first: 1, second: 2 }]

expect [4, 5, 8].map(pair_count) == [6, 10, 28]

test "the count is the number of swaps between any two rankings of five ideas, either way round" {
  orders = all_orders(5)
  expect orders.size == 120
  for mine in orders {
    for theirs in orders {
      expect count(mine, theirs) == swaps_between(mine, theirs)
      expect count(mine, theirs) == count(theirs, mine)
    }
  }
}

test "the count is the number of swaps for every ranking, in a round of each size" {
  mine = each([2, 0, 3, 1], [4, 1, 5, 0, 3, 2], [3, 6, 0, 5, 1, 4, 2], [5, 2, 7, 0, 3, 6, 1, 4])
  for theirs in all_orders(mine.size) { expect count(mine, theirs) == swaps_between(mine, theirs) }

  expect count(mine, mine.reversed()) == pair_count(mine.size)
}

test "a ranking can't repeat an idea, skip one or make one up" {
  expect Order.of([2, 0, 3, 1]) is not none
  expect Order.of([0, 1, 1, 3]) is none
  expect Order.of([0, 1, 2, 4]) is none
  expect Order.of([-1, 0, 1, 2]) is none
}
