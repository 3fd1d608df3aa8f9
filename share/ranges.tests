import ./disagreement { all_orders, count, pair_count }

expect [0, 1, 2, 8, 9, 10].map(n => blurred(n, 10).label())
  == ["0–1", "0–1", "2", "8", "9–10", "9–10"]

expect from_steps(1, 9, 10) == Range { low: 0, high: 10 }
expect from_steps(2, 8, 10) == Range { low: 2, high: 8 }
expect not Range { low: 2, high: 11 }.is_allowed(10)

test "whatever count is shown, at least four rankings would have given it" {
  idea_count = each(4..=8)
  (orders, pairs) = (all_orders(idea_count), pair_count(idea_count))
  var rankings_by_label = Map<Text, Int>()
  for theirs in orders {
    rankings_by_label.get_or_insert(blurred(count(orders[0], theirs), pairs).label(), 0) += 1
  }

  expect rankings_by_label.size == pairs - 1
  expect rankings_by_label.all((_, rankings) => rankings >= 4)
}

// Of all the ways that three colleagues could have ranked, the percentage in which their blurred
// counts fit just one ranking. Which ranking they're after makes no difference, by symmetry.
fn percent_given_away(idea_count: Int) -> Int {
  (orders, pairs) = (all_orders(idea_count), pair_count(idea_count))

  // For each ranking that a colleague might have, a bit for each wrong one that their count allows.
  suspects = orders.map(colleague => {
    told = blurred(count(colleague, orders[0]), pairs)
    var bits = i128(0)
    for at in 1..orders.size {
      if told.has(count(colleague, orders[at])) { bits |= i128(1) << at }
    }

    bits
  })

  var given_away = 0
  for one in suspects {
    for two in suspects {
      given_away += suspects.count(three => (one & two & three) == 0)
    }
  }

  100 * given_away / Int(orders.size).pow(3)
}

// This isn't a promise, but the limit of one. README.md gives these figures.
test "three colleagues who pool their counts can often work a ranking out" {
  expect [4, 5].map(percent_given_away) == [65, 28]
}
