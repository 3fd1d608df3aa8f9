import ./disagreement { all_orders, count, pair_count }

expect [0, 1, 2, 8, 9, 10].map(n => blurred(n, 10).label())
  == ["0–1", "0–1", "2", "8", "9–10", "9–10"]

expect from_steps(1, 9, 10) == Range { low: 0, high: 10 }
expect from_steps(2, 8, 10) == Range { low: 2, high: 8 }
expect not Range { low: 2, high: 11 }.is_allowed(10)

test "whatever count is shown, at least four rankings would have given it" {
  idea_count = each(4..=8)
  (orders, pairs) = (all_orders(idea_count), pair_count(idea_count))
  var rankings_by_label = Map<Text, Int>()
  for theirs in orders {
    rankings_by_label.get_or_insert(blurred(count(orders[0], theirs), pairs).label(), 0) += 1
  }

  expect rankings_by_label.size == pairs - 1
  expect rankings_by_label.all((_, rankings) => rankings >= 4)
}
