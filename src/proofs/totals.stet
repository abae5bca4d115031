part of totals

// A sum is the sum of its two parts, wherever it's split.
proof fn sum_splits(outcomes: [Outcome], amounts: [Size], at: Int) {
  require amounts.size == outcomes.size, 0 <= at <= outcomes.size
  claim sum_bottom(outcomes) == sum_bottom(outcomes[..at]) * sum_bottom(outcomes[at..])
  claim sum_top(outcomes, amounts)
    == sum_top(outcomes[..at], amounts[..at]) * sum_bottom(outcomes[at..])
      + sum_top(outcomes[at..], amounts[at..]) * sum_bottom(outcomes[..at])
  decreases outcomes.size

  last = outcomes.size - 1
  if at <= last { sum_splits(outcomes[..last], amounts[..last], at) }
}
