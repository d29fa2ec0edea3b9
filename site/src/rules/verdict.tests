import ./hole { Flow }

// Drinks from a hole that gains 2 drops a hop and holds 12, after each of these waits.
fn verdicts(waits: [Int], missed_better: Bool = true) -> List<Verdict> {
  var hole = Hole(Flow { rate: 2, capacity: 12, at_dawn: 0 })
  for wait in waits {
    for _ in 0..wait { hole.seep() }
    hole.drink()
  }

  List.filled_by(waits.size, index => judge(hole, index, missed_better))
}

test "a first drink is never wasted, however small" { expect verdicts([1]) == [:first_taste] }

test "the return that teaches the rate is excused, and the next early one isn't" {
  expect verdicts([1, 2, 2]) == [:first_taste, :excused, :premature]
}

test "a good return teaches the rate too" {
  expect verdicts([1, 5, 2]) == [:first_taste, :worthwhile, :premature]
}

test "a full hole teaches nothing, even if it has only just filled" {
  expect verdicts([1, 6, 20, 2]) == [:first_taste, :worthwhile, :worthwhile, :excused]
}

test "a rate stays known after a full drink" {
  expect verdicts([1, 4, 20, 2]) == [:first_taste, :worthwhile, :worthwhile, :premature]
}

test "exactly half full is worth the hop" {
  expect verdicts([1, 2, 3]) == [:first_taste, :excused, :worthwhile]
}

test "the best drink in reach is still wasted if it's low, but is never premature" {
  expect verdicts([1, 2, 2, 3], missed_better: false)
    == [:first_taste, :excused, :excused, :worthwhile]
}
