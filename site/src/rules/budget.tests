import ./fixtures { amounts, small_budget }

test "income counts each payday" {
  expect small_budget().income() == 200_000
  expect small_budget().unassigned() == 5000
}

test "a raise uses the unassigned money before any category gives" {
  raised = small_budget().with_flexible(3, 4999)
  expect amounts(raised) == [10_000, 20_000, 45_000, 124_999]
  expect raised.unassigned() == 1
}

test "the first category gives down to its floor, and then the next that isn't padlocked" {
  expect amounts(small_budget().with_flexible(3, 13_000)) == [2000, 20_000, 45_000, 133_000]
  expect amounts(small_budget().with_flexible(3, 13_001)) == [2000, 20_000, 44_999, 133_001]
}

test "the first to give can be raised too, at the cost of later ones" {
  expect amounts(small_budget().with_flexible(0, 20_000)) == [20_000, 20_000, 40_000, 120_000]
}

test "a slider stops at its own floor, and when the others are at theirs" {
  expect amounts(small_budget().with_flexible(3, 999_999)) == [2000, 20_000, 30_000, 148_000]
  lowered = small_budget().with_flexible(2, 0)
  expect amounts(lowered) == [10_000, 20_000, 30_000, 120_000]
  expect lowered.unassigned() == 20_000
}

test "a padlocked slider doesn't move" {
  expect small_budget().with_flexible(1, each(0, 25_000)) == small_budget()
}
