import ./fixtures { category_cents }
import ./forecast { Forecast }

test "in any month, the example adds up but runs short on the eve of payday" (month: YearMonth) {
  budget = household_in(month).budget
  tightest = Forecast.of(budget).tightest()
  expect budget.unassigned() == 6822
  expect tightest.day == 15 and tightest.balance < 0
}

test "in any month, the cheaper car ranks first, and clears" (month: YearMonth) {
  best = household_in(month).ranking()[0]
  expect best.version?.name == "Cheaper car" and best.tightest.balance >= 0
}

test "in any month, raising Groceries to $750 gives the figures in README.md" (month: YearMonth) {
  raised = household_in(month).budget.with_flexible(3, 75_000)
  expect category_cents(raised) == [3549, 11_822, 24_000, 75_000, 64_740, 21_125, 125_000]
}
