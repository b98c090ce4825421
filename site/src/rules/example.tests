import ./forecast { Forecast }

test "in any month, the example adds up but runs short on the eve of payday" (month: YearMonth) {
  budget = household_in(month).budget
  tightest = Forecast.of(budget).tightest()
  expect budget.unassigned() == 6822
  expect tightest.day == 15 and tightest.balance < 0
}

test "in any month, the cheaper car ranks first, and clears" (month: YearMonth) {
  best = household_in(month).ranking()[0]
  expect best.version?.name == "Cheaper car" and best.tightest.balance >= 0
}
