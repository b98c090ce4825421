import ./forecast { Forecast }

test "in any month, the example adds up but runs short on the eve of payday" (month: YearMonth) {
  budget = household_in(month).budget
  tightest = Forecast.of(budget).tightest()
  expect budget.unassigned() == 6822
  expect tightest.day == 15 and tightest.balance < 0
}
