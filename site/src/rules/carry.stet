// Carries the balance from its own month into a later one.
import ./budget { Budget }
import ./entries { net }
import ./ledger
import ./paydays

// What the budget's month starts with. Only the balance's own has to be worked out day by day.
pub fn opening_of(budget: Budget) -> Int {
  require budget.has_balances()
  claim result == ledger.opening(budget)

  from = budget.balance.date.year_month()
  if budget.month == from { return budget.balance.amount }
  var passed = Budget { ..budget, month: from }
  var carried = budget.balance.amount + net(entries.of(passed))
  for months in 1..from.months_until(budget.month) {
    invariant ledger.months_on(passed) == months - 1
    invariant carried == ledger.opening(passed) + ledger.still_to_come(passed)

    spec before = passed
    passed.month = from.plus_months(months) else panic("it's before the budget's own month")
    proof ledger.carries_over(before, passed)
    carried += pay_arriving(passed) - passed.assigned()
  }

  carried
}

fn pay_arriving(budget: Budget) -> Int {
  claim result == ledger.pay_arriving(budget.month, budget.paychecks)

  budget.paychecks.sum(paycheck => paycheck.amount * paydays.of(paycheck, budget.month).size)
}
