// The ledger, carried on to next month's first payday. Days are counted from the 1st of the
// budget's month, so the 31st day of a June is July 1. Only the claims use this.
import ./budget { Budget }
import ./calendar { last_day }
import ./ledger

// The calendar's very last month stands in for its own next. `covers` leaves those days out.
pub spec fn next_month(budget: Budget) -> Budget {
  Budget { ..budget, month: budget.month.plus_months(1) else budget.month }
}

// Whether this is a day of the month, or one of those that are added before the next payday.
// That's all of next month, if its only pay came at the end of this one.
pub spec fn covers(budget: Budget, day: Int) -> Bool {
  (next, added) = (next_month(budget), day - last_day(budget.month))
  added <= 0
    or (budget.month.plus_months(1) is not none
      and not budget.paychecks.is_empty()
      and added <= last_day(next.month)
      and every earlier in 1..=added { not ledger.is_payday(next, earlier) })
}

// This is what "Every bill clears" promises.
pub spec fn is_never_overdrawn(budget: Budget) -> Bool {
  every day in ledger.first_day(budget)..=last_day(budget.month) + 31 {
    not covers(budget, day) or balance_after(budget, day) >= 0
  }
}

// Next month starts from what this one ends with.
pub spec fn balance_after(budget: Budget, day: Int) -> Int {
  last = last_day(budget.month)
  if day <= last { return ledger.balance_after(budget, day) }
  ledger.balance_after(budget, last) + ledger.change_through(next_month(budget), day - last)
}

pub spec fn is_payday(budget: Budget, day: Int) -> Bool {
  last = last_day(budget.month)
  if day <= last { return ledger.is_payday(budget, day) }
  ledger.is_payday(next_month(budget), day - last)
}

pub spec fn pay_due(budget: Budget, day: Int) -> Int {
  last = last_day(budget.month)
  if day <= last { return ledger.pay_due(budget, day) }
  ledger.pay_due(next_month(budget), day - last)
}

pub spec fn has_bills_due(budget: Budget, day: Int) -> Bool {
  last = last_day(budget.month)
  if day <= last { return ledger.has_bills_due(budget, day) }
  ledger.has_bills_due(next_month(budget), day - last)
}

pub spec fn bills_due(budget: Budget, day: Int) -> Int {
  last = last_day(budget.month)
  if day <= last { return ledger.bills_due(budget, day) }
  ledger.bills_due(next_month(budget), day - last)
}

pub spec fn spending_due(budget: Budget, day: Int) -> Int {
  last = last_day(budget.month)
  if day <= last { return ledger.spending_due(budget, day) }
  ledger.spending_due(next_month(budget), day - last)
}

// A day's bills are paid from what the day before left and that day's pay, ahead of any spending.
pub spec fn bills_clear(budget: Budget, day: Int) -> Bool {
  not has_bills_due(budget, day)
    or bills_due(budget, day) <= balance_after(budget, day - 1) + pay_due(budget, day)
}

pub proof fn bills_clear_unless_overdrawn(budget: Budget, day: Int) {
  require day >= ledger.first_day(budget) and ledger.months_on(budget) >= 0
  claim balance_after(budget, day) < 0 or bills_clear(budget, day)
}
