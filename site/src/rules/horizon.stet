// The ledger, carried on to next month's first payday. Days are counted from the 1st of the
// budget's month, so the 31st day of a June is July 1. Only the claims use this.
import ./budget { Budget }
import ./calendar { last_day }
import ./ledger

// The calendar's very last month stands in for its own next. `covers` leaves those days out.
pub spec fn next_month(budget: Budget) -> Budget {
  Budget { ..budget, month: budget.month.plus_months(1) else budget.month }
}

// Whether this is a day of the month, or one of those that are added before the next payday.
pub spec fn covers(budget: Budget, day: Int) -> Bool {
  (next, added) = (next_month(budget), day - last_day(budget.month))
  added <= 0
    or (budget.month.plus_months(1) is not none
      and ledger.has_paydays(next)
      and every earlier in 1..=added { not ledger.is_payday(next, earlier) })
}

// This is what "Every bill clears" promises.
pub spec fn is_never_overdrawn(budget: Budget) -> Bool {
  every day in 1..=last_day(budget.month) + 31 {
    not covers(budget, day) or balance_after(budget, day) >= 0
  }
}

// Next month starts from what this one ends with, in place of the starting balance.
pub spec fn balance_after(budget: Budget, day: Int) -> Int {
  last = last_day(budget.month)
  if day <= last { return ledger.balance_after(budget, day) }
  change = ledger.balance_after(next_month(budget), day - last) - budget.opening
  ledger.balance_after(budget, last) + change
}
