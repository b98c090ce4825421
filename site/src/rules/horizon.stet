// The ledger, carried on until pay next arrives. Days are counted from the 1st of the budget's
// month, so the 31st day of a June is July 1. Only the claims use this.
import ./budget { Budget }
import ./calendar { last_day }
import ./ledger

// The calendar's very last month stands in for its own next. `covers` leaves those days out.
pub spec fn next_month(budget: Budget) -> Budget {
  Budget { ..budget, month: budget.month.plus_months(1) else budget.month }
}

pub spec fn month_after_next(budget: Budget) -> Budget { next_month(next_month(budget)) }

pub spec fn end_of_next(budget: Budget) -> Int {
  last_day(budget.month) + last_day(next_month(budget).month)
}

// The month that a day falls in, which is this one, the next or the one after that.
pub spec fn month_of(budget: Budget, day: Int) -> Budget {
  if day <= last_day(budget.month) { return budget }
  if day <= end_of_next(budget) { next_month(budget) } else { month_after_next(budget) }
}

pub spec fn day_of_month(budget: Budget, day: Int) -> Int {
  if day <= last_day(budget.month) { return day }
  day - if day <= end_of_next(budget) { last_day(budget.month) } else { end_of_next(budget) }
}

// Whether this is a day of the month, or one of those that go by before pay next arrives.
pub spec fn covers(budget: Budget, day: Int) -> Bool {
  last = last_day(budget.month)
  day <= last
    or (budget.month.plus_months(if day <= end_of_next(budget) { 1 } else { 2 }) is not none
      and not budget.paychecks.is_empty()
      and every earlier in last + 1..=day { not is_payday(budget, earlier) })
}

// This is what "Every bill clears" promises.
pub spec fn is_never_overdrawn(budget: Budget) -> Bool {
  every day in ledger.first_day(budget)..=end_of_next(budget) + 31 {
    not covers(budget, day) or balance_after(budget, day) >= 0
  }
}

// Each month starts from what the one before ends with.
pub spec fn balance_after(budget: Budget, day: Int) -> Int {
  (last, next) = (last_day(budget.month), next_month(budget))
  if day <= last { return ledger.balance_after(budget, day) }
  closing = ledger.balance_after(budget, last)
  if day <= end_of_next(budget) { return closing + ledger.change_through(next, day - last) }
  closing
    + ledger.change_through(next, last_day(next.month))
    + ledger.change_through(month_after_next(budget), day - end_of_next(budget))
}

pub spec fn is_payday(budget: Budget, day: Int) -> Bool {
  ledger.is_payday(month_of(budget, day), day_of_month(budget, day))
}

pub spec fn pay_arriving_on(budget: Budget, day: Int) -> Int {
  ledger.pay_arriving_on(month_of(budget, day), day_of_month(budget, day))
}

pub spec fn has_bills_due(budget: Budget, day: Int) -> Bool {
  ledger.has_bills_due(month_of(budget, day), day_of_month(budget, day))
}

pub spec fn bills_due(budget: Budget, day: Int) -> Int {
  ledger.bills_due(month_of(budget, day), day_of_month(budget, day))
}

pub spec fn spending_due(budget: Budget, day: Int) -> Int {
  ledger.spending_due(month_of(budget, day), day_of_month(budget, day))
}

// A day's bills are paid from what the day before left and that day's pay, ahead of any spending.
pub spec fn bills_clear(budget: Budget, day: Int) -> Bool {
  not has_bills_due(budget, day)
    or bills_due(budget, day) <= balance_after(budget, day - 1) + pay_arriving_on(budget, day)
}

pub proof fn bills_clear_unless_overdrawn(budget: Budget, day: Int) {
  require day >= ledger.first_day(budget) and ledger.months_on(budget) >= 0
  claim balance_after(budget, day) < 0 or bills_clear(budget, day)
}
