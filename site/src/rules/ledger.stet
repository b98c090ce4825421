// What a budget means for each day of its month. The claims on the forecast are stated in these
// terms, so nothing here may call the code that works a forecast out.
import time { YearMonth }
import ./budget { Budget }
import ./calendar { falls_on, last_day, payments_on, weekday_on }
import ./category { Category, Pace }

// Day 0 ends as the month begins.
pub spec fn balance_after(budget: Budget, day: Int) -> Int {
  if day <= 0 { return budget.balance.amount }
  after_bills = balance_after(budget, day - 1) + pay_due(budget, day) - bills_due(budget, day)
  after_bills - spending_due(budget, day)
}

pub spec fn is_payday(budget: Budget, day: Int) -> Bool {
  any paycheck in budget.paychecks { payments_on(paycheck.schedule, budget.month, day) > 0 }
}

pub spec fn pay_due(budget: Budget, day: Int) -> Int {
  budget.paychecks.sum(it => it.amount * payments_on(it.schedule, budget.month, day))
}

pub spec fn has_bills_due(budget: Budget, day: Int) -> Bool {
  any category in budget.categories { has_bills_due_in(category, budget.month, day) }
}

pub spec fn has_bills_due_in(category: Category, month: YearMonth, day: Int) -> Bool {
  any bill in category.bills { falls_on(month, bill.day, day) }
}

pub spec fn bills_due(budget: Budget, day: Int) -> Int {
  budget.categories.sum(category => bills_due_in(category, budget.month, day))
}

pub spec fn bills_due_in(category: Category, month: YearMonth, day: Int) -> Int {
  category.bills.sum(bill => if falls_on(month, bill.day, day) { bill.amount } else { 0 })
}

pub spec fn spending_due(budget: Budget, day: Int) -> Int {
  budget.categories.sum(category => spending_due_in(category, budget, day))
}

pub spec fn spending_due_in(category: Category, budget: Budget, day: Int) -> Int {
  if not is_spending_day(category.pace, budget, day) { return 0 }
  shares = spending_days_through(category.pace, budget, last_day(budget.month))
  share_of(category.flexible, shares, spending_days_through(category.pace, budget, day - 1))
}

// The shares are equal, but for the odd cents, of which the earliest take one each.
pub spec fn share_of(cents: Int, shares: Int, earlier: Int) -> Int {
  if shares <= 0 { 0 } else { cents / shares + Int(earlier < cents % shares) }
}

pub spec fn is_spending_day(pace: Pace, budget: Budget, day: Int) -> Bool {
  match pace {
    :daily => true
    :weekly(weekday) => weekday_on(budget.month, day) == weekday
    :on_paydays => is_payday(budget, day) or (day == 1 and not has_paydays(budget))
    :once(due) => falls_on(budget.month, due, day)
  }
}

pub spec fn has_paydays(budget: Budget) -> Bool {
  any day in 1..=last_day(budget.month) { is_payday(budget, day) }
}

pub spec fn spending_days_through(pace: Pace, budget: Budget, last: Int) -> Int {
  range_list(1, last + 1).count(day => is_spending_day(pace, budget, day))
}
