// What a budget means for each day of its month. The claims on the forecast are stated in these
// terms, so nothing here may call the code that works a forecast out.
import time { YearMonth }
import ./budget { Budget }
import ./calendar { falls_on, payments_on }
import ./category { Category }

pub spec fn is_payday(budget: Budget, day: Int) -> Bool {
  any paycheck in budget.paychecks { payments_on(paycheck.schedule, budget.month, day) > 0 }
}

pub spec fn pay_due(budget: Budget, day: Int) -> Int {
  budget.paychecks.sum(it => it.amount * payments_on(it.schedule, budget.month, day))
}

pub spec fn has_bills_due(budget: Budget, day: Int) -> Bool {
  any category in budget.categories { has_bills_due_in(category, budget.month, day) }
}

pub spec fn has_bills_due_in(category: Category, month: YearMonth, day: Int) -> Bool {
  any bill in category.bills { falls_on(month, bill.day, day) }
}

pub spec fn bills_due(budget: Budget, day: Int) -> Int {
  budget.categories.sum(category => bills_due_in(category, budget.month, day))
}

pub spec fn bills_due_in(category: Category, month: YearMonth, day: Int) -> Int {
  category.bills.sum(bill => if falls_on(month, bill.day, day) { bill.amount } else { 0 })
}
