// What a budget means for each day of its month. The claims on the forecast are stated in these
// terms, so nothing here may call the code that works a forecast out.
import time { YearMonth }
import ./bank { BillId }
import ./budget { Budget, Paycheck }
import ./calendar { falls_on, last_day, weekday_on }
import ./category { Bill, Category, Pace }
import ./giving { total_of }
import ./paydays { arrivals_on, arrivals_through }

// How many months the budget's own comes after its balance's.
pub spec fn months_on(budget: Budget) -> Int {
  date = budget.balance.date
  (budget.month.year - date.year) * 12 + budget.month.month - date.month
}

// Nothing is counted before this day.
pub spec fn first_day(budget: Budget) -> Int {
  if months_on(budget) == 0 { budget.balance.date.day } else { 1 }
}

// Each month after the balance's starts from what the month before ends with.
pub spec fn opening(budget: Budget) -> Int {
  decreases max(months_on(budget), 0)

  if months_on(budget) <= 0 { return budget.balance.amount }
  before = Budget { ..budget, month: month_before(budget.month) }
  opening(before) + still_to_come(before)
}

spec fn month_before(month: YearMonth) -> YearMonth { month.plus_months(-1) else month }

pub proof fn carries_over(before: Budget, next: Budget) {
  require identical(next, Budget { ..before, month: next.month })
  require months_on(before) >= 0 and months_on(next) == months_on(before) + 1
  claim opening(next) == opening(before) + still_to_come(before)
}

pub spec fn balance_after(budget: Budget, day: Int) -> Int {
  opening(budget) + change_through(budget, day)
}

pub spec fn change_through(budget: Budget, day: Int) -> Int {
  if day < first_day(budget) { return 0 }
  after_bills =
    change_through(budget, day - 1) + pay_arriving_on(budget, day) - bills_due(budget, day)
  after_bills - spending_due(budget, day)
}

pub spec fn pay_arriving(month: YearMonth, paychecks: [Paycheck]) -> Int {
  paychecks.sum(paycheck => paycheck.amount * arrivals_through(paycheck, month, last_day(month)))
}

pub spec fn whole_change(budget: Budget) -> Int {
  pay_arriving(budget.month, budget.paychecks) - total_of(budget.categories)
}

// All that the month has yet to bring, reckoned without putting anything on a day. It's each of the
// month's sums once, less those that are already in the balance.
pub spec fn still_to_come(budget: Budget) -> Int {
  if months_on(budget) != 0 { return whole_change(budget) }
  received = budget.paychecks.sum(it => received_of(it, budget))
  gone = budget.categories.sum(it => ticked_in(it, budget) + spent_in(it, budget))
  whole_change(budget) - received + gone
}

pub spec fn received_of(paycheck: Paycheck, budget: Budget) -> Int {
  last = first_day(budget) - Int(not is_pay_in(budget, first_day(budget)))
  paycheck.amount * arrivals_through(paycheck, budget.month, last)
}

pub spec fn ticked_in(category: Category, budget: Budget) -> Int {
  category.bills.sum(bill => if is_ticked(budget, category, bill) { bill.amount } else { 0 })
}

pub spec fn spent_in(category: Category, budget: Budget) -> Int {
  shares = spending_days_through(category.pace, budget, last_day(budget.month))
  past = spending_days_through(category.pace, budget, first_day(budget) - 1)
  first_shares(category.flexible, shares, past)
}

pub proof fn only_one_month_is_settled(budget: Budget) {
  claim months_on(budget) == 0 or budget.paychecks.sum(it => received_of(it, budget)) == 0
  claim months_on(budget) == 0
    or budget.categories.sum(it => ticked_in(it, budget) + spent_in(it, budget)) == 0
}

// It's a payday even if its pay is already in the balance.
pub spec fn is_payday(budget: Budget, day: Int) -> Bool {
  any paycheck in budget.paychecks { arrivals_on(paycheck, budget.month, day) > 0 }
}

pub spec fn is_pay_in(budget: Budget, day: Int) -> Bool {
  read_on = budget.balance.date.day
  months_on(budget) == 0 and (day < read_on or (day == read_on and budget.balance.is_pay_in))
}

// It leaves out pay that's already in the balance.
pub spec fn pay_arriving_on(budget: Budget, day: Int) -> Int {
  if is_pay_in(budget, day) { return 0 }
  budget.paychecks.sum(it => it.amount * arrivals_on(it, budget.month, day))
}

pub spec fn is_ticked(budget: Budget, category: Category, bill: Bill) -> Bool {
  months_on(budget) == 0
    and budget.balance.paid.has(BillId { category: category.id, bill: bill.id })
}

// An overdue bill is taken on the balance's date.
pub spec fn is_taken_on(budget: Budget, category: Category, bill: Bill, day: Int) -> Bool {
  first = first_day(budget)
  not is_ticked(budget, category, bill)
    and if bill.day < first { day == first } else { falls_on(budget.month, bill.day, day) }
}

// However its date falls, a bill is taken on just one of the days that count, or none if it's
// ticked.
pub proof fn each_bill_counts_once(budget: Budget, category: Category, bill: Bill) {
  spec (first, last) = (first_day(budget), last_day(budget.month))
  spec taken_on = max(min(bill.day, last), first)
  claim first <= taken_on <= last
  claim every day in 1..=last {
    is_taken_on(budget, category, bill, day)
      == (day == taken_on and not is_ticked(budget, category, bill))
  }
}

pub spec fn has_bills_due(budget: Budget, day: Int) -> Bool {
  any category in budget.categories { has_bills_due_in(category, budget, day) }
}

pub spec fn has_bills_due_in(category: Category, budget: Budget, day: Int) -> Bool {
  any bill in category.bills { is_taken_on(budget, category, bill, day) }
}

pub spec fn bills_due(budget: Budget, day: Int) -> Int {
  budget.categories.sum(category => bills_due_in(category, budget, day))
}

pub spec fn bills_due_in(category: Category, budget: Budget, day: Int) -> Int {
  category.bills.sum(bill => if is_taken_on(budget, category, bill, day) { bill.amount } else { 0 })
}

pub spec fn spending_due(budget: Budget, day: Int) -> Int {
  budget.categories.sum(category => spending_due_in(category, budget, day))
}

pub spec fn spending_due_in(category: Category, budget: Budget, day: Int) -> Int {
  if day < first_day(budget) or not is_spending_day(category.pace, budget, day) { return 0 }
  shares = spending_days_through(category.pace, budget, last_day(budget.month))
  share_of(category.flexible, shares, spending_days_through(category.pace, budget, day - 1))
}

// The shares are equal, but for the odd cents, of which the earliest take one each.
pub spec fn share_of(cents: Int, shares: Int, earlier: Int) -> Int {
  if shares <= 0 { 0 } else { cents / shares + Int(earlier < cents % shares) }
}

pub spec fn first_shares(cents: Int, shares: Int, count: Int) -> Int {
  if shares <= 0 { 0 } else { count * (cents / shares) + min(count, cents % shares) }
}

pub spec fn is_spending_day(pace: Pace, budget: Budget, day: Int) -> Bool {
  match pace {
    :daily => true
    :weekly(weekday) => weekday_on(budget.month, day) == weekday
    :on_paydays => is_payday(budget, day) or (day == 1 and not has_paydays(budget))
    :once(due) => falls_on(budget.month, due, day)
  }
}

pub spec fn has_paydays(budget: Budget) -> Bool {
  any day in 1..=last_day(budget.month) { is_payday(budget, day) }
}

// Only the Friday checkbox can leave a month that has pay without a payday.
pub proof fn other_pay_comes_every_month(budget: Budget, at: Size) {
  require at < budget.paychecks.size and not budget.paychecks[at].is_friday_before
  claim has_paydays(budget)

  days = budget.paychecks[at].schedule.days_in(budget.month)
  prove is_payday(budget, days[0])
}

// Even then, the next month's pay arrives in one or the other.
pub proof fn pay_comes_within_two_months(budget: Budget, next: Budget) {
  require not budget.paychecks.is_empty() and budget.month.plus_months(1) == next.month
  require identical(next.paychecks, budget.paychecks)
  claim has_paydays(budget) or has_paydays(next)

  paycheck = budget.paychecks[0]
  due = calendar.date_in(next.month, paycheck.schedule.days_in(next.month)[0])
  paydays.each_payment_arrives_once(paycheck, budget.month, budget.month, due)
  if paydays.of(paycheck, budget.month).first() is some(payday) {
    prove is_payday(budget, payday.day)
  } else {
    prove is_payday(next, paydays.of(paycheck, next.month)[0].day)
  }
}

pub spec fn spending_days_through(pace: Pace, budget: Budget, last: Int) -> Int {
  range_list(1, last + 1).count(day => is_spending_day(pace, budget, day))
}
