// Turns a budget into the dated sums that go into and out of the account.
import time { Day, YearMonth }
import ./budget { Budget, Paycheck, income_of, unassigned_of }
import ./calendar { are_ascending, last_day, payments_on }
import ./category { Category, Emblem, Pace }
import ./ledger

part proofs/entries

pub type Kind = pay | bill(Emblem) | spending(Emblem)

// `change` is negative for money that goes out.
pub data Entry { day: Day, kind: Kind, name: Text, change: Int }

pub spec fn paid_on(dated: [Entry], day: Int) -> Int {
  dated.sum(entry => if entry.day == day and entry.kind is :pay { entry.change } else { 0 })
}

pub spec fn billed_on(dated: [Entry], day: Int) -> Int {
  -dated.sum(entry => if entry.day == day and entry.kind is :bill(_) { entry.change } else { 0 })
}

pub spec fn spent_on(dated: [Entry], day: Int) -> Int {
  -dated.sum(entry => if entry.day == day and entry.kind is :spending(_) {
    entry.change
  } else {
    0
  })
}

pub spec fn has_pay_on(dated: [Entry], day: Int) -> Bool {
  any entry in dated { entry.day == day and entry.kind is :pay }
}

pub spec fn has_bill_on(dated: [Entry], day: Int) -> Bool {
  any entry in dated { entry.day == day and entry.kind is :bill(_) }
}

// Each sum falls on the day that the budget gives it.
pub spec fn follow_ledger(dated: [Entry], budget: Budget) -> Bool {
  every day in 1..=last_day(budget.month) {
    paid_on(dated, day) == ledger.pay_due(budget, day)
      and billed_on(dated, day) == ledger.bills_due(budget, day)
      and spent_on(dated, day) == ledger.spending_due(budget, day)
      and has_pay_on(dated, day) == ledger.is_payday(budget, day)
      and has_bill_on(dated, day) == ledger.has_bills_due(budget, day)
  }
}

pub fn of(budget: Budget) -> List<Entry> {
  // Every cent of the budget lands on a day of its month.
  claim result.sum(entry => entry.change) == unassigned_of(budget)
  claim every entry in result { entry.day <= calendar.length(budget.month) }
  claim follow_ledger(result, budget)

  var entries = pay_entries(budget.month, budget.paychecks)
  paydays = calendar.all_days(budget.month).filter(day => entries.any(entry => entry.day == day))
  for at, category in budget.categories {
    invariant every day in 1..=last_day(budget.month) {
      paid_on(entries, day) == ledger.pay_due(budget, day)
    }

    invariant every day in 1..=last_day(budget.month) {
      has_pay_on(entries, day) == ledger.is_payday(budget, day)
    }

    invariant every day in 1..=last_day(budget.month) {
      billed_on(entries, day)
        == budget.categories[..at].sum(it => ledger.bills_due_in(it, budget.month, day))
    }

    invariant every day in 1..=last_day(budget.month) {
      has_bill_on(entries, day)
        == any it in budget.categories[..at] { ledger.has_bills_due_in(it, budget.month, day) }
    }

    invariant every day in 1..=last_day(budget.month) {
      spent_on(entries, day)
        == budget.categories[..at].sum(it => ledger.spending_due_in(it, budget, day))
    }

    entries.extend(bill_entries(budget.month, category))
    entries.extend(spending_entries(budget, category, paydays))
  }

  entries
}

// How many days of the month go by before its first payday. With no pay to wait for, none do.
pub fn days_before_pay(budget: Budget) -> Size {
  claim result < last_day(budget.month)
  claim every day in 1..=result { not ledger.is_payday(budget, day) }
  claim if ledger.has_paydays(budget) { ledger.is_payday(budget, result + 1) } else { result == 0 }

  pay = pay_entries(budget.month, budget.paychecks)
  calendar.all_days(budget.month).find_where(day => pay.any(entry => entry.day == day)) else 0
}

fn pay_entries(month: YearMonth, paychecks: [Paycheck]) -> List<Entry> {
  claim result.sum(entry => entry.change) == income_of(month, paychecks)
  claim every entry in result { entry.kind is :pay }
  claim every day in 1..=last_day(month) {
    paid_on(result, day) == paychecks.sum(it => it.amount * payments_on(it.schedule, month, day))
  }

  claim every day in 1..=last_day(month) {
    has_pay_on(result, day) == any it in paychecks { payments_on(it.schedule, month, day) > 0 }
  }

  claim every entry in result { entry.day <= calendar.length(month) }

  var entries = List<Entry>()
  for at, paycheck in paychecks {
    invariant every day in 1..=last_day(month) {
      paid_on(entries, day)
        == paychecks[..at].sum(it => it.amount * payments_on(it.schedule, month, day))
    }

    entries.extend(payments_of(month, paycheck))
  }

  entries
}

fn payments_of(month: YearMonth, paycheck: Paycheck) -> List<Entry> {
  claim result.sum(entry => entry.change)
    == paycheck.amount * calendar.payments_through(paycheck.schedule, month, last_day(month))
  claim every entry in result { entry.kind is :pay and entry.day <= last_day(month) }
  claim every day in 1..=last_day(month) {
    paid_on(result, day) == paycheck.amount * payments_on(paycheck.schedule, month, day)
  }

  claim every day in 1..=last_day(month) {
    has_pay_on(result, day) == (payments_on(paycheck.schedule, month, day) > 0)
  }

  days = paycheck.schedule.days_in(month)
  days.map(day => Entry { day, kind: :pay, name: paycheck.name, change: paycheck.amount })
}

fn bill_entries(month: YearMonth, category: Category) -> List<Entry> {
  claim result.sum(entry => entry.change) == -category.bills.sum(bill => bill.amount)
  claim every entry in result { entry.kind is :bill(_) }
  claim every day in 1..=last_day(month) {
    billed_on(result, day) == ledger.bills_due_in(category, month, day)
      and has_bill_on(result, day) == ledger.has_bills_due_in(category, month, day)
  }

  claim every entry in result { entry.day <= calendar.length(month) }

  category.bills.map(bill => Entry {
    day: calendar.day_in(month, bill.day),
    kind: :bill(category.emblem),
    name: bill.name,
    change: -bill.amount,
  })
}

spec fn are_paydays(days: [Day], budget: Budget) -> Bool {
  last = last_day(budget.month)
  are_ascending(days)
    and (every day in days { day <= last })
    and every day in 1..=last { days.has(day) == ledger.is_payday(budget, day) }
}

fn spending_entries(budget: Budget, category: Category, paydays: [Day]) -> List<Entry> {
  proved require are_paydays(paydays, budget)
  claim result.sum(entry => entry.change) == -category.flexible
  claim every entry in result {
    entry.kind is :spending(_) and entry.day <= last_day(budget.month)
  }

  claim every day in 1..=last_day(budget.month) {
    spent_on(result, day) == ledger.spending_due_in(category, budget, day)
  }

  days = spending_days(budget, category.pace, paydays)
  prove every last in 0..=last_day(budget.month) {
    days.count(it => it <= last) == ledger.spending_days_through(category.pace, budget, last)
  } by {
    counts_agree(days, category.pace, budget, last)
  }

  spread(category, days)
}

fn spending_days(budget: Budget, pace: Pace, paydays: [Day]) -> List<Day> {
  proved require are_paydays(paydays, budget)
  claim result.size > 0 and every day in result { day <= calendar.length(budget.month) }
  claim are_ascending(result)
  claim every day in 1..=last_day(budget.month) {
    result.has(day) == ledger.is_spending_day(pace, budget, day)
  }

  prove paydays.is_empty() or ledger.is_payday(budget, paydays[0])
  month = budget.month
  match pace {
    :daily => calendar.all_days(month)
    :weekly(weekday) => calendar.weekdays_in(month, weekday)
    :on_paydays => if paydays.is_empty() { [1] } else { paydays }
    :once(day) => [calendar.day_in(month, day)]
  }
}

// Shares the flexible money between the days. The earliest days take the odd cents, so that the
// forecast errs on the tight side.
fn spread(category: Category, days: [Day]) -> List<Entry> {
  proved require days.size > 0 and are_ascending(days)
  claim result.sum(entry => entry.change) == -category.flexible
  claim every entry in result { days.has(entry.day) and entry.kind is :spending(_) }
  claim every day in 1..=31 {
    due = ledger.share_of(category.flexible, days.size, days.count(it => it <= day - 1))
    spent_on(result, day) == if days.has(day) { due } else { 0 }
  }

  var entries = List<Entry>(), left: Int = category.flexible
  for at, day in days {
    invariant entries.sum(entry => entry.change) == left - category.flexible
    invariant left >= 0 and (at < days.size or left == 0)
    invariant left
      == (days.size - at) * (category.flexible / days.size)
        + max(category.flexible % days.size - at, 0)
    invariant every other in 1..=31 {
      due = ledger.share_of(category.flexible, days.size, days.count(it => it <= other - 1))
      spent_on(entries, other) == if days[..at].has(other) { due } else { 0 }
    }

    share = left.ceil_div(days.size - at)
    prove share == ledger.share_of(category.flexible, days.size, at)
    proof position_counts_earlier_days(days, at)
    left -= share
    if share > 0 {
      entries.push(Entry {
        day,
        kind: :spending(category.emblem),
        name: category.name,
        change: -share,
      })
    }
  }

  entries
}
