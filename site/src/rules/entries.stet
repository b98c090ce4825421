// Turns a budget into the dated sums that go into and out of the account.
import time { Date, Day }
import ./bank { BillId }
import ./budget { Budget, Paycheck }
import ./calendar { are_ascending, last_day }
import ./category { Category, Emblem, Pace }
import ./giving { total_of }
import ./ledger
import ./paydays { arrivals_on, arrivals_through }

part proofs/entries

pub type Kind = pay | bill(Emblem) | spending(Emblem)

// `change` is negative for money that goes out. A settled one is already in the balance, so it's
// only there to be shown. Pay that comes early has the date that it `was_due`.
pub data Entry {
  day: Day,
  kind: Kind,
  name: Text,
  change: Int,
  is_settled: Bool,
  was_due: Date? = none,
}

pub fn Entry.to_come(self) -> Int {
  if @is_settled { 0 } else { @change }
}

// What these still add to the balance.
pub fn net(dated: [Entry]) -> Int { dated.sum(entry => entry.to_come()) }

pub spec fn net_of(dated: [Entry]) -> Int { dated.sum(entry => entry.to_come()) }

pub spec fn paid_on(dated: [Entry], day: Int) -> Int {
  dated.sum(entry => if entry.day == day and entry.kind is :pay { entry.to_come() } else { 0 })
}

pub spec fn billed_on(dated: [Entry], day: Int) -> Int {
  -dated.sum(entry => if entry.day == day and entry.kind is :bill(_) { entry.to_come() } else { 0 })
}

pub spec fn spent_on(dated: [Entry], day: Int) -> Int {
  -dated.sum(entry => if entry.day == day and entry.kind is :spending(_) {
    entry.to_come()
  } else {
    0
  })
}

pub spec fn has_pay_on(dated: [Entry], day: Int) -> Bool {
  any entry in dated { entry.day == day and entry.kind is :pay }
}

pub spec fn has_bill_on(dated: [Entry], day: Int) -> Bool {
  any entry in dated {
    entry.day == day and entry.kind is :bill(_) and not entry.is_settled
  }
}

// Each sum falls on the day that the budget gives it.
pub spec fn follow_ledger(dated: [Entry], budget: Budget) -> Bool {
  every day in 1..=last_day(budget.month) {
    paid_on(dated, day) == ledger.pay_arriving_on(budget, day)
      and billed_on(dated, day) == ledger.bills_due(budget, day)
      and spent_on(dated, day) == ledger.spending_due(budget, day)
      and has_pay_on(dated, day) == ledger.is_payday(budget, day)
      and has_bill_on(dated, day) == ledger.has_bills_due(budget, day)
  }
}

pub fn of(budget: Budget) -> List<Entry> {
  // Every cent of the categories, and of the pay that arrives, lands on a day of the month.
  claim result.sum(entry => entry.change) == ledger.whole_change(budget)
  claim every entry in result { entry.day <= calendar.length(budget.month) }
  claim follow_ledger(result, budget)
  claim net_of(result) == ledger.still_to_come(budget)

  var entries = pay_entries(budget)
  paydays = paydays_in(budget)
  spec pay = net_of(entries)
  for at, category in budget.categories {
    invariant net_of(entries)
      == pay
        - total_of(budget.categories[..at])
        + budget.categories[..at].sum(
          it => ledger.ticked_in(it, budget) + ledger.spent_in(it, budget)
        )
    invariant every day in 1..=last_day(budget.month) {
      paid_on(entries, day) == ledger.pay_arriving_on(budget, day)
    }

    invariant every day in 1..=last_day(budget.month) {
      has_pay_on(entries, day) == ledger.is_payday(budget, day)
    }

    invariant every day in 1..=last_day(budget.month) {
      billed_on(entries, day)
        == budget.categories[..at].sum(it => ledger.bills_due_in(it, budget, day))
    }

    invariant every day in 1..=last_day(budget.month) {
      has_bill_on(entries, day)
        == any it in budget.categories[..at] { ledger.has_bills_due_in(it, budget, day) }
    }

    invariant every day in 1..=last_day(budget.month) {
      spent_on(entries, day)
        == budget.categories[..at].sum(it => ledger.spending_due_in(it, budget, day))
    }

    entries.extend(bill_entries(budget, category))
    entries.extend(spending_entries(budget, category, paydays))
  }

  proof ledger.only_one_month_is_settled(budget)
  entries
}

// What's left of a category's flexible money as the month's first day that counts begins.
pub fn left_to_spend(budget: Budget, category: Category) -> Int {
  claim result == category.flexible - ledger.spent_in(category, budget)

  -spending_entries(budget, category, paydays_in(budget)).sum(entry => entry.to_come())
}

fn paydays_in(budget: Budget) -> List<Day> {
  claim are_paydays(result, budget)

  pay = pay_entries(budget)
  calendar.all_days(budget.month).filter(day => pay.any(entry => entry.day == day))
}

// How many days of the month go by before its first payday. With no pay to wait for, none do,
// and if its only pay came in the month before, they all do.
pub fn days_before_pay(budget: Budget) -> Size {
  claim result <= last_day(budget.month)
  claim every day in 1..=result { not ledger.is_payday(budget, day) }
  claim if ledger.has_paydays(budget) {
    result < last_day(budget.month) and ledger.is_payday(budget, result + 1)
  } else {
    result == if budget.paychecks.is_empty() { 0 } else { last_day(budget.month) }
  }

  if budget.paychecks.is_empty() { return 0 }
  (pay, days) = (pay_entries(budget), calendar.all_days(budget.month))
  days.find_where(day => pay.any(entry => entry.day == day)) else days.size
}

// One day's entries, in the order that they're taken.
pub fn on_day(dated: [Entry], day: Int) -> List<Entry> {
  dated.filter(entry => entry.day == day).sorted_by(entry => match entry.kind {
    :pay => 0
    :bill(_) => 1
    :spending(_) => 2
  })
}

fn pay_entries(budget: Budget) -> List<Entry> {
  spec month = budget.month
  claim result.sum(entry => entry.change) == ledger.pay_arriving(month, budget.paychecks)
  claim net_of(result)
    == ledger.pay_arriving(month, budget.paychecks)
      - budget.paychecks.sum(it => ledger.received_of(it, budget))
  claim every entry in result { entry.kind is :pay }
  claim every day in 1..=last_day(month) {
    paid_on(result, day) == ledger.pay_arriving_on(budget, day)
  }

  claim every day in 1..=last_day(month) {
    has_pay_on(result, day) == ledger.is_payday(budget, day)
  }

  claim every entry in result { entry.day <= calendar.length(month) }

  var entries = List<Entry>()
  for at, paycheck in budget.paychecks {
    invariant net_of(entries)
      == ledger.pay_arriving(month, budget.paychecks[..at])
        - budget.paychecks[..at].sum(it => ledger.received_of(it, budget))
    invariant every day in 1..=last_day(month) {
      arriving = budget.paychecks[..at].sum(it => it.amount * arrivals_on(it, month, day))
      paid_on(entries, day) == if ledger.is_pay_in(budget, day) { 0 } else { arriving }
    }

    entries.extend(payments_of(budget, paycheck))
  }

  entries
}

fn payments_of(budget: Budget, paycheck: Paycheck) -> List<Entry> {
  spec month = budget.month
  claim result.sum(entry => entry.change)
    == paycheck.amount * arrivals_through(paycheck, month, last_day(month))
  claim net_of(result) == result.sum(entry => entry.change) - ledger.received_of(paycheck, budget)
  claim every entry in result { entry.kind is :pay and entry.day <= last_day(month) }
  claim every day in 1..=last_day(month) {
    arriving = paycheck.amount * arrivals_on(paycheck, month, day)
    paid_on(result, day) == if ledger.is_pay_in(budget, day) { 0 } else { arriving }
  }

  claim every day in 1..=last_day(month) {
    has_pay_on(result, day) == (arrivals_on(paycheck, month, day) > 0)
  }

  first = budget.first_day() + Int(budget.is_in_balance_month() and budget.balance.is_pay_in)
  days = paydays.of(paycheck, budget.month)
  prove ledger.received_of(paycheck, budget)
    == paycheck.amount * days.count(it => it.day <= first - 1)
  var entries = List<Entry>()
  for at, payday in days {
    invariant entries.sum(entry => entry.change) == paycheck.amount * at
    invariant net_of(entries)
      == paycheck.amount * (at - days[..at].count(it => it.day <= first - 1))
    invariant every other in 1..=31 {
      paid_on(entries, other)
        == if other < first { 0 } else { paycheck.amount * days[..at].count(it => it.day == other) }
    }

    invariant every other in 1..=31 {
      has_pay_on(entries, other) == (days[..at].count(it => it.day == other) > 0)
    }

    (day, name, change) = (payday.day, paycheck.name, paycheck.amount)
    was_due = if payday.due == calendar.date_in(budget.month, day) { none } else { payday.due }
    entries.push(Entry { day, kind: :pay, name, change, is_settled: day < first, was_due })
  }

  entries
}

fn bill_entries(budget: Budget, category: Category) -> List<Entry> {
  claim result.sum(entry => entry.change) == -category.bills.sum(bill => bill.amount)
  claim net_of(result)
    == ledger.ticked_in(category, budget) - category.bills.sum(bill => bill.amount)
  claim every entry in result { entry.kind is :bill(_) }
  claim every day in 1..=last_day(budget.month) {
    billed_on(result, day) == ledger.bills_due_in(category, budget, day)
      and has_bill_on(result, day) == ledger.has_bills_due_in(category, budget, day)
  }

  claim every entry in result { entry.day <= calendar.length(budget.month) }

  category.bills.map(bill => {
    id = BillId { category: category.id, bill: bill.id }
    is_settled = budget.is_in_balance_month() and budget.balance.paid.has(id)
    due = calendar.day_in(budget.month, bill.day)
    day = if is_settled { due } else { max(due, budget.first_day()) }
    Entry { day, kind: :bill(category.emblem), name: bill.name, change: -bill.amount, is_settled }
  })
}

spec fn are_paydays(days: [Day], budget: Budget) -> Bool {
  last = last_day(budget.month)
  are_ascending(days)
    and (every day in days { day <= last })
    and every day in 1..=last { days.has(day) == ledger.is_payday(budget, day) }
}

fn spending_entries(budget: Budget, category: Category, paydays: [Day]) -> List<Entry> {
  proved require are_paydays(paydays, budget)
  claim result.sum(entry => entry.change) == -category.flexible
  claim net_of(result) == ledger.spent_in(category, budget) - category.flexible
  claim every entry in result {
    entry.kind is :spending(_) and entry.day <= last_day(budget.month)
  }

  claim every day in 1..=last_day(budget.month) {
    spent_on(result, day) == ledger.spending_due_in(category, budget, day)
  }

  days = spending_days(budget, category.pace, paydays)
  prove every last in 0..=last_day(budget.month) {
    days.count(it => it <= last) == ledger.spending_days_through(category.pace, budget, last)
  } by {
    counts_agree(days, category.pace, budget, last)
  }

  spread(category, days, budget.first_day())
}

fn spending_days(budget: Budget, pace: Pace, paydays: [Day]) -> List<Day> {
  proved require are_paydays(paydays, budget)
  claim result.size > 0 and every day in result { day <= calendar.length(budget.month) }
  claim are_ascending(result)
  claim every day in 1..=last_day(budget.month) {
    result.has(day) == ledger.is_spending_day(pace, budget, day)
  }

  prove paydays.is_empty() or ledger.is_payday(budget, paydays[0])
  month = budget.month
  match pace {
    :daily => calendar.all_days(month)
    :weekly(weekday) => calendar.weekdays_in(month, weekday)
    :on_paydays => if paydays.is_empty() { [1] } else { paydays }
    :once(day) => [calendar.day_in(month, day)]
  }
}

// Shares the flexible money between the days. The earliest days take the odd cents, so that the
// forecast errs on the tight side. Those before `first` count as spent.
fn spread(category: Category, days: [Day], first: Day) -> List<Entry> {
  proved require days.size > 0 and are_ascending(days)
  claim result.sum(entry => entry.change) == -category.flexible
  spec past = days.count(it => it <= first - 1)
  claim net_of(result)
    == ledger.first_shares(category.flexible, days.size, past) - category.flexible
  claim every entry in result { days.has(entry.day) and entry.kind is :spending(_) }
  claim every day in 1..=31 {
    due = ledger.share_of(category.flexible, days.size, days.count(it => it <= day - 1))
    spent_on(result, day) == if days.has(day) and day >= first { due } else { 0 }
  }

  var entries = List<Entry>(), left: Int = category.flexible
  for at, day in days {
    invariant entries.sum(entry => entry.change) == left - category.flexible
    invariant category.flexible - left == ledger.first_shares(category.flexible, days.size, at)
    invariant net_of(entries)
      == ledger.first_shares(category.flexible, days.size, min(at, past))
        - (category.flexible - left)
    invariant left >= 0 and (at < days.size or left == 0)
    invariant left
      == (days.size - at) * (category.flexible / days.size)
        + max(category.flexible % days.size - at, 0)
    invariant every other in 1..=31 {
      due = ledger.share_of(category.flexible, days.size, days.count(it => it <= other - 1))
      spent_on(entries, other) == if days[..at].has(other) and other >= first { due } else { 0 }
    }

    share = left.ceil_div(days.size - at)
    prove share == ledger.share_of(category.flexible, days.size, at)
    proof position_counts_earlier_days(days, at)
    proof past_days_come_first(days, at, first - 1)
    left -= share
    if share > 0 {
      entries.push(Entry {
        day,
        kind: :spending(category.emblem),
        name: category.name,
        change: -share,
        is_settled: day < first,
      })
    }
  }

  entries
}
