// The account's balance on each day, from the 1st of the month until next month's first payday.
// Within a day, pay arrives first, then the bills are taken, and then the flexible money is spent.
import time { Date, YearMonth }
import ./budget { Budget, unassigned_of }
import ./calendar { last_day }
import ./entries { Entry, Kind, billed_on, follow_ledger, paid_on, spent_on }
import ./horizon
import ./ledger

// A day, counted from the 1st of the month and on into the next. In June, 31 is July 1.
pub type Nth = Int where 1 <= it <= 61

// `balances` has what's left at the end of each day, beginning with the 1st. `next_entries` is for
// all of next month, though only the days before its first pay are added.
pub type Forecast {
  pub readonly budget: ProofOnly<Budget>,
  pub readonly month: YearMonth,
  pub readonly opening: Int,
  pub readonly entries: List<Entry>,
  next_entries: List<Entry>,
  pub readonly balances: List<Int>,
  // There's no pay and no category, so no day is tighter than another.
  pub readonly is_blank: Bool,
}
  claim @month == @budget.month and @opening == @budget.balance.amount
  claim 0 <= @balances.size - last_day(@month) < last_day(horizon.next_month(@budget).month)
  claim every day in 1..=last_day(@month) + 31 {
    horizon.covers(@budget, day) == (day <= @balances.size)
  }
  claim follow_ledger(@entries, @budget)
  claim if @balances.size > last_day(@month) {
    follow_ledger(@next_entries, horizon.next_month(@budget))
  }
  claim every at, balance in @balances { balance == horizon.balance_after(@budget, at + 1) }

pub data Low { day: Nth, balance: Int }

// The days from one payday up to the next. The month's first may begin without one.
pub data Stretch { key first: Nth, last: Nth, pay: Int, bills: Int, low: Low, unpaid: List<Text> }

pub fn Forecast.of(budget: Budget) -> Forecast {
  claim identical(result.budget, budget)

  // The strip and the sliders agree to the cent.
  claim result.balances[last_day(budget.month) - 1] == budget.balance.amount + unassigned_of(budget)

  dated = entries.of(budget)
  var balances = balances_from(budget.balance.amount, budget, dated, calendar.length(budget.month))
  var next_entries = List<Entry>()
  if budget.month.plus_months(1) is some(month) {
    next = Budget { ..budget, month }
    added = entries.days_before_pay(next)
    if added > 0 {
      next_entries = entries.of(next)
      balances += balances_from(balances[balances.size - 1], next, next_entries, added)
    }
  }

  Forecast {
    budget: proof_only(budget),
    month: budget.month,
    opening: budget.balance.amount,
    entries: dated,
    next_entries,
    balances,
    is_blank: budget.paychecks.is_empty() and budget.categories.is_empty(),
  }
}

// How a month's first days end, if it begins with `start`. That may be more than a Budget can hold.
fn balances_from(start: Int, budget: Budget, dated: [Entry], days: Size) -> List<Int> {
  proved require follow_ledger(dated, budget) and days <= last_day(budget.month)
  claim result.size == days
  claim every at, balance in result { balance == start + change_through(dated, at + 1) }
  claim every at, balance in result {
    balance - start == ledger.balance_after(budget, at + 1) - budget.balance.amount
  }

  prove every day in 1..=last_day(budget.month) {
    budget.balance.amount + change_through(dated, day) == ledger.balance_after(budget, day)
  } by {
    days_add_up(dated, budget, day)
  }

  List.filled_by(days, at => {
    start + dated.sum(entry => if entry.day <= at + 1 { entry.change } else { 0 })
  })
}

spec fn change_through(dated: [Entry], day: Int) -> Int {
  dated.sum(entry => if entry.day <= day { entry.change } else { 0 })
}

proof fn days_add_up(dated: [Entry], budget: Budget, day: Int) {
  require follow_ledger(dated, budget) and 0 <= day <= last_day(budget.month)
  claim budget.balance.amount + change_through(dated, day) == ledger.balance_after(budget, day)

  if day > 0 {
    days_add_up(dated, budget, day - 1)
    prove change_through(dated, day) - change_through(dated, day - 1)
      == paid_on(dated, day) - billed_on(dated, day) - spent_on(dated, day)
  }
}

pub fn Forecast.days(self) -> List<Nth> {
  claim result.size == @balances.size and every at, day in result { day == at + 1 }

  List<Nth>.filled_by(@balances.size, at => at + 1)
}

// Whether this day is one of next month's.
pub fn Forecast.is_added(self, day: Nth) -> Bool { day > calendar.length(@month) }

pub fn Forecast.date(self, day: Nth) -> Date {
  @month.first_day().plus_days(day - 1) else panic("no days are added past the calendar's end")
}

pub fn Forecast.balance_after(self, day: Nth) -> Int {
  claim result == horizon.balance_after(@budget, day)

  @balances[day - 1]
}

pub fn Forecast.balance_before(self, day: Nth) -> Int {
  claim result == horizon.balance_after(@budget, day - 1)

  if day == 1 { @opening } else { @balances[day - 2] }
}

// What the month itself ends with, before any added days.
pub fn Forecast.closing(self) -> Int {
  claim result == ledger.balance_after(@budget, last_day(@month))

  @balances[calendar.length(@month) - 1]
}

pub fn Forecast.days_overdrawn(self) -> Int { @balances.count(balance => balance < 0) }

// The day that ends with the least in the account, or the first of them if several tie.
pub fn Forecast.tightest(self) -> Low {
  claim result.day <= @balances.size and result.balance == @balances[result.day - 1]
  claim every balance in @balances { balance >= result.balance }
  claim every at in 0..result.day - 1 { @balances[at] > result.balance }

  claim (result.balance >= 0) == horizon.is_never_overdrawn(@budget)

  // No bill bounces in a month that's said to clear.
  claim every day in 1..=@balances.size { result.balance < 0 or horizon.bills_clear(@budget, day) }

  prove every day in 1..=@balances.size {
    @balances[day - 1] < 0 or horizon.bills_clear(@budget, day)
  } by {
    horizon.bills_clear_unless_overdrawn(@budget, day)
  }

  @lowest_between(1, @balances.size)
}

fn Forecast.lowest_between(self, first: Nth, last: Nth) -> Low {
  require first <= last <= @balances.size
  claim first <= result.day <= last and result.balance == @balances[result.day - 1]
  claim every at in first - 1..last { @balances[at] >= result.balance }
  claim every at in first - 1..result.day - 1 { @balances[at] > result.balance }

  var lowest: Nth = first
  for day in first..=last {
    if @balance_after(day) < @balance_after(lowest) { lowest = day }
  }

  Low { day: lowest, balance: @balance_after(lowest) }
}

fn Forecast.entries_on(self, day: Nth, is_wanted: fn(Kind) -> Bool) -> List<Entry> {
  length = calendar.length(@month)
  if day <= length {
    return @entries.filter(entry => entry.day == day and is_wanted(entry.kind))
  }

  @next_entries.filter(entry => entry.day == day - length and is_wanted(entry.kind))
}

pub fn Forecast.pay_on(self, day: Nth) -> List<Entry> {
  claim if day <= @balances.size {
    net_of(result) == horizon.pay_due(@budget, day)
      and result.is_empty() != horizon.is_payday(@budget, day)
  }

  @entries_on(day, kind => kind is :pay)
}

pub fn Forecast.bills_on(self, day: Nth) -> List<Entry> {
  claim if day <= @balances.size {
    net_of(result) == -horizon.bills_due(@budget, day)
      and result.is_empty() != horizon.has_bills_due(@budget, day)
  }

  @entries_on(day, kind => kind is :bill(_))
}

pub fn Forecast.spending_on(self, day: Nth) -> List<Entry> {
  claim if day <= @balances.size { net_of(result) == -horizon.spending_due(@budget, day) }

  @entries_on(day, kind => kind is :spending(_))
}

// A bank may take a day's bills in any order, so they clear only if there's enough for them all.
pub fn Forecast.bills_clear_on(self, day: Nth) -> Bool {
  claim if day <= @balances.size { result == horizon.bills_clear(@budget, day) }

  bills = @bills_on(day)
  bills.is_empty() or @balance_before(day) + net(@pay_on(day)) + net(bills) >= 0
}

pub fn Forecast.stretches(self) -> List<Stretch> {
  // Every day is in exactly one, including those that are added.
  claim result.first()?.first == 1 and result.last()?.last == @balances.size
  claim every at in 1..result.size { result[at].first == result[at - 1].last + 1 }

  // The month is cut at each payday, and nowhere else.
  claim every stretch in result {
    stretch.first == 1 or horizon.is_payday(@budget, stretch.first)
  }

  claim every stretch in result {
    every day in stretch.first + 1..=stretch.last { not horizon.is_payday(@budget, day) }
  }

  claim every stretch in result { is_true_to(stretch, @budget) }

  starts = @days().filter(day => day == 1 or not @pay_on(day).is_empty())
  prove calendar.are_ascending(starts)
  prove every day in 1..=@balances.size {
    starts.has(day) == (day == 1 or horizon.is_payday(@budget, day))
  }

  List.filled_by(starts.size, at => {
    @stretch(starts[at], if at + 1 < starts.size { starts[at + 1] - 1 } else { @balances.size })
  })
}

// The bills that don't clear, in any stretch.
pub fn Forecast.unpaid(self) -> List<Text> { @stretch(1, @balances.size).unpaid }

// A stretch's figures are those of its own days, and it names a bill just if one doesn't clear.
spec fn is_true_to(stretch: Stretch, budget: Budget) -> Bool {
  opaque

  (first, last, low) = (stretch.first, stretch.last, stretch.low)
  first <= low.day <= last
    and stretch.pay == horizon.pay_due(budget, first)
    and stretch.bills == range_list(first, last + 1).sum(day => horizon.bills_due(budget, day))
    and low.balance == horizon.balance_after(budget, low.day)
    and (every day in first..=last { low.balance <= horizon.balance_after(budget, day) })
    and stretch.unpaid.is_empty() == every day in first..=last { horizon.bills_clear(budget, day) }
}

fn Forecast.stretch(self, first: Nth, last: Nth) -> Stretch {
  require first <= last <= @balances.size
  claim result.first == first and result.last == last and is_true_to(result, @budget)

  var bills = 0, unpaid = List<Text>()
  for day in Int(first)..last + 1 {
    invariant bills == range_list(first, day).sum(it => horizon.bills_due(@budget, it))
    invariant unpaid.is_empty() == every it in Int(first)..day { horizon.bills_clear(@budget, it) }

    due = @bills_on(day)
    bills -= net(due)
    if @bills_clear_on(day) { continue }

    // A bill that bounces in both months is named once.
    unpaid += due.map(bill => bill.name).filter(name => not (@is_added(day) and unpaid.has(name)))
  }

  Stretch {
    first,
    last,
    pay: net(@pay_on(first)),
    bills,
    low: @lowest_between(first, last),
    unpaid,
  }
}

pub fn net(dated: [Entry]) -> Int { dated.sum(entry => entry.change) }

spec fn net_of(dated: [Entry]) -> Int { dated.sum(entry => entry.change) }
