// The account's balance on each day, from the balance's date, or else from the 1st, until the first
// pay that arrives after the month. Within a day, pay arrives first, then the bills are taken, and
// then the flexible money is spent.
import time { Date, YearMonth }
import ./budget { Budget }
import ./calendar { last_day }
import ./carry
import ./entries { Entry, Kind, billed_on, follow_ledger, net, net_of, paid_on, spent_on }
import ./horizon
import ./ledger

part proofs/forecast

// A day, counted from the 1st of the month and on into the next two. In June, 31 is July 1.
pub type Nth = Int where 1 <= it <= 93

// `opening` is what's there as day `first` begins, and `balances` has what's left at the end of
// each day from then until `last`. `entries` is for all of the month, `next_entries` for all of the
// next and `later_entries` for the one after, though only the days before pay arrives are added.
pub type Forecast {
  pub readonly budget: ProofOnly<Budget>,
  pub readonly month: YearMonth,
  pub readonly first: Nth,
  pub readonly last: Nth,
  pub readonly opening: Int,
  pub readonly entries: List<Entry>,
  next_entries: List<Entry>,
  later_entries: List<Entry>,
  pub readonly balances: List<Int>,
  // There's no pay and no category, so no day is tighter than another.
  pub readonly is_blank: Bool,
}
  claim 0 <= ledger.months_on(@budget) <= 12
  claim @month == @budget.month and @opening == ledger.opening(@budget)
  // The strip and the sliders agree to the cent, so nothing is lost or counted twice.
  claim ledger.change_through(@budget, last_day(@month)) == ledger.still_to_come(@budget)
  claim @first == ledger.first_day(@budget) and @balances.size == @last - @first + 1
  claim last_day(@month)
    <= @last
    < horizon.end_of_next(@budget) + last_day(horizon.month_after_next(@budget).month)
  claim every day in 1..=horizon.end_of_next(@budget) + 31 {
    horizon.covers(@budget, day) == (day <= @last)
  }
  // It never stops short of the next pay, unless there's none or the calendar is ending.
  claim @budget.paychecks.is_empty()
    or @month.plus_months(2) is none
    or horizon.is_payday(@budget, @last + 1)
  claim follow_ledger(@entries, @budget)
  claim if @last > last_day(@month) { follow_ledger(@next_entries, horizon.next_month(@budget)) }
  claim if @last > horizon.end_of_next(@budget) {
    follow_ledger(@later_entries, horizon.month_after_next(@budget))
  }
  claim every at, balance in @balances { balance == horizon.balance_after(@budget, @first + at) }

pub data Low { day: Nth, balance: Int }

pub fn Forecast.of(budget: Budget) -> Forecast {
  require budget.has_balances()
  claim identical(result.budget, budget)

  (first, opening) = (budget.first_day(), carry.opening_of(budget))
  dated = entries.of(budget)
  proof days_add_up(dated, budget, last_day(budget.month))
  prove change_through(dated, last_day(budget.month)) == net_of(dated)
  var balances = balances_from(opening, budget, dated, calendar.length(budget.month))
  (next_days, later_days) = days_to_add(budget)
  next_entries = add_days(edit balances, month_after(budget), next_days)
  later_entries = add_days(edit balances, month_after(month_after(budget)), later_days)
  Forecast {
    budget: proof_only(budget),
    month: budget.month,
    first,
    last: first + balances.size - 1,
    opening,
    entries: dated,
    next_entries,
    later_entries,
    balances,
    is_blank: budget.paychecks.is_empty() and budget.categories.is_empty(),
  }
}

// The calendar's very last month stands in for its own next, and no days are added from it.
fn month_after(budget: Budget) -> Budget {
  Budget { ..budget, month: budget.month.plus_months(1) else budget.month }
}

// How many days of next month, and of the one after, go by before pay arrives.
fn days_to_add(budget: Budget) -> (Size, Size) {
  spec next = horizon.next_month(budget)
  spec later = horizon.month_after_next(budget)
  spec last = last_day(budget.month) + result.0 + result.1
  claim result.0 <= last_day(next.month) and result.1 < last_day(later.month)
  claim result.1 == 0 or result.0 == last_day(next.month)
  claim horizon.covers(budget, last)
  claim budget.paychecks.is_empty()
    or budget.month.plus_months(if last < horizon.end_of_next(budget) { 1 } else { 2 }) is none
    or horizon.is_payday(budget, last + 1)

  month = budget.month.plus_months(1) else return (0, 0)
  next_days = entries.days_before_pay(Budget { ..budget, month })

  // Next month has no payday if its only pay came at the end of this one.
  if next_days < calendar.length(month) { return (next_days, 0) }
  after = Budget { ..budget, month: month.plus_months(1) else return (next_days, 0) }
  proof ledger.pay_comes_within_two_months(Budget { ..budget, month }, after)
  (next_days, entries.days_before_pay(after))
}

// Runs the balances on through this many days of a later month, whose entries it returns.
fn add_days(edit balances: List<Int>, budget: Budget, days: Size) -> List<Entry> {
  proved require balances.size > 0
    and (days == 0 or ledger.months_on(budget) > 0)
    and days <= last_day(budget.month)
  spec was = old balances
  claim days == 0 or follow_ledger(result, budget)
  claim balances.size == was.size + days
  claim every at, balance in balances {
    balance
      == if at < was.size {
        was[at]
      } else {
        was[was.size - 1] + ledger.change_through(budget, at - was.size + 1)
      }
  }

  if days == 0 { return [] }
  dated = entries.of(budget)
  balances += balances_from(balances[balances.size - 1], budget, dated, days)
  dated
}

// How a month's days end, from the first that counts to `last`, if that one begins with `start`.
fn balances_from(start: Int, budget: Budget, dated: [Entry], last: Size) -> List<Int> {
  proved require follow_ledger(dated, budget)
  proved require ledger.first_day(budget) <= last <= last_day(budget.month)
  claim result.size == last - ledger.first_day(budget) + 1
  claim every at, balance in result {
    balance == start + ledger.change_through(budget, ledger.first_day(budget) + at)
  }

  prove every day in 1..=last_day(budget.month) {
    change_through(dated, day) == ledger.change_through(budget, day)
  } by {
    days_add_up(dated, budget, day)
  }

  first = budget.first_day()
  List.filled_by(last - first + 1, at => {
    start + dated.sum(entry => if entry.day <= first + at { entry.to_come() } else { 0 })
  })
}

spec fn change_through(dated: [Entry], day: Int) -> Int {
  dated.sum(entry => if entry.day <= day { entry.to_come() } else { 0 })
}

proof fn days_add_up(dated: [Entry], budget: Budget, day: Int) {
  require follow_ledger(dated, budget) and 0 <= day <= last_day(budget.month)
  claim change_through(dated, day) == ledger.change_through(budget, day)

  if day > 0 {
    days_add_up(dated, budget, day - 1)
    prove change_through(dated, day) - change_through(dated, day - 1)
      == paid_on(dated, day) - billed_on(dated, day) - spent_on(dated, day)
  }
}

// Every day that's shown, including those before the first that has a balance.
pub fn Forecast.days(self) -> List<Nth> {
  claim result.size == @last and every at, day in result { day == at + 1 }

  List<Nth>.filled_by(@last, at => at + 1)
}

// Whether this day is one of a later month's.
pub fn Forecast.is_added(self, day: Nth) -> Bool { day > calendar.length(@month) }

pub fn Forecast.months_ahead(self, day: Nth) -> Int {
  Int(@is_added(day)) + Int(day > @end_of_next())
}

fn Forecast.end_of_next(self) -> Int {
  calendar.length(@month) + calendar.length(@month.plus_months(1) else @month)
}

pub fn Forecast.date(self, day: Nth) -> Date {
  @month.first_day().plus_days(day - 1) else panic("no days are added past the calendar's end")
}

// It's none for a day that's before the balance's date, or after the last.
pub fn Forecast.balance_on(self, day: Nth) -> Int? {
  claim result
    == if @first <= day <= @last { some(horizon.balance_after(@budget, day)) } else { none }

  @balances.get(day - @first)
}

pub fn Forecast.balance_after(self, day: Nth) -> Int {
  claim result == horizon.balance_after(@budget, day)

  @balances[day - @first]
}

pub fn Forecast.balance_before(self, day: Nth) -> Int {
  claim result == horizon.balance_after(@budget, day - 1)

  if day == @first { @opening } else { @balances[day - @first - 1] }
}

// What the month itself ends with, before any added days.
pub fn Forecast.closing(self) -> Int {
  claim result == ledger.balance_after(@budget, last_day(@month))

  @balance_after(calendar.length(@month))
}

pub fn Forecast.days_overdrawn(self) -> Int { @balances.count(balance => balance < 0) }

// The day that ends with the least in the account, or the first of them if several tie.
pub fn Forecast.tightest(self) -> Low {
  claim @first <= result.day <= @last and result.balance == @balances[result.day - @first]
  claim every balance in @balances { balance >= result.balance }
  claim every at in 0..result.day - @first { @balances[at] > result.balance }

  claim (result.balance >= 0) == horizon.is_never_overdrawn(@budget)

  // No bill bounces in a month that's said to clear.
  claim every day in @first..=@last { result.balance < 0 or horizon.bills_clear(@budget, day) }

  prove every day in @first..=@last {
    @balances[day - @first] < 0 or horizon.bills_clear(@budget, day)
  } by {
    horizon.bills_clear_unless_overdrawn(@budget, day)
  }

  @lowest_between(@first, @last)
}

pub fn Forecast.lowest_between(self, first: Nth, last: Nth) -> Low {
  require @first <= first <= last <= @last
  claim first <= result.day <= last and result.balance == @balances[result.day - @first]
  claim every at in first - @first..=last - @first { @balances[at] >= result.balance }
  claim every at in first - @first..result.day - @first { @balances[at] > result.balance }

  var lowest: Nth = first
  for day in first..=last {
    if @balance_after(day) < @balance_after(lowest) { lowest = day }
  }

  Low { day: lowest, balance: @balance_after(lowest) }
}

// All that's dated this day, including what's already in the balance.
pub fn Forecast.agenda(self, day: Nth) -> List<Entry> {
  (dated, day_of_month) = @locate(day)
  entries.on_day(dated, day_of_month)
}

fn Forecast.entries_on(self, day: Nth, is_wanted: fn(Entry) -> Bool) -> List<Entry> {
  (dated, day_of_month) = @locate(day)
  dated.filter(entry => entry.day == day_of_month and is_wanted(entry))
}

// The entries of the month that this day falls in, and which day of that month it is.
fn Forecast.locate(self, day: Nth) -> ([Entry], Int) {
  spec within = horizon.month_of(@budget, day)
  claim result.1 == horizon.day_of_month(@budget, day)
  claim if day <= @last {
    follow_ledger(result.0, within) and 1 <= result.1 <= last_day(within.month)
  }

  match @months_ahead(day) {
    0 => (@entries, day)
    1 => (@next_entries, day - calendar.length(@month))
    else => (@later_entries, day - @end_of_next())
  }
}

// This includes pay that's already in the balance, which `net` leaves out.
pub fn Forecast.pay_on(self, day: Nth) -> List<Entry> {
  claim if day <= @last {
    net_of(result) == horizon.pay_arriving_on(@budget, day)
      and result.is_empty() != horizon.is_payday(@budget, day)
  }

  @entries_on(day, entry => entry.kind is :pay)
}

// The bills that are still to be taken.
pub fn Forecast.bills_on(self, day: Nth) -> List<Entry> {
  claim if day <= @last {
    net_of(result) == -horizon.bills_due(@budget, day)
      and result.is_empty() != horizon.has_bills_due(@budget, day)
  }

  @entries_on(day, entry => entry.kind is :bill(_) and not entry.is_settled)
}

pub fn Forecast.spending_on(self, day: Nth) -> List<Entry> {
  claim if day <= @last { net_of(result) == -horizon.spending_due(@budget, day) }

  @entries_on(day, entry => entry.kind is :spending(_))
}

// A bank may take a day's bills in any order, so they clear only if there's enough for them all.
pub fn Forecast.bills_clear_on(self, day: Nth) -> Bool {
  claim if day <= @last { result == horizon.bills_clear(@budget, day) }

  bills = @bills_on(day)
  bills.is_empty() or @balance_before(day) + net(@pay_on(day)) + net(bills) >= 0
}
