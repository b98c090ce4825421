// The account's balance on each day of the month. Within a day, pay arrives first, then the bills
// are taken, and then the flexible money is spent.
import time { Date, Day, YearMonth }
import ./budget { Budget, unassigned_of }
import ./calendar { last_day }
import ./entries { Entry, billed_on, follow_ledger, paid_on, spent_on }
import ./horizon
import ./ledger

// `balances` has what's left at the end of each day, beginning with the 1st.
pub type Forecast {
  pub readonly budget: ProofOnly<Budget>,
  pub readonly month: YearMonth,
  pub readonly opening: Int,
  pub readonly entries: List<Entry>,
  pub readonly balances: List<Int>,
}
  claim 28 <= @balances.size <= 31
  claim @month == @budget.month
    and @opening == @budget.opening
    and @balances.size == last_day(@month)
  claim follow_ledger(@entries, @budget)
  claim every at, balance in @balances { balance == ledger.balance_after(@budget, at + 1) }

pub data Low { day: Day, balance: Int }

// The days from one payday up to the next. The month's first may begin without one.
pub data Stretch { key first: Day, last: Day, pay: Int, bills: Int, low: Low, unpaid: List<Text> }

pub fn Forecast.of(budget: Budget) -> Forecast {
  claim identical(result.budget, budget)
  claim result.balances.size == calendar.length(budget.month)
  claim every at, balance in result.balances {
    balance == budget.opening + change_through(result.entries, at + 1)
  }

  // The strip and the sliders agree to the cent.
  claim result.balances.last() == budget.opening + unassigned_of(budget)

  dated = entries.of(budget)
  balances = List.filled_by(calendar.length(budget.month), at => {
    budget.opening + dated.sum(entry => if entry.day <= at + 1 { entry.change } else { 0 })
  })

  prove every day in 1..=last_day(budget.month) {
    budget.opening + change_through(dated, day) == ledger.balance_after(budget, day)
  } by {
    days_add_up(dated, budget, day)
  }

  Forecast {
    budget: proof_only(budget),
    month: budget.month,
    opening: budget.opening,
    entries: dated,
    balances,
  }
}

spec fn change_through(dated: [Entry], day: Int) -> Int {
  dated.sum(entry => if entry.day <= day { entry.change } else { 0 })
}

proof fn days_add_up(dated: [Entry], budget: Budget, day: Int) {
  require follow_ledger(dated, budget) and 0 <= day <= last_day(budget.month)
  claim budget.opening + change_through(dated, day) == ledger.balance_after(budget, day)

  if day > 0 {
    days_add_up(dated, budget, day - 1)
    prove change_through(dated, day) - change_through(dated, day - 1)
      == paid_on(dated, day) - billed_on(dated, day) - spent_on(dated, day)
  }
}

pub fn Forecast.days(self) -> List<Day> { calendar.all_days(@month) }

pub fn Forecast.date(self, day: Day) -> Date { calendar.date_in(@month, day) }

pub fn Forecast.balance_after(self, day: Day) -> Int {
  claim result == ledger.balance_after(@budget, day)

  @balances[day - 1]
}

pub fn Forecast.balance_before(self, day: Day) -> Int {
  claim result == ledger.balance_after(@budget, day - 1)

  if day == 1 { @opening } else { @balances[day - 2] }
}

pub fn Forecast.closing(self) -> Int { @balances[@balances.size - 1] }

pub fn Forecast.days_overdrawn(self) -> Int { @balances.count(balance => balance < 0) }

// The day that ends with the least in the account, or the first of them if several tie.
pub fn Forecast.tightest(self) -> Low {
  claim result.day <= @balances.size and result.balance == @balances[result.day - 1]
  claim every balance in @balances { balance >= result.balance }
  claim every at in 0..result.day - 1 { @balances[at] > result.balance }

  claim (result.balance >= 0) == horizon.is_never_overdrawn(@budget)

  // No bill bounces in a month that's said to clear.
  claim every day in 1..=last_day(@month) { result.balance < 0 or ledger.bills_clear(@budget, day) }

  @lowest_between(1, @balances.size)
}

fn Forecast.lowest_between(self, first: Day, last: Day) -> Low {
  require first <= last <= @balances.size
  claim first <= result.day <= last and result.balance == @balances[result.day - 1]
  claim every at in first - 1..last { @balances[at] >= result.balance }
  claim every at in first - 1..result.day - 1 { @balances[at] > result.balance }

  var lowest: Day = first
  for day in first..=last {
    if @balance_after(day) < @balance_after(lowest) { lowest = day }
  }

  Low { day: lowest, balance: @balance_after(lowest) }
}

pub fn Forecast.pay_on(self, day: Day) -> List<Entry> {
  claim if day <= last_day(@month) {
    net_of(result) == ledger.pay_due(@budget, day)
      and result.is_empty() != ledger.is_payday(@budget, day)
  }

  @entries.filter(entry => entry.day == day and entry.kind is :pay)
}

pub fn Forecast.bills_on(self, day: Day) -> List<Entry> {
  claim if day <= last_day(@month) {
    net_of(result) == -ledger.bills_due(@budget, day)
      and result.is_empty() != ledger.has_bills_due(@budget, day)
  }

  @entries.filter(entry => entry.day == day and entry.kind is :bill(_))
}

pub fn Forecast.spending_on(self, day: Day) -> List<Entry> {
  claim if day <= last_day(@month) { net_of(result) == -ledger.spending_due(@budget, day) }

  @entries.filter(entry => entry.day == day and entry.kind is :spending(_))
}

// A bank may take a day's bills in any order, so they clear only if there's enough for them all.
pub fn Forecast.bills_clear_on(self, day: Day) -> Bool {
  claim if day <= last_day(@month) { result == ledger.bills_clear(@budget, day) }

  bills = @bills_on(day)
  bills.is_empty() or @balance_before(day) + net(@pay_on(day)) + net(bills) >= 0
}

pub fn Forecast.stretches(self) -> List<Stretch> {
  // Every day of the month is in exactly one.
  claim result.first()?.first == 1 and result.last()?.last == last_day(@month)
  claim every at in 1..result.size { result[at].first == result[at - 1].last + 1 }

  // The month is cut at each payday, and nowhere else.
  claim every stretch in result {
    stretch.first == 1 or ledger.is_payday(@budget, stretch.first)
  }

  claim every stretch in result {
    every day in stretch.first + 1..=stretch.last { not ledger.is_payday(@budget, day) }
  }

  claim every stretch in result { is_true_to(stretch, @budget) }

  starts = @days().filter(day => day == 1 or not @pay_on(day).is_empty())
  prove calendar.are_ascending(starts)
  prove every day in 1..=last_day(@month) {
    starts.has(day) == (day == 1 or ledger.is_payday(@budget, day))
  }

  List.filled_by(starts.size, at => {
    @stretch(starts[at], if at + 1 < starts.size { starts[at + 1] - 1 } else { @balances.size })
  })
}

// A stretch's figures are those of its own days, and it names a bill just if one doesn't clear.
spec fn is_true_to(stretch: Stretch, budget: Budget) -> Bool {
  opaque

  (first, last, low) = (stretch.first, stretch.last, stretch.low)
  first <= low.day <= last
    and stretch.pay == ledger.pay_due(budget, first)
    and stretch.bills == range_list(first, last + 1).sum(day => ledger.bills_due(budget, day))
    and low.balance == ledger.balance_after(budget, low.day)
    and (every day in first..=last { low.balance <= ledger.balance_after(budget, day) })
    and stretch.unpaid.is_empty() == every day in first..=last { ledger.bills_clear(budget, day) }
}

fn Forecast.stretch(self, first: Day, last: Day) -> Stretch {
  require first <= last <= @balances.size
  claim result.first == first and result.last == last and is_true_to(result, @budget)

  var bills = 0, unpaid = List<Text>()
  for day in Int(first)..last + 1 {
    invariant bills == range_list(first, day).sum(it => ledger.bills_due(@budget, it))
    invariant unpaid.is_empty() == every it in Int(first)..day { ledger.bills_clear(@budget, it) }

    due = @bills_on(day)
    bills -= net(due)
    if not @bills_clear_on(day) { unpaid.extend(due.map(bill => bill.name)) }
  }

  Stretch {
    first,
    last,
    pay: net(@pay_on(first)),
    bills,
    low: @lowest_between(first, last),
    unpaid,
  }
}

pub fn net(dated: [Entry]) -> Int { dated.sum(entry => entry.change) }

spec fn net_of(dated: [Entry]) -> Int { dated.sum(entry => entry.change) }
