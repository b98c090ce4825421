// The account's balance on each day, from the balance's date, or else from the 1st, until the first
// pay that arrives after the month. Within a day, pay arrives first, then the bills are taken, and
// then the flexible money is spent.
import time { Date, YearMonth }
import ./budget { Budget, Paycheck }
import ./calendar { last_day }
import ./carry
import ./entries { Entry, billed_on, follow_ledger, net, net_of, paid_on, spent_on }
import ./horizon
import ./ledger
import ./shown_month { ShownMonth }

part proofs/forecast

// A day, counted from the 1st of the month and on into later ones. In June, 31 is July 1.
pub type Nth = Int where 1 <= it <= 93

// `opening` is what's there as day `first` begins, and `balances` has what's left at the end of
// each day from then until `last`. `months` begins with its own.
pub type Forecast {
  pub readonly budget: ProofOnly<Budget>,
  pub readonly month: YearMonth,
  pub readonly paychecks: List<Paycheck>,
  pub readonly first: Nth,
  pub readonly last: Nth,
  pub readonly opening: Int,
  pub readonly months: List<ShownMonth>,
  pub readonly balances: List<Int>,
  // There's no pay and no category, so no day is tighter than another.
  pub readonly is_blank: Bool,
}
  claim 0 <= ledger.months_on(@budget) <= 12
  claim identical(@paychecks, @budget.paychecks)
  claim @month == @budget.month and @opening == ledger.opening(@budget)
  // The strip and the sliders agree to the cent, so nothing is lost or counted twice.
  claim ledger.change_through(@budget, last_day(@month)) == ledger.still_to_come(@budget)
  claim @first == ledger.first_day(@budget) and @balances.size == @last - @first + 1
  claim last_day(@month)
    <= @last
    < horizon.end_of_next(@budget) + last_day(horizon.month_after_next(@budget).month)
  claim every day in 1..=horizon.end_of_next(@budget) + 31 {
    horizon.covers(@budget, day) == (day <= @last)
  }
  // It never stops short of the next pay, unless there's none or the calendar is ending.
  claim @budget.paychecks.is_empty()
    or @month.plus_months(2) is none
    or horizon.is_payday(@budget, @last + 1)
  claim shown_month.run_through(@months, @budget, @last)
  claim every at, balance in @balances { balance == horizon.balance_after(@budget, @first + at) }

pub data Low { day: Nth, balance: Int }

pub fn Forecast.of(budget: Budget) -> Forecast {
  require budget.has_balances()
  claim identical(result.budget, budget)

  (first, opening) = (budget.first_day(), carry.opening_of(budget))
  months = shown_month.until_next_pay(budget)
  var balances = List<Int>()
  for at, shown in months {
    invariant balances.size == if at == 0 { 0 } else { months[at - 1].last - first + 1 }

    // Each month goes on from the last balance so far, which the horizon agrees with.
    invariant every done, balance in balances {
      balance == horizon.balance_after(budget, first + done)
    }

    balances += balances_in(shown, budget, start: balances.last() else opening)
  }

  // Day by day, its own month comes to the sum of that month's entries.
  proof days_add_up(months[0].entries, budget, last_day(budget.month))
  prove change_through(months[0].entries, last_day(budget.month)) == net_of(months[0].entries)
  Forecast {
    budget: proof_only(budget),
    month: budget.month,
    paychecks: budget.paychecks,
    first,
    last: first + balances.size - 1,
    opening,
    months,
    balances,
    is_blank: budget.paychecks.is_empty() and budget.categories.is_empty(),
  }
}

// How a month's days end, from the first that counts, if that one begins with `start`.
fn balances_in(shown: ShownMonth, budget: Budget, start: Int) -> List<Int> {
  spec from = max(shown.first, ledger.first_day(budget))
  proved require shown_month.follows_horizon(shown, budget) and ledger.months_on(budget) >= 0
  proved require from <= shown.last and start == horizon.balance_after(budget, from - 1)
  claim result.size == shown.last - from + 1
  claim every at, balance in result { balance == horizon.balance_after(budget, from + at) }

  prove every day in from..=shown.last {
    horizon.balance_after(budget, day)
      == start + change_through(shown.entries, day - shown.first + 1)
  } by {
    a_month_goes_on(shown, budget, day)
  }

  first = max(shown.first, budget.first_day())
  List.filled_by(shown.last - first + 1, at => {
    day = shown.day_of_month(first + at)
    start + shown.entries.sum(entry => if entry.day <= day { entry.to_come() } else { 0 })
  })
}

// Every day that's shown, including those before the first that has a balance.
pub fn Forecast.days(self) -> List<Nth> {
  claim result.size == @last and every at, day in result { day == at + 1 }

  List<Nth>.filled_by(@last, at => at + 1)
}

// Whether this day is one of a later month's.
pub fn Forecast.is_added(self, day: Nth) -> Bool { day > calendar.length(@month) }

// Which of `months` has this day.
pub fn Forecast.months_ahead(self, day: Nth) -> Size {
  @months.find_last_where(shown => shown.first <= day) else panic("the first begins on day 1")
}

pub fn Forecast.date(self, day: Nth) -> Date {
  @month.first_day().plus_days(day - 1) else panic("no days are added past the calendar's end")
}

// It's none for a day that's before the balance's date, or after the last.
pub fn Forecast.balance_on(self, day: Nth) -> Int? {
  claim result
    == if @first <= day <= @last { some(horizon.balance_after(@budget, day)) } else { none }

  @balances.get(day - @first)
}

pub fn Forecast.balance_after(self, day: Nth) -> Int {
  claim result == horizon.balance_after(@budget, day)

  @balances[day - @first]
}

pub fn Forecast.balance_before(self, day: Nth) -> Int {
  claim result == horizon.balance_after(@budget, day - 1)

  if day == @first { @opening } else { @balances[day - @first - 1] }
}

// What the month itself ends with, before any added days.
pub fn Forecast.closing(self) -> Int {
  claim result == ledger.balance_after(@budget, last_day(@month))

  @balance_after(calendar.length(@month))
}

pub fn Forecast.days_overdrawn(self) -> Int { @balances.count(balance => balance < 0) }

// The day that ends with the least in the account, or the first of them if several tie.
pub fn Forecast.tightest(self) -> Low {
  claim @first <= result.day <= @last and result.balance == @balances[result.day - @first]
  claim every balance in @balances { balance >= result.balance }
  claim every at in 0..result.day - @first { @balances[at] > result.balance }

  claim (result.balance >= 0) == horizon.is_never_overdrawn(@budget)

  // No bill bounces in a month that's said to clear.
  claim every day in @first..=@last { result.balance < 0 or horizon.bills_clear(@budget, day) }

  prove every day in @first..=@last {
    @balances[day - @first] < 0 or horizon.bills_clear(@budget, day)
  } by {
    horizon.bills_clear_unless_overdrawn(@budget, day)
  }

  @lowest_between(@first, @last)
}

pub fn Forecast.lowest_between(self, first: Nth, last: Nth) -> Low {
  require @first <= first <= last <= @last
  claim first <= result.day <= last and result.balance == @balances[result.day - @first]
  claim every at in first - @first..=last - @first { @balances[at] >= result.balance }
  claim every at in first - @first..result.day - @first { @balances[at] > result.balance }

  var lowest: Nth = first
  for day in first..=last {
    if @balance_after(day) < @balance_after(lowest) { lowest = day }
  }

  Low { day: lowest, balance: @balance_after(lowest) }
}

// All that's dated this day, including what's already in the balance.
pub fn Forecast.agenda(self, day: Nth) -> List<Entry> {
  shown = @month_with(day)
  entries.on_day(shown.entries, shown.day_of_month(day))
}

fn Forecast.entries_on(self, day: Nth, is_wanted: fn(Entry) -> Bool) -> List<Entry> {
  shown = @month_with(day)
  day_of_month = shown.day_of_month(day)
  shown.entries.filter(entry => entry.day == day_of_month and is_wanted(entry))
}

fn Forecast.month_with(self, day: Nth) -> read ShownMonth {
  spec within = horizon.month_of(@budget, day)
  claim if day <= @last {
    follow_ledger(result.entries, within)
      and result.day_of_month(day) == horizon.day_of_month(@budget, day)
      and 1 <= result.day_of_month(day) <= last_day(within.month)
  }

  // This follows from that, and spares `pay_on` a long search.
  claim if day <= @last {
    paid_on(result.entries, result.day_of_month(day)) == horizon.pay_arriving_on(@budget, day)
  }

  @months[@months_ahead(day)]
}

// This includes pay that's already in the balance, which `net` leaves out.
pub fn Forecast.pay_on(self, day: Nth) -> List<Entry> {
  claim if day <= @last {
    net_of(result) == horizon.pay_arriving_on(@budget, day)
      and result.is_empty() != horizon.is_payday(@budget, day)
  }

  @entries_on(day, entry => entry.kind is :pay)
}

// The bills that are still to be taken.
pub fn Forecast.bills_on(self, day: Nth) -> List<Entry> {
  claim if day <= @last {
    net_of(result) == -horizon.bills_due(@budget, day)
      and result.is_empty() != horizon.has_bills_due(@budget, day)
  }

  @entries_on(day, entry => entry.kind is :bill(_) and not entry.is_settled)
}

pub fn Forecast.spending_on(self, day: Nth) -> List<Entry> {
  claim if day <= @last { net_of(result) == -horizon.spending_due(@budget, day) }

  @entries_on(day, entry => entry.kind is :spending(_))
}

// A bank may take a day's bills in any order, so they clear only if there's enough for them all.
pub fn Forecast.bills_clear_on(self, day: Nth) -> Bool {
  claim if day <= @last { result == horizon.bills_clear(@budget, day) }

  bills = @bills_on(day)
  bills.is_empty() or @balance_before(day) + net(@pay_on(day)) + net(bills) >= 0
}
