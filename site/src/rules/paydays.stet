// When a paycheck arrives. That's when it's due, or else on the Friday before a weekend, which may
// be in the month before.
import time { Date, Day, YearMonth }
import ./budget { Paycheck }
import ./calendar { last_day, payments_on, weekday_on }

part proofs/paydays

const friday = 5

// One payment, which arrives on this day of a month.
pub data Payday { day: Day, due: Date }

// The claims ask of each day what it brings. A Friday brings its weekend's pay as well as its own.
pub spec fn arrivals_on(paycheck: Paycheck, month: YearMonth, day: Int) -> Int {
  usual = payments_on(paycheck.schedule, month, day)
  if not paycheck.is_friday_before { return usual }
  match weekday_on(month, day) {
    5 => usual + due_on(paycheck, month, day + 1) + due_on(paycheck, month, day + 2)
    6 | 7 => 0
    else => usual
  }
}

// `day` may run on into the next month.
spec fn due_on(paycheck: Paycheck, month: YearMonth, day: Int) -> Int {
  if day <= last_day(month) { return payments_on(paycheck.schedule, month, day) }
  next = month.plus_months(1) else return 0
  payments_on(paycheck.schedule, next, day - last_day(month))
}

pub spec fn arrivals_through(paycheck: Paycheck, month: YearMonth, last: Int) -> Int {
  range_list(1, last + 1).sum(day => arrivals_on(paycheck, month, day))
}

// The payments that arrive in this month, whichever month they're due in.
pub fn of(paycheck: Paycheck, month: YearMonth) -> List<Payday> {
  claim every payday in result { payday.day <= last_day(month) }
  claim every day in 1..=last_day(month) {
    result.count(it => it.day == day) == arrivals_on(paycheck, month, day)
  }

  claim every last in 0..=last_day(month) {
    result.count(it => it.day <= last) == arrivals_through(paycheck, month, last)
  } by {
    counts_add_up(result, paycheck, month, last)
  }

  claim result.size == arrivals_through(paycheck, month, last_day(month))

  // It's never on a weekend, never late, and never more than two days early.
  claim every payday in result {
    arrives = Date { year: month.year, month: month.month, day: payday.day }
    not paycheck.is_friday_before
      or (time.weekday_of(arrives) <= 5 and 0 <= time.days_between(arrives, payday.due) <= 2)
  }

  // Other pay comes just when it's due.
  claim if not paycheck.is_friday_before {
    result.map(it => it.day) == paycheck.schedule.days_in(month) and every payday in result {
      payday.due == Date { year: month.year, month: month.month, day: payday.day }
    }
  }

  var found = arriving(paycheck, month, due_in: month)
  if paycheck.is_friday_before and month.plus_months(1) is some(next) {
    found += arriving(paycheck, month, due_in: next)
  }

  found
}

// All the pay that arrives on this date. It's none if that isn't a payday.
pub fn pay_arriving_on(date: Date, paychecks: [Paycheck]) -> Int? {
  spec month = date.year_month()
  claim (result is not none) == any it in paychecks { arrivals_on(it, month, date.day) > 0 }
  claim (result else 0) == paychecks.sum(it => it.amount * arrivals_on(it, month, date.day))

  var cents: Int? = none
  for paycheck in paychecks {
    payments = of(paycheck, date.year_month()).count(it => it.day == date.day)
    if payments > 0 { cents = (cents else 0) + paycheck.amount * payments }
  }

  cents
}

// The dates on which this month's own payments arrive, some of which may be in the month before.
pub fn dates_for(paycheck: Paycheck, month: YearMonth) -> List<Date> {
  (month.plus_months(-1) else month).through(month).flat_map(
    arrives_in => of(paycheck, arrives_in)
      .filter(it => it.due.year_month() == month)
      .map(it => calendar.date_in(arrives_in, it.day))
  )
}

// The payments that arrive in this month and are due in `due_in`, which is this month or the next.
fn arriving(paycheck: Paycheck, month: YearMonth, due_in: YearMonth) -> List<Payday> {
  proved require due_in == month or month.plus_months(1) == due_in
  claim every payday in result {
    payday.due.year_month() == due_in
      and payday.day <= last_day(month)
      and payday.day == lands_on(paycheck, month, due_in, payday.due.day)
  }

  claim every day in 1..=last_day(month) {
    result.count(it => it.day == day)
      == landing(paycheck.schedule.days_in(due_in), paycheck, month, due_in, day)
  }

  claim every due: Date {
    is_here = due.year_month() == due_in
      and 1 <= lands_on(paycheck, month, due_in, due.day) <= last_day(month)
    result.count(it => it.due == due)
      == if is_here { payments_on(paycheck.schedule, due_in, due.day) } else { 0 }
  }

  claim if due_in == month and not paycheck.is_friday_before {
    result.map(it => it.day) == paycheck.schedule.days_in(month)
  }

  length = calendar.length(month)
  days = paycheck.schedule.days_in(due_in)
  var found = List<Payday>()
  for at, usual in days {
    invariant every day in 1..=last_day(month) {
      found.count(it => it.day == day) == landing(days[..at], paycheck, month, due_in, day)
    }

    invariant every due: Date {
      is_here = due.year_month() == due_in
        and 1 <= lands_on(paycheck, month, due_in, due.day) <= last_day(month)
      found.count(it => it.due == due)
        == if is_here { days[..at].count(it => it == due.day) } else { 0 }
    }

    due = calendar.date_in(due_in, usual)
    proof days_run_on(month, due)
    days_early = if paycheck.is_friday_before { max(due.weekday() - friday, 0) } else { 0 }
    day = (if due_in == month { 0 } else { length }) + usual - days_early
    prove day == lands_on(paycheck, month, due_in, usual)
    if 1 <= day <= length { found.push(Payday { day, due }) }
  }

  found
}

// No payment is lost or doubled on its way into the month before.
pub proof fn each_payment_arrives_once(
  paycheck: Paycheck,
  before: YearMonth,
  other: YearMonth,
  due: Date,
) {
  spec month = due.year_month()

  require before.plus_months(1) == month

  claim of(paycheck, before).count(it => it.due == due)
      + of(paycheck, month).count(it => it.due == due)
    == payments_on(paycheck.schedule, month, due.day)
  claim other == before or other == month or of(paycheck, other).count(it => it.due == due) == 0

  days_run_on(before, due)
  days_run_on(month, due)
}
