// When a paycheck arrives. That's when it's due, or else on the Friday before a weekend, which may
// be in the month before.
import time { Date, Day, YearMonth }
import ./budget { Paycheck }
import ./calendar { last_day, payments_on, weekday_on }

const friday = 5

// One payment, which arrives on this day of a month.
pub data Payday { day: Day, due: Date }

// The claims ask of each day what it brings. A Friday brings its weekend's pay as well as its own.
pub spec fn arrivals_on(paycheck: Paycheck, month: YearMonth, day: Int) -> Int {
  usual = payments_on(paycheck.schedule, month, day)
  if not paycheck.is_friday_before { return usual }
  match weekday_on(month, day) {
    5 => usual + due_on(paycheck, month, day + 1) + due_on(paycheck, month, day + 2)
    6 | 7 => 0
    else => usual
  }
}

// `day` may run on into the next month.
spec fn due_on(paycheck: Paycheck, month: YearMonth, day: Int) -> Int {
  if day <= last_day(month) { return payments_on(paycheck.schedule, month, day) }
  next = month.plus_months(1) else return 0
  payments_on(paycheck.schedule, next, day - last_day(month))
}

pub spec fn arrivals_through(paycheck: Paycheck, month: YearMonth, last: Int) -> Int {
  range_list(1, last + 1).sum(day => arrivals_on(paycheck, month, day))
}

// The payments that arrive in this month, whichever month they're due in.
pub fn of(paycheck: Paycheck, month: YearMonth) -> List<Payday> {
  claim every payday in result { payday.day <= last_day(month) }
  claim every day in 1..=last_day(month) {
    result.count(it => it.day == day) == arrivals_on(paycheck, month, day)
  }

  claim every last in 0..=last_day(month) {
    result.count(it => it.day <= last) == arrivals_through(paycheck, month, last)
  } by {
    counts_add_up(result, paycheck, month, last)
  }

  claim result.size == arrivals_through(paycheck, month, last_day(month))

  var found = arriving(paycheck, month, due_in: month)
  if paycheck.is_friday_before and month.plus_months(1) is some(next) {
    found += arriving(paycheck, month, due_in: next)
  }

  found
}

fn arriving(paycheck: Paycheck, month: YearMonth, due_in: YearMonth) -> List<Payday> {
  length = calendar.length(month)
  var found = List<Payday>()
  for usual in paycheck.schedule.days_in(due_in) {
    due = calendar.date_in(due_in, usual)
    days_early = if paycheck.is_friday_before { max(due.weekday() - friday, 0) } else { 0 }
    day = (if due_in == month { 0 } else { length }) + usual - days_early
    if 1 <= day <= length { found.push(Payday { day, due }) }
  }

  found
}

proof fn counts_add_up(found: [Payday], paycheck: Paycheck, month: YearMonth, last: Int) {
  require last >= 0
  require every day in 1..=last {
    found.count(it => it.day == day) == arrivals_on(paycheck, month, day)
  }

  claim found.count(it => it.day <= last) == arrivals_through(paycheck, month, last)

  if last > 0 {
    counts_add_up(found, paycheck, month, last - 1)
    prove found.count(it => it.day <= last)
      == found.count(it => it.day <= last - 1) + found.count(it => it.day == last)
  }
}
