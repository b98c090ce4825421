// When a paycheck arrives. That's when it's due, or else on the Friday before a weekend, which may
// be in the month before.
import time { Date, Day, YearMonth }
import ./budget { Paycheck }
import ./calendar

const friday = 5

// One payment, which arrives on this day of a month.
pub data Payday { day: Day, due: Date }

// The payments that arrive in this month, whichever month they're due in.
pub fn of(paycheck: Paycheck, month: YearMonth) -> List<Payday> {
  var found = arriving(paycheck, month, due_in: month)
  if paycheck.is_friday_before and month.plus_months(1) is some(next) {
    found += arriving(paycheck, month, due_in: next)
  }

  found
}

fn arriving(paycheck: Paycheck, month: YearMonth, due_in: YearMonth) -> List<Payday> {
  length = calendar.length(month)
  var found = List<Payday>()
  for usual in paycheck.schedule.days_in(due_in) {
    due = calendar.date_in(due_in, usual)
    days_early = if paycheck.is_friday_before { max(due.weekday() - friday, 0) } else { 0 }
    day = (if due_in == month { 0 } else { length }) + usual - days_early
    if 1 <= day <= length { found.push(Payday { day, due }) }
  }

  found
}
