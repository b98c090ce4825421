part of paydays

// Days here are counted from the 1st of `month`, and this many go by before `due_in` begins.
spec fn days_before(month: YearMonth, due_in: YearMonth) -> Int {
  if due_in == month { 0 } else { last_day(month) }
}

spec fn lands_on(paycheck: Paycheck, month: YearMonth, due_in: YearMonth, usual: Int) -> Int {
  day = days_before(month, due_in) + usual
  if paycheck.is_friday_before { day - max(weekday_on(month, day) - 5, 0) } else { day }
}

// How many of these usual dates land on this day. Only its own and the next two can.
spec fn landing(
  days: [Day],
  paycheck: Paycheck,
  month: YearMonth,
  due_in: YearMonth,
  day: Int,
) -> Int {
  own = day - days_before(month, due_in)
  weekend = days.count(it => it == own + 1) + days.count(it => it == own + 2)
  if not paycheck.is_friday_before or weekday_on(month, day) < 5 {
    return days.count(it => it == own)
  }

  if weekday_on(month, day) == 5 { days.count(it => it == own) + weekend } else { 0 }
}

// Counting on past a month's end gives the next month's dates and weekdays.
proof fn days_run_on(month: YearMonth, date: Date) {
  spec day = days_before(month, date.year_month()) + date.day

  require date.year_month() == month or month.plus_months(1) == date.year_month()

  claim time.day_number(date.year, date.month, date.day)
    == time.day_number(month.year, month.month, 1) + day - 1
  claim time.weekday_of(date) == weekday_on(month, day)

  first = Date { year: month.year, month: month.month, day: 1 }
  prove time.epoch_day(date) == time.epoch_day(first) + day - 1
  weeks_repeat(time.epoch_day(first) + 719_533, day - 1)
}

proof fn weeks_repeat(start: Int, days: Int) {
  require start >= 0 and days >= 0
  claim (start + days) % 7 == (start % 7 + days).floor_mod(7)
}

proof fn counts_add_up(found: [Payday], paycheck: Paycheck, month: YearMonth, last: Int) {
  require last >= 0
  require every day in 1..=last {
    found.count(it => it.day == day) == arrivals_on(paycheck, month, day)
  }

  claim found.count(it => it.day <= last) == arrivals_through(paycheck, month, last)

  if last > 0 {
    counts_add_up(found, paycheck, month, last - 1)
    prove found.count(it => it.day <= last)
      == found.count(it => it.day <= last - 1) + found.count(it => it.day == last)
  }
}
