const january = YearMonth { year: 2027, month: 1 }
const february = YearMonth { year: 2027, month: 2 }

test "pay every two weeks comes three times in some months, before or after the known date" {
  schedule = Schedule.every_two_weeks(Date { year: 2027, month: 1, day: 15 })
  expect schedule.days_in(YearMonth { year: 2026, month: 12 }) == [4, 18]
  expect schedule.days_in(january) == [1, 15, 29]
  expect schedule.days_in(february) == [12, 26]
}

test "weekly pay keeps its weekday" {
  expect Schedule.weekly(Date { year: 2031, month: 6, day: 1 }).days_in(january)
    == [3, 10, 17, 24, 31]
}

test "a short month loses no payment" {
  expect Schedule.monthly(31).days_in(february) == [28]
  expect Schedule.monthly(31).days_in(YearMonth { year: 2028, month: 2 }) == [29]
  expect Schedule.twice_monthly(31, 15).days_in(february) == [15, 28]
  expect Schedule.twice_monthly(29, 31).days_in(february) == [28, 28]
}

test "a weekday's days are those that the calendar gives" (month: YearMonth, weekday: Weekday) {
  expect weekdays_in(month, weekday)
    == all_days(month).filter(day => date_in(month, day).weekday() == weekday)
}

type Offset = Int where -400 <= it <= 400

test "over two years, with a leap day, each payday is a whole gap after the last" (offset: Offset) {
  known = january.first_day().plus_days(offset) else panic("that's within the calendar")
  for (schedule, gap) in [(Schedule.weekly(known), 7), (Schedule.every_two_weeks(known), 14)] {
    months = january.through(YearMonth { year: 2028, month: 12 })
    dates = months.flat_map(month => schedule.days_in(month).map(day => date_in(month, day)))
    expect dates[0].day <= gap and time.days_between(known, dates[0]) % gap == 0
    for at in 1..dates.size { expect dates[at - 1].plus_days(gap) == dates[at] }
  }
}
