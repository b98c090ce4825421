const january = YearMonth { year: 2027, month: 1 }
const february = YearMonth { year: 2027, month: 2 }

test "pay every two weeks comes three times in some months, before or after the known date" {
  schedule = Schedule.every_two_weeks(Date { year: 2027, month: 1, day: 15 })
  expect schedule.days_in(YearMonth { year: 2026, month: 12 }) == [4, 18]
  expect schedule.days_in(january) == [1, 15, 29]
  expect schedule.days_in(february) == [12, 26]
}

test "weekly pay keeps its weekday" {
  expect Schedule.weekly(Date { year: 2031, month: 6, day: 1 }).days_in(january)
    == [3, 10, 17, 24, 31]
}

test "a short month loses no payment" {
  expect Schedule.monthly(31).days_in(february) == [28]
  expect Schedule.monthly(31).days_in(YearMonth { year: 2028, month: 2 }) == [29]
  expect Schedule.twice_monthly(31, 15).days_in(february) == [15, 28]
  expect Schedule.twice_monthly(29, 31).days_in(february) == [28, 28]
}

test "a weekday's days are those that the calendar gives" (month: YearMonth, weekday: Weekday) {
  expect weekdays_in(month, weekday)
    == all_days(month).filter(day => date_in(month, day).weekday() == weekday)
}
