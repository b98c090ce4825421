// Which days of a month something happens on.
import json { Json }
import time { Date, Day, YearMonth }

// From 1 for Monday to 7 for Sunday.
pub type Weekday = Int where 1 <= it <= 7

// A schedule that goes by weeks holds any one of its dates, and runs both ways from there.
pub type Schedule =
  | monthly(Day)
  | twice_monthly(first: Day, second: Day)
  | every_two_weeks(Date)
  | weekly(Date)

pub Schedule is Json

pub fn length(month: YearMonth) -> Day {
  claim result >= 28

  time.days_in_month(month.year, month.month)
}

// What's due on the 31st falls on the last day of a shorter month.
pub fn day_in(month: YearMonth, day: Day) -> Day { min(day, length(month)) }

pub fn date_in(month: YearMonth, day: Day) -> Date {
  Date { year: month.year, month: month.month, day: day_in(month, day) }
}

pub fn all_days(month: YearMonth) -> List<Day> { days_from(month, 1, 1) }

pub fn weekdays_in(month: YearMonth, weekday: Weekday) -> List<Day> {
  days_from(month, 1 + (weekday - month.first_day().weekday()).floor_mod(7), 7)
}

// A day is listed twice if both of a month's payments fall on it.
pub fn Schedule.days_in(self, month: YearMonth) -> List<Day> {
  claim every day in result { day <= length(month) }

  match self {
    :monthly(day) => [day_in(month, day)]
    :twice_monthly(first, second) => [
      day_in(month, min(first, second)),
      day_in(month, max(first, second)),
    ]
    :every_two_weeks(date) => days_in_step(month, date, 14)
    :weekly(date) => days_in_step(month, date, 7)
  }
}

fn days_in_step(month: YearMonth, known: Date, gap: Day) -> List<Day> {
  offset = time.days_between(month.first_day(), known).floor_mod(gap)
  days_from(month, 1 + offset, gap)
}

fn days_from(month: YearMonth, first: Day, gap: Day) -> List<Day> {
  claim every day in result { day <= length(month) }
  claim result.is_empty() == (first > length(month))

  var days = List<Day>(), day: Int = first
  while day <= length(month) {
    days.push(day)
    day += gap
  }

  days
}
