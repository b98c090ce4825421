// Which days of a month something happens on.
import json { Json }
import time { Date, Day, YearMonth }

// From 1 for Monday to 7 for Sunday.
pub type Weekday = Int where 1 <= it <= 7

// A schedule that goes by weeks holds any one of its dates, and runs both ways from there.
pub type Schedule =
  | monthly(Day)
  | twice_monthly(first: Day, second: Day)
  | every_two_weeks(Date)
  | weekly(Date)

pub Schedule is Json

// The claims ask of each day in turn whether something falls on it. They share nothing with the
// code below, which counts forward from the first such day.
pub spec fn last_day(month: YearMonth) -> Int { time.month_length(month.year, month.month) }

pub spec fn falls_on(month: YearMonth, due: Int, day: Int) -> Bool {
  if day == last_day(month) { due >= day } else { due == day }
}

spec fn days_since(known: Date, month: YearMonth, day: Int) -> Int {
  time.day_number(month.year, month.month, day)
    - time.day_number(known.year, known.month, known.day)
}

pub spec fn weekday_on(month: YearMonth, day: Int) -> Int {
  first = time.weekday_of(Date { year: month.year, month: month.month, day: 1 })
  (first - 1 + day - 1).floor_mod(7) + 1
}

pub spec fn are_ascending(days: [Int]) -> Bool {
  every later in 0..days.size {
    every earlier in 0..later { days[earlier] < days[later] }
  }
}

pub spec fn payments_on(schedule: Schedule, month: YearMonth, day: Int) -> Int {
  match schedule {
    :monthly(due) => Int(falls_on(month, due, day))
    :twice_monthly(first, second) =>
      Int(falls_on(month, first, day)) + Int(falls_on(month, second, day))
    :every_two_weeks(known) => Int(days_since(known, month, day).floor_mod(14) == 0)
    :weekly(known) => Int(days_since(known, month, day).floor_mod(7) == 0)
  }
}

pub spec fn payments_through(schedule: Schedule, month: YearMonth, last: Int) -> Int {
  range_list(1, last + 1).sum(day => payments_on(schedule, month, day))
}

pub fn length(month: YearMonth) -> Day {
  claim result >= 28 and result == last_day(month)

  time.days_in_month(month.year, month.month)
}

// What's due on the 31st falls on the last day of a shorter month.
pub const the_last_day: Day = 31

pub fn day_in(month: YearMonth, day: Day) -> Day { min(day, length(month)) }

pub fn date_in(month: YearMonth, day: Day) -> Date {
  Date { year: month.year, month: month.month, day: day_in(month, day) }
}

pub fn all_days(month: YearMonth) -> List<Day> {
  claim result.size == last_day(month) and every at, day in result { day == at + 1 }

  days_from(month, 1, 1)
}

pub fn weekdays_in(month: YearMonth, weekday: Weekday) -> List<Day> {
  days_from(month, 1 + (weekday - month.first_day().weekday()).floor_mod(7), 7)
}

pub fn Schedule.goes_by_dates(self) -> Bool { self is :monthly(_) | :twice_monthly(_, _) }

// The days that pay is due. A day is listed twice if both of a month's payments fall on it.
pub fn Schedule.days_in(self, month: YearMonth) -> List<Day> {
  claim every day in result { day <= length(month) }
  claim every day in 1..=last_day(month) {
    result.count(it => it == day) == payments_on(self, month, day)
  }

  claim result.size == payments_through(self, month, last_day(month)) by {
    counts_add_up(result, self, month, last_day(month))
  }

  // No month loses a payment, however short it is.
  claim match self {
    :monthly(_) => result.size == 1
    :twice_monthly(_, _) => result.size == 2
    :every_two_weeks(_) => 2 <= result.size <= 3
    :weekly(_) => 4 <= result.size <= 5
  }

  match self {
    :monthly(day) => [day_in(month, day)]
    :twice_monthly(first, second) => [
      day_in(month, min(first, second)),
      day_in(month, max(first, second)),
    ]
    :every_two_weeks(date) => days_in_step(month, date, 14)
    :weekly(date) => days_in_step(month, date, 7)
  }
}

proof fn counts_add_up(days: [Day], schedule: Schedule, month: YearMonth, last: Int) {
  require last >= 0
  require every day in 1..=last {
    days.count(it => it == day) == payments_on(schedule, month, day)
  }

  claim days.count(it => it <= last) == payments_through(schedule, month, last)

  if last > 0 {
    counts_add_up(days, schedule, month, last - 1)
    prove days.count(it => it <= last)
      == days.count(it => it <= last - 1) + days.count(it => it == last)
  }
}

// One payment that repeats, on a date of each month or on a day of each fortnight.
pub type Beat = of_month(Day) | of_fortnight(Int)

// Schedules that always pay on the same days have the same beats, however they were entered.
pub fn Schedule.beats(self) -> List<Beat> {
  match self {
    :monthly(day) => [:of_month(day)]
    :twice_monthly(first, second) => [:of_month(first), :of_month(second)]
    :every_two_weeks(date) => [:of_fortnight(Int(date.day_number()).floor_mod(14))]
    :weekly(date) => {
      first = Int(date.day_number()).floor_mod(7)
      [:of_fortnight(first), :of_fortnight(first + 7)]
    }
  }
}

fn days_in_step(month: YearMonth, known: Date, gap: Day) -> List<Day> {
  offset = time.days_between(month.first_day(), known).floor_mod(gap)
  days_from(month, 1 + offset, gap)
}

fn days_from(month: YearMonth, first: Day, gap: Day) -> List<Day> {
  claim every day in result { day <= length(month) }
  claim result.is_empty() == (first > length(month))
  claim every at, day in result { day == first + at * gap }
  claim are_ascending(result)
  claim if first <= length(month) { 0 < first + result.size * gap - length(month) <= gap }
  claim every other in 1..=last_day(month) {
    result.count(it => it == other) == Int(other >= first and (other - first).floor_mod(gap) == 0)
  }

  var days = List<Day>(), day: Int = first
  while day <= length(month) {
    invariant day >= first and (day - first).floor_mod(gap) == 0
    invariant every other in 1..=last_day(month) {
      days.count(it => it == other)
        == Int(first <= other < day and (other - first).floor_mod(gap) == 0)
    }

    days.push(day)
    day += gap
  }

  days
}
