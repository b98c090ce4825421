import ./calendar { Schedule }
import ./fixtures { walked_paydays }

fn job(schedule: Schedule) -> Paycheck {
  Paycheck { id: 1, name: "Job", amount: 1, schedule, is_friday_before: true }
}

fn listed(schedule: Schedule, year: time.Year, month: time.Month) -> Text {
  of(job(schedule), YearMonth { year, month }).map(it => "{it.day} for {it.due}").join(", ")
}

test "pay that's due on a Saturday or Sunday comes on the Friday before" {
  schedule = Schedule.twice_monthly(15, 31)
  expect listed(schedule, 2027, 7) == "15 for 2027-07-15, 30 for 2027-07-31"
  expect listed(schedule, 2027, 8) == "13 for 2027-08-15, 31 for 2027-08-31"
  expect listed(:twice_monthly(15, 14), 2027, 8) == "13 for 2027-08-14, 13 for 2027-08-15"
}

test "a date that the month lacks becomes its last day first" {
  expect listed(:monthly(31), 2027, 2) == "26 for 2027-02-28"
  expect listed(:monthly(31), 2027, 4) == "30 for 2027-04-30"
}

test "pay that's due as a month begins may come in the month before, or the year before" {
  expect listed(:monthly(1), 2027, 7) == "1 for 2027-07-01, 30 for 2027-08-01"
  expect listed(:monthly(1), 2027, 8) == ""
  expect listed(:monthly(2), 2027, 4) == "2 for 2027-04-02, 30 for 2027-05-02"
  expect listed(:monthly(2), 2027, 10) == "1 for 2027-10-02"
  expect listed(:monthly(1), 2027, 12) == "1 for 2027-12-01, 31 for 2028-01-01"
}

// The calendar begins on a Saturday, and ends on a Friday.
test "no pay crosses the calendar's ends" {
  expect listed(:monthly(1), 0, 1) == ""
  expect listed(:monthly(1), 9999, 12) == "1 for 9999-12-01"
}

test "any paycheck comes when a walk back from each due date says" (
  paycheck: Paycheck,
  month: YearMonth,
) {
  expect of(paycheck, month).map(it => it.day) == walked_paydays(paycheck, month)
}

test "a month's own payments are listed by when they arrive, in whichever month or year" {
  for (schedule, month, expected) in [
    (Schedule.monthly(1), "2027-07", "2027-07-01"),
    (Schedule.twice_monthly(15, 1), "2027-08", "2027-07-30 2027-08-13"),
    (Schedule.twice_monthly(1, 2), "2028-01", "2027-12-31 2027-12-31"),
    (Schedule.monthly(31), "2027-08", "2027-08-31"),
  ] {
    dates = dates_for(job(schedule), YearMonth.parse(month) else panic("that's a month"))
    expect dates.map(it => "{it}").join(" ") == expected
  }
}

// These years have a month of each length that begins on each weekday.
test "over 28 years, each payment comes once, on a weekday, and at most two days early" {
  months = YearMonth { year: 2027, month: 1 }.through(YearMonth { year: 2054, month: 12 })
  for usual in 1..=31 {
    var due = List<Date>(), arrived = List<Date>()
    for month in months {
      for payday in of(job(:monthly(usual)), month) {
        arrives = calendar.date_in(month, payday.day)
        expect arrives.weekday() <= 5 and 0 <= time.days_between(arrives, payday.due) <= 2
        due.push(payday.due)
        arrived.push(arrives)
      }
    }

    expect due == months.map(month => calendar.date_in(month, usual))
    expect months.map(month => dates_for(job(:monthly(usual)), month))
      == arrived.chunks(1).map(it => it.list())
  }
}

test "a day's pay is every payment that arrives then, and even $0 makes it a payday" {
  paychecks = [job(:twice_monthly(1, 2)), Paycheck { ..job(:monthly(9)), amount: 0 }]
  for (day, expected) in [(30, some(2)), (9, some(0)), (29, none)] {
    expect pay_arriving_on(Date { year: 2027, month: 4, day }, paychecks) == expected
  }
}
