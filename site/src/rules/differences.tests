import time { Day, YearMonth }
import ./calendar { Schedule }
import ./fixtures { april, small_budget, walked_paydays }

fn job(amount: Cents, schedule: Schedule) -> Paycheck {
  Paycheck { id: 1, name: "Job", amount, schedule }
}

test "a paycheck's name, id and place in the list don't count" {
  (wages, tips) = (job(900, :monthly(1)), Paycheck { ..job(50, :monthly(9)), id: 2 })
  expect is_same_pay([wages, tips], [tips, Paycheck { ..wages, id: 3, name: "Wages" }])
}

test "pay is the same just when it brings the same amounts on the same days, month after month" {
  days: List<Day> = [1, 8, 15, 30, 31]
  var plans: List<List<Paycheck>> = [[]]
  for day in days {
    date = calendar.date_in(april, day)
    for schedule in [
      Schedule.monthly(day),
      :twice_monthly(day, 8),
      :twice_monthly(8, day),
      :every_two_weeks(date),
      :weekly(date),
    ] {
      plans.push([job(1, schedule)])
      plans.push([job(2, schedule)])
      plans.push([job(1, schedule), job(1, :monthly(8))])
      if schedule.goes_by_dates() {
        early = Paycheck { ..job(1, schedule), is_friday_before: true }
        plans.push([early])
        plans.push([early, job(1, :monthly(8))])
      }
    }
  }

  received = plans.map(plan => deposits(plan))
  for one in 0..plans.size {
    for other in 0..plans.size {
      expect is_same_pay(plans[one], plans[other]) == (received[one] == received[other])
    }
  }
}

fn deposits(paychecks: [Paycheck]) -> List<Text> {
  var found = List<Text>()
  for month in april.through(YearMonth { year: 2028, month: 3 }) {
    for paycheck in paychecks {
      for day in walked_paydays(paycheck, month) { found.push("{month} {day} {paycheck.amount}") }
    }
  }

  found.sorted()
}

test "a padlocked amount is followed through a new name or a new id, but not into another category" {
  savings = small_budget().categories[1]
  twin = Category { ..savings, id: 9, is_locked: false }
  cases: List<(List<Category>, Category, List<Int?>)> = [
    ([savings], Category { ..savings, is_locked: false, flexible_floor: 1 }, []),
    ([savings], Category { ..savings, name: "Rainy day" }, []),
    ([savings], twin, []),
    ([savings], Category { ..savings, flexible: 20_001 }, [20_001]),
    ([savings], Category { ..twin, flexible: 5 }, [5]),
    ([savings], Category { ..savings, name: "Dog", emblem: :health }, [none]),
    ([savings, twin], twin, [none]),
    ([twin], Category { ..savings, flexible: 5 }, []),
  ]
  for (plan, saved, expected) in cases {
    expect broken_padlocks(plan, [saved]).map(it => it.now?.amount()) == expected
  }
}
