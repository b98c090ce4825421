import json
import time { Day }
import ./budget { Budget }
import ./fixtures { against_the_dates, june, loan_id, rent_id, tenth_of_june, ticked }
import ./household { Household, Version }

// A plan whose one category has these bills, as (id, name, day).
fn car(name: Name, bills: [(Int, Name, Day)]) -> Version {
  listed = bills.map(it => Bill { id: it.0, name: it.1, amount: 100, day: it.2 })
  Version { name, paychecks: [], categories: [Category { id: 3, name, bills: listed }] }
}

fn open(edit budget: Budget, version: Version) -> Text {
  budget = version.applied_to(budget)
  ticked(budget)
}

test "a version's bill takes the tick that has both of its names, or else goes by its date" {
  for (version, expected) in [
    (car("Car", [(7, "Loan", 25)]), "Loan"),
    (car("Car", [(1, "Lease", 25), (2, "Toll", 9)]), "Toll"),
    (car("Van", [(1, "Loan", 25)]), ""),
    (car("Home", [(7, "Rent", 2)]), ""),
  ] {
    expect ticked(version.applied_to(against_the_dates())) == expected
  }
}

test "a tick that's set aside is treated by later balances like any other" {
  (day, expected) = each((10, ""), (20, ""), (21, "Loan"), (9, "Rent"))
  var budget = tenth_of_june()
  budget.balance.set_tick(rent_id, false)
  _ = open(edit budget, car("Bus", []))
  budget.enter_balance(0, june(day))
  expect open(edit budget, Version.of("Back", tenth_of_june())) == expected
}

test "a bill that's added while a version without it is open leaves no old tick to find" {
  var budget = against_the_dates()
  _ = open(edit budget, car("Car", []))
  budget.put_category(car("Car", [(7, "Loan", 20)]).categories[0])
  expect ticked(car("Car", [(1, "Loan", 20)]).applied_to(budget)) == ""
}

test "a deleted bill's tick is kept for a version, and a new namesake starts by its date" {
  saved = car("Car", [(each(1, 8), "Loan", 20)])
  var budget = against_the_dates()
  budget.delete_category(loan_id.category)
  budget.put_category(car("Car", [(7, "Loan", 20)]).categories[0])
  expect ticked(budget) == "" and ticked(saved.applied_to(budget)) == "Loan"
}

test "a renamed bill's old tick is treated by later balances like any other" {
  (day, expected) = each((10, ""), (20, ""), (21, "Loan"), (9, "Rent"))
  var budget = tenth_of_june()
  budget.balance.set_tick(rent_id, false)
  budget.put_category(car("Van", [(1, "Lease", 25)]).categories[0])
  budget.enter_balance(0, june(day))
  expect open(edit budget, Version.of("Back", tenth_of_june())) == expected
}

test "two bills that swap names each keep their ticks in a version" {
  saved = car("Car", [(1, "Loan", 20), (2, "Toll", 20)])
  var budget = saved.applied_to(against_the_dates())
  budget.put_category(car("Car", [(1, "Toll", 20), (2, "Loan", 20)]).categories[0])
  expect ticked(budget) == "Toll" and ticked(saved.applied_to(budget)) == "Loan"
}

test "a version follows a renamed bill's later ticks only once it has its old name again" {
  saved = car("Car", [(1, "Loan", 20)])
  var budget = against_the_dates()
  budget.put_category(car("Car", [(1, "Lease", 20)]).categories[0])
  budget.balance.set_tick(loan_id, false)
  expect ticked(saved.applied_to(budget)) == "Loan"
  budget.put_category(saved.categories[0])
  expect ticked(saved.applied_to(budget)) == ""
}

test "of bills that share a name, only the likest takes a tick" {
  for (bills, expected) in [
    ([(7, 20), (1, 25)], 1),
    ([(7, 25), (8, 20)], 8),
    ([(7, 25), (8, 26)], 7),
  ] {
    opened = car("Car", bills.map(it => (it.0, "Loan", it.1))).applied_to(against_the_dates())
    expect opened.balance.paid == [BillId { category: 3, bill: expected }]
  }
}

// So few names and ids are sure to clash.
type Few = Int where 0 <= it <= 2
type Drawn = List<(Few, Day)> where it.size <= 4

fn drawn(bills: Drawn, first_id: Few) -> Version {
  car("Car", List.filled_by(bills.size, at => (first_id + at, "Bill {bills[at].0}", bills[at].1)))
}

test "a plan has the same ticks after any version has been opened, and it's opened again" (
  bills: Drawn,
  ticks: [Bool; 4],
  other: Drawn,
  first_id: Few,
) {
  mine = drawn(bills, 0)
  var budget = Budget { ..Budget(0, june(15)), categories: mine.categories }
  for bill, is_paid in ticks[..bills.size] {
    budget.balance.set_tick(BillId { category: 3, bill }, is_paid)
  }

  before = budget.balance.ticks(budget.categories)
  for version in [mine, drawn(other, first_id)] {
    _ = open(edit budget, version)
    _ = open(edit budget, mine)
    expect budget.balance.ticks(budget.categories) == before
  }
}

type Step = open(Drawn, Few) | toggle(Few) | enter(Day)

// A plain model: each name has one tick, and the due date that it last had in the plan.
test "after any steps, bills with distinct names have the ticks that a list by name gives" (
  steps: List<Step>,
) {
  var budget = Budget(0, june(15)), by_name = Map<Text, (Day, Bool)>()
  for step in steps {
    read_on = budget.balance.date.day
    match step {
      :open(bills, first_id) => {
        version = drawn(Map.of(bills, it => it).map((name, day) => (name, day)), first_id)
        budget = version.applied_to(budget)
        for bill in version.categories[0].bills {
          by_name[bill.name] = (bill.day, by_name.get(bill.name)?.1 else (bill.day < read_on))
        }
      }
      :toggle(at) => if budget.balance.ticks(budget.categories).get(at) is some(tick) {
        budget.balance.set_tick(tick.id, not tick.is_paid)
        by_name[tick.bill.name] = (tick.bill.day, not tick.is_paid)
      }
      :enter(day) => {
        date = june(min(day, 30))
        budget.enter_balance(0, date)
        if date.day < read_on {
          bills = budget.categories.flat_map(it => it.bills)
          by_name = Map.of(bills, it => (Text(it.name), (it.day, it.day < date.day)))
        } else {
          for _, edit noted in by_name { noted.1 = noted.1 or read_on <= noted.0 < date.day }
        }
      }
    }

    for tick in budget.balance.ticks(budget.categories) {
      expect by_name.get(tick.bill.name)?.1 == tick.is_paid
    }

    expect household.read(json.encode(Household { budget }))?.budget == budget
  }
}

// Both bills and categories may share names, and a version's bills needn't be the plan's own.
type Two = Int where 0 <= it <= 1
type Plan = List<(Two, Few, List<(Two, Two)>)> where it.size <= 2

fn planned(plan: Plan) -> Version {
  categories = List.filled_by(plan.size, id => {
    (name, first_id, due) = plan[id]
    bills = List.filled_by(due.size, at => Bill {
      id: first_id * 3 - at,
      name: "Bill {due[at].0}",
      amount: 100,
      day: 10 + 10 * due[at].1,
    })

    Category { id, name: "Category {name}", bills }
  })

  Version { name: "Drawn", paychecks: [], categories }
}

type Change = rename_bill(Few, Few) | delete_bill(Few) | rename_category(Few) | delete_category

fn make(edit budget: Budget, at: Two, change: Change) {
  var category = copy (budget.categories.get(at) else return)
  match change {
    :rename_bill(which, name) => if which < category.bills.size {
      category.bills[which].name = "Bill {name}"
    }
    :delete_bill(which) => if which < category.bills.size { _ = category.bills.remove(which) }
    :rename_category(name) => category.name = "Category {name}"
    :delete_category => return budget.delete_category(category.id)
  }

  budget.put_category(category)
}

test "renaming or deleting changes no tick in any version, other than under the new names" (
  plan: Plan,
  others: [Plan; 3],
  ticks: List<Bool>,
  changes: List<(Two, Change)>,
) {
  var budget = planned(plan).applied_to(planned(others[0]).applied_to(Budget(0, june(15))))
  for at, tick in budget.balance.ticks(budget.categories) {
    budget.balance.set_tick(tick.id, ticks.get(at) else (at % 2 == 0))
  }

  for (at, change) in changes {
    before = copy budget
    make(edit budget, at, change)
    expect household.read(json.encode(Household { budget }))?.budget == budget
    had = before.balance.ticks(before.categories)
    renamed = budget.balance.ticks(budget.categories)
      .filter(now => not had.any(it => are_alike(it, now, :same_bill)))
    for version in [planned(plan)] + others.map(planned) {
      (was, now) = (version.applied_to(before).balance, version.applied_to(budget).balance)
      for tick in was.ticks(version.categories) {
        has_new_names = renamed.any(it => are_alike(it, tick, :same_names))
        expect has_new_names or now.paid.has(tick.id) == tick.is_paid
      }
    }
  }
}

// This is as the page saved it while a set-aside tick was a Tick with a `place`.
const saved_before = `{"budget":{"stet_version":2,"month":"2027-06","balance":{"amount":30000,"date":"2027-06-10","paid":[],"is_pay_in":true,"set_aside":[{"id":{"category":2,"bill":1},"category":"Home","bill":{"id":1,"name":"Rent","amount":120000,"day":1},"is_paid":false},{"id":{"category":3,"bill":1},"category":"Car","bill":{"id":1,"name":"Loan","amount":40000,"day":20},"is_paid":true,"place":0}]},"paychecks":[],"categories":[{"id":3,"name":"Bus","emblem":"bag","bills":[],"flexible":0,"flexible_floor":0,"pace":"daily","is_locked":false}]},"versions":[],"is_example":false}`

test "ticks that were set aside for either reason are read, and saved again as the same text" {
  var budget = against_the_dates()
  budget.delete_category(loan_id.category)
  _ = open(edit budget, car("Bus", []))
  expect budget.balance.set_aside.map(it => it.reason) == [:version_opened, :renamed_or_deleted(0)]
  expect household.read(saved_before)?.budget == budget
  expect json.encode(Household { budget }) == saved_before
}
