import json
import time { Day }
import ./budget { Budget }
import ./fixtures { june, loan_id, rent_id, tenth_of_june, ticked }
import ./household { Household, Version }

// Rent is overdue, Loan was paid early, and the day's pay is in.
fn against_the_dates() -> Budget {
  var budget = tenth_of_june()
  budget.balance.set_tick(rent_id, false)
  budget.balance.set_tick(loan_id, true)
  budget.balance.is_pay_in = true
  budget
}

test "a bill starts ticked only if it's dated before the balance" {
  for (day, expected) in [(1, ""), (2, "Rent"), (20, "Rent"), (21, "Rent Loan")] {
    var budget = tenth_of_june()
    budget.enter_balance(0, june(day))
    expect ticked(budget) == expected
  }
}

test "a later balance in the month ticks what has fallen due, and leaves the rest" {
  var budget = against_the_dates()
  budget.enter_balance(0, june(20))
  expect ticked(budget) == "Loan" and not budget.balance.is_pay_in
  budget.balance.set_tick(loan_id, false)
  budget.enter_balance(0, june(21))
  expect ticked(budget) == "Loan"
}

test "correcting the amount changes no tick" {
  var budget = against_the_dates()
  budget.enter_balance(-5, june(10))
  expect budget.balance == BankBalance { ..against_the_dates().balance, amount: -5 }
}

test "any other date starts every tick afresh, and shows its month" {
  date = each(june(9), Date { ..june(11), month: 7 }, Date { ..june(11), year: 2028 })
  var budget = against_the_dates()
  budget.enter_balance(0, date)
  expect ticked(budget) == "Rent" and not budget.balance.is_pay_in
  expect budget.month == date.year_month()
}

test "a bill keeps its tick, or its lack of one, through new names, amounts and dates" {
  var budget = tenth_of_june()
  for (at, name, day) in [(1, "Lease", 25), (2, "Hire", 2)] {
    bill = Bill { id: 1, name, amount: 5, day }
    budget.put_category(Category { ..budget.categories[at], name: "Other", bills: [bill] })
  }

  expect ticked(budget) == "Lease"
}

test "a new bill starts by its date, even under the ids of one that was deleted" {
  (day, expected) = each((9, "Vet"), (10, ""))
  var budget = tenth_of_june()
  budget.balance.set_tick(rent_id, each(true, false))
  _ = budget.categories.remove(1)
  vet = Bill { id: rent_id.bill, name: "Vet", amount: 5, day }
  budget.put_category(Category { id: rent_id.category, name: "Dog", bills: [vet] })
  expect ticked(budget) == expected
}

// A plan whose one category has these bills, as (id, name, day).
fn car(name: Name, bills: [(Int, Name, Day)]) -> Version {
  listed = bills.map(it => Bill { id: it.0, name: it.1, amount: 100, day: it.2 })
  Version { name, paychecks: [], categories: [Category { id: 3, name, bills: listed }] }
}

fn open(edit budget: Budget, version: Version) -> Text {
  budget = version.applied_to(budget)
  ticked(budget)
}

test "a version's bill takes the tick that has both of its names, or else goes by its date" {
  for (version, expected) in [
    (car("Car", [(7, "Loan", 25)]), "Loan"),
    (car("Car", [(1, "Lease", 25), (2, "Toll", 9)]), "Toll"),
    (car("Van", [(1, "Loan", 25)]), ""),
    (car("Home", [(7, "Rent", 2)]), ""),
  ] {
    expect ticked(version.applied_to(against_the_dates())) == expected
  }
}

test "a tick that's set aside is treated by later balances like any other" {
  (day, expected) = each((10, ""), (20, ""), (21, "Loan"), (9, "Rent"))
  var budget = tenth_of_june()
  budget.balance.set_tick(rent_id, false)
  _ = open(edit budget, car("Bus", []))
  budget.enter_balance(0, june(day))
  expect open(edit budget, Version.of("Back", tenth_of_june())) == expected
}

test "a bill that's added while a version without it is open leaves no old tick to find" {
  var budget = against_the_dates()
  _ = open(edit budget, car("Car", []))
  budget.put_category(car("Car", [(7, "Loan", 20)]).categories[0])
  expect ticked(car("Car", [(1, "Loan", 20)]).applied_to(budget)) == ""
}

test "a deleted bill's tick is kept for a version, and a new namesake starts by its date" {
  saved = car("Car", [(each(1, 8), "Loan", 20)])
  var budget = against_the_dates()
  budget.delete_category(loan_id.category)
  budget.put_category(car("Car", [(7, "Loan", 20)]).categories[0])
  expect ticked(budget) == "" and ticked(saved.applied_to(budget)) == "Loan"
}

test "a renamed bill's old tick is treated by later balances like any other" {
  (day, expected) = each((10, ""), (20, ""), (21, "Loan"), (9, "Rent"))
  var budget = tenth_of_june()
  budget.balance.set_tick(rent_id, false)
  budget.put_category(car("Van", [(1, "Lease", 25)]).categories[0])
  budget.enter_balance(0, june(day))
  expect open(edit budget, Version.of("Back", tenth_of_june())) == expected
}

test "two bills that swap names each keep their ticks in a version" {
  saved = car("Car", [(1, "Loan", 20), (2, "Toll", 20)])
  var budget = saved.applied_to(against_the_dates())
  budget.put_category(car("Car", [(1, "Toll", 20), (2, "Loan", 20)]).categories[0])
  expect ticked(budget) == "Toll" and ticked(saved.applied_to(budget)) == "Loan"
}

test "a version follows a renamed bill's later ticks only once it has its old name again" {
  saved = car("Car", [(1, "Loan", 20)])
  var budget = against_the_dates()
  budget.put_category(car("Car", [(1, "Lease", 20)]).categories[0])
  budget.balance.set_tick(loan_id, false)
  expect ticked(saved.applied_to(budget)) == "Loan"
  budget.put_category(saved.categories[0])
  expect ticked(saved.applied_to(budget)) == ""
}

test "of bills that share a name, only the likest takes a tick" {
  for (bills, expected) in [
    ([(7, 20), (1, 25)], 1),
    ([(7, 25), (8, 20)], 8),
    ([(7, 25), (8, 26)], 7),
  ] {
    opened = car("Car", bills.map(it => (it.0, "Loan", it.1))).applied_to(against_the_dates())
    expect opened.balance.paid == [BillId { category: 3, bill: expected }]
  }
}

// So few names and ids are sure to clash.
type Few = Int where 0 <= it <= 2
type Drawn = List<(Few, Day)> where it.size <= 4

fn drawn(bills: Drawn, first_id: Few) -> Version {
  car("Car", List.filled_by(bills.size, at => (first_id + at, "Bill {bills[at].0}", bills[at].1)))
}

test "a plan has the same ticks after any version has been opened, and it's opened again" (
  bills: Drawn,
  ticks: [Bool; 4],
  other: Drawn,
  first_id: Few,
) {
  mine = drawn(bills, 0)
  var budget = Budget { ..Budget(0, june(15)), categories: mine.categories }
  for bill, is_paid in ticks[..bills.size] {
    budget.balance.set_tick(BillId { category: 3, bill }, is_paid)
  }

  before = budget.balance.ticks(budget.categories)
  for version in [mine, drawn(other, first_id)] {
    _ = open(edit budget, version)
    _ = open(edit budget, mine)
    expect budget.balance.ticks(budget.categories) == before
  }
}

type Step = open(Drawn, Few) | toggle(Few) | enter(Day)

// A plain model: each name has one tick, and the due date that it last had in the plan.
test "after any steps, bills with distinct names have the ticks that a list by name gives" (
  steps: List<Step>,
) {
  var budget = Budget(0, june(15)), by_name = Map<Text, (Day, Bool)>()
  for step in steps {
    read_on = budget.balance.date.day
    match step {
      :open(bills, first_id) => {
        version = drawn(Map.of(bills, it => it).map((name, day) => (name, day)), first_id)
        budget = version.applied_to(budget)
        for bill in version.categories[0].bills {
          by_name[bill.name] = (bill.day, by_name.get(bill.name)?.1 else (bill.day < read_on))
        }
      }
      :toggle(at) => if budget.balance.ticks(budget.categories).get(at) is some(tick) {
        budget.balance.set_tick(tick.id, not tick.is_paid)
        by_name[tick.bill.name] = (tick.bill.day, not tick.is_paid)
      }
      :enter(day) => {
        date = june(min(day, 30))
        budget.enter_balance(0, date)
        if date.day < read_on {
          bills = budget.categories.flat_map(it => it.bills)
          by_name = Map.of(bills, it => (Text(it.name), (it.day, it.day < date.day)))
        } else {
          for _, edit noted in by_name { noted.1 = noted.1 or read_on <= noted.0 < date.day }
        }
      }
    }

    for tick in budget.balance.ticks(budget.categories) {
      expect by_name.get(tick.bill.name)?.1 == tick.is_paid
    }

    expect household.read(json.encode(Household { budget }))?.budget == budget
  }
}

// Both bills and categories may share names, and a version's bills needn't be the plan's own.
type Two = Int where 0 <= it <= 1
type Plan = List<(Two, Few, List<(Two, Two)>)> where it.size <= 2

fn planned(plan: Plan) -> Version {
  categories = List.filled_by(plan.size, id => {
    (name, first_id, due) = plan[id]
    bills = List.filled_by(due.size, at => Bill {
      id: first_id * 3 - at,
      name: "Bill {due[at].0}",
      amount: 100,
      day: 10 + 10 * due[at].1,
    })

    Category { id, name: "Category {name}", bills }
  })

  Version { name: "Drawn", paychecks: [], categories }
}

type Change = rename_bill(Few, Few) | delete_bill(Few) | rename_category(Few) | delete_category

fn make(edit budget: Budget, at: Two, change: Change) {
  var category = copy (budget.categories.get(at) else return)
  match change {
    :rename_bill(which, name) => if which < category.bills.size {
      category.bills[which].name = "Bill {name}"
    }
    :delete_bill(which) => if which < category.bills.size { _ = category.bills.remove(which) }
    :rename_category(name) => category.name = "Category {name}"
    :delete_category => return budget.delete_category(category.id)
  }

  budget.put_category(category)
}

test "renaming or deleting changes no tick in any version, other than under the new names" (
  plan: Plan,
  others: [Plan; 3],
  ticks: List<Bool>,
  changes: List<(Two, Change)>,
) {
  var budget = planned(plan).applied_to(planned(others[0]).applied_to(Budget(0, june(15))))
  for at, tick in budget.balance.ticks(budget.categories) {
    budget.balance.set_tick(tick.id, ticks.get(at) else (at % 2 == 0))
  }

  for (at, change) in changes {
    before = copy budget
    make(edit budget, at, change)
    expect household.read(json.encode(Household { budget }))?.budget == budget
    had = before.balance.ticks(before.categories)
    renamed = budget.balance.ticks(budget.categories)
      .filter(now => not had.any(it => it.is_like(now, :same_bill)))
    for version in [planned(plan)] + others.map(planned) {
      (was, now) = (version.applied_to(before).balance, version.applied_to(budget).balance)
      for tick in was.ticks(version.categories) {
        has_new_names = renamed.any(it => it.is_like(tick, :same_names))
        expect has_new_names or now.paid.has(tick.id) == tick.is_paid
      }
    }
  }
}
