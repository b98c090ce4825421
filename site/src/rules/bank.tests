import ./fixtures { against_the_dates, june, loan_id, rent_id, tenth_of_june, ticked }

test "a bill starts ticked only if it's dated before the balance" {
  for (day, expected) in [(1, ""), (2, "Rent"), (20, "Rent"), (21, "Rent Loan")] {
    var budget = tenth_of_june()
    budget.enter_balance(0, june(day))
    expect ticked(budget) == expected
  }
}

test "a later balance in the month ticks what has fallen due, and leaves the rest" {
  var budget = against_the_dates()
  budget.enter_balance(0, june(20))
  expect ticked(budget) == "Loan" and not budget.balance.is_pay_in
  budget.balance.set_tick(loan_id, false)
  budget.enter_balance(0, june(21))
  expect ticked(budget) == "Loan"
}

test "correcting the amount changes no tick" {
  var budget = against_the_dates()
  budget.enter_balance(-5, june(10))
  expect budget.balance == BankBalance { ..against_the_dates().balance, amount: -5 }
}

test "any other date starts every tick afresh, and shows its month" {
  date = each(june(9), Date { ..june(11), month: 7 }, Date { ..june(11), year: 2028 })
  var budget = against_the_dates()
  budget.enter_balance(0, date)
  expect ticked(budget) == "Rent" and not budget.balance.is_pay_in
  expect budget.month == date.year_month()
}

test "a bill keeps its tick, or its lack of one, through new names, amounts and dates" {
  var budget = tenth_of_june()
  for (at, name, day) in [(1, "Lease", 25), (2, "Hire", 2)] {
    bill = Bill { id: 1, name, amount: 5, day }
    budget.put_category(Category { ..budget.categories[at], name: "Other", bills: [bill] })
  }

  expect ticked(budget) == "Lease"
}

test "a new bill starts by its date, even under the ids of one that was deleted" {
  (day, expected) = each((9, "Vet"), (10, ""))
  var budget = tenth_of_june()
  budget.balance.set_tick(rent_id, each(true, false))
  _ = budget.categories.remove(1)
  vet = Bill { id: rent_id.bill, name: "Vet", amount: 5, day }
  budget.put_category(Category { id: rent_id.category, name: "Dog", bills: [vet] })
  expect ticked(budget) == expected
}
