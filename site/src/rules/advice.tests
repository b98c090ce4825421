import ./fixtures { small_budget }

test "the smallest bill that would do is moved, to the next payday" {
  var budget = small_budget()
  budget.categories[3].bills = [
    Bill { id: 1, name: "Rent", amount: 70_000, day: 10 },
    Bill { id: 2, name: "Loan", amount: 48_500, day: 10 },
    Bill { id: 3, name: "Phone", amount: 1500, day: 10 },
  ]
  expect postponement(budget) is some(found) and found.bill.name == "Loan" and found.to == 20
}

test "there's no advice if the month clears, or if no one move would clear it" {
  expect postponement(Budget { ..small_budget(), opening: 58_500 }) is none
  expect postponement(Budget { ..small_budget(), opening: 0 }) is none
}
