// The household that a first visit shows. Its month adds up, and it still runs short before payday.
import time { YearMonth }
import ./budget { Budget, Paycheck }
import ./category { Bill, Category }
import ./household { Household, Version }

const paychecks: List<Paycheck> = [
  Paycheck { id: 1, name: "Paycheck", amount: 148_618, schedule: :twice_monthly(1, 16) },
  Paycheck { id: 2, name: "Side job", amount: 28_000, schedule: :monthly(24) },
]

const categories: List<Category> = [
  Category {
    id: 1,
    name: "Fun",
    emblem: :fun,
    flexible: 12_000,
    flexible_floor: 2000,
    pace: :weekly(6),
    bills: [Bill { id: 1, name: "Streaming", amount: 1549, day: 20 }],
  },
  Category { id: 2, name: "Eating out", emblem: :dining, flexible: 18_000, flexible_floor: 4000 },
  Category {
    id: 3,
    name: "Savings",
    emblem: :savings,
    flexible: 24_000,
    flexible_floor: 6000,
    pace: :on_paydays,
    is_locked: true,
  },
  Category {
    id: 4,
    name: "Groceries",
    emblem: :groceries,
    flexible: 52_000,
    flexible_floor: 36_000,
  },
  Category {
    id: 5,
    name: "Car",
    emblem: :car,
    flexible: 14_000,
    flexible_floor: 9000,
    bills: [
      Bill { id: 1, name: "Car loan", amount: 38_900, day: 13 },
      Bill { id: 2, name: "Insurance", amount: 11_840, day: 26 },
    ],
  },
  Category {
    id: 6,
    name: "Utilities",
    emblem: :power,
    bills: [
      Bill { id: 1, name: "Electric", amount: 9625, day: 7 },
      Bill { id: 2, name: "Phone", amount: 5500, day: 10 },
      Bill { id: 3, name: "Internet", amount: 6000, day: 18 },
    ],
  },
  Category {
    id: 7,
    name: "Home",
    emblem: :home,
    is_locked: true,
    bills: [Bill { id: 1, name: "Rent", amount: 125_000, day: 1 }],
  },
]

pub fn household_in(month: YearMonth) -> Household {
  budget = Budget { ..Budget(68_000, month.first_day()), paychecks, categories }
  versions: List<Version> = [
    Version.of("Cheaper car", with_cheaper_car(budget)),
    Version.of("Staying in", staying_in(budget)),
  ]

  Household { budget, versions, is_example: true }
}

fn with_cheaper_car(take budget: Budget) -> Budget {
  for edit category in budget.categories {
    if category.emblem == :car { category.bills[0].amount = 11_900 }
  }

  budget
}

fn staying_in(take budget: Budget) -> Budget {
  for edit category in budget.categories {
    if category.emblem is :fun | :dining { category.flexible = category.flexible_floor }
  }

  budget
}
