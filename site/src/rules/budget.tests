import ./category { Bill }
import ./fixtures { category_cents, small_budget }

test "the pay that's due counts each payment" {
  expect small_budget().pay_due() == 200_000
  expect small_budget().unassigned() == 5000
}

test "pay that goes by dates is the same in every month, whatever its Friday checkbox says" (
  month: time.Month,
  second: time.Day,
  is_friday_before: Bool,
) {
  for year in 2027..=2033 {
    for first in 1..=31 {
      paychecks: List<Paycheck> = [
        Paycheck { id: 1, name: "Job", amount: 100, schedule: :monthly(first), is_friday_before },
        Paycheck {
          id: 2,
          name: "Tips",
          amount: 1,
          schedule: :twice_monthly(first, second),
          is_friday_before,
        },
      ]
      expect Budget { ..small_budget(), month: YearMonth { year, month }, paychecks }.pay_due()
        == 102
    }
  }
}

test "a raise uses the unassigned money before any category gives" {
  raised = small_budget().with_flexible(3, 4999)
  expect category_cents(raised) == [10_000, 20_000, 45_000, 124_999]
  expect raised.unassigned() == 1
}

test "the first category gives down to its floor, and then the next that isn't padlocked" {
  expect category_cents(small_budget().with_flexible(3, 13_000)) == [2000, 20_000, 45_000, 133_000]
  expect category_cents(small_budget().with_flexible(3, 13_001)) == [2000, 20_000, 44_999, 133_001]
}

test "the first to give can be raised too, at the cost of later ones" {
  expect category_cents(small_budget().with_flexible(0, 20_000))
    == [20_000, 20_000, 40_000, 120_000]
}

test "a slider stops at its own floor, and when the others are at theirs" {
  expect category_cents(small_budget().with_flexible(3, 999_999)) == [2000, 20_000, 30_000, 148_000]
  lowered = small_budget().with_flexible(2, 0)
  expect category_cents(lowered) == [10_000, 20_000, 30_000, 120_000]
  expect lowered.unassigned() == 20_000
}

test "a padlocked slider doesn't move" {
  expect small_budget().with_flexible(1, each(0, 25_000)) == small_budget()
}

fn with_rent(amount: Cents) -> Budget {
  var budget = small_budget()
  var home = copy budget.categories[3]
  home.bills[0].amount = amount
  budget.put_category(home)
  budget
}

test "a dearer bill drains the others in order, and a cheaper one frees money" {
  expect category_cents(with_rent(135_000)) == [2000, 20_000, 43_000, 135_000]
  expect category_cents(with_rent(100_000)) == [10_000, 20_000, 45_000, 100_000]
  expect with_rent(100_000).unassigned() == 25_000
}

test "a bill that can't be afforded is kept whole, and the plan is over its pay" {
  expect category_cents(with_rent(150_000)) == [2000, 20_000, 30_000, 150_000]
  expect with_rent(150_000).overrun() == 2000
}

test "a dearer bill's own category waits for those before it, and is spared by its padlock" {
  (at, expected) = each((2, [2000, 20_000, 58_000, 120_000]), (1, [2000, 35_000, 43_000, 120_000]))
  var budget = small_budget()
  fee = Bill { id: 1, name: "Fee", amount: 15_000, day: 1 }
  budget.put_category(Category { ..budget.categories[at], bills: [fee] })
  expect category_cents(budget) == expected
}

test "a new category goes last, and is paid for like any other raise" {
  var budget = small_budget()
  budget.put_category(Category { id: 9, name: "Pets", flexible: 6000 })
  expect category_cents(budget) == [9000, 20_000, 45_000, 120_000, 6000]
}

test "a pay cut drains nothing until it's covered" {
  var budget = small_budget()
  budget.put_paycheck(Paycheck { ..budget.paychecks[0], amount: 90_000 })
  expect category_cents(budget) == category_cents(small_budget()) and budget.overrun() == 15_000
  budget.cover_overrun()
  expect category_cents(budget) == [2000, 20_000, 38_000, 120_000] and budget.unassigned() == 0
}

test "renaming a category drains nothing, even in a plan that's over its pay" {
  var budget = Budget { ..small_budget(), paychecks: [] }
  budget.put_category(Category { ..budget.categories[3], name: "House" })
  expect category_cents(budget) == category_cents(small_budget())
}

test "in a plan that's over its pay, the others give only what a dearer bill adds" {
  var budget = Budget { ..small_budget(), paychecks: [] }
  var home = copy budget.categories[3]
  home.bills[0].amount += 1001
  budget.put_category(home)
  expect category_cents(budget) == [8999, 20_000, 45_000, 121_001]
}

test "an unlocked category takes its turn again" {
  var budget = small_budget()
  budget.toggle_lock(2)
  expect category_cents(budget.with_flexible(3, 14_000)) == [2000, 19_000, 45_000, 134_000]
}

type Few = Int where 0 <= it <= 40

test "a raise is the same as taking one cent at a time from the first that can give" (
  rows: List<(Few, Few, Bool)>,
  unassigned: Few,
  raise: u8,
) {
  var categories: List<Category> = [Category { id: 0, name: "Raised" }]
  for (floor, above, is_locked) in rows {
    categories.push(Category {
      id: categories.size,
      name: "Other",
      flexible: floor + above,
      flexible_floor: floor,
      is_locked,
    })
  }

  amount = categories.sum(it => it.flexible) + unassigned
  pay = Paycheck { id: 1, name: "Job", amount, schedule: :monthly(1) }
  budget = Budget { ..small_budget(), paychecks: [pay], categories }
  for cent in 0..Int(raise) {
    if cent >= unassigned {
      giver = categories.find_where(
        it => it.id != 0 and not it.is_locked and it.flexible > it.flexible_floor
      ) else break
      categories[giver].flexible -= 1
    }

    categories[0].flexible += 1
  }

  expect budget.with_flexible(0, raise).categories == categories
}
