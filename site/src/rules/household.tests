import time { Date }
import ./fixtures { small_budget }
import ./ids

fn ranked(household: Household) -> List<Text> {
  household.ranking().map(it => "{it.version?.name else "now"} {it.tightest.balance / 100}")
}

test "plans are ranked by their tightest day, and not by how the month ends" {
  var household = Household { budget: small_budget() }
  household.budget.categories[3].bills[0].amount = 100_000
  household.save_version("cheaper")
  household.budget = small_budget()
  household.budget.categories[3].bills[0].day = 20
  household.save_version("later")
  household.budget = small_budget()
  expect ranked(household) == ["later 40", "cheaper -285", "now -485"]
}

test "every plan starts from the balance on screen" {
  var household = Household { budget: small_budget() }
  household.save_version("saved")
  household.budget.balance.amount = 0
  expect ranked(household) == ["now -585", "saved -585"]
}

test "a version keeps its own pay" {
  var household = Household { budget: small_budget() }
  household.budget.paychecks[0].amount = 130_000
  household.save_version("raise")
  household.budget = small_budget()
  expect ranked(household) == ["raise -185", "now -485"]
}

test "saving under a name again replaces only that version" {
  var household = Household { budget: small_budget() }
  household.save_version("a")
  household.save_version("b")
  household.budget.categories.clear()
  household.save_version("b")
  expect ranked(household) == ["now 100", "b 100", "a -485"]
}

test "saved text is refused if an id repeats, or a category is below its floor" {
  text = json.encode(Household { budget: small_budget() })
  expect read(text)?.budget == small_budget()
  expect read(text.replace(`"id":2`, `"id":1`)) is none
  expect read(text.replace(`"flexible":45000`, `"flexible":1`)) is none
}

test "old pay has its Friday checkbox off, and pay that goes by weeks can't have it on" {
  pay = `{"id":1,"name":"Job","amount":5,"schedule":{"monthly":15}}`
  text = `{"budget":{"month":"2027-06","paychecks":[PAY]},"versions":[{"name":"Old","paychecks":[PAY],"categories":[]}]}`
  found = read(text.replace("PAY", pay)) else panic("it's readable")
  expect not found.budget.paychecks[0].is_friday_before
  expect not found.versions[0].paychecks[0].is_friday_before
  ticked = text.replace("PAY", pay.replace(`"id"`, `"is_friday_before":true,"id"`))
  expect read(ticked) is not none
  expect read(ticked.replace(`"monthly":15`, `"weekly":"2027-06-05"`)) is none
}

test "whatever can be entered is read back as it was saved" (
  start: Budget,
  additions: List<(Paycheck, Category, Name)>,
) {
  var made = Household { budget: Budget { ..start, paychecks: [], categories: [] } }
  for (paycheck, category, name) in additions {
    pay_id = ids.fresh(made.budget.paychecks.map(it => it.id))
    made.budget.put_paycheck(Paycheck { ..paycheck, id: pay_id })
    var added = Category { ..category, id: ids.fresh(made.budget.categories.map(it => it.id)) }
    for at in 0..added.bills.size { added.bills[at].id = at }
    made.budget.put_category(added)
    made.save_version(name)
  }

  expect read(json.encode(made)) == made
}

test "a budget that was saved before balances had dates starts on the 1st of its month" {
  found = read(`{"budget":{"month":"2027-06","opening":-70000}}`)
  expect found?.budget == Budget(-70_000, Date { year: 2027, month: 6, day: 1 })
}
