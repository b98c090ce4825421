import test_tabs { css, open_tab, role }
import ../driving { amounts, enter_balance, open_small, open_with, slide, take_steps, text_of }
import ../rules/fixtures { august_budget, small_budget }

with test_tabs

test "a new category says who will pay for it, and then they do" {
  tab = open_small()
  tab.click("Add category")
  tab.type("Name", "Dog")
  tab.click("health")
  tab.click("Add a bill")
  expect tab.is_focused("Bill 1 name")
  tab.type("Bill 1 name", "Vet")
  tab.type("Bill 1 amount", "40.50")
  tab.type("Bill 1 day", "3rd")
  tab.type("Each month", "60")
  tab.type("Never below", "10")
  tab.type("Spent", "Once a week")
  expect text_of(tab, ".preview")
    == "It comes to $100.50, with a floor of $50.50. "
      + "That takes $50 of unassigned money and $50.50 from Fun."
  tab.click("Save")
  expect amounts(tab) == "$49.50 $200 $450 $1,200 $100.50"
  expect text_of(tab, ".category.emblem-health h3") == "Dog"
  tab.click("Apr 3: −$0.50")
  expect text_of(tab, ".day-detail li") == "Vet −$40.50 | Food −$15 | Dog −$15"
}

test "a floor above the spending, or a half-filled bill, stops the form" {
  tab = open_small()
  tab.click("Edit Food")
  tab.type("Never below", "450.01")
  tab.click("Save")
  expect tab.has_text(css("dialog"), "can’t be more than what’s spent each month")
  tab.type("Never below", "450")
  tab.click("Add a bill")
  tab.click("Save")
  expect tab.count(css(".bill-fields .field-error")) == 2
  tab.click("Remove bill 1")
  tab.click("Save")
  expect text_of(tab, ".standing") == "Gives 1st | Padlocked | At its floor | At its floor"
}

test "a bill that can't be afforded is warned of, and Escape drops it" {
  tab = open_small()
  tab.click("Edit Home")
  tab.type("Bill 1 amount", "1,500")
  expect tab.has_text(css(".preview"), "The plan will be $20 over your pay.")
  tab.press("escape")
  expect amounts(tab) == "$100 $200 $450 $1,200"
  tab.click("Edit Home")
  expect tab.value("Bill 1 amount") == "1,200"
}

test "in a plan that's over its pay, the others give only for what a change adds" {
  var budget = small_budget()
  budget.paychecks[0].amount = 80_000
  tab = open_with(budget)
  tab.click("Edit Home")
  tab.type("Bill 1 amount", "1,500")
  expect text_of(tab, ".preview")
    == "It comes to $1,500, with a floor of $1,500. That takes $80 from Fun and $150 from Food. "
      + "The plan will be $420 over your pay."
  tab.type("Bill 1 amount", "1,210")
  tab.click("Save")
  expect amounts(tab) == "$90 $200 $450 $1,210"
}

test "a padlocked category that's edited stays padlocked" {
  tab = open_small()
  tab.click("Edit Savings")
  tab.type("Name", "Rainy day")
  tab.click("Save")
  expect tab.is_disabled("Rainy day amount")
}

test "deleting a category frees its money, and can be undone" {
  tab = open_small()
  slide(tab, "Home", 1300)
  tab.click("Edit Home")
  tab.click("Delete")
  expect text_of(tab, ".equation dd") == "$2,000 | $700 | $1,300"
  tab.click("Undo")
  expect amounts(tab) == "$50 $200 $450 $1,300"
}

test "the form closes if another tab deletes its category" {
  (first, second) = (open_small(), open_tab("/"))
  for tab in [first, second] { tab.click("Edit Fun") }
  expect first.is_visible("Edit category")
  second.click("Delete")
  expect not first.is_visible("Edit category")
}

test "a form that was left open doesn't undo another tab's slider" {
  (first, second) = (open_small(), open_tab("/"))
  first.click("Edit Food")
  first.type("Name", "Meals")
  slide(second, "Food", 400)
  first.click("Save")
  expect first.is_visible("Edit category")
  first.click("Save")
  expect second.value("Meals amount") == "$400"
}

test "a reload asks first if a category's bills are half entered" {
  tab = open_small()
  tab.click("Add category")
  tab.click("Add a bill")
  tab.type("Bill 1 name", "Vet")
  tab.reload()
  expect tab.browser_messages() == ["Leave site?"]
}

test "a dearer bill's own category gives in its turn, unless that save set its spending" {
  (streaming, flexible, expected, sentences) = each(
    (
      "115.49",
      "120",
      "$203.71 $180",
      "It comes to $203.71, with a floor of $135.49. That takes $68.22 of unassigned money "
        + "and $31.78 from Fun’s own flexible spending.",
    ),
    (
      "215.49",
      "120",
      "$235.49 $148.22",
      "It comes to $235.49, with a floor of $235.49. That takes $68.22 of unassigned money, "
        + "$100 from Fun’s own flexible spending, and $31.78 from Eating out.",
    ),
    (
      "115.49",
      "130",
      "$245.49 $138.22",
      "It comes to $245.49, with a floor of $135.49. That takes $68.22 of unassigned money "
        + "and $41.78 from Eating out.",
    ),
  )
  tab = open_tab("/")
  tab.click("Edit Fun")
  tab.type("Bill 1 amount", streaming)
  tab.type("Each month", flexible)
  foretold = text_of(tab, ".preview")
  tab.click("Save")
  expect amounts(tab) == "{expected} $240 $520 $647.40 $211.25 $1,250"
  expect text_of(tab, ".equation dd") == "$3,252.36 | $3,252.36 | $0"
  expect foretold == sentences
}

test "each new category starts with the first colored picture that's unused" {
  tab = open_tab("/")
  tab.click("Start my own")
  for name in ["A", "B", "C"] {
    tab.click("Add category")
    tab.type("Name", name)
    tab.click("Save")
  }

  expect ["home", "car", "groceries"].map(it => text_of(tab, ".category.emblem-{it} h3"))
    == ["A", "B", "C"]
  tab.click("Edit B")
  expect tab.is_checked("car")
  tab.click("Delete")
  tab.click("Add category")
  expect tab.is_checked("car")
}

test "a new category is a bag once every color is taken" {
  var budget = small_budget()
  budget.categories = Emblem.all.map(emblem => Category { id: Int(emblem), name: "Pet", emblem })
  tab = open_with(budget)
  tab.click("Add category")
  expect tab.is_checked("bag")
}

test "spending falls on the weekday, or the one day, that its form gives" {
  var budget = august_budget(true)
  budget.categories.retain(category => category.name != "Food")
  tab = open_with(budget)
  enter_balance(tab, "2,000", "2027-09-01")
  take_steps(tab, "Add category > Name=Fuel > Each month=100.03")
  take_steps(tab, "Spent=Once a week > Weekday=Monday > Save")
  for (day, share) in [(6, "$25.01"), (13, "$25.01"), (20, "$25.01"), (27, "$25")] {
    tab.click(css("[aria-label^='Sep {day}:']"))
    expect text_of(tab, ".day-detail li") == "Fuel −{share}"
  }

  take_steps(tab, "Edit Fuel > Spent=All on one day > Day=Last > Save > Sep 6: $800")
  expect text_of(tab, ".day-detail li, .day-detail > p") == "Nothing comes in or goes out."
  tab.click("Sep 30: $3,099.97")
  expect text_of(tab, ".day-detail li") == "Job +$1,400 | Fuel −$100.03"
}
