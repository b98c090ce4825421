import test_tabs { open_tab }
import ../driving {
  amounts, downloaded_backup, example_amounts, open_small, restore_backup, save_as, take_steps,
  text_of,
}

with test_tabs

test "the example can be swapped for an empty budget, which says what to do first" {
  tab = open_tab("/")
  tab.click("Start my own")
  expect text_of(tab, ".equation dd") == "$0 | $0 | $0"
  expect text_of(tab, ".verdict h2") == "Nothing is planned yet"
  expect text_of(tab, ".versions .name") == "Your plan now"
  expect not tab.is_visible("Start my own")
}

test "someone's own budget is only replaced if they agree, and a backup brings it back" {
  tab = open_small()
  save_as(tab, "Spring")
  backup = downloaded_backup(tab)
  take_steps(tab, "More > Show the example > Cancel")
  expect amounts(tab) == "$100 $200 $450 $1,200"
  take_steps(tab, "More > Start from nothing > Replace it")
  expect amounts(tab) == ""
  restore_backup(tab, backup)
  expect text_of(tab, ".versions .name") == "Your plan now | Spring"
  expect amounts(tab) == "$100 $200 $450 $1,200"
}

test "a file that isn't a backup changes nothing" {
  tab = open_small()
  restore_backup(tab, "Dear diary")
  expect tab.is_visible("That file isn’t a backup from this page.")
  expect amounts(tab) == "$100 $200 $450 $1,200"
}

test "a category can be added to a backup that has the largest id" {
  tab = open_tab("/")
  restore_backup(
    tab,
    `{"budget":{"month":"2027-04","categories":[{"id":9223372036854775807,"name":"Cat"}]}}`,
  )
  tab.click("Add category")
  tab.type("Name", "Dog")
  tab.click("Save")
  tab.reload()
  expect text_of(tab, ".category h3") == "Cat | Dog"
}

// README.md walks through the first steps of this.
test "the example can be played with and then kept, with its amounts and versions" {
  tab = open_tab("/")
  tab.type("Groceries amount", "750")
  tab.press("enter")
  expect amounts(tab) == "$35.49 $118.22 $240 $750 $647.40 $211.25 $1,250"
  expect text_of(tab, ".movement p")
    == "Groceries takes $68.22 of unassigned money, $100 from Fun, and $61.78 from Eating out."
  tab.click("Put back")
  expect amounts(tab) == example_amounts and tab.is_visible("This is an example household.")
  tab.click("Keep it")
  for _ in 0..2 {
    expect not tab.is_visible("This is an example household.") and amounts(tab) == example_amounts
    expect text_of(tab, ".versions .name") == "Cheaper car | Staying in | Your plan now"
    tab.reload()
  }
}
