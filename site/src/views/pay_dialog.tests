import test_tabs { css, open_tab }
import ../driving { amounts, open_small, text_of }

test "a paycheck comes back from its form as it went in" (paycheck: Paycheck) {
  expect PayForm.of(paycheck).schedule() == paycheck.schedule
}

test "new pay is counted on each of its days, and is left unassigned" with test_tabs {
  tab = open_small()
  tab.click("Add pay")
  tab.type("Name", "Nights")
  tab.type("Take-home each time", "$1,100.10")
  tab.type("Any one payday", "2027-03-19")
  tab.double_click("Save")
  expect text_of(tab, ".paycheck") == "Job $1,000 · 5th, 20th | Nights $1,100.10 · 2nd, 16th, 30th"
  expect text_of(tab, ".equation dd") == "$5,300.30 | $1,950 | $3,350.30"
}

test "a form with mistakes isn't saved, and Cancel forgets it" with test_tabs {
  tab = open_small()
  tab.click("Add pay")
  tab.type("Take-home each time", "-5")
  tab.click("Save")
  expect text_of(tab, ".field-error")
    == "This must be an amount such as 125.50. | This is required."
  tab.click("Cancel")
  expect tab.count(css(".paycheck")) == 1
  tab.click("Add pay")
  expect tab.value("Take-home each time") == ""
}

test "changing or deleting pay leaves the categories alone" with test_tabs {
  tab = open_small()
  tab.click(css(".paycheck"))
  tab.type("Second payday", "Last")
  tab.type("Take-home each time", "900")
  tab.click("Save")
  expect text_of(tab, ".paycheck") == "Job $900 · 5th, 30th"
  tab.click(css(".paycheck"))
  tab.click("Delete")
  expect text_of(tab, ".equation dd") == "$0 | $1,950 | −$1,950"
  expect amounts(tab) == "$100 $200 $450 $1,200"
}

test "deleting one paycheck leaves the other" with test_tabs {
  tab = open_tab("/")
  tab.click(css(".paycheck:first-child"))
  tab.click("Delete")
  expect text_of(tab, ".paycheck") == "Side job $280 · 24th"
}

test "a mistyped date doesn't hold up a schedule that has no date" with test_tabs {
  (repeat, days) = each(("Once a month", "1st"), ("Twice a month", "1st, 15th"))
  tab = open_small()
  tab.click("Add pay")
  tab.type("Take-home each time", "100")
  tab.type("Any one payday", "0027-04-02")
  tab.type("How often", repeat)
  tab.click("Save")
  expect text_of(tab, ".paycheck") == "Job $1,000 · 5th, 20th | Paycheck $100 · {days}"
}

test "a date is still asked for, and is kept, after a look at another schedule" with test_tabs {
  tab = open_small()
  tab.click(css(".paycheck"))
  for repeat in ["Once a month", "Every week"] { tab.type("How often", repeat) }
  tab.click("Save")
  expect text_of(tab, ".field-error") == "This is required."
  tab.type("Any one payday", "2027-04-02")
  for repeat in ["Once a month", "Every two weeks"] { tab.type("How often", repeat) }
  tab.click("Save")
  expect text_of(tab, ".paycheck") == "Job $1,000 · 2nd, 16th, 30th"
}
