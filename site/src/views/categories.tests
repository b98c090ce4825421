import test_tabs { css, open_tab }
import ../driving { amounts, enter_balance, open_small, open_with, slide, slider, text_of }
import ../rules/fixtures { tenth_of_june }

with test_tabs

test "each row says what's in it, its floor, and where it stands" {
  tab = open_small()
  expect text_of(tab, ".contents")
    == "$100 on the 25th · $100 left to spend | $200 over the paydays · $200 left to spend | "
      + "$450 day by day · $450 left to spend | Rent $1,200"
  expect text_of(tab, ".details .floor") == "Floor $20 | Floor $0 | Floor $300 | Floor $1,200"
  expect text_of(tab, ".standing") == "Gives 1st | Padlocked | Gives 2nd | At its floor"
  slide(tab, "Home", 1400)
  expect text_of(tab, ".standing") == "At its floor | Padlocked | Gives 1st | Gives 2nd"
  expect text_of(tab, ".change") == "−$80 | −$70 | +$200"
}

test "a padlocked category is passed over, and can't be changed by its own slider" {
  tab = open_small()
  tab.click("Padlock Fun")
  expect tab.is_disabled(slider("Fun")) and tab.is_disabled("Fun amount")
  tab.click("Padlock Savings")
  slide(tab, "Home", 1300)
  expect amounts(tab) == "$100 $150 $450 $1,300"
}

test "a category that's moved to the top gives first" {
  tab = open_small()
  tab.press_in("Move Food", "space")
  for key in ["up", "up", "space"] { tab.press(key) }
  expect text_of(tab, ".category h3") == "Food | Fun | Savings | Home"
  slide(tab, "Home", 1300)
  expect amounts(tab) == "$400 $100 $200 $1,300"
}

test "a typed amount is kept to the cent, and one that can't be is explained" {
  tab = open_small()
  for (typed, shown, notice) in [
    ("900", "$580", "Food stops at $580, since nothing else can give."),
    ("-4", "$300", "Food stops at $300, which is its floor."),
    ("lots", "$300", "Enter an amount such as 125.50."),
  ] {
    tab.type("Food amount", typed)
    tab.press("enter")
    expect tab.value("Food amount") == shown and tab.is_visible(notice)
  }

  tab.type("Food amount", "500.01")
  tab.press("enter")
  expect amounts(tab) == "$99.99 $200 $500.01 $1,200"
}

test "Undo and Redo work by button and by key" {
  tab = open_small()
  expect tab.is_disabled("Undo")
  slide(tab, "Food", 520)
  tab.click("Undo")
  expect amounts(tab) == "$100 $200 $450 $1,200"
  tab.click("Redo")
  expect amounts(tab) == "$80 $200 $520 $1,200"
  tab.press("ctrl+z")
  tab.reload()
  expect amounts(tab) == "$100 $200 $450 $1,200"
}

test "another tab's change isn't lost to a slider that was on the move, or to Undo" {
  first = open_small()
  second = open_tab("/")
  slide(first, "Home", 1270)
  second.click("Padlock Fun")
  expect first.is_disabled("Undo")
  slide(first, "Home", 1280)
  expect amounts(second) == "$80 $200 $440 $1,280"
}

test "in the balance's month alone, a row says what's left of its flexible money" {
  tab = open_with(tenth_of_june())
  expect text_of(tab, ".contents")
    == "$930 day by day · $651 left to spend | Rent $1,200 | Loan $400"
  tab.type("Food amount", "600")
  tab.press("enter")
  expect tab.texts(css(".contents"))[0] == "$600 day by day · $420 left to spend"
  tab.click("Next month")
  expect tab.texts(css(".contents"))[0] == "$600 day by day"
}

test "a share on the balance's own day is left to spend, and an earlier one isn't" {
  tab = open_small()
  for (day, fun, savings) in [(20, "$100", "$100"), (25, "$100", "$0"), (26, "$0", "$0")] {
    enter_balance(tab, "0", "2027-04-{day}")
    expect tab.texts(css(".contents"))[..2] == [
      "$100 on the 25th · {fun} left to spend",
      "$200 over the paydays · {savings} left to spend",
    ]
  }
}
