import json
import test_tabs { BrowserTab, css, open_tab }
import ./driving {
  amounts, example_amounts, open_small, open_with, slide, slider, take_steps, text_of,
}
import ./rules/budget { Budget, Paycheck }
import ./rules/category { Bill, Category }
import ./rules/fixtures { june_budget, small_budget, starting_with }
import ./rules/household { Household, Version }
import ./rules/money

with test_tabs

test "a first visit shows the example" { expect amounts(open_tab("/")) == example_amounts }

test "changes outlast a reload" {
  tab = open_small()
  slide(tab, "Food", 520)
  tab.reload()
  expect amounts(tab) == "$80 $200 $520 $1,200"
}

test "saved text that can't be read is reported" {
  tab = open_small()
  tab.store(:local, "household", "[1, 2")
  tab.reload()
  expect tab.is_visible("What this browser had saved couldn’t be read, so here is the example.")
}

test "the sliders still work when the browser can't save" {
  tab = open_small()
  tab.set_storage_full(true)
  slide(tab, "Food", 520)
  expect amounts(tab) == "$80 $200 $520 $1,200"
  slide(tab, "Home", 1210)
  expect amounts(tab) == "$70 $200 $520 $1,210"
}

test "on a phone, the page fits, and the tightest day stays in sight of the sliders" {
  tab = open_small()
  tab.resize(360, 740)
  tab.hover(slider("Fun"))
  slide(tab, "Food", 300)
  expect not tab.overflows_horizontally(css("html"))
  expect tab.texts(css(".glance b")) == ["−$390"]
  expect tab.texts(css(".glance small")) == ["Tightest day, Apr 19"]
  expect 0.0 < tab.bounding_box(css(".glance")).y < 700.0
}

test "random use never breaks the page, and the rows still add up to the pay" {
  set_time_limit(5m)
  tab = open_tab("/")
  for _ in 0..6 {
    tab.run_random_steps(25)
    [pay, _, unassigned] = tab.texts(css(".equation dd")) else panic("the sum is missing")
    expect amounts(tab).words().list().sum(cents_in) + cents_in(unassigned) == cents_in(pay)
  }
}

fn cents_in(shown: Str) -> Int { money.parse(shown) else panic("that isn't an amount") }

test "a tab that missed another's save doesn't erase it" {
  tab = open_small()
  var elsewhere = Household { budget: small_budget() }
  elsewhere.save_version("Elsewhere")
  tab.store(:local, "household", json.encode(elsewhere), is_heard: false)
  slide(tab, "Food", 400)
  tab.reload()
  expect tab.is_visible("Delete Elsewhere")
}

// Another tab adds one of everything, under the ids that this one would use next.
fn miss_a_save(tab: BrowserTab) -> Text {
  var elsewhere = Household { budget: small_budget() }
  elsewhere.budget.put_paycheck(Paycheck {
    id: 2,
    name: "Tips",
    amount: 100,
    schedule: :monthly(9),
  })

  elsewhere.budget.put_category(Category { id: 5, name: "Cat" })
  elsewhere.save_version("Elsewhere")
  text = json.encode(elsewhere)
  tab.store(:local, "household", text, is_heard: false)
  text
}

test "a tab that's behind catches up and says so, whichever control is used" {
  set_time_limit(2m)
  tab = open_small()
  for steps in [
    "Next month",
    "Padlock Fun",
    "Put back",
    "What has gone through > Rent already paid",
    "Undo",
    "Redo",
    "Try it",
    "Save version",
    "Delete Mine",
    "Open Mine > Replace it",
    "Edit Fun > Save",
    "Edit Fun > Delete",
    "Job $1,000 · 5th, 20th > Delete",
    "More > Start from nothing > Replace it",
  ] {
    var mine = Household { budget: small_budget() }
    mine.save_version("Mine")
    tab.store(:local, "household", json.encode(mine))
    tab.reload()
    slide(tab, "Food", 400)
    for press in ["Next month", "Undo"] { tab.click(press) }
    tab.type("Version name", "New")
    theirs = miss_a_save(tab)
    take_steps(tab, steps)
    expect tab.stored(:local, "household") == theirs
    expect text_of(tab, ".category h3") == "Fun | Savings | Food | Home | Cat"
    expect tab.count(css(".toast")) == 1
    expect tab.is_visible("Another tab had changed this budget. Check it, and try that again.")
  }
}

test "a form in a tab that's behind keeps what was typed, and then saves it beside the rest" {
  (button, field, rows, expected) = each(
    ("Add category", "Each month", ".category h3", "Fun | Savings | Food | Home | Cat | Dog"),
    (
      "Add pay",
      "Take-home each time",
      ".paycheck",
      "Job $1,000 · 5th, 20th | Tips $1 · 9th | Dog $5 · 1st",
    ),
  )
  tab = open_small()
  tab.click(button)
  tab.type("Name", "Dog")
  tab.type(field, "5")
  if button == "Add pay" { tab.type("How often", "Once a month") }
  _ = miss_a_save(tab)
  tab.click("Save")
  expect tab.value("Name") == "Dog"
  tab.click("Save")
  expect text_of(tab, rows) == expected
}

test "a change is saved over text that can't be read, which is set aside" {
  tab = open_small()
  tab.store(:local, "household", "[1, 2", is_heard: each(true, false))
  slide(tab, "Food", 520)
  tab.reload()
  expect amounts(tab) == "$80 $200 $520 $1,200"
  expect tab.stored(:local, "household.unread") == "[1, 2"
}

test "each form asks before the page is left, just while it holds something unsaved" {
  set_time_limit(2m)
  tab = open_small()
  for button in ["Add category", "Edit Fun", "Add pay", "Job $1,000 · 5th, 20th", "Enter balance"] {
    for (is_typed, is_canceled) in [(false, false), (true, false), (true, true)] {
      tab.click(button)
      if is_typed {
        tab.type(if button == "Enter balance" { "Balance" } else { "Name" }, "5")
      }

      if is_canceled { tab.click("Cancel") }
      expect asks_at_reload(tab) == (is_typed and not is_canceled)
    }
  }
}

test "the page asks before it's left, just while its latest change couldn't be saved" {
  (was_full, is_full) = each((false, true), (true, false))
  tab = open_small()
  tab.set_storage_full(was_full)
  tab.click("Padlock Fun")
  tab.set_storage_full(is_full)
  tab.click("Edit Food")
  tab.type("Name", "Meals")
  tab.click("Save")
  expect asks_at_reload(tab) == is_full
}

fn asks_at_reload(tab: BrowserTab) -> Bool {
  earlier = tab.browser_messages().size
  tab.reload()
  tab.browser_messages()[earlier..] == ["Leave site?"]
}

test "on a narrow screen, Tab never lands on a control that's hidden by the tightest day" {
  set_time_limit(2m)
  (width, height) = each((900, 600), (360, 740))
  tab = open_tab("/")
  tab.resize(width, height)
  tab.focus("Add category")
  for _ in 0..31 {
    tab.press("tab")
    expect not tab.bounding_box(css(":focus")).overlaps(tab.bounding_box(css(".glance")))
  }

  expect tab.name_of(css(":focus")) == "Edit Home"
}

fn miss_a_cut_in_food(tab: BrowserTab) {
  elsewhere = Household { budget: small_budget().with_flexible(2, 40_000) }
  tab.store(:local, "household", json.encode(elsewhere), is_heard: false)
}

test "a form in a tab that's behind doesn't undo the other's slider" {
  tab = open_small()
  tab.click("Edit Food")
  tab.type("Name", "Meals")
  miss_a_cut_in_food(tab)

  // The first press catches up, and the second shows what has changed in the form.
  for _ in 0..3 { tab.click("Save") }
  expect tab.value("Meals amount") == "$400"
}

test "a mouse's drag that's canceled in a tab that's behind doesn't undo the other's slider" {
  tab = open_small()
  miss_a_cut_in_food(tab)
  tab.fire_event(slider("Food"), "pointerdown")
  for dollars in [550, 555] { slide(tab, "Food", dollars) }
  tab.fire_event(slider("Food"), "pointercancel")
  expect tab.value("Food amount") == "$400"
}

test "changes add up in a browser that has never been able to save" {
  tab = open_tab("/")
  tab.set_storage_full(true)
  for _ in 0..2 { tab.click("Next month") }
  expect tab.is_visible("May pay")
}

// Each amount is in the millions, until it's divided.
fn large_budget(divisor: Int) -> Budget {
  var budget = starting_with(-999_999_999 / divisor, june_budget())
  budget.paychecks[0].amount = 999_999_999 / divisor
  budget.paychecks[0].schedule = :monthly(15)
  budget.categories.truncate(2)
  budget.categories[0].flexible = 888_888_888 / divisor
  budget.categories[1].bills[0].amount = 777_777_777 / divisor
  budget
}

test "on a phone, amounts in the millions can be read whole" {
  tab = open_with(large_budget(1))
  tab.resize(390, 800)
  expect not tab.overflows_horizontally(css("html, .money, .equation dd"))
  expect text_of(tab, ".equation dd") == "$9,999,999.99 | $16,666,666.65 | −$6,666,666.66"
  expect tab.bounding_boxes(css(".equation dd")).all(box => box.height < 30.0)
  expect text_of(tab, ".added .tick small") == "−$20,000,000 | −$10,000,000 | $0"
  expect tab.bounding_boxes(css(".tick small"))
    .all(box => box.x >= tab.bounding_box(css("#outlook")).x)
}

test "amounts of any size are whole on any screen, each on one line with its sign" {
  set_time_limit(3m)
  var budget = large_budget(each(1, 719, 7919))
  rent = budget.categories[1].bills[0]
  for id in 2..=3 {
    budget.categories[1].bills.push(Bill { ..rent, id, name: "Insurance" })
  }

  tab = open_with(budget, versions: [Version.of("No job", Budget { ..budget, paychecks: [] })])
  tab.press_in(slider("Food"), "left")
  for width in [1400, 1024, 768, 500, 390, 360] {
    tab.resize(width, 800)
    expect not tab.overflows_horizontally(
      css("html, .panel, .glance, .money, .contents, .heading, dd, td, li, .stretches p")
    )
    expect tab.bounding_boxes(css(".amount")).all(box => box.height < 30.0 and box.x >= 16.0)
    expect minus_signs(tab, ".page") == minus_signs(tab, ".amount")
    tab.click("Edit Home")
    expect not tab.overflows_horizontally(css("dialog, dialog [inputmode=decimal]"))
    tab.click("Cancel")
  }
}

fn minus_signs(tab: BrowserTab, selector: Str) -> Int {
  text_of(tab, selector).split_text("−").list().size - 1
}

test "no slider moves down the page as the amounts grow longer" {
  set_time_limit(3m)
  var budget = large_budget(each(1, 719, 7919))
  budget.categories[0].flexible = 0
  tab = open_with(budget)
  for width in [1024, 500, 390] {
    tab.resize(width, 1000)
    before = tab.bounding_boxes(css(".slider"))
    for name in ["Food", "Home"] {
      tab.press_in(slider(name), "end")
      expect tab.bounding_boxes(css(".slider")) == before
      tab.click("Put back")
    }
  }
}

test "on a wide screen, the strip follows the sliders, but never covers the versions" {
  tab = open_tab("/")
  for (width, height) in [(1024, 700), (1280, 800), (1920, 1000)] {
    tab.resize(width, height)
    tab.focus("Delete Staying in")
    expect not tab.bounding_box(css("#outlook")).overlaps(tab.bounding_box(css(".versions")))
    expect tab.bounding_box(css("#outlook")).y > tab.bounding_box(css(".plan")).y
  }
}
