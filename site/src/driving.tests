// Helpers for the page tests.
import json
import test_tabs { BrowserTab, css, open_blank_tab }
import ./rules/budget { Budget }
import ./rules/fixtures { small_budget }
import ./rules/household { Household, Version }

// What `amounts` gives on a first visit.
pub const example_amounts = "$135.49 $180 $240 $520 $647.40 $211.25 $1,250"

pub fn open_with(budget: Budget, versions: List<Version> = []) -> BrowserTab {
  tab = open_blank_tab()
  tab.store(:local, "household", json.encode(Household { budget, versions }))
  tab.visit("/")
  tab
}

pub fn open_small() -> BrowserTab { open_with(small_budget()) }

// A first visit, with a touch screen.
pub fn open_on_a_phone(height: Int = 1000) -> BrowserTab {
  tab = open_blank_tab()
  tab.add_touch_screen()
  tab.resize(390, height)
  tab.visit("/")
  tab
}

pub fn balance_shown(tab: BrowserTab) -> Text { tab.texts(css(".balance p > *")).join(" ") }

pub fn amounts(tab: BrowserTab) -> Text {
  names = tab.texts(css(".category h3"))
  names.map(name => tab.attribute(slider(name), "aria-valuetext") else "none").join(" ")
}

pub fn slider(name: Str) -> Text { css("input[type=range][aria-label='{name}']") }

// The small budget's sliders have a notch for each $5.
pub fn slide(tab: BrowserTab, name: Str, dollars: Int) { tab.type(slider(name), "{dollars / 5}") }

pub fn enter_balance(tab: BrowserTab, amount: Str, date: Str) {
  tab.click("Enter balance")
  tab.type("Balance", amount)
  tab.type("Date", date)
  tab.click("Save")
}

pub fn save_as(tab: BrowserTab, name: Str) {
  tab.type("Version name", name)
  tab.press("enter")
}

// Takes steps such as "Edit Fun > Name=Games > Save". One that has "=" types, and the others click.
pub fn take_steps(tab: BrowserTab, steps: Str) {
  for step in steps.split_text(" > ") {
    match step.cut('=') {
      (field, some(typed)) => tab.type(field, typed)
      (button, none) => tab.click(button)
    }
  }
}

pub fn downloaded_backup(tab: BrowserTab) -> Text {
  take_steps(tab, "More > Download a backup")
  tab.downloads().last()?.text() else panic("nothing was downloaded")
}

pub fn restore_backup(tab: BrowserTab, text: Str) {
  tab.add_file("backup.json", "application/json", text.bytes)
  take_steps(tab, "More > Restore a backup… > Backup file=backup.json")
}

pub fn text_of(tab: BrowserTab, selector: Str) -> Text { tab.texts(css(selector)).join(" | ") }

// Checks that the day numbers on each row of the strip have a clear space between them, and that
// some are shown.
pub fn expect_numbers_apart(tab: BrowserTab) {
  dates = tab.bounding_boxes(css(".date"))
  expect dates.size >= 9
  for at in 1..dates.size {
    (left, right) = (dates[at - 1], dates[at])
    expect right.y > left.y + left.height or right.x - (left.x + left.width) >= 4.5
  }
}
