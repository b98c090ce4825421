// Helpers for the page tests.
import json
import test_tabs { BrowserTab, css, open_blank_tab }
import ./rules/budget { Budget }
import ./rules/fixtures { small_budget }
import ./rules/household { Household, Version }

pub fn open_with(budget: Budget, versions: List<Version> = []) -> BrowserTab {
  tab = open_blank_tab()
  tab.store(:local, "household", json.encode(Household { budget, versions }))
  tab.visit("/")
  tab
}

pub fn open_small() -> BrowserTab { open_with(small_budget()) }

pub fn balance_shown(tab: BrowserTab) -> Text { tab.texts(css(".balance p > *")).join(" ") }

pub fn amounts(tab: BrowserTab) -> Text {
  names = tab.texts(css(".category h3"))
  names.map(name => tab.attribute(slider(name), "aria-valuetext") else "none").join(" ")
}

pub fn slider(name: Str) -> Text { css("input[type=range][aria-label='{name}']") }

// The small budget's sliders have a notch for each $5.
pub fn slide(tab: BrowserTab, name: Str, dollars: Int) { tab.type(slider(name), "{dollars / 5}") }

pub fn enter_balance(tab: BrowserTab, amount: Str, date: Str) {
  tab.click("Enter balance")
  tab.type("Balance", amount)
  tab.type("Date", date)
  tab.click("Save")
}

pub fn text_of(tab: BrowserTab, selector: Str) -> Text { tab.texts(css(selector)).join(" | ") }
