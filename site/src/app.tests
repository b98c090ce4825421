import json
import test_tabs { css, open_tab }
import ./driving { amounts, open_small, open_with, slide, slider }
import ./rules/fixtures { small_budget }
import ./rules/household { Household }
import ./rules/money

with test_tabs

test "a first visit shows the example" {
  expect amounts(open_tab("/")) == "$135.49 $180 $240 $520 $647.40 $211.25 $1,250"
}

test "changes outlast a reload" {
  tab = open_small()
  slide(tab, "Food", 520)
  tab.reload()
  expect amounts(tab) == "$80 $200 $520 $1,200"
}

test "saved text that can't be read is reported" {
  tab = open_small()
  tab.store(:local, "household", "[1, 2")
  tab.reload()
  expect tab.is_visible("What this browser had saved couldn’t be read, so here is the example.")
}

test "the sliders still work when the browser can't save" {
  tab = open_small()
  tab.set_storage_full(true)
  slide(tab, "Food", 520)
  expect amounts(tab) == "$80 $200 $520 $1,200"
}

test "on a phone, the page fits, and the tightest day stays in sight of the sliders" {
  tab = open_small()
  tab.resize(360, 740)
  tab.hover(slider("Fun"))
  slide(tab, "Food", 300)
  expect not tab.overflows_horizontally(css("html"))
  expect tab.texts(css(".glance b")) == ["−$390"]
  expect tab.texts(css(".glance small")) == ["Tightest day, Apr 19"]
  expect 0.0 < tab.bounding_box(css(".glance")).y < 700.0
}

test "random use never breaks the page, and the rows still add up to the pay" {
  set_time_limit(5m)
  tab = open_tab("/")
  for _ in 0..6 {
    tab.run_random_steps(25)
    [pay, _, unassigned] = tab.texts(css(".equation dd")) else panic("the sum is missing")
    expect amounts(tab).words().list().sum(cents_in) + cents_in(unassigned) == cents_in(pay)
  }
}

fn cents_in(shown: Str) -> Int { money.parse(shown) else panic("that isn't an amount") }

test "a tab that missed another's save doesn't erase it" {
  tab = open_small()
  var elsewhere = Household { budget: small_budget() }
  elsewhere.save_version("Elsewhere")
  tab.store(:local, "household", json.encode(elsewhere), is_heard: false)
  slide(tab, "Food", 400)
  tab.reload()
  expect tab.is_visible("Delete Elsewhere")
}
