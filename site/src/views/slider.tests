import test_tabs { BrowserTab, css, open_blank_tab }
import ../driving { amounts, open_small, open_with, slide, slider }
import ../rules/fixtures { small_budget }

with test_tabs

const odd_amounts = "$100 $200 $451.37 $1,200"

fn open_odd() -> BrowserTab {
  var budget = small_budget()
  budget.categories[2].flexible = 45_137
  open_with(budget)
}

test "raising a slider drains the others from the top, and stops when they're at their floors" {
  tab = open_small()
  slide(tab, "Home", 1300)
  expect amounts(tab) == "$50 $200 $450 $1,300"
  slide(tab, "Home", 1400)
  expect amounts(tab) == "$20 $200 $380 $1,400"
  slide(tab, "Fun", 1000)
  expect amounts(tab) == "$300 $200 $300 $1,200"
  expect tab.value(slider("Fun")) == "60"
}

test "dragging away, letting go and dragging back to about the same place restores every cent" {
  tab = open_odd()
  width = tab.bounding_box(slider("Food")).width
  home = 6.0 + (width - 12.0) * 451.37 / 1480.0
  tab.point_at(slider("Food"), home, 12.0)
  tab.pointer_down()
  tab.point_at(slider("Food"), width - 10.0, 12.0)
  tab.pointer_up()
  expect amounts(tab) == "$20 $200 $580 $1,200"
  tab.pointer_down()
  tab.point_at(slider("Food"), home + 4.0, 12.0)
  tab.pointer_up()
  expect amounts(tab) == odd_amounts
}

test "the arrow keys go away and back too" {
  tab = open_odd()
  for _ in 0..12 { tab.press_in(slider("Food"), "right") }
  expect amounts(tab) == "$90 $200 $510 $1,200"
  for _ in 0..12 { tab.press("left") }
  expect amounts(tab) == odd_amounts
}

test "a touch that turns into a scroll changes nothing" {
  tab = open_odd()
  tab.fire_event(slider("Food"), "pointerdown")
  slide(tab, "Food", 550)
  expect amounts(tab) == "$50 $200 $550 $1,200"
  tab.fire_event(slider("Food"), "pointercancel")
  expect amounts(tab) == odd_amounts
}

test "a finger on a phone can drag away and back" {
  tab = open_blank_tab()
  tab.add_touch_screen()
  tab.resize(390, 1000)
  tab.visit("/")
  before = amounts(tab)
  tab.finger_down(slider("Eating out"), 50.0, 12.0)
  for x in [100.0, 200.0] { tab.finger_move(slider("Eating out"), x, 12.0) }
  expect amounts(tab) == "$35.49 $558.22 $240 $360 $597.40 $211.25 $1,250"
  for x in [100.0, 51.0] { tab.finger_move(slider("Eating out"), x, 12.0) }
  tab.finger_up()
  expect amounts(tab) == before
}

// With Home padlocked, the track is as long as its $1,200.
test "a slider draws its floor, its amount, and what it had before it gave" {
  tab = open_small()
  tab.click("Padlock Home")
  slide(tab, "Fun", 240)
  widths = ["floor", "spare", "ghost"].map(part => {
    tab.attribute(css(".slider:has([aria-label=Food]) .{part}"), "style") else ""
  })

  expect widths.join(" ") == "width: 25%; width: 30%; width: 37.5%;"
}
