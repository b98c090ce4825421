import test_tabs { BrowserTab, css, open_tab, wait }
import ../driving {
  amounts, balance_shown, enter_balance, example_amounts, open_on_a_phone, open_small, open_with,
  save_as, slide, slider,
}
import ../rules/fixtures { small_budget }
import ../rules/money { Cents }

with test_tabs

const odd_amounts = "$100 $200 $451.37 $1,200"

fn open_odd() -> BrowserTab {
  var budget = small_budget()
  budget.categories[2].flexible = 45_137
  open_with(budget)
}

test "raising a slider drains the others from the top, and stops when they're at their floors" {
  tab = open_small()
  slide(tab, "Home", 1300)
  expect amounts(tab) == "$50 $200 $450 $1,300"
  slide(tab, "Home", 1400)
  expect amounts(tab) == "$20 $200 $380 $1,400"
  slide(tab, "Fun", 1000)
  expect amounts(tab) == "$300 $200 $300 $1,200"
  expect tab.value(slider("Fun")) == "60"
}

test "dragging away, letting go and dragging back to about the same place restores every cent" {
  tab = open_odd()
  width = tab.bounding_box(slider("Food")).width
  home = 6.0 + (width - 12.0) * 451.37 / 1480.0
  tab.point_at(slider("Food"), home, 12.0)
  tab.pointer_down()
  tab.point_at(slider("Food"), width - 10.0, 12.0)
  tab.pointer_up()
  expect amounts(tab) == "$20 $200 $580 $1,200"
  tab.pointer_down()
  tab.point_at(slider("Food"), home + 4.0, 12.0)
  tab.pointer_up()
  expect amounts(tab) == odd_amounts

  // What pulled the pointer in mustn't hold the keys.
  tab.press("right")
  expect tab.value("Food amount") == "$455"
}

test "the arrow keys go away and back too" {
  tab = open_odd()
  for _ in 0..12 { tab.press_in(slider("Food"), "right") }
  expect amounts(tab) == "$90 $200 $510 $1,200"
  for _ in 0..12 { tab.press("left") }
  expect amounts(tab) == odd_amounts
}

test "a mouse's drag that the browser cancels is put back" {
  tab = open_odd()
  tab.fire_event(slider("Food"), "pointerdown")
  slide(tab, "Food", 550)
  expect amounts(tab) == "$50 $200 $550 $1,200"
  tab.fire_event(slider("Food"), "pointercancel")
  expect amounts(tab) == odd_amounts
}

test "a finger on a phone can drag away and back" {
  tab = open_on_a_phone()
  before = amounts(tab)
  tab.finger_down(slider("Eating out"), 50.0, 12.0)
  for x in [100.0, 200.0] { tab.finger_move(slider("Eating out"), x, 12.0) }
  expect amounts(tab) == "$35.49 $558.22 $240 $360 $597.40 $211.25 $1,250"
  for x in [100.0, 51.0] { tab.finger_move(slider("Eating out"), x, 12.0) }
  tab.finger_up()
  expect amounts(tab) == before
}

// With Home padlocked, the track is as long as its $1,200.
test "a slider draws its floor, its amount, and what it had before it gave" {
  tab = open_small()
  tab.click("Padlock Home")
  slide(tab, "Fun", 240)
  expect widths(tab, "Food") == "width: 25%; width: 30%; width: 37.5%;"
  expect widths(tab, "Home") == "width: 100%; width: 100%; width: 100%;"
  expect tab.value(slider("Home")) == "240" and tab.attribute(slider("Home"), "max") == "240"
}

fn widths(tab: BrowserTab, name: Str) -> Text {
  styles = ["floor", "spare", "ghost"].map(part => {
    tab.attribute(css(".slider:has([aria-label={name}]) .{part}"), "style") else ""
  })

  styles.join(" ")
}

// Food's floor is $300, and the most that it can reach is $580.
fn open_with_food(flexible: Cents) -> BrowserTab {
  var budget = small_budget()
  budget.categories[0].flexible = 2000
  budget.categories[2].flexible = flexible
  open_with(budget)
}

// Points at an amount on Food's slider, whose track is `length` dollars long.
fn point_at_food(tab: BrowserTab, dollars: F64, length: F64 = 1480.0) {
  width = tab.bounding_box(slider("Food")).width
  tab.point_at(slider("Food"), 6.0 + (width - 12.0) * dollars / length, 12.0)
}

test "the keys come back to an amount that's within a notch of its floor, or of its most" {
  (flexible, away, back, limit) =
    each((30_137, "left", "right", "$300"), (57_863, "right", "left", "$580"))
  tab = open_with_food(flexible)
  before = amounts(tab)
  tab.press_in(slider("Food"), away)
  expect tab.value("Food amount") == limit
  tab.press(back)
  expect amounts(tab) == before
}

test "a pointer comes back to such an amount too, whether or not it lets go" {
  (flexible, away, limit) = each((30_137, 100.0, "$300"), (57_863, 900.0, "$580"))
  tab = open_with_food(flexible)
  before = amounts(tab)
  for lets_go in [true, false] {
    point_at_food(tab, F64(flexible) / 100.0)
    tab.pointer_down()
    point_at_food(tab, away)
    expect tab.value("Food amount") == limit
    if lets_go {
      tab.pointer_up()
      tab.pointer_down()
    }

    point_at_food(tab, F64(flexible) / 100.0)
    tab.pointer_up()
    expect amounts(tab) == before
  }
}

test "an amount that's within a notch of the track's end can still be slid to it, and back" {
  var budget = small_budget()
  budget.categories[2].flexible_floor = 0
  budget.categories[2].flexible = 137
  tab = open_with(budget)
  tab.press_in(slider("Food"), "left")
  expect tab.value("Food amount") == "$0"
  tab.press("right")
  expect tab.value("Food amount") == "$1.37"
}

// What Fun frees goes to the overrun, so a track that was measured afresh would be $80 shorter.
test "in a plan that's over its pay, a second slider keeps its scale under the pointer" {
  var budget = small_budget()
  budget.paychecks[0].amount = 80_000
  tab = open_with(budget)
  slide(tab, "Fun", 20)
  point_at_food(tab, 450.0, length: 1430.0)
  tab.pointer_down()
  point_at_food(tab, 100.0, length: 1430.0)
  expect amounts(tab) == "$20 $200 $300 $1,200"
  point_at_food(tab, 450.0, length: 1430.0)
  tab.pointer_up()
  expect amounts(tab) == "$20 $200 $450 $1,200"
}

test "the keys stop at an amount that was typed along the way, and at the one before it" {
  tab = open_odd()
  tab.type("Food amount", "452.10")
  tab.press("enter")
  for (key, shown) in [("right", "$460"), ("left", "$452.10"), ("left", "$451.37")] {
    tab.press_in(slider("Food"), key)
    expect tab.value("Food amount") == shown
  }
}

test "a slider that another has drained comes back to what it was left with" {
  tab = open_small()
  tab.type("Home amount", "1,478.63")
  tab.press("enter")
  tab.press_in(slider("Food"), "left")
  expect amounts(tab) == "$20 $200 $300 $1,478.63"
  tab.press("right")
  expect amounts(tab) == "$20 $200 $301.37 $1,478.63"
}

test "a finger that scrolls over another slider doesn't stop the first from coming back" {
  tab = open_on_a_phone()
  before = amounts(tab)
  slide(tab, "Eating out", 400)
  tab.finger_down(slider("Groceries"), 200.0, 12.0)
  tab.finger_move(slider("Groceries"), 200.0, -150.0)
  tab.finger_up()
  expect amounts(tab) == "$35.49 $400 $240 $468.22 $647.40 $211.25 $1,250"
  slide(tab, "Eating out", 180)
  expect amounts(tab) == before
}

test "a slider comes back after a look at next month, from another starting balance" {
  tab = open_small()
  slide(tab, "Food", 580)
  tab.click("Next month")
  enter_balance(tab, "7", "2027-05-15")
  tab.click("Put back")
  expect amounts(tab) == "$100 $200 $450 $1,200"
  expect tab.is_visible("May pay") and balance_shown(tab) == "$7 on May 15, 2027"
}

test "a slider comes back after another tab has saved a version" {
  (first, second) = (open_small(), open_tab("/"))
  slide(first, "Food", 580)
  save_as(second, "Feast")
  slide(first, "Food", 450)
  expect amounts(first) == "$100 $200 $450 $1,200" and first.is_visible("Open Feast")
}

// The example, once Groceries has been raised to $600.
const raised_amounts = "$123.71 $180 $240 $600 $647.40 $211.25 $1,250"

// How many pixels that share of a slider's width is.
fn along(tab: BrowserTab, name: Str, share: F64) -> F64 {
  share * tab.bounding_box(slider(name)).width
}

test "an amount that's being typed outlasts a scroll that starts on its slider" {
  tab = open_on_a_phone()
  tab.type("Groceries amount", "600")
  tab.finger_down(slider("Groceries"), 200.0, 12.0)
  tab.finger_move(slider("Groceries"), 200.0, -150.0)
  tab.finger_up()
  tab.press("enter")
  expect amounts(tab) == raised_amounts
}

test "a tap and a pinch on a slider change nothing, and a drag still goes away and back" {
  tab = open_on_a_phone()
  (groceries, x) = (slider("Groceries"), along(tab, "Groceries", 0.6))
  tab.finger_down(groceries, x, 12.0)
  tab.finger_up()
  expect amounts(tab) == example_amounts and tab.is_disabled("Undo")
  tab.finger_down(groceries, x, 12.0)
  tab.finger_down(groceries, x - 40.0, 12.0, finger: 2)
  tab.finger_move(groceries, x + 60.0, 12.0)
  tab.finger_move(groceries, x - 100.0, 12.0, finger: 2)
  for finger in [2, 1] { tab.finger_up(finger: finger) }
  expect amounts(tab) == example_amounts and tab.is_disabled("Undo")
  thumb = 10.0 + (along(tab, "Groceries", 1.0) - 20.0) * 520.0 / 1250.0
  tab.finger_down(groceries, thumb, 12.0)
  tab.finger_move(groceries, x, 12.0)
  expect amounts(tab) == "$35.49 $108.22 $240 $760 $647.40 $211.25 $1,250"
  tab.finger_move(groceries, thumb, 12.0)
  tab.finger_up()
  expect amounts(tab) == example_amounts
}

// All that a finger may do on a slider, other than dragging along it alone.
type Gesture =
  | tap
  | shaky_tap
  | long_press
  | interrupted
  | scroll
  | slanted_scroll
  | scroll_and_swerve
  | pinch
  | pinch_with_a_finger_elsewhere
  | join_a_finger_elsewhere
  | go_on_after_a_pinch

// The last finger is left down.
fn begin(tab: BrowserTab, gesture: Gesture, target: Str, x: F64) {
  elsewhere = css("#categories-title")
  if gesture == :join_a_finger_elsewhere { tab.finger_down(elsewhere, 20.0, 10.0, finger: 2) }
  tab.finger_down(target, x, 12.0)
  match gesture {
    :tap | :interrupted => {}
    :shaky_tap => tab.finger_move(target, x + 6.0, 14.0)
    :long_press => wait(1s)
    :scroll => tab.finger_move(target, x, -60.0)
    :slanted_scroll => tab.finger_move(target, x + 40.0, -50.0)
    :scroll_and_swerve => for across in [0.0, 70.0] { tab.finger_move(target, x + across, -30.0) }
    :pinch | :go_on_after_a_pinch => tab.finger_down(target, x - 30.0, 12.0, finger: 2)
    :pinch_with_a_finger_elsewhere => tab.finger_down(elsewhere, 20.0, 10.0, finger: 2)
    :join_a_finger_elsewhere => {}
  }

  if gesture is :pinch | :pinch_with_a_finger_elsewhere | :join_a_finger_elsewhere {
    tab.finger_move(target, x + 50.0, 12.0)
    tab.finger_up(finger: 2)
  } else if gesture == :go_on_after_a_pinch {
    tab.finger_up(finger: 2)
    tab.finger_move(target, x + 50.0, 12.0)
  }
}

test "no touch but a sideways drag moves a thumb or an amount, or disturbs what's being typed" {
  set_time_limit(4m)
  gesture = each(Gesture.all)
  tab = open_on_a_phone()
  tab.type("Groceries amount", "600")

  // The last is on the thumb itself.
  for (name, share) in [("Fun", 0.6), ("Groceries", 0.15), ("Groceries", 0.42)] {
    notch = tab.value(slider(name))
    begin(tab, gesture, slider(name), along(tab, name, share))
    expect amounts(tab) == example_amounts and tab.value(slider(name)) == notch
    if gesture == :interrupted { tab.cancel_touch() } else { tab.finger_up() }
    expect tab.stored(:local, "household") is none and tab.is_disabled("Undo")
    expect tab.value("Groceries amount") == "600" and tab.value(slider(name)) == notch
  }

  tab.press("enter")
  expect amounts(tab) == raised_amounts
  tab.press_in(slider("Groceries"), "right")
  expect tab.value("Groceries amount") == "$605"
}

test "a drag that a second finger joins, or that's interrupted, is put back" {
  second = each(slider("Groceries"), slider("Fun"), css("#categories-title"), "")
  tab = open_on_a_phone()
  tab.finger_down(slider("Groceries"), 130.0, 12.0)
  tab.finger_move(slider("Groceries"), 180.0, 12.0)
  expect amounts(tab) != example_amounts
  if second.is_empty() {
    tab.cancel_touch()
  } else {
    tab.finger_down(second, 40.0, 10.0, finger: 2)
    tab.finger_move(slider("Groceries"), 230.0, 12.0)
    for finger in [1, 2] { tab.finger_up(finger: finger) }
  }

  expect amounts(tab) == example_amounts and tab.is_disabled("Undo")
}

test "a finger's drag enters what was being typed first, as a mouse's does" {
  name = each("Fun", "Groceries")
  tab = open_on_a_phone()
  tab.type("Groceries amount", "600")
  tab.finger_down(slider(name), 130.0, 12.0)
  tab.finger_move(slider(name), 230.0, 12.0)
  expect tab.value("Groceries amount") != "$600"
  tab.cancel_touch()
  expect amounts(tab) == raised_amounts
}
