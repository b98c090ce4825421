// A button may close its form or move, and leave something else under the rest of a double click or
// tap. Stet keeps that from the page's handlers, but not from the browser's own controls.
import browser

// Not every browser counts taps, so one that's this soon and this near repeats the last.
const double_tap_ms = 500.0
const double_tap_pixels = 30.0

type Target = form_button | other_button | no_button

// The latest press that wasn't a repeat.
data Press { target: Target, ms: F64, x: F64, y: F64 }

var first: Press? = none
var is_touch = false
var is_repeat = false

pub fn guard_double_presses() {
  document.on_pointerdown(event => @is_touch = event.pointer_type == "touch", capture: true)
  document.on_mousedown(event => begin_press(event), capture: true)
  document.on_click(event => end_press(event), capture: true)
}

// A finger's tap also comes here, as it lifts.
fn begin_press(event: MouseEvent) {
  press = Press {
    target: target_of(event),
    ms: event.time_stamp,
    x: F64(event.client_x),
    y: F64(event.client_y),
  }

  @is_repeat = @first is some(first) and (event.detail > 1 or (@is_touch and press.follows(first)))
  if not @is_repeat { @first = press }

  // This is what would move a slider, open a select or take the focus.
  if @is_repeat and @first?.target != :no_button { event.prevent_default() }
}

// Other buttons, such as Next month, count every press. A key's click has no detail.
fn end_press(event: MouseEvent) {
  if not @is_repeat or event.detail == 0 or @first?.target != :form_button { return }
  event.prevent_default()
  event.stop_propagation()
}

fn Press.follows(self, earlier: Press) -> Bool {
  distance = max((@x - earlier.x).abs(), (@y - earlier.y).abs())
  @ms - earlier.ms < double_tap_ms and distance < double_tap_pixels
}

fn target_of(event: MouseEvent) -> Target {
  button = event.target?.as<Element>()?.closest("button") else return :no_button
  if button.closest("form, dialog") is none { :other_button } else { :form_button }
}
