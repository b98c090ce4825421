import browser
import ../rules/category { Category }
import ../rules/money { dollars }
import ../rules/track { Grip, Scale }
import ../state

// A finger has to go this many pixels before it's clear which way it's going.
const finger_slack = 10.0

// The browser moves its thumb to wherever a finger lands, but only one that's dragging counts.
type Finger = lifted | landed(x: F64, y: F64) | dragging | ignored

// The browser's own slider lies over a drawing of the bills, the floor and the money that can give.
pub view Slider(category: Category) {
  var grip = Grip()
  var grabbed_at = category.amount()
  var finger = Finger.lifted

  live began_at = state.amount_at_origin(category)
  live scale = state.scale_of(category.id, @grabbed_at)

  // This may be newer than what's drawn.
  fn amount_now() -> Int {
    (state.budget.categories.first_where(it => it.id == category.id) else category).amount()
  }

  fn grab(is_pointer: Bool) {
    @grabbed_at = amount_now()
    @grip = Grip(is_pointer: is_pointer)
  }

  fn move_to(notch: Int) {
    marked = @scale else return
    if state.slide_to(category.id, @grip.move_to(marked, notch)) { return }

    // The tab has just caught up with another, so what was taken hold of is out of date.
    @grabbed_at = amount_now()
  }

  // The finger that's on this slider, if one is, has turned out to be scrolling or pinching.
  fn ignore_finger() {
    if @finger == :dragging { state.slide_to(category.id, @grabbed_at) }
    if @finger != :lifted { @finger = :ignored }
  }

  fn land_finger(touch: Touch) {
    if @finger == :lifted { @finger = :landed(touch.client_x, touch.client_y) }
  }

  fn follow_finger(input: HTMLInputElement, touch: Touch) {
    :landed(x, y) = @finger else return
    (across, down) = ((touch.client_x - x).abs(), (touch.client_y - y).abs())
    if max(across, down) < finger_slack { return }
    if across <= down { return ignore_finger() }

    grab(true)
    @finger = :dragging

    // As with a mouse, this enters any amount that's being typed. `on.focus` then grabs again.
    input.focus(focus_visible: false, prevent_scroll: true)
  }

  fn lift_finger(input: HTMLInputElement, event: TouchEvent) {
    // A tap would otherwise go on to be a mouse's press.
    if event.cancelable { event.prevent_default() }
    if event.touches.all(it => it.target.as<HTMLInputElement>() != input) { @finger = :lifted }
  }

  // Pointer events end once the page scrolls or zooms, but the browser's thumb follows these.
  fn watch_fingers(input: HTMLInputElement) {
    input.on_touchstart(event => land_finger(event.touches[0]), passive: true)
    document.on_touchstart(event => if event.touches.size > 1 { ignore_finger() }, passive: true)
    input.on_touchmove(event => follow_finger(input, event.touches[0]), passive: true)
    input.on_touchend(event => lift_finger(input, event))
    input.on_touchcancel(event => lift_finger(input, event))
  }

  drawn = @scale else return
  track = drawn.track

  <div class="slider" class.locked={category.is_locked}>
    <div class="groove" aria-hidden="true">
      <span class="ghost" style.width="{track.percent(@began_at)}%"></span>
      <span class="spare" style.width="{track.percent(category.amount())}%"></span>
      <span class="floor" style.width="{track.percent(category.floor())}%"></span>
    </div>
    <input
      type="range"
      aria-label={category.name}
      aria-valuetext={dollars(category.amount())}
      min="0"
      max={track.notches}
      value={drawn.notch_of(category.amount())}
      disabled={category.is_locked}
      on.mount={watch_fingers(element)}
      on.pointerdown={if not event.touch { grab(true) }}
      on.focus={if @finger == :dragging { grab(true) } else if not @grip.is_pointer { grab(false) }}
      on.keydown={
        if state.sliding_id == category.id { @grip.switch_to_keys() } else { grab(false) }
      }
      on.blur={@grip.switch_to_keys()}
      on.input={if @finger is :lifted | :dragging { move_to(value) }}
      on.pointercancel={
        if event.touch { ignore_finger() } else { state.slide_to(category.id, @grabbed_at) }
      }
    />
  </div>
}
