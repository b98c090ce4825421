// Tells a finger's sideways drag along a slider from a tap, a scroll or a pinch. The browser moves
// its thumb to wherever a finger lands, but only a drag should count.
import browser

// A finger has to go this many pixels before it's clear which way it's going.
const slack = 10.0

type Phase = lifted | landed(x: F64, y: F64) | dragging | ignored

// `on.spoil` is for a drag that a second finger has joined, or that the browser has interrupted.
pub helper finger_on_slider(on.drag, on.spoil) {
  var phase = Phase.lifted

  pub live is_dragging = @phase == :dragging

  // A finger is down, and isn't dragging, so wherever the thumb goes means nothing.
  pub live is_stray = @phase is :landed(_, _) | :ignored

  // Pointer events end once the page scrolls or zooms, but the browser's thumb follows these.
  pub fn watch(input: HTMLInputElement) {
    input.on_touchstart(event => land(event.touches[0]), passive: true)
    document.on_touchstart(event => if event.touches.size > 1 { ignore() }, passive: true)
    input.on_touchmove(event => move(input, event.touches[0]), passive: true)
    input.on_touchend(event => lift(input, event))
    input.on_touchcancel(event => lift(input, event))
  }

  // The finger that's on this slider, if one is, has turned out to be scrolling or pinching.
  pub fn ignore() {
    if @phase == :dragging { on.spoil() }
    if @phase != :lifted { @phase = :ignored }
  }

  fn land(touch: Touch) {
    if @phase == :lifted { @phase = :landed(touch.client_x, touch.client_y) }
  }

  fn move(input: HTMLInputElement, touch: Touch) {
    :landed(x, y) = @phase else return
    (across, down) = ((touch.client_x - x).abs(), (touch.client_y - y).abs())
    if max(across, down) < slack { return }
    if across <= down { return ignore() }

    on.drag()
    @phase = :dragging

    // As with a mouse, this enters any amount that's being typed.
    input.focus(focus_visible: false, prevent_scroll: true)
  }

  fn lift(input: HTMLInputElement, event: TouchEvent) {
    // A tap would otherwise go on to be a mouse's press.
    if event.cancelable { event.prevent_default() }
    if event.touches.all(it => it.target.as<HTMLInputElement>() != input) { @phase = :lifted }
  }
}
