import browser  // This makes `element` an HTMLInputElement.
import ../rules/category { Category }
import ../rules/money { dollars }
import ../state
import ./finger { finger_on_slider }
import ./hold { hold_on_slider }

// The browser's own slider lies over a drawing of the bills, the floor and the money that can give.
pub view Slider(category: Category) {
  live hold = hold_on_slider(category)
  live finger = finger_on_slider(on.drag: @hold.grab(:pointer), on.spoil: @hold.put_back())
  live began_at = state.amount_at_origin(category)

  // The focus may have just entered a typed amount, so a finger takes hold again from there. A
  // mouse's press has taken hold already.
  fn take_focus() {
    if @finger.is_dragging { @hold.grab(:pointer) } else if @hold.is_by_keys { @hold.grab(:keys) }
  }

  fn take_key() {
    if state.sliding_id == category.id { @hold.switch_to_keys() } else { @hold.grab(:keys) }
  }

  drawn = @hold.scale else return
  track = drawn.track

  <div class="slider" class.locked={category.is_locked}>
    <div class="groove" aria-hidden="true">
      <span class="ghost" style.width="{track.percent(@began_at)}%"></span>
      <span class="spare" style.width="{track.percent(category.amount())}%"></span>
      <span class="floor" style.width="{track.percent(category.floor())}%"></span>
    </div>
    <input
      type="range"
      aria-label={category.name}
      aria-valuetext={dollars(category.amount())}
      min="0"
      max={track.notches}
      value={drawn.notch_of(category.amount())}
      disabled={category.is_locked}
      on.mount={@finger.watch(element)}
      on.pointerdown={if not event.touch { @hold.grab(:pointer) }}
      on.focus={take_focus()}
      on.keydown={take_key()}
      on.blur={@hold.switch_to_keys()}
      on.input={if not @finger.is_stray { @hold.move_to(value) }}
      on.pointercancel={if event.touch { @finger.ignore() } else { @hold.put_back() }}
    />
  </div>
}
