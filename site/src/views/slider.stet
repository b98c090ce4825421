import ../rules/category { Category }
import ../rules/money { dollars }
import ../rules/track { Grip, Scale }
import ../state

// The browser's own slider lies over a drawing of the bills, the floor and the money that can give.
pub view Slider(category: Category) {
  var grip = Grip()
  var grabbed_at = category.amount()

  live began_at = state.amount_at_origin(category)
  live scale = state.scale_of(category.id, @grabbed_at)

  fn grab(is_pointer: Bool) {
    @grabbed_at = category.amount()
    @grip = Grip(is_pointer: is_pointer)
  }

  fn move_to(notch: Int) {
    marked = @scale else return
    if state.slide_to(category.id, @grip.move_to(marked, notch)) { return }

    // The tab has just caught up with another, so what was taken hold of is out of date.
    now = state.budget.categories.first_where(it => it.id == category.id) else return
    @grabbed_at = now.amount()
  }

  drawn = @scale else return
  track = drawn.track

  <div class="slider" class.locked={category.is_locked}>
    <div class="groove" aria-hidden="true">
      <span class="ghost" style.width="{track.percent(@began_at)}%"></span>
      <span class="spare" style.width="{track.percent(category.amount())}%"></span>
      <span class="floor" style.width="{track.percent(category.floor())}%"></span>
    </div>
    <input
      type="range"
      aria-label={category.name}
      aria-valuetext={dollars(category.amount())}
      min="0"
      max={track.notches}
      value={drawn.notch_of(category.amount())}
      disabled={category.is_locked}
      on.pointerdown={grab(true)}
      on.focus={if not @grip.is_pointer { grab(false) }}
      on.keydown={
        if state.sliding_id == category.id { @grip.switch_to_keys() } else { grab(false) }
      }
      on.blur={@grip.switch_to_keys()}
      on.input={move_to(value)}
      // A finger that turns out to be scrolling the page has changed nothing.
      on.pointercancel={state.slide_to(category.id, @grabbed_at)}
    />
  </div>
}
