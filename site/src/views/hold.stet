// Remembers how and where a category's slider was taken hold of, and turns its notches into
// amounts.
import ../rules/category { Category }
import ../rules/track { Grip, Means }
import ../state

pub helper hold_on_slider(category: Category) {
  var grip = Grip(:keys)
  var grabbed_at = category.amount()

  pub live scale = state.scale_of(category.id, @grabbed_at)
  pub live is_by_keys = @grip.means == :keys

  pub fn grab(means: Means) {
    @grabbed_at = amount_now()
    @grip = Grip(means)
  }

  // Unlike `grab`, this keeps the amount that it was taken hold of at.
  pub fn switch_to_keys() { @grip.switch_to_keys() }

  pub fn move_to(notch: Int) {
    marked = @scale else return
    if state.slide_to(category.id, @grip.move_to(marked, notch)) { return }

    // The tab has just caught up with another, so what was taken hold of is out of date.
    @grabbed_at = amount_now()
  }

  pub fn put_back() { state.slide_to(category.id, @grabbed_at) }

  // This may be newer than what's drawn.
  fn amount_now() -> Int {
    (state.budget.categories.first_where(it => it.id == category.id) else category).amount()
  }
}
