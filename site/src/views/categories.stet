import ../state
import ./category_row { CategoryRow }

pub view Categories() {
  <section class="panel" aria-labelledby="categories-title">
    <header>
      <hgroup>
        <h2 id="categories-title">"What gives way first"</h2>
        <p>"Raise a slider, and the others drain from the top down."</p>
      </hgroup>
    </header>
    for category in state.budget.categories { <CategoryRow category={category}/> }
  </section>
}
