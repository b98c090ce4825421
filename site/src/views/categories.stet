import extra/sortable { Sortable }
import ../state
import ./category_row { CategoryRow }

pub view Categories() {
  <section class="panel" aria-labelledby="categories-title">
    <header>
      <hgroup>
        <h2 id="categories-title">"What gives way first"</h2>
        <p>"Raise one, and the others drain from the top, down to their hatched floors."</p>
      </hgroup>
    </header>
    <Sortable
      items={state.budget.categories}
      id={category => category.id}
      name={category => category.name}
      label="Categories, in the order that they give way"
      by_handle_only
      on.move={state.change_budget(budget => value.apply(edit budget.categories, it => it.id))}
    >
      view row(category) { <CategoryRow category={category}/> }
    </Sortable>
  </section>
}
