import icons { Icon }
import extra/sortable { Sortable }
import ../state
import ./category_dialog { CategoryDialog }
import ./category_row { CategoryRow }

pub view Categories() {
  var is_adding = false

  <section class="panel" aria-labelledby="categories-title">
    <header>
      <hgroup>
        <h2 id="categories-title">"What gives way first"</h2>
        <p>"Raise one, and the others drain from the top down."</p>
      </hgroup>
      <button class="small" on.click={@is_adding = true}>
        <Icon name={icons.plus}/>"Add category"
      </button>
    </header>
    if state.budget.categories.is_empty() {
      <p class="empty">
        "Add your pay first. Then add categories, such as Home for the rent, and Groceries."
      </p>
    }
    <Sortable
      items={state.budget.categories}
      id={category => category.id}
      name={category => category.name}
      label="Categories, in the order that they give way"
      by_handle_only
      on.move={state.change_budget(budget => value.apply(edit budget.categories, it => it.id))}
    >
      view row(category) { <CategoryRow category={category}/> }
    </Sortable>
  </section>
  if @is_adding {
    <CategoryDialog category={none} on.close={@is_adding = false}/>
  }
}
