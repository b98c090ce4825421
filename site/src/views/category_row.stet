import icons
import widgets/toasts
import ../rules/category { Category }
import ../rules/entries
import ../rules/money { dollars }
import ../state
import ./amounts { Dollars, Room, longest_up_to }
import ./category_dialog { CategoryDialog }
import ./controls { IconButton, MoneyInput }
import ./emblem { EmblemIcon }
import ./slider { Slider }
import ./words

pub view CategoryRow(category: Category) {
  var is_editing = false

  change = category.amount() - state.amount_at_origin(category)
  most_flexible: Int = if category.is_locked {
    category.flexible
  } else {
    longest_up_to(state.track_length - category.billed())
  }

  left = if state.budget.is_in_balance_month() {
    some(entries.left_to_spend(state.budget, category))
  } else {
    none
  }

  <div class="category emblem-{category.emblem.name}">
    <div class="heading">
      <div class="label">
        <EmblemIcon emblem={category.emblem}/>
        <div class="title">
          <h3 title={category.name}>{category.name}</h3>
          <span class="standing">{words.standing(state.budget.categories, category)}</span>
        </div>
        if change != 0 {
          <span class="change"><Dollars cents={change} is_change/></span>
        }
      </div>
      <div class="controls">
        <MoneyInput
          aria-label="{category.name} amount"
          inputmode="decimal"
          cents={category.amount()}
          most={state.track_length}
          disabled={category.is_locked}
          on.enter={enter_amount(category.id, value)}
        />
        <IconButton
          label="Padlock {category.name}"
          icon={if category.is_locked { icons.lock } else { icons.lock_open }}
          aria-pressed={category.is_locked}
          on.click={state.change_budget(budget => budget.toggle_lock(category.id))}
        />
        <IconButton label="Edit {category.name}" icon={icons.pencil} on.click={@is_editing = true}/>
      </div>
    </div>
    <Slider category={category}/>
    <p class="details">
      <span class="contents">
        <Room longest={words.contents(category, most_flexible, left.map(_ => most_flexible))}>
          {words.contents(category, category.flexible, left)}
        </Room>
      </span>
      <span class="floor">"Floor {dollars(category.floor())}"</span>
    </p>
  </div>
  if @is_editing {
    <CategoryDialog category={copy category} on.close={@is_editing = false}/>
  }
}

// A typed amount moves the slider. If that can't go all the way, the person is told why.
fn enter_amount(id: Int, wanted: Int) {
  if not state.slide_to(id, wanted) { return }
  category = state.budget.categories.first_where(it => it.id == id) else return
  stop = "{category.name} stops at {dollars(category.amount())}"
  if category.amount() > wanted { toasts.show("{stop}, which is its floor.") }
  if category.amount() < wanted { toasts.show("{stop}, since nothing else can give.") }
}
