import calls
import editing { Draft }
import form_state
import icons { Icon }
import locale
import widgets/dialog
import ../rules/budget { Budget }
import ../rules/category { Category, Emblem, unused_emblem }
import ../rules/ids
import ../rules/money { dollars }
import ../state
import ./category_form { BillForm, CategoryForm, Rhythm }
import ./controls { IconButton }
import ./emblem { EmblemIcon }
import ./fields { DaySelect, FormButtons }
import ./words

// Edits a category, or adds one if it's given none.
pub view CategoryDialog(category: Category?, on.close) {
  var draft = Draft.of(category.map(it => CategoryForm.of(it))).preset((edit fresh) => {
    if category is none { fresh.emblem.set(unused_emblem(state.budget.categories)) }
  })

  live id = category?.id else ids.fresh(state.budget.categories.map(it => it.id))
  live is_locked = category?.is_locked else false

  // Taking an Edit makes the form stop and say so if another tab has changed this category.
  fn save_edit(change: calls.Edit<CategoryForm>) { save(form_state.typed(change)) }

  fn save(entered: CategoryForm) {
    saved = entered.category(@id, @is_locked)
    if state.change_budget(budget => budget.put_category(saved)) { on.close() }
  }

  fn delete() {
    deleted = @id
    if state.change_budget(budget => budget.delete_category(deleted)) { on.close() }
  }

  <dialog.AlertDialog
    class="category-dialog"
    aria-labelledby="category-title"
    on.close={on.close()}
  >
    <form
      id="category-form"
      edits={edit @draft}
      key="category"
      on.submit={if category is none { save(form) } else { save_edit(form) }}
    >
      <h2 id="category-title">
        if category is none { "Add a category" } else { "Edit category" }
      </h2>
      <label>"Name" <input value={edit @draft.name} maxlength="40" required autofocus/></label>
      <div class="emblems" role="radiogroup" aria-label="Picture">
        for emblem in Emblem.all {
          <label class="emblem-{emblem.name}">
            <input
              type="radio"
              name="picture"
              aria-label={emblem.name}
              value={emblem.name}
              checked={edit @draft.emblem}
            />
            <EmblemIcon emblem={emblem}/>
          </label>
        }
      </div>
      <BillFields bills={edit @draft.bills}/>
      <SpendingFields draft={edit @draft}/>
      if @draft.value() is some(entered) {
        <p class="preview">{preview(state.budget, entered.category(@id, @is_locked))}</p>
      }
      <FormButtons
        form_id="category-form"
        can_delete={category is not none}
        on.delete={delete()}
        on.cancel={on.close()}
      />
    </form>
  </dialog.AlertDialog>
}

view BillFields(edit bills: Draft<List<BillForm>>) {
  var added_id: Int? = none

  // A form's row may never have the id of one that was removed, so these aren't counted up.
  fn add() {
    id = Random.below(1 << 50)
    @bills.add().id.set(id)
    @added_id = id
  }

  <div class="group" role="group" aria-label="Bills" tabindex="-1">
    <h3>"Bills " <small>"are due on a date, and never give way"</small></h3>
    for at, bill in @bills {
      label = "Bill {at + 1}"
      <div class="bill-fields">
        <input
          aria-label="{label} name"
          placeholder="Name"
          maxlength="40"
          required
          autofocus={bill.id.value() == @added_id}
          value={edit @bills[at].name}
        />
        <input
          aria-label="{label} amount"
          placeholder="$"
          inputmode="decimal"
          required
          value={edit @bills[at].amount}
        />
        <DaySelect aria-label="{label} day" day={edit @bills[at].day}/>
        <IconButton label="Remove bill {at + 1}" icon={icons.x} on.click={_ = @bills.remove(at)}/>
      </div>
    }
    <button type="button" class="small" on.click={add()}>
      <Icon name={icons.plus}/>"Add a bill"
    </button>
  </div>
}

view SpendingFields(edit draft: Draft<CategoryForm?>) {
  <div class="group" role="group" aria-label="Flexible spending">
    <h3>"Flexible spending " <small>"is what the slider moves"</small></h3>
    <div class="field-row">
      <label>
        "Each month" <input inputmode="decimal" placeholder="$0" value={edit @draft.flexible}/>
      </label>
      <label>
        "Never below" <input inputmode="decimal" placeholder="$0" value={edit @draft.floor}/>
      </label>
    </div>
    <div class="field-row">
      <label>
        "Spent"
        <select value={edit @draft.rhythm}>
          for rhythm in Rhythm.all { <option value={rhythm.name}>{rhythm.label}</option> }
        </select>
      </label>
      if @draft.rhythm.value() is some(:weekly) {
        <label>
          "Weekday"
          <select value={edit @draft.weekday}>
            for weekday in 1..=7 {
              <option value="{weekday}">{locale.weekday_name(weekday)}</option>
            }
          </select>
        </label>
      } else if @draft.rhythm.value() is some(:once) {
        <label>"Day" <DaySelect day={edit @draft.day}/></label>
      }
    </div>
  </div>
}

// Says what saving this category would do to the rest of the budget.
fn preview(before: Budget, category: Category) -> Text {
  var after = copy before
  at = after.put_category(category)
  saved = after.categories[at]
  var text = "It comes to {dollars(saved.amount())}, with a floor of {dollars(saved.floor())}."
  sources = words.sources(before, after, category)
  if not sources.is_empty() { text += " That takes {sources}." }
  if after.overrun() > 0 {
    text += " The plan will be {dollars(after.overrun())} over your pay."
  }

  text
}
