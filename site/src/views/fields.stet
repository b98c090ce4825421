// The parts that the forms share.
import editing { Draft }
import form_state
import router
import time { Day }
import ../rules/calendar { the_last_day }
import ../rules/money { Cents }
import ./words

// An amount as a form holds it, so that the form reads "$1,250" just as the sliders' fields do.
pub data Amount { cents: Cents }

pub Amount is Shown {
  fn text(self) -> Text { money.plain(@cents) }
}

pub Amount is FromText {
  misfit = "must be an amount such as 125.50"

  fn read(text: Str) -> Amount? { Amount { cents: try Cents.of(try money.parse(text)) } }
}

pub view DaySelect(edit day: Draft<Day>, ...select) {
  <select value={edit @day} ...>
    for choice in 1..=31 {
      <option value="{choice}">
        if choice == the_last_day { "Last" } else { {words.ordinal(choice)} }
      </option>
    }
  </select>
}

pub view FormButtons(form_id: Str, can_delete: Bool, on.delete, on.cancel) {
  task guard_typing {
    run while form_state.is_dirty(form_id)

    await router.ask_before_leaving("Leave without saving?")
  }

  <footer class="form-buttons">
    if can_delete {
      <button type="button" class="ghost danger" on.click={on.delete()}>"Delete"</button>
    }
    <button type="button" on.click={on.cancel()}>"Cancel"</button>
    <button class="primary">"Save"</button>
  </footer>
}
