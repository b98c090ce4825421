import calls
import editing { Draft }
import form_state
import time { Date, Day }
import widgets/dialog
import ../rules/budget { Paycheck }
import ../rules/calendar { Schedule }
import ../rules/category { Name }
import ../rules/ids
import ../state
import ./fields { Amount, DaySelect, FormButtons }

table Repeat      | label: Str {
  every_two_weeks | "Every two weeks"
  weekly          | "Every week"
  twice_monthly   | "Twice a month"
  monthly         | "Once a month"
}

// It has the fields of every kind of schedule, so that trying another kind loses nothing.
data PayForm {
  name: Name = "Paycheck",
  amount: Amount,
  repeat: Repeat = :every_two_weeks,
  date: Date? = none,
  day: Day = 1,
  second_day: Day = 15,
  is_friday_before: Bool = false,
}

fn PayForm.of(paycheck: Paycheck) -> PayForm {
  base = PayForm {
    name: paycheck.name,
    amount: Amount { cents: paycheck.amount },
    is_friday_before: paycheck.is_friday_before,
  }

  match paycheck.schedule {
    :every_two_weeks(date) => PayForm { ..base, repeat: :every_two_weeks, date }
    :weekly(date) => PayForm { ..base, repeat: :weekly, date }
    :twice_monthly(day, second_day) => PayForm { ..base, repeat: :twice_monthly, day, second_day }
    :monthly(day) => PayForm { ..base, repeat: :monthly, day }
  }
}

fn PayForm.schedule(self) -> Schedule? {
  match @repeat {
    :every_two_weeks => :every_two_weeks(try @date)
    :weekly => :weekly(try @date)
    :twice_monthly => :twice_monthly(@day, @second_day)
    :monthly => :monthly(@day)
  }
}

// Edits a paycheck, or adds one if it's given none.
pub view PayDialog(paycheck: Paycheck?, on.close) {
  var draft = Draft.of(paycheck.map(it => PayForm.of(it)))

  // Taking an Edit makes the form stop and say so if another tab has changed this paycheck.
  fn save_edit(change: calls.Edit<PayForm>) { save(form_state.typed(change)) }

  fn save(entered: PayForm) {
    schedule = entered.schedule() else panic("the date's field is required")
    id = paycheck?.id else ids.fresh(state.budget.paychecks.map(it => it.id))
    is_friday_before = entered.is_friday_before and schedule.goes_by_dates()
    saved = Paycheck {
      id,
      name: entered.name,
      amount: entered.amount.cents,
      schedule,
      is_friday_before,
    }

    if state.change_budget(budget => budget.put_paycheck(saved)) { on.close() }
  }

  // Its field may be going, and it would then stop the form with nowhere to mend it.
  fn drop_mistyped_date() {
    if @draft.date.value() is none { @draft.date.set(none) }
  }

  fn delete() {
    id = paycheck?.id else panic("only saved pay has a Delete button")
    if state.change_budget(budget => budget.delete_paycheck(id)) { on.close() }
  }

  <dialog.AlertDialog aria-labelledby="pay-title" on.close={on.close()}>
    <form
      id="pay-form"
      edits={edit @draft}
      key="pay"
      on.submit={if paycheck is none { save(form) } else { save_edit(form) }}
    >
      <h2 id="pay-title">
        if paycheck is none { "Add pay" } else { "Edit pay" }
      </h2>
      <div class="field-row">
        <label>"Name" <input value={edit @draft.name} maxlength="40" required/></label>
        <label>
          "Take-home each time"
          <input inputmode="decimal" placeholder="$" value={edit @draft.amount} required autofocus/>
        </label>
      </div>
      <div class="field-row">
        <label>
          "How often"
          <select value={edit @draft.repeat} on.change={drop_mistyped_date()}>
            for repeat in Repeat.all { <option value={repeat.name}>{repeat.label}</option> }
          </select>
        </label>
        match @draft.repeat.value() else :monthly {
          :every_two_weeks | :weekly => <label>
            "Any one payday" <input type="date" value={edit @draft.date} required/>
          </label>
          :twice_monthly => {
            <label>"First payday" <DaySelect day={edit @draft.day}/></label>
            <label>"Second payday" <DaySelect day={edit @draft.second_day}/></label>
          }
          :monthly => <label>"Payday" <DaySelect day={edit @draft.day}/></label>
        }
      </div>
      if @draft.repeat.value() is some(:twice_monthly | :monthly) {
        <label>
          <input type="checkbox" checked={edit @draft.is_friday_before}/>
          "Comes the Friday before, if it's a weekend"
        </label>
      }
      <FormButtons
        form_id="pay-form"
        can_delete={paycheck is not none}
        on.delete={delete()}
        on.cancel={on.close()}
      />
    </form>
  </dialog.AlertDialog>
}
