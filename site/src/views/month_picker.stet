import icons
import locale
import ../state
import ./controls { IconButton }

pub view MonthPicker() {
  <div class="month-picker">
    <IconButton label="Previous month" icon={icons.chevron_left} on.click={step(-1)}/>
    <span aria-live="polite">{locale.date(state.budget.month.first_day(), :month_and_year)}</span>
    <IconButton label="Next month" icon={icons.chevron_right} on.click={step(1)}/>
  </div>
}

fn step(months: Int) {
  month = state.budget.month.plus_months(months) else return
  state.change_budget(budget => budget.month = month)
}
