import icons { Icon }
import locale
import ../rules/budget { Paycheck }
import ../rules/money { dollars }
import ../rules/paydays
import ../state
import ./pay_dialog { PayDialog }
import ./words

pub view Paychecks() {
  var is_adding = false

  <div class="paychecks" tabindex="-1">
    for paycheck in state.budget.paychecks { <PayButton paycheck={paycheck}/> }
    <button
      class={if state.budget.paychecks.is_empty() { "small primary" } else { "small ghost" }}
      on.click={@is_adding = true}
    >
      <Icon name={icons.plus}/>"Add pay"
    </button>
  </div>
  if @is_adding {
    <PayDialog paycheck={none} on.close={@is_adding = false}/>
  }
}

view PayButton(paycheck: Paycheck) {
  var is_editing = false

  <button class="small paycheck" on.click={@is_editing = true}>
    <span>"{paycheck.name} " <span class="muted">{summary(paycheck)}</span></span>
    <Icon name={icons.pencil}/>
  </button>
  if @is_editing {
    <PayDialog paycheck={paycheck} on.close={@is_editing = false}/>
  }
}

fn summary(paycheck: Paycheck) -> Text {
  month = state.budget.month
  days = paydays.dates_for(paycheck, month).map(date => {
    if date.year_month() == month {
      words.ordinal(date.day)
    } else {
      locale.date(date, :month_and_day)
    }
  })

  "{dollars(paycheck.amount)} · {days.join(", ")}"
}
