import icons { Icon }
import locale
import time
import ../state
import ./amounts { Dollars }
import ./balance_dialog { EnterBalance }

// This stays at the top of the window, in every month.
pub view BalanceBar() {
  age = time.days_between(state.balance.date, state.today)

  <section class="balance" aria-label="Bank balance">
    <Icon name={icons.landmark}/>
    <p>
      <b><Dollars cents={state.balance.amount}/></b>
      " "
      <span>
        "on {locale.date(state.balance.date)}"
        if age > 0 { " · {age.with_noun("day", "days")} old" }
      </span>
    </p>
    <EnterBalance label="Enter balance"/>
  </section>
}
