// The ticks that say what's already in the balance.
import icons { Icon }
import locale
import ../rules/bank { Tick }
import ../rules/calendar
import ../rules/money { dollars }
import ../rules/paydays
import ../state

var is_open = false

// The focus brings them into sight, since a balance can be entered from anywhere on the page.
pub fn show_ticks() {
  @is_open = true
  Window.focus("gone-through")
}

pub view GoneThrough() {
  live ticks = state.balance.ticks(state.budget.categories).sorted_by(it => it.bill.day)
  live pay = paydays.pay_arriving_on(state.balance.date, state.budget.paychecks)

  is_showing = state.budget.is_in_balance_month()

  has_ticks = not @ticks.is_empty() or @pay is not none

  <section id="gone-through" class="gone-through" aria-label="What has gone through" tabindex="-1">
    if is_showing and has_ticks {
      <button class="small ghost" aria-expanded={@is_open} on.click={@is_open = not @is_open}>
        <Icon name={if @is_open { icons.chevron_down } else { icons.chevron_right }}/>
        "What has gone through"
      </button>
    } else if not is_showing {
      <button class="small ghost" on.click={state.change_budget(it => it.show_balance_month())}>
        <Icon name={icons.calendar}/>"Go to {locale.date(state.balance.date, :month_and_year)}"
      </button>
    }
    <Named
      class="overdue"
      title="Overdue"
      ticks={@ticks.filter(it => state.balance.is_overdue(it))}
    />
    <Named
      class="early"
      title="Paid early"
      ticks={@ticks.filter(it => state.balance.is_paid_early(it))}
    />
    if is_showing and @is_open {
      <div class="ticks">
        if @pay is some(cents) { <PayTick cents={cents}/> }
        for tick in @ticks { <BillTick tick={tick}/> }
      </div>
    }
  </section>
}

view Named(title: Str, ticks: [Tick], ...p) {
  if ticks.is_empty() { return }
  <p ...>"{title}: " <b>{locale.list(ticks.map(it => it.bill.name))}</b></p>
}

view PayTick(cents: Int) {
  <label>
    <input
      type="checkbox"
      aria-label="Pay already in"
      checked={state.balance.is_pay_in}
      on.change={state.change_budget(it => it.balance.is_pay_in = checked)}
    />
    <span>
      <b>"Pay"</b> " already in"
      <small>"{dollars(cents)} on {locale.date(state.balance.date, :month_and_day)}"</small>
    </span>
  </label>
}

view BillTick(tick: Tick) {
  due = calendar.date_in(state.balance.date.year_month(), tick.bill.day)

  <label>
    <input
      type="checkbox"
      aria-label="{tick.bill.name} already paid"
      checked={tick.is_paid}
      on.change={state.change_budget(it => it.balance.set_tick(tick.id, checked))}
    />
    <span>
      <b>{tick.bill.name}</b> " already paid"
      <small>
        "{dollars(tick.bill.amount)} due {locale.date(due, :month_and_day)} · {tick.category}"
      </small>
    </span>
  </label>
}
