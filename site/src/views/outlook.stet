import icons { Icon }
import locale
import time { Day }
import ../rules/advice
import ../rules/calendar
import ../rules/entries
import ../rules/forecast { Forecast, Nth }
import ../rules/money { dollars }
import ../rules/stretch { unpaid_bills }
import ../state
import ./amounts { Dollars }
import ./balance_dialog { EnterBalance }
import ./comparison { Comparison }
import ./day_detail { DayDetail }
import ./stretches { Stretches }
import ./strip { BareStrip, Strip }
import ./words

// A day that was clicked. It keeps its date when the month changes, as nearly as the strip allows.
type Pick { day: Day, months_ahead: Int }

fn Pick.of(forecast: Forecast, day: Nth) -> Pick {
  Pick { day: forecast.date(day).day, months_ahead: forecast.months_ahead(day) }
}

fn Pick.day_in(self, forecast: Forecast) -> Nth {
  forecast.days().last_where(
    day => (forecast.months_ahead(day), forecast.date(day).day) <= (@months_ahead, @day)
  ) else panic("the 1st is always shown")
}

pub view Outlook() {
  var picked: Pick? = none
  var compared_name: Text? = none

  <section class="panel" id="outlook" aria-label="The month, day by day">
    match state.forecast {
      some(forecast) => <WithBalances
        forecast={forecast}
        picked={edit @picked}
        compared_name={edit @compared_name}
      />
      none => <WithoutBalances picked={edit @picked}/>
    }
  </section>
}

view WithBalances(forecast: Forecast, edit picked: Pick?, edit compared_name: Text?) {
  live compared = state.ranking.first_where(
    it => it.version is some(version) and version.name == @compared_name
  )?.forecast
  live day = @picked?.day_in(forecast) else forecast.tightest().day

  <Verdict forecast={forecast}/>
  if not state.budget.is_in_balance_month() { <Carried forecast={forecast}/> }
  <Strip
    forecast={forecast}
    compared={@compared}
    picked={@day}
    on.pick={@picked = Pick.of(forecast, value)}
  />
  <Comparison chosen={edit @compared_name}/>
  <Stretches forecast={forecast}/>
  <Advice/>
  <DayDetail
    date={forecast.date(@day)}
    entries={forecast.agenda(@day)}
    balances={forecast.balance_on(@day).map(after => (forecast.balance_before(@day), after))}
  />
}

view WithoutBalances(edit picked: Pick?) {
  live dated = entries.of(state.budget)

  month = state.budget.month
  date = calendar.date_in(month, @picked?.day else 1)
  read_on = locale.date(state.balance.date)

  <header>
    <hgroup class="no-balances">
      <h2>"No balances for {locale.date(date, :month_and_year)}"</h2>
      <p>
        if date < state.balance.date {
          "Your balance is from {read_on}, and says nothing about earlier months."
        } else {
          "Your balance is from {read_on}, and is only carried for twelve months."
        }
      </p>
    </hgroup>
    <EnterBalance label="Enter a balance"/>
  </header>
  <BareStrip
    month={month}
    dated={@dated}
    picked={date.day}
    on.pick={@picked = Pick { day: value, months_ahead: 0 }}
  />
  <DayDetail date={date} entries={entries.on_day(@dated, date.day)} balances={none}/>
}

view Verdict(forecast: Forecast) {
  low = forecast.tightest()
  date = words.date(forecast, low.day)
  unpaid = unpaid_bills(forecast)

  <hgroup class="verdict">
    if low.balance < 0 {
      <h2 class="short">"You’re {dollars(-low.balance)} short on {date}"</h2>
      <p>
        if not unpaid.is_empty() { "There isn’t enough for {words.bill_names(unpaid)}. " }
        "The account is overdrawn for {forecast.days_overdrawn().with_noun("day", "days")}."
      </p>
    } else if forecast.months[0].entries.all(entry => entry.kind is :pay) {
      <h2>"Nothing is planned yet"</h2>
      <p>"Your pay, bills and spending will show here, day by day."</p>
    } else {
      <h2 class="clear">"Every bill clears"</h2>
      <p>"The tightest day is {date}, with {dollars(low.balance)} left."</p>
    }
  </hgroup>
}

view Carried(forecast: Forecast) {
  <p class="carried">
    <b>
      "{locale.month_name(forecast.month.month)} starts with " <Dollars cents={forecast.opening}/>
    </b>
    ", carried from your balance. A change here also changes the months leading up to it."
  </p>
}

view Advice() {
  live postponement = advice.postponement(state.budget)

  found = @postponement else return
  due = if found.to == calendar.the_last_day { "last day" } else { words.ordinal(found.to) }

  <div class="advice">
    <Icon name={icons.lightbulb}/>
    <p>
      "Ask to move {found.bill.name} from the {words.ordinal(found.bill.day)} "
      "to the {due}, and this month clears."
    </p>
    <button class="small" on.click={state.change_budget(budget => budget = copy found.budget)}>
      "Try it"
    </button>
  </div>
}
