import icons { Icon }
import locale
import ../rules/forecast { Forecast }
import ../rules/money { dollars }
import ../rules/stretch { Funding, Stretch, stretches_of }
import ./amounts { Dollars }
import ./words

pub view Stretches(forecast: Forecast) {
  if forecast.is_blank and forecast.opening >= 0 { return }
  <ol class="stretches" aria-label="Between paydays">
    for stretch in stretches_of(forecast) {
      is_short = stretch.low.balance < 0
      <li class.short={is_short}>
        <p class="span">
          <b>{span(forecast, stretch)}</b>
          <span>{pay(stretch.funding(forecast))}</span>
        </p>
        <p class="outcome">
          <Icon name={if is_short { icons.triangle_alert } else { icons.circle_check }}/>
          {outcome(stretch)}
        </p>
        <p class="figures">
          "Bills {dollars(stretch.bills)} · Low " <Dollars cents={stretch.low.balance}/>
        </p>
      </li>
    }
  </ol>
}

fn span(forecast: Forecast, stretch: Stretch) -> Text {
  first = words.date(forecast, stretch.first)
  if forecast.is_added(stretch.last) { return "{first}–{words.date(forecast, stretch.last)}" }
  if stretch.first == stretch.last { first } else { "{first}–{stretch.last}" }
}

fn pay(funding: Funding) -> Text {
  match funding {
    :arrives(cents) => "{dollars(cents)} pay"
    :already_in => "Pay already in"
    :came_early(date) => "Paid {locale.date(date, :month_and_day)}"
    :none_yet => "No pay yet"
    :no_pay => "No pay"
  }
}

fn outcome(stretch: Stretch) -> Text {
  if not stretch.unpaid.is_empty() { return "Short for {words.bill_names(stretch.unpaid)}" }
  if stretch.low.balance < 0 { return "Overdrawn" }
  if stretch.bills == 0 { "No bills due" } else { "Bills clear" }
}
