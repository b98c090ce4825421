import locale
import ../rules/forecast { Forecast, Nth }
import ./amounts { Dollars }

// Lists all that goes in and out on one day, in the order that it's taken.
pub view DayDetail(forecast: Forecast, day: Nth) {
  entries = forecast.pay_on(day) + forecast.bills_on(day) + forecast.spending_on(day)

  <div class="day-detail">
    <div class="heading">
      <h3>{locale.date(forecast.date(day), :full)}</h3>
      <p>
        "From " <Dollars cents={forecast.balance_before(day)}/> " to "
        <b><Dollars cents={forecast.balance_after(day)}/></b>
      </p>
    </div>
    if entries.is_empty() { <p>"Nothing comes in or goes out."</p> }
    <ul>
      for at, entry in entries key at {
        <li>
          match entry.kind {
            :pay => <i class="pay"></i>
            :bill(emblem) => <i class="emblem-{emblem.name}"></i>
            :spending(emblem) => <i class="spending emblem-{emblem.name}"></i>
          }
          "{entry.name} "
          <b><Dollars cents={entry.change} is_change/></b>
        </li>
      }
    </ul>
  </div>
}
