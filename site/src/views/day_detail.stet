import locale
import ../rules/forecast { Forecast, Nth }
import ../rules/money { dollars }

// Lists all that goes in and out on one day, in the order that it's taken.
pub view DayDetail(forecast: Forecast, day: Nth) {
  entries = forecast.pay_on(day) + forecast.bills_on(day) + forecast.spending_on(day)

  <div class="day-detail">
    <div class="heading">
      <h3>{locale.date(forecast.date(day), :full)}</h3>
      <p>
        "From {dollars(forecast.balance_before(day))} to "
        <b>{dollars(forecast.balance_after(day))}</b>
      </p>
    </div>
    if entries.is_empty() { <p>"Nothing comes in or goes out."</p> }
    <ul>
      for at, entry in entries key at {
        <li>
          match entry.kind {
            :pay => <i class="pay"></i>
            :bill(emblem) => <i class="emblem-{emblem.name}"></i>
            :spending(emblem) => <i class="spending emblem-{emblem.name}"></i>
          }
          "{entry.name} "
          <b>{money.signed(entry.change)}</b>
        </li>
      }
    </ul>
  </div>
}
