// The strip of days, with a bar for the balance that each one ends on.
import icons { Icon }
import locale
import ../rules/axis { Axis }
import ../rules/calendar
import ../rules/forecast { Forecast, Nth }
import ../rules/money { dollars }
import ../state
import ./amounts { Dollars }
import ./emblem { EmblemIcon }
import ./words

const max_bills_drawn = 3

// With more days than this, a phone gives each month a row of its own.
const max_days_in_a_row = 36

pub view Strip(forecast: Forecast, compared: Forecast?, picked: Nth, on.pick: Nth) {
  // A version has its own next payday, so it's drawn only on the days that both have.
  live traced =
    compared.map(it => it.balances[..min(it.balances.size, forecast.balances.size)].list()) else []
  live axis = Axis.around(forecast.balances + @traced)

  <div
    class="strip"
    data-scale={@axis.ticks().map(dollars).join("\n")}
    class.long={forecast.balances.size > max_days_in_a_row}
  >
    <div class="months" role="radiogroup" aria-label="Days of the month">
      for is_added in [false, true] {
        days = forecast.days().filter(day => forecast.is_added(day) == is_added)
        first = days.first() else continue
        <div
          class="one-month"
          class.added={is_added}
          style.--days={days.size}
          style.--days-in-a-row={calendar.length(forecast.month)}
        >
          if forecast.is_added(forecast.balances.size) {
            name = locale.date(forecast.date(first), :month)
            <p class="month-name">
              if is_added { "Next month: {name}" } else { {name} }
            </p>
          }
          <div class="chart">
            <Ticks axis={@axis}/>
            <div class="days">
              for day in days {
                <Column
                  forecast={forecast}
                  axis={@axis}
                  day={day}
                  is_picked={day == picked}
                  on.pick={on.pick(day)}
                />
              }
            </div>
            <div class="backdrop" aria-hidden="true">
              <Outline
                balances={days.filter_map(day => @traced.get(day - 1))}
                days={days.size}
                axis={@axis}
              />
              <Flag forecast={forecast} days={days} axis={@axis}/>
            </div>
          </div>
        </div>
      }
    </div>
  </div>
}

view Ticks(axis: Axis) {
  <div class="backdrop" aria-hidden="true">
    for tick in axis.ticks() {
      <div class="tick" class.zero={tick == 0} style.top="{axis.depth(tick)}%">
        <small><Dollars cents={tick}/></small>
      </div>
    }
  </div>
}

view Column(forecast: Forecast, axis: Axis, day: Nth, is_picked: Bool, on.pick) {
  balance = forecast.balance_after(day)
  bills = forecast.bills_on(day)
  is_payday = not forecast.pay_on(day).is_empty()

  <label class="day" class.payday={is_payday} class.today={forecast.date(day) == state.today}>
    <input
      type="radio"
      name="day"
      aria-label="{words.date(forecast, day)}: {dollars(balance)}"
      data-tip="{words.date(forecast, day)}: {dollars(balance)}"
      checked={is_picked}
      on.change={on.pick()}
    />
    <span class="plot">
      <span
        class="bar"
        class.overdrawn={balance < 0}
        style.top="{axis.depth(max(balance, 0))}%"
        style.bottom="{100.0 - axis.depth(min(balance, 0))}%"
      ></span>
    </span>
    <span class="date">"{forecast.date(day).day}"</span>
    <span class="events">
      if is_payday { <span class="pay"><Icon name={icons.dollar_sign}/></span> }
      for at, bill in bills[..min(bills.size, max_bills_drawn)] key at {
        :bill(emblem) = bill.kind else continue
        <span class="bill" class.unpaid={not forecast.bills_clear_on(day)}>
          <EmblemIcon emblem={emblem}/>
        </span>
      }
      if bills.size > max_bills_drawn {
        <span class="more">"+{bills.size - max_bills_drawn}"</span>
      }
    </span>
  </label>
}

// Marks the tightest day, if it's one of these. The flag hangs further to the left as its row goes
// on, which keeps it inside the strip.
view Flag(forecast: Forecast, days: [Nth], axis: Axis) {
  if forecast.is_blank { return }

  low = forecast.tightest()
  middle = F64(days.find(low.day) else return) + 0.5

  <div
    class="flag"
    class.overdrawn={low.balance < 0}
    style.left="{100.0 * middle / F64(days.size)}%"
    style.height="{axis.depth(max(low.balance, 0))}%"
  >
    <span
      style.--along-strip="{100.0 * (F64(low.day) - 0.5) / F64(forecast.balances.size)}%"
      style.--along-month="{100.0 * middle / F64(calendar.length(forecast.month))}%"
    >
      "Tightest " <b><Dollars cents={low.balance}/></b>
    </span>
  </div>
}

// Traces where the tops of another forecast's bars would be, in a month that shows this many days.
view Outline(balances: [Int], days: Int, axis: Axis) {
  if balances.is_empty() { return }

  steps = List.filled_by(balances.size, at => {
    depth = axis.depth(balances[at]).to_fixed(1)
    "{at},{depth} {at + 1},{depth}"
  })

  <svg class="outline" viewBox="0 0 {days} 100" preserveAspectRatio="none">
    <polyline points={steps.join(" ")}/>
  </svg>
}
