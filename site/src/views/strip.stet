// The strip of days, with a bar for the balance that each one ends on.
import icons { Icon }
import locale
import time { Date, Day, YearMonth }
import ../rules/axis { Axis }
import ../rules/calendar
import ../rules/entries { Entry }
import ../rules/forecast { Forecast, Nth }
import ../rules/money { dollars }
import ../state
import ./amounts { Dollars }
import ./emblem { EmblemIcon }

const max_bills_drawn = 3

// With more days than this, a phone gives each month a row of its own.
const max_days_in_a_row = 36

pub view Strip(forecast: Forecast, compared: Forecast?, picked: Nth, on.pick: Nth) {
  // A version begins on the same day, but has its own next payday. It's drawn where both have days.
  live traced =
    compared.map(it => it.balances[..min(it.balances.size, forecast.balances.size)].list()) else []
  live axis = Axis.around(forecast.balances + @traced)

  <div
    class="strip"
    data-scale={@axis.ticks().map(dollars).join("\n")}
    class.long={forecast.last > max_days_in_a_row}
  >
    <div class="months" role="radiogroup" aria-label="Days of the month">
      for ahead, shown in forecast.months key ahead {
        days = shown.days()
        <div
          class="one-month"
          class.added={ahead > 0}
          style.--days={days.size}
          style.--days-in-a-row={calendar.length(forecast.month)}
        >
          if forecast.months.size > 1 {
            name = locale.date(shown.month.first_day(), :month)
            <p class="month-name">
              <span>
                if ahead == 1 { "Next month: {name}" } else { {name} }
              </span>
            </p>
          }
          <div class="chart">
            <Ticks axis={@axis}/>
            <div class="days">
              for day in days {
                <Column
                  date={forecast.date(day)}
                  entries={forecast.agenda(day)}
                  balance={forecast.balance_on(day)}
                  axis={@axis}
                  bills_clear={forecast.bills_clear_on(day)}
                  is_picked={day == picked}
                  on.pick={on.pick(day)}
                />
              }
            </div>
            <div class="backdrop" aria-hidden="true">
              <Outline
                balances={days.filter_map(day => @traced.get(day - forecast.first))}
                skipped={days.count(day => day < forecast.first)}
                days={days.size}
                axis={@axis}
              />
              <Flag forecast={forecast} days={days} axis={@axis}/>
            </div>
          </div>
        </div>
      }
    </div>
  </div>
}

// The days of a month that has no balances, with their pay and bills.
pub view BareStrip(month: YearMonth, dated: [Entry], picked: Day, on.pick: Day) {
  <div class="days bare" role="radiogroup" aria-label="Days of the month">
    for day in calendar.all_days(month) {
      <Column
        date={calendar.date_in(month, day)}
        entries={entries.on_day(dated, day)}
        is_picked={day == picked}
        on.pick={on.pick(day)}
      />
    }
  </div>
}

view Ticks(axis: Axis) {
  <div class="backdrop" aria-hidden="true">
    for tick in axis.ticks() {
      <div class="tick" class.zero={tick == 0} style.top="{axis.depth(tick)}%">
        <small><Dollars cents={tick}/></small>
      </div>
    }
  </div>
}

view Column(
  date: Date,
  entries: [Entry],
  is_picked: Bool,
  balance: Int? = none,
  axis: Axis? = none,
  bills_clear: Bool = true,
  on.pick,
) {
  is_past = date < state.balance.date
  pay = entries.first_where(it => it.kind is :pay)

  // If there's no room for them all, those that are still owed come first.
  bills = entries.filter(it => it.kind is :bill(_)).sorted_by(it => it.is_settled)
  figure = balance.map(dollars) else if is_past { "past" } else { "no balance" }
  label = "{locale.date(date, :month_and_day)}: {figure}"

  <label
    class="day"
    class.past={is_past}
    class.payday={pay is not none}
    class.today={date == state.today}
  >
    <input
      type="radio"
      name="day"
      aria-label={label}
      data-tip={label}
      checked={is_picked}
      on.change={on.pick()}
    />
    <span class="plot">
      if balance is some(cents) and axis is some(scale) {
        <span
          class="bar"
          class.overdrawn={cents < 0}
          style.top="{scale.depth(max(cents, 0))}%"
          style.bottom="{100.0 - scale.depth(min(cents, 0))}%"
        ></span>
      }
    </span>
    <span class="date">"{date.day}"</span>
    <span class="events">
      if pay is some(entry) {
        <span class="pay" class.settled={entry.is_settled}><Icon name={icons.dollar_sign}/></span>
      }
      for at, bill in bills[..min(bills.size, max_bills_drawn)] key at {
        :bill(emblem) = bill.kind else continue
        if bill.is_settled and not is_past {
          <span class="bill paid emblem-{emblem.name}" role="img" aria-label="{bill.name} is paid">
            <Icon name={icons.check}/>
          </span>
        } else {
          <span class="bill" class.settled={bill.is_settled} class.unpaid={not bills_clear}>
            <EmblemIcon emblem={emblem}/>
          </span>
        }
      }
      if bills.size > max_bills_drawn {
        <span class="more">"+{bills.size - max_bills_drawn}"</span>
      }
    </span>
  </label>
}

// Marks the tightest day, if it's one of these. The flag hangs further to the left as its row goes
// on, which keeps it inside the strip.
view Flag(forecast: Forecast, days: [Nth], axis: Axis) {
  if forecast.is_blank { return }

  low = forecast.tightest()
  middle = F64(days.find(low.day) else return) + 0.5

  <div
    class="flag"
    class.overdrawn={low.balance < 0}
    style.left="{100.0 * middle / F64(days.size)}%"
    style.height="{axis.depth(max(low.balance, 0))}%"
  >
    <span
      style.--along-strip="{100.0 * (F64(low.day) - 0.5) / F64(forecast.last)}%"
      style.--along-month="{100.0 * middle / F64(calendar.length(forecast.month))}%"
    >
      "Tightest " <b><Dollars cents={low.balance}/></b>
    </span>
  </div>
}

// Traces where the tops of another forecast's bars would be, in a month that shows this many days.
// The first few may be past, and are skipped.
view Outline(balances: [Int], skipped: Int, days: Int, axis: Axis) {
  if balances.is_empty() { return }

  steps = List.filled_by(balances.size, at => {
    depth = axis.depth(balances[at]).to_fixed(1)
    "{skipped + at},{depth} {skipped + at + 1},{depth}"
  })

  <svg class="outline" viewBox="0 0 {days} 100" preserveAspectRatio="none">
    <polyline points={steps.join(" ")}/>
  </svg>
}
