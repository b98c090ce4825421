// Cuts a forecast at its paydays. The page draws each stretch as a card.
import time { Date }
import ./budget { Budget }
import ./calendar
import ./entries { net }
import ./forecast { Forecast, Low, Nth }
import ./horizon
import ./paydays

// The days from one payday up to the next. The month's first may begin without one.
pub data Stretch { key first: Nth, last: Nth, pay: Int, bills: Int, low: Low, unpaid: List<Text> }

pub fn stretches_of(forecast: Forecast) -> List<Stretch> {
  // Every day that has a balance is in exactly one, including those that are added.
  claim result.first()?.first == forecast.first and result.last()?.last == forecast.last
  claim every at in 1..result.size { result[at].first == result[at - 1].last + 1 }

  // The month is cut at each payday, and nowhere else.
  claim every stretch in result {
    stretch.first == forecast.first or horizon.is_payday(forecast.budget, stretch.first)
  }

  claim every stretch in result {
    every day in stretch.first + 1..=stretch.last { not horizon.is_payday(forecast.budget, day) }
  }

  claim every stretch in result { is_true_to(stretch, forecast.budget) }

  starts = forecast.days().filter(
    day => day == forecast.first or (day > forecast.first and not forecast.pay_on(day).is_empty())
  )
  prove calendar.are_ascending(starts)
  prove every day in forecast.first..=forecast.last {
    starts.has(day) == (day == forecast.first or horizon.is_payday(forecast.budget, day))
  } by {
    prove forecast.days()[day - 1] == day
  }

  prove starts.has(forecast.first)

  List.filled_by(starts.size, at => {
    between(
      forecast,
      starts[at],
      if at + 1 < starts.size { starts[at + 1] - 1 } else { forecast.last },
    )
  })
}

// The pay that a stretch has to live on. `came_early` is its month's own, in the month before.
pub type Funding = arrives(cents: Int) | already_in | came_early(Date) | none_yet | no_pay

pub fn Stretch.funding(self, forecast: Forecast) -> Funding {
  if @pay > 0 { return :arrives(@pay) }
  if forecast.pay_on(@first).any(it => it.is_settled) { return :already_in }
  if forecast.first > 1 { return :no_pay }
  dates = forecast.paychecks.flat_map(it => paydays.dates_for(it, forecast.month))
  :came_early(dates.first_where(date => date.year_month() != forecast.month) else return :none_yet)
}

// The bills that don't clear, in any stretch.
pub fn unpaid_bills(forecast: Forecast) -> List<Text> {
  between(forecast, forecast.first, forecast.last).unpaid
}

// A stretch's figures are those of its own days, and it names a bill just if one doesn't clear.
spec fn is_true_to(stretch: Stretch, budget: Budget) -> Bool {
  opaque

  (first, last, low) = (stretch.first, stretch.last, stretch.low)
  first <= low.day <= last
    and stretch.pay == horizon.pay_arriving_on(budget, first)
    and stretch.bills == range_list(first, last + 1).sum(day => horizon.bills_due(budget, day))
    and low.balance == horizon.balance_after(budget, low.day)
    and (every day in first..=last { low.balance <= horizon.balance_after(budget, day) })
    and stretch.unpaid.is_empty() == every day in first..=last { horizon.bills_clear(budget, day) }
}

fn between(forecast: Forecast, first: Nth, last: Nth) -> Stretch {
  require forecast.first <= first <= last <= forecast.last
  claim result.first == first and result.last == last and is_true_to(result, forecast.budget)

  var bills = 0, unpaid = List<Text>()
  for day in Int(first)..last + 1 {
    invariant bills == range_list(first, day).sum(it => horizon.bills_due(forecast.budget, it))
    invariant unpaid.is_empty()
      == every it in Int(first)..day { horizon.bills_clear(forecast.budget, it) }

    due = forecast.bills_on(day)
    bills -= net(due)
    if forecast.bills_clear_on(day) { continue }

    // A bill that bounces in more than one month is named once.
    unpaid += due
      .map(bill => bill.name)
      .filter(name => not (forecast.is_added(day) and unpaid.has(name)))
  }

  Stretch {
    first,
    last,
    pay: net(forecast.pay_on(first)),
    bills,
    low: forecast.lowest_between(first, last),
    unpaid,
  }
}
