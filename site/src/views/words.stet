// The phrases that the views share.
import locale
import ../rules/budget { Budget }
import ../rules/category { Category, Pace }
import ../rules/forecast { Forecast, Nth }
import ../rules/money { dollars }

pub fn ordinal(number: Int) -> Text { "{number}{suffix(number / 10 % 10, number % 10)}" }

table suffix(tens: Int, ones: Int) -> Str {
  1 | _ => "th"
  _ | 1 => "st"
  _ | 2 => "nd"
  _ | 3 => "rd"
  _ | _ => "th"
}

expect [1, 2, 3, 4, 11, 13, 22, 31].map(ordinal).join(" ") == "1st 2nd 3rd 4th 11th 13th 22nd 31st"

// Says where a category stands in the line of those that can still give.
pub fn standing(categories: [Category], category: Category) -> Text {
  if category.is_locked { return "Padlocked" }
  givers = categories.filter(other => other.spare() > 0)
  place = givers.find_where(other => other.id == category.id) else return "At its floor"
  "Gives {ordinal(place + 1)}"
}

// What's in a category, when it has this much flexible money. Only the balance's month has a
// `left`.
pub fn contents(category: Category, flexible: Int, left: Int?) -> Text {
  var parts = category.bills.map(bill => "{bill.name} {dollars(bill.amount)}")
  if flexible > 0 or parts.is_empty() { parts.push("{dollars(flexible)} {pace(category.pace)}") }
  if flexible > 0 and left is some(cents) { parts.push("{dollars(cents)} left to spend") }
  parts.join(" · ")
}

fn pace(spent: Pace) -> Text {
  match spent {
    :daily => "day by day"
    :weekly(weekday) => "over the {locale.weekday_name(weekday)}s"
    :on_paydays => "over the paydays"
    :once(day) => "on the {ordinal(day)}"
  }
}

// Lists who paid for a raise, given the category as it was asked for. It's empty if nobody did.
pub fn sources(before: Budget, after: Budget, raised: Category) -> Text {
  var parts = List<Text>()
  unassigned = max(before.unassigned(), 0) - max(after.unassigned(), 0)
  if unassigned > 0 { parts.push("{dollars(unassigned)} of unassigned money") }
  for at, was in before.categories {
    is_raised = was.id == raised.id
    given = (if is_raised { raised } else { was }).amount() - after.categories[at].amount()
    giver = if is_raised { "{raised.name}’s own flexible spending" } else { was.name }
    if given > 0 { parts.push("{dollars(given)} from {giver}") }
  }

  locale.list(parts)
}

pub fn date(forecast: Forecast, day: Nth) -> Text {
  locale.date(forecast.date(day), :month_and_day)
}

pub fn bill_names(names: [Text]) -> Text {
  if names.size <= 3 { return locale.list(names) }
  locale.list([names[0], names[1], "{names.size - 2} more bills"])
}
