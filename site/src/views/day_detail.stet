import locale
import time { Date }
import ../rules/entries { Entry, Kind }
import ./amounts { Dollars }

// Lists all that goes in and out on one day, in the order that it's taken. `balances` is what the
// day begins and ends with, if that's known.
pub view DayDetail(date: Date, entries: [Entry], balances: (Int, Int)?) {
  <div class="day-detail">
    <div class="heading">
      <h3>{locale.date(date, :full)}</h3>
      if balances is some((before, after)) {
        <p>"From " <Dollars cents={before}/> " to " <b><Dollars cents={after}/></b></p>
      }
    </div>
    if entries.is_empty() { <p>"Nothing comes in or goes out."</p> }
    <ul>
      for at, entry in entries key at {
        <li class.settled={entry.is_settled}>
          match entry.kind {
            :pay => <i class="pay"></i>
            :bill(emblem) => <i class="emblem-{emblem.name}"></i>
            :spending(emblem) => <i class="spending emblem-{emblem.name}"></i>
          }
          "{entry.name} "
          <b><Dollars cents={entry.change} is_change/></b>
          if entry.is_settled { " already {done(entry.kind)}" }
          if entry.was_due is some(due) { " (was due {locale.date(due, :month_and_day)})" }
        </li>
      }
    </ul>
  </div>
}

table done(kind: Kind) -> Str {
  :pay         => "in"
  :bill(_)     => "paid"
  :spending(_) => "spent"
}
