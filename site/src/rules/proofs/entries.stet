part of entries

proof fn position_counts_earlier_days(days: [Day], at: Int) {
  require are_ascending(days) and 0 <= at < days.size
  claim days.count(it => it <= days[at] - 1) == at
}

proof fn counts_agree(days: [Day], pace: Pace, budget: Budget, last: Int) {
  require are_ascending(days) and 0 <= last <= 31
  require every day in 1..=last { days.has(day) == ledger.is_spending_day(pace, budget, day) }
  claim days.count(it => it <= last) == ledger.spending_days_through(pace, budget, last)

  if last > 0 {
    counts_agree(days, pace, budget, last - 1)
    prove days.count(it => it == last) == Int(days.has(last))
  }
}

proof fn past_days_come_first(days: [Day], at: Int, last: Int) {
  require are_ascending(days) and 0 <= at < days.size
  claim (days[at] <= last) == (at < days.count(it => it <= last))
}
