// The balance that was read from the bank, and what had gone through by then. Only the bills of its
// own month have ticks.
import time { Date }
import ./category { Bill, Category, Name }
import ./money { Balance }

// A bill's own id only tells it from the others in its category.
pub data BillId { category: Int, bill: Int }

// `paid` has the bills that are ticked. A deleted bill may linger there, where nothing looks for
// it. `is_pay_in` is the tick for any pay that's dated the balance's own day.
pub data BankBalance {
  amount: Balance,
  date: Date,
  paid: List<BillId> = [],
  is_pay_in: Bool = false,
}

// A bill, and whether it's ticked.
pub data Tick { key id: BillId, category: Name, bill: Bill, is_paid: Bool }

pub fn BankBalance.ticks(self, categories: [Category]) -> List<Tick> {
  categories.flat_map(category => category.bills.map(bill => {
    id = BillId { category: category.id, bill: bill.id }
    Tick { id, category: category.name, bill, is_paid: @paid.has(id) }
  }))
}

pub fn BankBalance.is_overdue(self, tick: Tick) -> Bool {
  not tick.is_paid and tick.bill.day < @date.day
}

pub fn BankBalance.is_paid_early(self, tick: Tick) -> Bool {
  tick.is_paid and tick.bill.day >= @date.day
}

pub fn BankBalance.set_tick(edit self, id: BillId, is_paid: Bool) {
  claim identical(self, BankBalance { ..old self, paid: @paid })
  claim every other: BillId {
    @paid.has(other) == if other == id { is_paid } else { (old @paid).has(other) }
  }

  if not is_paid { @paid.retain(other => other != id) }
  if is_paid and not @paid.has(id) { @paid.push(id) }
}

// Whether this is one of these categories' bills, and is due from `first` to before `until`.
spec fn falls_due(id: BillId, categories: [Category], first: Int, until: Int) -> Bool {
  any category in categories {
    category.id == id.category
      and any bill in category.bills { bill.id == id.bill and first <= bill.day < until }
  }
}

// Takes a new reading in place of this one.
pub fn BankBalance.enter(edit self, amount: Balance, date: Date, categories: [Category]) {
  spec was = old self
  spec goes_on = date.year_month() == was.date.year_month() and date.day >= was.date.day
  claim @amount == amount and @date == date
  claim if date == was.date { identical(self, BankBalance { ..was, amount }) }
  claim date == was.date or not @is_pay_in
  claim every id: BillId {
    @paid.has(id)
      == if goes_on {
        was.paid.has(id) or falls_due(id, categories, was.date.day, date.day)
      } else {
        falls_due(id, categories, 1, date.day)
      }
  }

  @amount = amount
  if date == @date { return }

  // Starting afresh is the same as going on from the 1st, with nothing ticked.
  if date.year_month() != @date.year_month() or date.day < @date.day {
    self = BankBalance { amount, date: date.year_month().first_day() }
  }

  for tick in @ticks(categories) {
    if @date.day <= tick.bill.day < date.day { @set_tick(tick.id, true) }
  }

  @is_pay_in = false
  @date = date
}

// Starts a saved category's new bills by their dates. Those in `earlier` keep their ticks.
pub fn BankBalance.start_new_bills(edit self, earlier: [Bill], saved: Category) {
  claim identical(self, BankBalance { ..old self, paid: @paid })
  claim every id: BillId {
    is_new = id.category == saved.id and every bill in earlier { bill.id != id.bill }
    is_new or @paid.has(id) == (old @paid).has(id)
  }

  for bill in saved.bills {
    if earlier.any(it => it.id == bill.id) { continue }
    @set_tick(BillId { category: saved.id, bill: bill.id }, bill.day < @date.day)
  }
}
