// The balance that was read from the bank, and what had gone through by then. Only the bills of its
// own month have ticks.
import time { Date }
import ./category { Bill, Category, Name }
import ./money { Balance }
import ./set_aside { Handout, SetAside }

// A bill's own id only tells it from the others in its category.
pub data BillId { category: Int, bill: Int }

// `paid` has the bills that are ticked. A deleted bill may linger there, where nothing looks for
// it. `is_pay_in` is the tick for any pay that's dated the balance's own day. `set_aside` has the
// ticks that only versions have bills for.
pub data BankBalance {
  amount: Balance,
  date: Date,
  paid: List<BillId> = [],
  is_pay_in: Bool = false,
  set_aside: List<SetAside> = [],
}

// A bill, and whether it's ticked.
pub data Tick { key id: BillId, category: Name, bill: Bill, is_paid: Bool }

// They differ in their bills' ticks at most.
pub spec fn is_same_reading(one: BankBalance, other: BankBalance) -> Bool {
  one.amount == other.amount and one.date == other.date and one.is_pay_in == other.is_pay_in
}

// A version knows a bill by its names. So each bill of `plan` either still has those in `edited`,
// or has its tick set aside under them.
pub spec fn keeps_ticks(
  was: BankBalance,
  plan: [Category],
  aside: [SetAside],
  edited: [Category],
) -> Bool {
  opaque

  every category in plan {
    every bill in category.bills {
      id = BillId { category: category.id, bill: bill.id }
      tick = Tick { id, category: category.name, bill, is_paid: was.paid.has(id) }
      set_aside.is_kept(tick, edited, aside)
    }
  }
}

pub fn BankBalance.ticks(self, categories: [Category]) -> List<Tick> {
  claim every category in categories {
    every bill in category.bills {
      id = BillId { category: category.id, bill: bill.id }
      result.has(Tick { id, category: category.name, bill, is_paid: @paid.has(id) })
    }
  }

  categories.flat_map(category => category.bills.map(bill => {
    id = BillId { category: category.id, bill: bill.id }
    Tick { id, category: category.name, bill, is_paid: @paid.has(id) }
  }))
}

pub fn BankBalance.is_overdue(self, tick: Tick) -> Bool {
  not tick.is_paid and tick.bill.day < @date.day
}

pub fn BankBalance.is_paid_early(self, tick: Tick) -> Bool {
  tick.is_paid and tick.bill.day >= @date.day
}

pub fn BankBalance.set_tick(edit self, id: BillId, is_paid: Bool) {
  claim identical(self, BankBalance { ..old self, paid: @paid })
  claim every other: BillId {
    @paid.has(other) == if other == id { is_paid } else { (old @paid).has(other) }
  }

  if not is_paid { @paid.retain(other => other != id) }
  if is_paid and not @paid.has(id) { @paid.push(id) }
}

// Whether this is one of these categories' bills, and is due from `first` to before `until`.
spec fn falls_due(id: BillId, categories: [Category], first: Int, until: Int) -> Bool {
  any category in categories {
    category.id == id.category
      and any bill in category.bills { bill.id == id.bill and first <= bill.day < until }
  }
}

fn due_between(categories: [Category], first: Int, until: Int) -> List<BillId> {
  claim every id: BillId { result.has(id) == falls_due(id, categories, first, until) }

  var found = List<BillId>()
  for category in categories {
    for bill in category.bills {
      if first <= bill.day < until { found.push(BillId { category: category.id, bill: bill.id }) }
    }
  }

  found
}

// Takes a new reading in place of this one.
pub fn BankBalance.enter(edit self, amount: Balance, date: Date, categories: [Category]) {
  spec was = old self
  spec goes_on = date.year_month() == was.date.year_month() and date.day >= was.date.day
  claim @amount == amount and @date == date
  claim if date == was.date { identical(self, BankBalance { ..was, amount }) }
  claim date == was.date or not @is_pay_in
  claim every id: BillId {
    @paid.has(id)
      == if goes_on {
        was.paid.has(id) or falls_due(id, categories, was.date.day, date.day)
      } else {
        falls_due(id, categories, 1, date.day)
      }
  }

  @amount = amount
  if date == @date { return }

  // Starting afresh is the same as going on from the 1st, with nothing ticked.
  if date.year_month() != @date.year_month() or date.day < @date.day {
    self = BankBalance { amount, date: date.year_month().first_day() }
  }

  @paid += due_between(categories, @date.day, date.day).filter(id => not @paid.has(id))

  for edit kept in @set_aside {
    if @date.day <= kept.tick.bill.day < date.day { kept.tick.is_paid = true }
  }

  @is_pay_in = false
  @date = date
}

// Brings the ticks up to date, once a category has been saved or deleted and `plan` has become
// `edited`. New bills start by their dates, and the others keep their ticks.
pub fn BankBalance.update_ticks(edit self, plan: [Category], edited: [Category]) {
  claim is_same_reading(self, old self)
  claim keeps_ticks(old self, plan, @set_aside, edited)
  claim every id: BillId {
    (has_bill(edited, id) and not has_bill(plan, id)) or @paid.has(id) == (old @paid).has(id)
  }

  claim every category in edited {
    every bill in category.bills {
      id = BillId { category: category.id, bill: bill.id }
      has_bill(plan, id)
        or if @paid.has(id) {
          falls_due(id, edited, 1, @date.day)
        } else {
          falls_due(id, edited, @date.day, 32)
        }
    }
  }

  claim (any id: BillId { has_bill(edited, id) and not has_bill(plan, id) }) or @paid == old @paid

  @set_aside = set_aside.after_edit(@set_aside, @ticks(plan), plan, edited)
  for category in edited {
    for bill in category.bills {
      id = BillId { category: category.id, bill: bill.id }
      if not has_bill(plan, id) { @set_tick(id, bill.day < @date.day) }
    }
  }
}

fn has_bill(plan: [Category], id: BillId) -> Bool {
  plan.any(category => category.id == id.category and category.bills.any(it => it.id == id.bill))
}

// The same balance, with the plan's ticks handed to a version's bills. Those that find none go by
// their dates.
pub fn BankBalance.for_version(self, plan: [Category], version: [Category]) -> BankBalance {
  claim is_same_reading(result, self)

  Handout { paid, unpaired, spare } = set_aside.hand_out(@set_aside, @ticks(plan), @ticks(version))
  by_date = unpaired.filter(it => it.bill.day < @date.day).map(it => it.id)
  BankBalance { ..self, paid: paid + by_date, set_aside: spare }
}
