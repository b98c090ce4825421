// The balance that was read from the bank, and what had gone through by then. Only the bills of its
// own month have ticks.
import time { Date }
import ./category { Bill, Category, Name }
import ./money { Balance }

// A bill's own id only tells it from the others in its category.
pub data BillId { category: Int, bill: Int }

// `paid` has the bills that are ticked. A deleted bill may linger there, where nothing looks for
// it. `is_pay_in` is the tick for any pay that's dated the balance's own day. `set_aside` has
// the ticks of bills that were renamed or deleted, or went when a version was opened, for the
// versions that have them.
pub data BankBalance {
  amount: Balance,
  date: Date,
  paid: List<BillId> = [],
  is_pay_in: Bool = false,
  set_aside: List<Tick> = [],
}

// A bill, and whether it's ticked. One that was renamed or deleted has a `place`, which is how many
// of the plan's bills with the same names came before it.
pub data Tick { key id: BillId, category: Name, bill: Bill, is_paid: Bool, place: Size? = none }

// They differ in their bills' ticks at most.
pub spec fn is_same_reading(one: BankBalance, other: BankBalance) -> Bool {
  one.amount == other.amount and one.date == other.date and one.is_pay_in == other.is_pay_in
}

// A version knows a bill by its names. So each bill of `plan` either still has those in `changed`,
// or has its tick set aside under them.
pub spec fn keeps_ticks(
  was: BankBalance,
  plan: [Category],
  aside: [Tick],
  changed: [Category],
) -> Bool {
  opaque

  every category in plan {
    every bill in category.bills {
      id = BillId { category: category.id, bill: bill.id }
      is_in(changed, id, category.name, bill.name)
        or is_among(Tick { id, category: category.name, bill, is_paid: was.paid.has(id) }, aside)
    }
  }
}

spec fn is_among(tick: Tick, aside: [Tick]) -> Bool {
  any other in aside { Tick { ..other, place: tick.place } == tick }
}

spec fn is_in(plan: [Category], id: BillId, category_name: Str, bill_name: Str) -> Bool {
  any category in plan {
    category.id == id.category
      and category.name == category_name
      and any bill in category.bills { bill.id == id.bill and bill.name == bill_name }
  }
}

pub fn BankBalance.ticks(self, categories: [Category]) -> List<Tick> {
  claim every category in categories {
    every bill in category.bills {
      id = BillId { category: category.id, bill: bill.id }
      result.has(Tick { id, category: category.name, bill, is_paid: @paid.has(id) })
    }
  }

  categories.flat_map(category => category.bills.map(bill => {
    id = BillId { category: category.id, bill: bill.id }
    Tick { id, category: category.name, bill, is_paid: @paid.has(id) }
  }))
}

pub fn BankBalance.is_overdue(self, tick: Tick) -> Bool {
  not tick.is_paid and tick.bill.day < @date.day
}

pub fn BankBalance.is_paid_early(self, tick: Tick) -> Bool {
  tick.is_paid and tick.bill.day >= @date.day
}

pub fn BankBalance.set_tick(edit self, id: BillId, is_paid: Bool) {
  claim identical(self, BankBalance { ..old self, paid: @paid })
  claim every other: BillId {
    @paid.has(other) == if other == id { is_paid } else { (old @paid).has(other) }
  }

  if not is_paid { @paid.retain(other => other != id) }
  if is_paid and not @paid.has(id) { @paid.push(id) }
}

// Whether this is one of these categories' bills, and is due from `first` to before `until`.
spec fn falls_due(id: BillId, categories: [Category], first: Int, until: Int) -> Bool {
  any category in categories {
    category.id == id.category
      and any bill in category.bills { bill.id == id.bill and first <= bill.day < until }
  }
}

fn due_between(categories: [Category], first: Int, until: Int) -> List<BillId> {
  claim every id: BillId { result.has(id) == falls_due(id, categories, first, until) }

  var found = List<BillId>()
  for category in categories {
    for bill in category.bills {
      if first <= bill.day < until { found.push(BillId { category: category.id, bill: bill.id }) }
    }
  }

  found
}

// Takes a new reading in place of this one.
pub fn BankBalance.enter(edit self, amount: Balance, date: Date, categories: [Category]) {
  spec was = old self
  spec goes_on = date.year_month() == was.date.year_month() and date.day >= was.date.day
  claim @amount == amount and @date == date
  claim if date == was.date { identical(self, BankBalance { ..was, amount }) }
  claim date == was.date or not @is_pay_in
  claim every id: BillId {
    @paid.has(id)
      == if goes_on {
        was.paid.has(id) or falls_due(id, categories, was.date.day, date.day)
      } else {
        falls_due(id, categories, 1, date.day)
      }
  }

  @amount = amount
  if date == @date { return }

  // Starting afresh is the same as going on from the 1st, with nothing ticked.
  if date.year_month() != @date.year_month() or date.day < @date.day {
    self = BankBalance { amount, date: date.year_month().first_day() }
  }

  @paid += due_between(categories, @date.day, date.day).filter(id => not @paid.has(id))

  for edit tick in @set_aside {
    if @date.day <= tick.bill.day < date.day { tick.is_paid = true }
  }

  @is_pay_in = false
  @date = date
}

// Keeps up with a category that's saved in place of `earlier`. Its new bills start by their dates,
// and the others keep their ticks.
pub fn BankBalance.follow(edit self, earlier: Category?, saved: Category) {
  claim is_same_reading(self, old self)
  claim every id: BillId {
    (id.category == saved.id and not has_bill(earlier, id.bill))
      or @paid.has(id) == (old @paid).has(id)
  }

  claim every bill in saved.bills {
    is_ticked = @paid.has(BillId { category: saved.id, bill: bill.id })
    has_bill(earlier, bill.id)
      or any same in saved.bills { same.id == bill.id and is_ticked == (same.day < @date.day) }
  }

  for bill in saved.bills {
    if has_bill(earlier, bill.id) { continue }
    @set_tick(BillId { category: saved.id, bill: bill.id }, bill.day < @date.day)
  }

  // A name that has just come into the plan now has its tick there. That leaves out the tick of a
  // bill that was renamed or deleted, or a new bill's date could make an old debt paid.
  @set_aside.retain(
    tick => tick.place is not none
      or not tick.is_named_in(saved)
      or (earlier is some(was) and tick.is_named_in(was))
  )
}

// Sets aside the ticks, as they were, of the plan's bills that have been renamed or deleted in
// `changed`. A bill that's back under its old names has just its own tick again.
pub fn BankBalance.set_aside_missing(
  edit self,
  was: BankBalance,
  plan: [Category],
  changed: [Category],
) {
  claim identical(self, BankBalance { ..old self, set_aside: @set_aside })
  claim keeps_ticks(was, plan, @set_aside, changed)

  had = was.ticks(plan)
  var missing = List<Tick>()
  for at, tick in had {
    invariant every done in had[..at] { done.is_in(changed) or is_among(done, missing) }

    if tick.is_in(changed) { continue }
    missing.push(Tick { ..tick, place: had[..at].count(it => it.is_like(tick, :same_names)) })
  }

  @set_aside = missing + @set_aside.filter(tick => not tick.is_in(changed))
}

fn Tick.is_in(self, plan: [Category]) -> Bool {
  plan.any(
    category => category.id == @id.category
      and category.name == @category
      and category.bills.any(bill => bill.id == @id.bill and bill.name == @bill.name)
  )
}

fn has_bill(category: Category?, id: Int) -> Bool {
  category is some(found) and found.bills.any(bill => bill.id == id)
}

fn Tick.is_named_in(self, category: Category) -> Bool {
  category.name == @category and category.bills.any(bill => bill.name == @bill.name)
}

// Where several bills have the same names, the likest are paired first.
type Likeness = same_bill | same_day | same_names

fn Tick.is_like(self, other: Tick, likeness: Likeness) -> Bool {
  is_near = match likeness {
    :same_bill => @id == other.id
    :same_day => @bill.day == other.bill.day
    :same_names => true
  }

  is_near and @bill.name == other.bill.name and @category == other.category
}

// The plan's ticks and those that are set aside. Namesakes are handed out in order, so one that was
// renamed or deleted goes back in its place.
fn BankBalance.all_ticks(self, plan: [Category]) -> List<Tick> {
  var found = @ticks(plan)
  for tick in @set_aside {
    namesake_at = tick.place.map(place => {
      positions = List.filled_by(found.size, at => at)
      positions.filter(at => found[at].is_like(tick, :same_names)).get(place) else found.size
    })

    found.insert(namesake_at else found.size, tick)
  }

  found
}

// The same balance, with the plan's ticks handed to a version's bills. Each tick goes to one bill
// at most, or else one payment would excuse two.
pub fn BankBalance.for_version(self, plan: [Category], version: [Category]) -> BankBalance {
  claim is_same_reading(result, self)

  var spare = @all_ticks(plan)
  var waiting = @ticks(version), paid = List<BillId>()
  for likeness in Likeness.all {
    var unpaired = List<Tick>()
    for wanted in take waiting {
      match spare.find_where(tick => tick.is_like(wanted, likeness)) {
        some(at) => if spare.remove(at).is_paid { paid.push(wanted.id) }
        none => unpaired.push(wanted)
      }
    }

    waiting = unpaired
  }

  paid += waiting.filter(it => it.bill.day < @date.day).map(it => it.id)
  BankBalance { ..self, paid, set_aside: spare }
}
