// The ticks that are kept for versions, once the plan on screen no longer has their bills. A
// version knows a bill by its *names*, which are its own and its category's. Bills that share both
// are
// *namesakes*.
//
// A tick is set aside
// - when its bill, or that bill's category, is renamed or deleted (`after_edit`), or
// - when a version is opened that has no bill to take it (`hand_out`).
//
// It stays there until
// - a version is opened that has a bill to take it (`hand_out`),
// - its own bill is in the plan under its old names again (`after_edit`), or
// - a bill is given its names, if it was a version that set it aside (`after_edit`).
//
// Meanwhile, a new balance treats it like any other tick.
import ./bank { BillId, Tick }
import ./category { Bill, Category, Name }

pub data SetAside { tick: Tick, reason: Reason }

// `namesakes_before` is how many of them came before the bill in the plan.
pub type Reason = version_opened | renamed_or_deleted(namesakes_before: Size)

// Saved budgets and backups have this shape, where a `place` stands for `renamed_or_deleted`.
pub data SavedTick { id: BillId, category: Name, bill: Bill, is_paid: Bool, place: Size? = none }

pub SetAside is StandIn {
  fn stand_in(self) -> SavedTick {
    place: Size? = if @reason is :renamed_or_deleted(before) { before } else { none }
    SavedTick {
      id: @tick.id,
      category: @tick.category,
      bill: @tick.bill,
      is_paid: @tick.is_paid,
      place,
    }
  }

  fn from_stand_in(take saved: SavedTick) -> SetAside? {
    SavedTick { id, category, bill, is_paid, place } = take saved
    reason: Reason = if place is some(before) {
      :renamed_or_deleted(before)
    } else {
      :version_opened
    }

    SetAside { tick: Tick { id, category, bill, is_paid }, reason }
  }
}

// The tick's bill still has its names in this plan, or else the tick is set aside under them.
pub spec fn is_kept(tick: Tick, plan: [Category], aside: [SetAside]) -> Bool {
  (any kept in aside { kept.tick == tick }) or any category in plan {
    category.id == tick.id.category
      and category.name == tick.category
      and any bill in category.bills { bill.id == tick.id.bill and bill.name == tick.bill.name }
  }
}

// What's set aside once `plan`, which had these ticks, has become `edited`.
pub fn after_edit(
  aside: [SetAside],
  had: [Tick],
  plan: [Category],
  edited: [Category],
) -> List<SetAside> {
  claim every tick in had { is_kept(tick, edited, result) }

  var gone = List<SetAside>()
  for at, tick in had {
    if has_its_bill(edited, tick) { continue }
    namesakes_before = had[..at].count(it => are_alike(it, tick, :same_names))
    gone.push(SetAside { tick, reason: :renamed_or_deleted(namesakes_before) })
  }

  gone + aside.filter(kept => not is_replaced(kept, plan, edited))
}

// Whether one of the edited plan's own ticks now stands for this one.
fn is_replaced(kept: SetAside, plan: [Category], edited: [Category]) -> Bool {
  has_its_bill(edited, kept.tick) or match kept.reason {
    :version_opened => gains_its_names(plan, edited, kept.tick)

    // A new namesake starts by its date, which could make an old debt paid.
    :renamed_or_deleted(_) => false
  }
}

// That's the same bill, under the same names.
fn has_its_bill(plan: [Category], tick: Tick) -> Bool {
  plan.any(
    category => category.id == tick.id.category
      and category.name == tick.category
      and category.bills.any(bill => bill.id == tick.id.bill and bill.name == tick.bill.name)
  )
}

fn gains_its_names(plan: [Category], edited: [Category], tick: Tick) -> Bool {
  edited.any(
    now => has_its_names(now, tick)
      and not plan.any(was => was.id == now.id and has_its_names(was, tick))
  )
}

fn has_its_names(category: Category, tick: Tick) -> Bool {
  category.name == tick.category and category.bills.any(bill => bill.name == tick.bill.name)
}

// `paid` has the version's bills that took a ticked tick, and `unpaired` those that found none to
// take. `spare` is what's set aside while that version is open.
pub data Handout { paid: List<BillId>, unpaired: List<Tick>, spare: List<SetAside> }

// Hands the plan's ticks, and those that are set aside, to a version's bills. Each goes to one bill
// at most, or else one payment would excuse two.
pub fn hand_out(aside: [SetAside], take had: List<Tick>, take waiting: List<Tick>) -> Handout {
  var spare = lined_up(aside, had), paid = List<BillId>()
  for likeness in Likeness.all {
    var unpaired = List<Tick>()
    for wanted in take waiting {
      match spare.find_where(it => are_alike(it.tick, wanted, likeness)) {
        some(at) => if spare.remove(at).tick.is_paid { paid.push(wanted.id) }
        none => unpaired.push(wanted)
      }
    }

    waiting = unpaired
  }

  Handout { paid, unpaired: waiting, spare }
}

// Namesakes are handed out in order. So a tick whose bill was renamed or deleted goes back to where
// it was among them, or else that change would move their ticks to other bills.
fn lined_up(aside: [SetAside], take had: List<Tick>) -> List<SetAside> {
  var line = List<SetAside>()
  for tick in take had { line.push(SetAside { tick, reason: :version_opened }) }
  for kept in aside {
    at = match kept.reason {
      :version_opened => line.size
      :renamed_or_deleted(namesakes_before) => {
        positions = List.filled_by(line.size, it => it)
        namesakes = positions.filter(it => are_alike(line[it].tick, kept.tick, :same_names))
        namesakes.get(namesakes_before) else line.size
      }
    }

    line.insert(at, kept)
  }

  line
}

// Among namesakes, the likest are paired first.
type Likeness = same_bill | same_day | same_names

fn are_alike(one: Tick, other: Tick, likeness: Likeness) -> Bool {
  is_near = match likeness {
    :same_bill => one.id == other.id
    :same_day => one.bill.day == other.bill.day
    :same_names => true
  }

  is_near and one.bill.name == other.bill.name and one.category == other.category
}
