// How a saved version differs from the plan, in the ways that someone should be warned of.
import ./budget { Paycheck }
import ./calendar { Beat }
import ./category { Category }
import ./giving { amount_of }
import ./money { Cents }

// Only amounts, schedules and the Friday checkbox count, and not the paychecks' names or order.
pub fn is_same_pay(one: [Paycheck], other: [Paycheck]) -> Bool {
  (these, those) = (payments(one), payments(other))
  these.size == those.size
    and these.all(payment => these.count(it => it == payment) == those.count(it => it == payment))
}

fn payments(paychecks: [Paycheck]) -> List<(Cents, Beat, Bool)> {
  paychecks.flat_map(
    paycheck => paycheck.schedule.beats()
      .map(beat => (paycheck.amount, beat, paycheck.is_friday_before))
  )
}

// A padlocked category, and the one with another amount that would replace it, if any would.
pub data BrokenPadlock { was: Category, now: Category? }

pub fn broken_padlocks(plan: [Category], version: [Category]) -> List<BrokenPadlock> {
  // No padlocked amount is lost without a word.
  claim every was in plan {
    not was.is_locked or (any broken in result { broken.was == was }) or any now in version {
      (now.id == was.id or now.name == was.name) and amount_of(now) == amount_of(was)
    }
  }

  var found = List<BrokenPadlock>()
  for was in plan {
    now = counterpart(was, plan, version)
    if was.is_locked and now?.amount() != was.amount() { found.push(BrokenPadlock { was, now }) }
  }

  found
}

// Neither an id nor a name settles this. A category may have been renamed, or deleted and added
// again, and a deleted one's id goes to the next that's added.
fn counterpart(was: Category, plan: [Category], version: [Category]) -> Category? {
  unclaimed =
    version.filter(it => not plan.any(other => other.id != was.id and other.name == it.name))
  version.first_where(it => it.id == was.id and it.name == was.name)
    else unclaimed.first_where(it => it.name == was.name)
    else unclaimed.first_where(it => it.id == was.id and it.emblem == was.emblem)
}
