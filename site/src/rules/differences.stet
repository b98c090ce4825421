// How a saved version differs from the plan, in the ways that someone should be warned of.
import ./budget { Paycheck }
import ./calendar { Beat }
import ./money { Cents }

// Only amounts and schedules count, and not the paychecks' names or order.
pub fn is_same_pay(one: [Paycheck], other: [Paycheck]) -> Bool {
  (these, those) = (payments(one), payments(other))
  these.size == those.size
    and these.all(payment => these.count(it => it == payment) == those.count(it => it == payment))
}

fn payments(paychecks: [Paycheck]) -> List<(Cents, Beat)> {
  paychecks.flat_map(paycheck => paycheck.schedule.beats().map(beat => (paycheck.amount, beat)))
}
