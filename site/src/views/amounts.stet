// The parts that keep an amount whole, however long it is.
import ../rules/money

// A browser would break a line between "−" and "$", so any amount that may have a sign is drawn
// with this. A change has a sign in both directions.
pub view Dollars(cents: Int, is_change: Bool = false) {
  <span class="amount">
    {if is_change { money.signed(cents) } else { money.dollars(cents) }}
  </span>
}

// Takes up at least as much room as `longest` would. Text that wrapped only once it had grown would
// move the sliders in the middle of a drag.
pub view Room(longest: Str, children: view()) {
  <span class="room" data-longest={longest}><span>children()</span></span>
}

// An amount that takes as long to write as any from zero up to this one.
pub fn longest_up_to(cents: Int) -> Int { cents / 100 * 100 + 99 }
