// The order in which categories give way. A list's first category gives first.
import ./category { Category }

// This is the brief's rule, as a relation between the categories before and after a change. It
// leaves out `raised`, which is the position of the one that the person changed, if any.
pub spec fn gave_in_order(before: [Category], after: [Category], raised: Int?) -> Bool {
  after.size == before.size
    and every at in 0..after.size { raised == at or gave_in_turn(before[at], after, at, raised) }
}

// Only its flexible money has changed, and only downward. If it has, then the category isn't
// padlocked, and each earlier one is padlocked or at its floor.
spec fn gave_in_turn(was: Category, after: [Category], at: Int, raised: Int?) -> Bool {
  require 0 <= at < after.size

  now = after[at]
  earlier_are_drained = every earlier in 0..at {
    raised == earlier
      or after[earlier].is_locked
      or after[earlier].flexible == after[earlier].flexible_floor
  }

  identical(now, was)
    or (not was.is_locked
      and earlier_are_drained
      and was.flexible_floor <= now.flexible < was.flexible
      and identical(now, Category { ..was, flexible: now.flexible }))
}

pub spec fn amount_of(category: Category) -> Int {
  category.bills.sum(bill => bill.amount) + category.flexible
}

// Every cent in these categories. Claims use this, and not the code's own sums.
pub spec fn total_of(categories: [Category]) -> Int {
  categories.sum(category => amount_of(category))
}

// What all but `raised` could give up between them.
pub spec fn spare_of(categories: [Category], raised: Int?) -> Int {
  own = if raised is some(at) and 0 <= at < categories.size { can_give(categories[at]) } else { 0 }
  categories.sum(category => can_give(category)) - own
}

spec fn can_give(category: Category) -> Int {
  if category.is_locked { 0 } else { category.flexible - category.flexible_floor }
}

// Each category but `raised` gave whatever part of `need` those before it couldn't spare, up to
// what it could spare itself. Unlike `gave_in_order`, this allows only one outcome.
pub spec fn gave_shares(before: [Category], after: [Category], need: Int, raised: Int?) -> Bool {
  after.size == before.size and every at in 0..after.size {
    share = min(max(need - spare_of(before[..at], raised), 0), can_give(before[at]))
    raised == at or after[at].flexible == before[at].flexible - share
  }
}

// Takes `need` from the categories in order, or as much of it as they can spare. Returns what it
// took.
pub fn drain(edit categories: List<Category>, need: Int, raised: Int?) -> ignorable Int {
  require need >= 0
  claim gave_in_order(old categories, categories, raised)
  claim gave_shares(old categories, categories, result, raised)
  claim every at in 0..categories.size {
    if raised == at or need == 0 { identical(categories[at], old categories[at]) }
  }

  claim result >= 0 and result == min(need, spare_of(old categories, raised))
  claim total_of(categories) == total_of(old categories) - result

  var taken = 0
  for at in 0..categories.size {
    // Later categories are untouched, and earlier ones are empty unless the need has been met.
    invariant every other in 0..categories.size {
      if other >= at or raised == other or need == 0 {
        identical(categories[other], old categories[other])
      } else {
        taken == need or categories[other].spare() == 0
      }
    }

    invariant taken >= 0 and taken == min(need, spare_of((old categories)[..at], raised))
    invariant every other in 0..at {
      earlier = spare_of((old categories)[..other], raised)
      share = min(max(taken - earlier, 0), can_give(old categories[other]))
      raised == other or categories[other].flexible == old categories[other].flexible - share
    }

    if raised == at { continue }
    given = min(need - taken, categories[at].spare())
    categories[at].flexible -= given
    taken += given
  }

  taken
}
