// A category as its form holds it.
import time { Day }
import ../rules/calendar { Weekday }
import ../rules/category { Bill, Category, Emblem, Name, Pace }
import ./fields { Amount }

pub table Rhythm | label: Str {
  daily          | "A little each day"
  weekly         | "Once a week"
  on_paydays     | "On each payday"
  once           | "All on one day"
}

pub data BillForm { key id: Int, name: Name, amount: Amount, day: Day = 1 }

// A blank amount is zero.
pub data CategoryForm {
  name: Name,
  emblem: Emblem = :bag,
  bills: List<BillForm> = [],
  flexible: Amount? = none,
  floor: Amount? = none,
  rhythm: Rhythm = :daily,
  weekday: Weekday = 6,
  day: Day = 1,
}
  where (floor?.cents else 0) <= (flexible?.cents else 0),
    "“Never below” can’t be more than what’s spent each month."

pub fn CategoryForm.of(category: Category) -> CategoryForm {
  base = CategoryForm {
    name: category.name,
    emblem: category.emblem,
    bills: category.bills.map(bill => BillForm {
      id: bill.id,
      name: bill.name,
      amount: Amount { cents: bill.amount },
      day: bill.day,
    }),
    flexible: Amount { cents: category.flexible },
    floor: Amount { cents: category.flexible_floor },
  }

  match category.pace {
    :daily => CategoryForm { ..base, rhythm: :daily }
    :weekly(weekday) => CategoryForm { ..base, rhythm: :weekly, weekday }
    :on_paydays => CategoryForm { ..base, rhythm: :on_paydays }
    :once(day) => CategoryForm { ..base, rhythm: :once, day }
  }
}

pub fn CategoryForm.category(self, id: Int, is_locked: Bool) -> Category {
  Category {
    id,
    name: @name,
    emblem: @emblem,
    bills: @bills.map(it => Bill {
      id: it.id,
      name: it.name,
      amount: it.amount.cents,
      day: it.day,
    }),
    flexible: @flexible?.cents else 0,
    flexible_floor: @floor?.cents else 0,
    pace: @pace(),
    is_locked,
  }
}

fn CategoryForm.pace(self) -> Pace {
  match @rhythm {
    :daily => :daily
    :weekly => :weekly(@weekday)
    :on_paydays => :on_paydays
    :once => :once(@day)
  }
}

test "a category comes back from its form as it went in" (category: Category) {
  expect CategoryForm.of(category).category(category.id, category.is_locked) == category
}
