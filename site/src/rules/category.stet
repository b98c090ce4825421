// A category holds dated bills, which never give way, and flexible spending, which may.
import json { Json }
import time { Day }
import ./calendar { Weekday }
import ./giving { amount_of }
import ./money { Cents }

pub type Name = Text where not it.is_blank(), "Enter a name."

pub data Bill { key id: Int, name: Name, amount: Cents, day: Day }

// When in the month the flexible money is spent.
pub type Pace = daily | weekly(Weekday) | on_paydays | once(Day)

// The picture and color that a category is drawn with.
pub type Emblem = bag | home | car | groceries | dining | power | fun | savings | health | family

pub data Category {
  key id: Int,
  name: Name,
  emblem: Emblem = :bag,
  bills: List<Bill> = [],
  flexible: Cents = 0,
  flexible_floor: Cents = 0,
  pace: Pace = :daily,
  is_locked: Bool = false,
} where flexible_floor <= flexible

pub Category is Json

pub fn Category.billed(self) -> Int { @bills.sum(bill => bill.amount) }

pub fn Category.amount(self) -> Int {
  claim result == amount_of(self)

  @billed() + @flexible
}

pub fn Category.floor(self) -> Int {
  // The floor that's shown is what the category comes to once it has given all that it can.
  claim result == amount_of(Category { ..self, flexible: @flexible_floor })

  @billed() + @flexible_floor
}

// What it could give up to another category.
pub fn Category.spare(self) -> Cents {
  if @is_locked { 0 } else { @flexible - @flexible_floor }
}

// The first colored picture that none of these has. The bag is grey, so it comes last.
pub fn unused_emblem(categories: [Category]) -> Emblem {
  claim result == :bag or every other in categories { other.emblem != result }
  claim every emblem: Emblem {
    is_passed_over = emblem != :bag and (result == :bag or Int(emblem) < Int(result))
    not is_passed_over or any other in categories { other.emblem == emblem }
  }

  Emblem.all.first_where(emblem => emblem != :bag and categories.all(it => it.emblem != emblem))
    else :bag
}
