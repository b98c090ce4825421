// Money is counted in whole cents, so that nothing is ever rounded away.

pub const max_cents = 999_999_999

pub type Cents = Int where 0 <= it <= max_cents

// An account's balance may be overdrawn.
pub type Balance = Int where -max_cents <= it <= max_cents

// Writes an amount as it's typed in a field, such as "1,250" or "-3.05".
pub fn plain(cents: Int) -> Text {
  sign = if cents < 0 { "-" } else { "" }
  fraction = if cents % 100 == 0 { "" } else { ".{(cents.abs() % 100).zero_pad(2)}" }
  "{sign}{(cents.abs() / 100).with_commas()}{fraction}"
}

pub fn dollars(cents: Int) -> Text {
  if cents < 0 { "−${plain(-cents)}" } else { "${plain(cents)}" }
}

// Writes a change, which has a sign in both directions.
pub fn signed(cents: Int) -> Text {
  if cents > 0 { "+{dollars(cents)}" } else { dollars(cents) }
}

// Reads an amount such as "$1,250.5" or "-40". A fraction of a cent is refused, and not rounded.
pub fn parse(typed: Str) -> Balance? {
  text = typed.trim().replace("−", "-")
  if text.strip_prefix("-") is some(rest) { return -(try parse_unsigned(rest)) }
  try parse_unsigned(text)
}

fn parse_unsigned(text: Str) -> Cents? {
  (whole, after_point) = (text.strip_prefix("$") else text).cut('.')
  fraction = after_point else ""
  if fraction.size > 2 or (whole.is_empty() and fraction.is_empty()) { return none }
  whole_dollars = if whole.is_empty() { 0 } else { try Cents.of(try parse_grouped(whole)) }
  Cents.of(whole_dollars * 100 + try fraction.pad_end(2, fill: '0').parse_digits(10))
}

// Commas may only mark thousands. Otherwise "12,50" would be read as a hundred times too much.
fn parse_grouped(text: Str) -> Int? {
  number = try text.replace(",", "").parse_digits(10)
  if text.has(',') and text != number.with_commas() { return none }
  number
}
