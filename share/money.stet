// Sums of money, as people type them and as they're shown.

// Each of these has two decimal places.
pub table Currency | code: Str | symbol: Str {
  usd              | "USD"     | "$"
  eur              | "EUR"     | "€"
  gbp              | "GBP"     | "£"
  cad              | "CAD"     | "CA$"
  aud              | "AUD"     | "A$"
}

pub type Money = Decimal(2)

// A sum that someone enters. Up to this limit, its cents times any share still fit in an Int.
pub type Amount = Money where 0 <= it <= 1_000_000_000_000

pub Amount is Shown, FromText {
  misfit = "must be an amount such as 250,000 or 2.5m, up to 1,000bn"

  fn text(self) -> Text { in_full(self) }
  fn read(text: Str) -> Amount? { read_amount(text) }
}

// It's saved as a number, so that how it's typed and shown can change.
pub Amount is StandIn {
  fn stand_in(self) -> Money { self }
  fn from_stand_in(take sum: Money) -> Amount? { Amount.of(sum) }
}

// Towers run to many zeros, so brokers abbreviate.
table Scale | suffix: Str | exponent: Int {
  thousand  | "k"         | 3
  million   | "m"         | 6
  billion   | "bn"        | 9
}

// Reads "2,500,000", "2500000.00" or "2.5m".
pub fn read_amount(text: Str) -> Amount? {
  typed = text.trim().lower_ascii()
  for scale in Scale.all {
    if typed.strip_suffix(scale.suffix) is some(number) {
      return read_scaled(number.trim(), scale.exponent)
    }
  }

  // Much of Europe writes 25.000 for twenty-five thousand, so that mustn't pass as 25.
  if typed.cut('.').1 is some(cents) and cents.size > 2 { return none }
  read_scaled(typed, 0)
}

fn read_scaled(number: Str, exponent: Int) -> Amount? {
  (whole, fraction) = number.cut('.')
  if not is_whole_number(whole) or not is_digits(fraction else "0") { return none }
  Amount.of(try Money.read("{number.replace(",", "")}e{exponent}"))
}

// A comma may only come between thousands, or someone who means 1.5 by "1,5" would get 15. Nobody
// writes thousands after a leading zero, so "0,750" is such a slip too.
fn is_whole_number(text: Str) -> Bool {
  groups = text.split(',').list()
  if groups.size <= 1 { return is_digits(text) }
  if text.starts_with("0") { return false }
  groups.all(is_digits) and groups[0].size <= 3 and groups[1..].all(group => group.size == 3)
}

fn is_digits(text: Str) -> Bool {
  not text.is_empty() and text.bytes.all(byte => byte.is_digit())
}

// Leaves out the cents if there are none.
fn in_full(sum: Money) -> Text {
  if sum.units % 100 == 0 { (sum.units / 100).with_commas() } else { sum.text().with_commas() }
}

// As in "$1,250,000" or "$0.50".
pub fn Currency.full(self, sum: Money) -> Text { "{@symbol}{in_full(sum)}" }

// As in "$1,250,000.00", for a column of figures.
pub fn Currency.with_cents(self, sum: Money) -> Text { "{@symbol}{sum.text().with_commas()}" }

// As in "$1.25m". It never rounds, so a sum that needs more than two places is written in full.
pub fn Currency.short(self, sum: Money) -> Text {
  scale =
    Scale.all.last_where(it => sum.units / 100 >= Int(10).pow(it.exponent)) else return @full(sum)
  one = Int(10).pow(scale.exponent)
  if sum.units % one != 0 { return @full(sum) }
  "{@symbol}{Money.units(sum.units / one).text().without_trailing_zeros()}{scale.suffix}"
}
