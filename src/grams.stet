// Weights, in the steps of 0.1 g that an ink scale shows.

pub type Tenths = Decimal(1)

// Ten tonnes is beyond any shop, and keeps the arithmetic of mixing exact.
pub type Grams = Tenths where 0 <= it <= 10_000_000

// The weight of ink that a job needs.
pub type Batch = Grams where it > 0

type Kilograms = Decimal(4)

// Reads a weight such as "250", "250.5 g" or "1.2kg". One that's finer than 0.1 g is refused and
// not rounded.
pub fn parse(typed: Str) -> Grams? {
  text = typed.trim().lower_ascii()

  // The last place of Kilograms is 0.1 g too.
  tenths = if text.strip_suffix("kg") is some(number) {
    (try Kilograms.read(number.trim())).units
  } else {
    (try Tenths.read(text.trim_suffix("g").trim())).units
  }

  Grams.of(Tenths.units(tenths))
}

pub fn show(weight: Grams) -> Text { "{weight.text().with_commas()} g" }
