// What's forecast for a day, and the numbers that describe it.

pub table Element | title: Str {
  high            | "High temperature"
  low             | "Low temperature"
  rain            | "Rain"
}

// An element's value: degrees Celsius, or the probability of rain. Once a day has been observed,
// that probability is `wet` or `dry`. The range is a little wider than the world's records, and
// leaves out codes for "missing" such as -99 and 99.9.
pub type Value = Decimal(2) where -95 <= it <= 65, "must be from -95 to 65 degrees Celsius"

pub const dry: Value = 0
pub const wet: Value = 1

pub type Percent = Int where 0 <= it <= 100

pub fn probability(chance: Percent) -> Value { Value.units(chance) }
