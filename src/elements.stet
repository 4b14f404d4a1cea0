// What's forecast for a day, and the numbers that describe it.

// What a prediction's penalty is. The mean of squared errors is the Brier score.
pub type Scoring = absolute_error | squared_error

// Rain's errors are squared, since an absolute error would reward stating only 0% or 100%.
pub table Element | title: Str         | scoring: Scoring {
  high            | "High temperature" | :absolute_error
  low             | "Low temperature"  | :absolute_error
  rain            | "Rain"             | :squared_error
}

// An element's value: degrees Celsius, or the probability of rain. Once a day has been observed,
// that probability is `wet` or `dry`. The range is a little wider than the world's records, and
// leaves out codes for "missing" such as -99 and 99.9.
pub type Value = Decimal(2) where -95 <= it <= 65, "must be from -95 to 65 degrees Celsius"

pub const dry: Value = 0
pub const wet: Value = 1

pub type Percent = Int where 0 <= it <= 100

pub fn probability(chance: Percent) -> Value { Value.units(chance) }
