// Rounds the numbers that the report and the verdict print.
import ./elements { Element }

type Tenths = Decimal(1)
type Hundredths = Decimal(2)
type Thousandths = Decimal(3)

// Errors are counted in hundredths of a degree, or of a probability.
const hundredths_in_one = 100

fn ratio<D: Decimal>(total: Int, count: Int) -> Text {
  rounded = D.from_ratio(total, count, :half_up) else panic("a mean is only shown if it has cases")
  rounded.text()
}

pub fn with_sign(number: Str) -> Text {
  if number.starts_with("-") { number } else { "+{number}" }
}

// Takes a total of penalties, or of gains, which are their differences.
pub fn mean_score(total: Int, cases: Int, element: Element) -> Text {
  match element.scoring {
    :absolute_error => ratio<Hundredths>(total, cases * hundredths_in_one)
    :squared_error => ratio<Thousandths>(total, cases * hundredths_in_one * hundredths_in_one)
  }
}

// Takes a total of signed errors. Their mean is in degrees, or in percentage points for rain.
pub fn bias(total: Int, cases: Int, element: Element) -> Text {
  with_sign(match element {
    :high | :low => ratio<Hundredths>(total, cases * hundredths_in_one)
    :rain => ratio<Tenths>(total, cases)
  })
}

pub fn percentage(count: Int, out_of: Int) -> Text { ratio<Tenths>(count * 100, out_of) }
