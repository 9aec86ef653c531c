// Every quantity is an exact number of thousandths, so a value that's on a limit is really on it.
// The ranges are far beyond any oven's. They're there so that products fit in an Int.

pub type Amount = Decimal(3)
pub type Seconds = Amount where 0 <= it <= 10_000_000
pub type Span = Seconds where it > 0  // the time that a rise is measured over
pub type Celsius = Amount where -273.15 <= it <= 100_000

// Returns `a / b` as the nearest whole number, with a tie going up.
pub fn nearest(a: Int, b: Int) -> Int {
  require b > 0
  claim 2 * a - b < 2 * result * b <= 2 * a + b

  a.floor_div(b) + if a.floor_mod(b) >= b - a.floor_mod(b) { 1 } else { 0 }
}

expect [nearest(14, 10), nearest(15, 10), nearest(-15, 10), nearest(-16, 10)] == [1, 2, -1, -2]

// Writes an amount exactly, with no zeros after its last decimal place.
pub fn number_text(amount: Amount) -> Text {
  claim not result.has('\n')

  amount.text().without_trailing_zeros()
}

expect [number_text(120), number_text(0.5), number_text(0)] == ["120", "0.5", "0"]
