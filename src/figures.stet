// The two things that are totaled.
import decimal

pub type Amount = Int where it >= 0

// An end of the range that a reader can put an amount in. A sum of those may not fit in an Amount.
pub type Bound = i128 where it >= 0

// Wages are counted in cents, so that they're exact and one rule can judge either measure.
pub table Measure | places: decimal.Places {
  jobs            | 0
  wages           | 2
}

pub data Figures { jobs: Amount = 0, wages: Amount = 0 }

pub fn Figures.get(self, measure: Measure) -> Amount {
  match measure {
    :jobs => @jobs
    :wages => @wages
  }
}

// Returns none if either sum is too large to hold.
pub fn Figures.checked_add(self, other: Figures) -> Figures? {
  Figures { jobs: try @jobs.checked_add(other.jobs), wages: try @wages.checked_add(other.wages) }
}

pub spec fn Measure.numeral(self, amount: Int) -> [u8] {
  match self {
    :jobs => signed_decimal(amount)
    :wages => signed_decimal(amount / 100)
      + "."
      + signed_decimal(amount / 10 % 10)
      + signed_decimal(amount % 10)
  }
}

pub fn Measure.format(self, amount: Bound) -> Text {
  claim result == @numeral(amount)

  decimal.text(amount, @places)
}

// Takes only digits and a point. A number such as 1.2E+7 has been rounded by a spreadsheet.
pub fn Measure.parse(self, text: Str) -> Amount? {
  if not text.bytes.all(byte => byte.is_digit() or byte == '.') { return none }
  Amount.of(try decimal.read_entered(text, @places))
}

expect Measure.wages.parse("12.5") == 1250 and Measure.wages.format(1250) == "12.50"
expect Measure.jobs.parse("012") == 12 and Measure.jobs.format(12) == "12"

test "a number that isn't exact and plain is refused" {
  text = each("", ".", "-1", "+1", "1.2E+7", "1,000", "1.000", "1.2.3", "99999999999999999999")
  expect each(Measure.all).parse(text) is none
  expect Measure.jobs.parse("1.5") is none
}

test "what's written reads back" (measure: Measure, amount: Amount) {
  expect measure.parse(measure.format(amount)) == amount
}
