// The quantities that the files hold. Their ranges are checked as a file is read, and are far
// beyond any parcel's, so that they only keep the arithmetic exact.

pub type Money = Decimal(2)
pub type Amount = Money where -10_000_000 <= it <= 10_000_000, "must be within 10,000,000 of 0"
pub type Fee = Money where 0 <= it <= 10_000_000, "must be from 0 to 10,000,000"

// An amount on the command line. A plain Fee there could have an exponent, unlike one in a column.
pub data TypedFee { amount: Fee }

pub TypedFee is Shown {
  fn text(self) -> Text { @amount.text() }
}

pub TypedFee is FromText {
  misfit = "must be an amount from 0 to 10,000,000, such as 1 or 2.50"

  fn read(text: Str) -> TypedFee? {
    if text.has('e') or text.has('E') { return none }
    TypedFee { amount: try Fee.of(try Money.read(text)) }
  }
}

pub type Weight = Decimal(3)
pub type StatedWeight = Weight where 0 < it <= 1_000_000, "must be above 0, and at most 1,000,000"

pub type Length = Decimal(2)
pub type Side = Length where 0 < it <= 10_000, "must be above 0, and at most 10,000"

pub type Percentage = Decimal(3)
pub type Percent = Percentage where 0 <= it <= 100, "must be from 0 to 100"

pub fn weight_text(weight: Weight) -> Text { weight.text().without_trailing_zeros() }

// To the nearest cent, with halves up.
pub spec fn share(cents: Int, percent: Percent) -> Int {
  opaque
  (cents * percent.units + 50_000) / 100_000
}

// Rounds to the nearest cent, and half a cent away from zero.
pub fn percent_of(amount: Money, percent: Percent) -> Money {
  claim if amount >= 0 { result.units == share(amount.units, percent) and result >= 0 }

  amount.mul_div(percent.units, 100_000, :half_up) else panic("a share is no more than the whole")
}

expect percent_of(10.00, 16.25) == 1.63
expect percent_of(-10.00, 16.25) == -1.63
expect percent_of(10.00, 16.249) == 1.62
expect percent_of(7.77, 100) == 7.77
expect weight_text(10) == "10" and weight_text(2.5) == "2.5"
