// A number of votes or workers divided by a whole number. It's kept as a fraction, so that
// comparing two of them never rounds.

pub type Tally = Int where it >= 0
pub type Divisor = Int where it >= 1
pub data Quotient { tally: Tally, divisor: Divisor }

// The two sides of a comparison of fractions, once each is multiplied by both divisors.
pub fn Quotient.cross_products(self, other: Quotient) -> (i128, i128) {
  (i128(@tally) * other.divisor, i128(other.tally) * @divisor)
}

pub fn Quotient.beats(self, other: Quotient) -> Bool {
  claim result == (@tally * other.divisor > other.tally * @divisor)
  claim never panics

  (mine, theirs) = @cross_products(other)
  mine > theirs
}

pub fn Quotient.ties(self, other: Quotient) -> Bool {
  claim result == (@tally * other.divisor == other.tally * @divisor)
  claim never panics

  (mine, theirs) = @cross_products(other)
  mine == theirs
}

// Cuts the value off after two places. It's only for display.
pub fn Quotient.decimal(self) -> Text {
  hundredths = Int(i128(@tally % @divisor) * 100 / @divisor)
  "{@tally / @divisor}.{hundredths.zero_pad(2)}"
}

pub fn Quotient.fraction(self) -> Text { "{@tally} / {@divisor}" }

pub fn Quotient.equation(self) -> Text { "{@fraction()} = {@decimal()}" }
