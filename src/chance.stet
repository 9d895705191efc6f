// An exact chance, and the ways to write one.
import big { Integer }

pub type Chance { pub readonly cases: Integer, pub readonly out_of: Integer }
  where out_of.sign() > 0, cases.sign() >= 0, cases.compare(out_of) <= 0

// The only way for other modules to make a Chance, so each has to prove that it's from 0 to 1.
pub fn Chance.new(take cases: Integer, take out_of: Integer) -> Chance {
  proved require 0 <= cases.value() <= out_of.value(), out_of.value() > 0

  Chance { cases, out_of }
}

pub spec fn Chance.is_exactly(self, cases: Int, out_of: Int) -> Bool {
  @cases.value() == cases and @out_of.value() == out_of
}

type Percent = Decimal(4)

// The number of Percent's units in 100%.
const certain = 1_000_000

// Rounds to four places, but never to 0% for what's possible, or to 100% for what's uncertain.
pub fn Chance.percent(self) -> Text {
  rounded = @cases.mul_int(certain).div_rounded(@out_of, :half_up) else panic("out_of is positive")
  units = rounded.to_int() else panic("a chance is at most 100%")
  if units == 0 and not @cases.is_zero() { return "<{Percent.units(1)}%" }
  if units == certain and @cases != @out_of { return ">{Percent.units(certain - 1)}%" }
  "{Percent.units(units)}%"
}

// Returns the fraction in its lowest terms.
pub fn Chance.fraction(self) -> Text {
  divisor = @cases.magnitude.gcd(@out_of.magnitude).to_integer()
  numerator = @cases.div_rem_floor(divisor) else panic("out_of is positive")
  denominator = @out_of.div_rem_floor(divisor) else panic("out_of is positive")
  "{numerator.quotient}/{denominator.quotient}"
}

// Compares exactly, even where the percentages are the same. Returns 1 if this is the likelier, -1
// if `other` is, and 0 for a tie.
pub fn Chance.compare(self, other: Chance) -> Int {
  @cases.mul(other.out_of).compare(other.cases.mul(@out_of))
}
