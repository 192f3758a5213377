// Logarithms to far more places than a float has, with a bound on their error.
import big { Integer }
import ./scale { Scale }

// This only affects speed. What's closer than these bits can tell has to be compared the slow way.
const places = 512

// In base 2 and in units of 2^-places. The true value is no further from `units` than `error`.
pub data Logarithm { units: Integer, error: Integer }

pub fn Logarithm.of(scale: Scale) -> Logarithm {
  var units = Integer.from_int(0), error = Integer.from_int(0)
  for factor in scale.factors {
    :number(number) = factor.base else panic("an unknown has no logarithm")
    (above, below) = (factor.exponent.numerator, factor.exponent.denominator)
    units = units.add(floor_of(units_of(number).mul(above), below))
    error = error.add(floor_of(above.abs().mul_int(max_shortage), below)).add_int(2)
  }

  Logarithm { units, error }
}

// Returns -1 or 1 as the weighted sum is below or above 0, or none if it's too close to tell.
pub fn sign_of_sum(terms: [Logarithm], weights: [Integer]) -> Int? {
  var units = Integer.from_int(0), error = Integer.from_int(0)
  for at, weight in weights {
    if weight.is_zero() { continue }
    units = units.add(terms[at].units.mul(weight))
    error = error.add(terms[at].error.mul(weight.abs()))
  }

  if units.abs().compare(error) > 0 { units.sign() } else { none }
}

// In `units_of`, the bits that aren't reached are worth under 1 unit, and those cut off under 5.
const max_shortage = 6

// Squaring a number from 1 to 2 doubles its logarithm, which brings the next bit before the point.
fn units_of(number: Integer) -> Integer {
  whole = number.magnitude.bit_length() - 1
  var units = Integer.from_int(whole), rest = number.shl(places).shr(whole)
  for _ in 0..places {
    square = rest.mul(rest)
    bit = square.magnitude.bit_length() - (2 * places + 1)
    units = units.shl(1).add_int(bit)
    rest = square.shr(places + bit)
  }

  units
}

fn floor_of(above: Integer, below: Integer) -> Integer {
  (above.div_rem_floor(below) else panic("a denominator isn't zero")).quotient
}
