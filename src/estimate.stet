// Works out roughly how large a scale is, in floats.
import ./scale { Scale }

pub data Estimate {
  logarithm: F64,  // in base 10
  magnitude: F64,  // the sum of its terms without their signs, which the error grows with
}

// Returns none if the scale has unknowns, or a number that's too long for a float.
pub fn Estimate.of(scale: Scale) -> Estimate? {
  var logarithm = 0.0, magnitude = 0.0
  for factor in scale.factors {
    :number(number) = factor.base else return none
    exponent = try factor.exponent.numerator.divide_to_float(factor.exponent.denominator)
    term = exponent * (try number.to_float()).log10()
    logarithm += term
    magnitude += term.abs()
  }

  Estimate { logarithm, magnitude }
}

// Returns -1 or 1 if the scale is so far below or above 1 that no error of floats could explain it.
pub fn Estimate.against_one(self) -> Int? {
  margin = 1e-9 * (1.0 + @magnitude)
  if @logarithm > margin { 1 } else if @logarithm < -margin { -1 } else { none }
}
