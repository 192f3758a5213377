// Writes scale factors for people. Only this module rounds, and nothing is computed from its
// output.
import big { Integer }
import printf
import ./formula { Factor }
import ./ratio { Ratio, in_common_unit }
import ./scale { Scale }

// Multiplying out a longer power would hold up the report.
const max_power_bits = 100_000

// Returns the exact value, and then the rounded one if that's any help, as in `1/3 ~ 0.333333`.
pub fn both(scale: Scale) -> Text {
  text = exact(scale)
  if text.to_int() is not none { return text }
  digits = rounded(scale) else return text
  if digits != "1" { return "{text} ~ {digits}" }

  // A near miss mustn't look like a match.
  miss = excess_over_one(scale) else return text
  "{text} ~ 1 {if miss < 0.0 { "-" } else { "+" }} {six_digits(miss.abs())}"
}

// Returns the rounded value, or the exact one if it can't be rounded.
pub fn brief(scale: Scale) -> Text { rounded(scale) else exact(scale) }

// Returns the exact value, as in `1/4`, `(1/20)^(3/2)` or `4 * x / y`.
pub fn exact(scale: Scale) -> Text {
  numbers = scale.factors.filter(factor => factor.base is :number(_))
  number = as_one_power(numbers) else formula.write(numbers)
  if not scale.has_unknowns() { return number }

  unknowns = formula.write(scale.factors.filter(factor => factor.base is :name(_)))
  if numbers.is_empty() { return unknowns }
  if unknowns.strip_prefix("1 / ") is some(divisor) {
    "{number} / {divisor}"
  } else {
    "{number} * {unknowns}"
  }
}

// Returns the value to six significant digits, or none if it has unknowns or is too extreme for
// floats to get those right.
pub fn rounded(scale: Scale) -> Text? {
  var logarithm = 0.0, magnitude = 0.0
  for factor in scale.factors {
    :number(number) = factor.base else return none
    exponent = try factor.exponent.numerator.divide_to_float(factor.exponent.denominator)
    term = exponent * (try number.to_float()).log10()
    logarithm += term
    magnitude += term.abs()
  }

  if magnitude > 1e6 or logarithm.abs() > 300.0 { return none }
  six_digits(F64(10).pow(logarithm))
}

fn six_digits(value: F64) -> Text { printf.format_double(value, 'g', 6) }

// Returns the value less 1, or none if it's too extreme to work out. The subtraction is exact,
// since floats would lose the very digits that are wanted.
fn excess_over_one(scale: Scale) -> F64? {
  (unit, counts) = in_common_unit(scale.factors.map(factor => factor.exponent))
  var above = Integer.from_int(1), below = Integer.from_int(1)
  for at, factor in scale.factors {
    :number(number) = factor.base else return none
    count = try counts[at].abs().to_int()
    if count > max_power_bits / number.magnitude.bit_length() { return none }
    edit side = if counts[at].negative { below } else { above }
    side = side.mul(number.pow(count))
  }

  difference = above.sub(below)
  gap = try difference.abs().divide_to_float(if difference.negative { above } else { below })
  power = try unit.numerator.divide_to_float(unit.denominator)
  excess = (F64(difference.sign()) * power * gap.log1p()).expm1()
  if excess.abs() < 1e-300 { none } else { excess }
}

// Writes the numbers as a power of a single fraction, or returns none if that needs long numbers.
fn as_one_power(numbers: [Factor]) -> Text? {
  (unit, counts) = in_common_unit(numbers.map(factor => factor.exponent))
  var above = 1, below = 1, power = unit
  for at, factor in numbers {
    :number(number) = factor.base else panic("the unknowns were left out")
    edit side = if counts[at].negative { below } else { above }
    side = try side.checked_mul(try small_power(try number.to_int(), counts[at].abs()))
  }

  // Taking roots first turns 4^(1/2) into 2.
  for degree in 2..63 {
    while max(above, below) > 1
        and exact_root(above, degree) is some(top)
        and exact_root(below, degree) is some(bottom) {
      (above, below) = (top, bottom)
      power = power.mul(Ratio.from_int(degree))
    }
  }

  if power.is_whole()
      and small_power(above, power.numerator) is some(top)
      and small_power(below, power.numerator) is some(bottom) {
    return if bottom == 1 { "{top}" } else { "{top}/{bottom}" }
  }

  formula.raised(if below == 1 { "{above}" } else { "({above}/{below})" }, power)
}

// Returns none if the result doesn't fit in an Int.
fn small_power(base: Int, exponent: Integer) -> Int? {
  count = try exponent.to_int()
  if count > 63 { none } else { base.checked_pow(count) }
}

fn exact_root(number: Int, degree: Int) -> Int? {
  root = try F64(number).pow(1.0 / F64(degree)).round().to_int()
  if root.checked_pow(degree) == number { root } else { none }
}
