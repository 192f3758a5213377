// Writes scales for people. Only here is a scale replaced by a rounded value, and nothing is
// computed from that.
import big { Integer }
import printf
import ./estimate { Estimate }
import ./formula { Factor }
import ./order { compare }
import ./ratio { Ratio, in_common_unit }
import ./scale { Scale }

// Multiplying out a longer power would hold up the report.
const max_power_bits = 100_000

// Returns the exact value, and then the rounded one if that's any help, as in `1/3 ~ 0.333333`.
pub fn both(scale: Scale) -> Text {
  text = exact(scale)
  if text.to_int() is not none { return text }
  digits = rounded(scale) else return text
  if digits != "1" { return "{text} ~ {digits}" }

  // A near miss mustn't look like a match.
  miss = excess_over_one(scale) else return text
  "{text} ~ 1 {if miss < 0.0 { "-" } else { "+" }} {six_digits(miss.abs())}"
}

// Returns the rounded value, or the exact one if it can't be rounded.
pub fn brief(scale: Scale) -> Text { rounded(scale) else exact(scale) }

// Returns the exact value, as in `1/4`, `(1/20)^(3/2)` or `4 * x / y`.
pub fn exact(scale: Scale) -> Text {
  numbers = scale.numbers().factors
  number = as_one_power(numbers) else formula.write(numbers)
  if not scale.has_unknowns() { return number }

  unknowns = formula.write(scale.unknowns().factors)
  if numbers.is_empty() { return unknowns }
  if unknowns.strip_prefix("1 / ") is some(divisor) {
    "{number} / {divisor}"
  } else {
    "{number} * {unknowns}"
  }
}

// Returns the value to six significant digits, or none if it has unknowns or is too extreme for
// floats to get those right.
pub fn rounded(scale: Scale) -> Text? {
  Estimate { logarithm, magnitude } = try Estimate.of(scale)
  if magnitude > 1e6 or logarithm.abs() > 300.0 { return none }
  six_digits(F64(10).pow(logarithm))
}

fn six_digits(value: F64) -> Text { printf.format_double(value, 'g', 6) }

// Writes the least six-digit number that's at least the value, or else the exact value.
pub fn rounded_up(scale: Scale) -> Text { SixDigits.at_least(scale)?.text() else exact(scale) }

// Writes the greatest six-digit number that's at most the value, or else the exact value.
pub fn rounded_down(scale: Scale) -> Text { SixDigits.at_most(scale)?.text() else exact(scale) }

// Writes the ends of a range so that both are in it. They're exact if no six-digit number is.
pub fn rounded_inward(least: Scale, most: Scale) -> (Text, Text) {
  (low, high) = (SixDigits.at_least(least), SixDigits.at_most(most))
  if low is some(first) and high is some(last) and first.steps > last.steps {
    return (exact(least), exact(most))
  }

  (low?.text() else exact(least), high?.text() else exact(most))
}

// A number with six significant digits, by how many such numbers it is above 1, or below if that's
// negative. So 1.00001 is one step, and 0.999999 is minus one.
data SixDigits { steps: Int }

const steps_per_decade = 900_000

// Like any other rounded value, these go from 1e-300 to 1e300.
const max_steps = 300 * steps_per_decade

fn SixDigits.digits(self) -> Int { 100_000 + @steps.floor_mod(steps_per_decade) }

fn SixDigits.tens(self) -> Int { @steps.floor_div(steps_per_decade) - 5 }

fn SixDigits.text(self) -> Text { six_digits(F64(@digits()) * F64(10).pow(F64(@tens()))) }

fn SixDigits.value(self) -> Scale {
  Scale.of([
    Factor { base: :number(Integer.from_int(@digits())), exponent: Ratio.from_int(1) },
    Factor { base: :number(Integer.from_int(10)), exponent: Ratio.from_int(@tens()) },
  ])
}

fn SixDigits.at_least(scale: Scale) -> SixDigits? {
  var low = -max_steps, high = max_steps
  if compare(scale, SixDigits { steps: low }.value()) < 0 { return none }
  if compare(scale, SixDigits { steps: high }.value()) > 0 { return none }
  while low < high {
    middle = (low + high).floor_div(2)
    if compare(scale, SixDigits { steps: middle }.value()) > 0 {
      low = middle + 1
    } else {
      high = middle
    }
  }

  SixDigits { steps: low }
}

fn SixDigits.at_most(scale: Scale) -> SixDigits? {
  above = try SixDigits.at_least(scale)
  if above.value().equals(scale) { above } else { SixDigits { steps: above.steps - 1 } }
}

// Returns the value less 1, or none if it's too extreme to work out. The subtraction is exact,
// since floats would lose the very digits that are wanted.
fn excess_over_one(scale: Scale) -> F64? {
  (unit, counts) = in_common_unit(scale.factors.map(factor => factor.exponent))
  var above = Integer.from_int(1), below = Integer.from_int(1)
  for at, factor in scale.factors {
    :number(number) = factor.base else return none
    count = try counts[at].abs().to_int()
    if count > max_power_bits / number.magnitude.bit_length() { return none }
    edit side = if counts[at].negative { below } else { above }
    side = side.mul(number.pow(count))
  }

  difference = above.sub(below)
  gap = try difference.abs().divide_to_float(if difference.negative { above } else { below })
  power = try unit.numerator.divide_to_float(unit.denominator)
  excess = (F64(difference.sign()) * power * gap.log1p()).expm1()
  if excess.abs() < 1e-300 { none } else { excess }
}

// An Int is below 2^63. So apart from 1, none is a power of this degree, or of a higher one.
const int_bits = 63

// Writes the numbers as a power of a single fraction, or returns none if that needs long numbers.
fn as_one_power(numbers: [Factor]) -> Text? {
  (unit, counts) = in_common_unit(numbers.map(factor => factor.exponent))
  var above = 1, below = 1, power = unit
  for at, factor in numbers {
    :number(number) = factor.base else panic("the unknowns were left out")
    edit side = if counts[at].negative { below } else { above }
    side = try side.checked_mul(try small_power(try number.to_int(), counts[at].abs()))
  }

  // Taking roots first turns 4^(1/2) into 2.
  for degree in 2..int_bits {
    while max(above, below) > 1
        and exact_root(above, degree) is some(top)
        and exact_root(below, degree) is some(bottom) {
      (above, below) = (top, bottom)
      power = power.mul(Ratio.from_int(degree))
    }
  }

  if power.is_whole()
      and small_power(above, power.numerator) is some(top)
      and small_power(below, power.numerator) is some(bottom) {
    return if bottom == 1 { "{top}" } else { "{top}/{bottom}" }
  }

  formula.raised(if below == 1 { "{above}" } else { "({above}/{below})" }, power)
}

// Returns none if the result doesn't fit in an Int.
fn small_power(base: Int, exponent: Integer) -> Int? {
  count = try exponent.to_int()
  if count > int_bits { none } else { base.checked_pow(count) }
}

fn exact_root(number: Int, degree: Int) -> Int? {
  root = try F64(number).pow(1.0 / F64(degree)).round().to_int()
  if root.checked_pow(degree) == number { root } else { none }
}
