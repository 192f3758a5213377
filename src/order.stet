// Decides which of two scales is larger, however close they are.
import big { Integer }
import ./formula { Factor }
import ./ratio { gcd }
import ./scale { Scale }
import ./vector { divide_exactly }

// Returns -1, 0 or 1, as the scale is below, at or above 1. It can't have unknowns.
pub fn against_one(scale: Scale) -> Int {
  if scale.is_one() { return 0 }

  // This power of the scale is a fraction, which may be far too long to multiply out. But its two
  // sides aren't equal, so with enough bits, one is below the other however they're rounded.
  whole = common_denominator(scale.factors)
  var bits: Size = 64
  loop {
    for order in [-1, 1] {
      smaller = rounded_side(scale.factors, whole.mul_int(-order), Rounding { bits, is_up: true })
      larger = rounded_side(scale.factors, whole.mul_int(order), Rounding { bits, is_up: false })
      if smaller.is_below(larger) { return order }
    }

    bits *= 2
  }
}

fn common_denominator(factors: [Factor]) -> Integer {
  var common = Integer.from_int(1)
  for factor in factors {
    denominator = factor.exponent.denominator
    common = common.mul(divide_exactly(denominator, gcd(common, denominator)))
  }

  common
}

// A whole number, as its leading bits and how many zeros follow them.
data Rounded { leading: Integer, zeros: Integer }

fn Rounded.exactly(number: Integer) -> Rounded {
  Rounded { leading: number, zeros: Integer.from_int(0) }
}

fn Rounded.is_below(self, other: Rounded) -> Bool {
  // A shift that's longer than both numbers has the same effect as any longer one.
  enough = max(@leading.magnitude.bit_length(), other.leading.magnitude.bit_length())
  gap = @zeros.sub(other.zeros)
  shift = if gap.abs().to_int() is some(count) and count < enough { count } else { enough }
  if gap.negative {
    @leading.compare(other.leading.shl(shift)) < 0
  } else {
    @leading.shl(shift).compare(other.leading) < 0
  }
}

data Rounding { bits: Size, is_up: Bool }

fn Rounding.multiply(self, a: Rounded, b: Rounded) -> Rounded {
  full = a.leading.mul(b.leading)
  extra = max(full.magnitude.bit_length() - @bits, 0)
  kept = full.shr(extra)
  Rounded {
    leading: if @is_up and extra > 0 { kept.add_int(1) } else { kept },
    zeros: a.zeros.add(b.zeros).add_int(extra),
  }
}

// Raises the number by repeated squaring. A count below zero is taken as zero.
fn Rounding.raise(self, number: Integer, count: Integer) -> Rounded {
  var total = Rounded.exactly(Integer.from_int(1)), square = Rounded.exactly(number)
  var left = copy count
  while left.sign() > 0 {
    half = left.shr(1)
    if half.add(half).compare(left) != 0 { total = @multiply(total, square) }
    square = @multiply(square, square)
    left = half
  }

  total
}

// Returns what's above the fraction bar once the factors are raised to `whole`.
fn rounded_side(factors: [Factor], whole: Integer, rounding: Rounding) -> Rounded {
  var total = Rounded.exactly(Integer.from_int(1))
  for factor in factors {
    :number(number) = factor.base else panic("only numbers are compared")
    count = divide_exactly(factor.exponent.numerator.mul(whole), factor.exponent.denominator)
    total = rounding.multiply(total, rounding.raise(number, count))
  }

  total
}
