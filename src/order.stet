// Compares scales exactly, however close they are.
//
// `against_one` is proved, and each verdict on limits is checked by it. But it's slow, so two jobs
// that compare a lot each try a shortcut first, which answers only if its error can't matter:
// - `compare` is for the search for a range's six digits, which has a new number at each step. It
//   uses floats (estimate.stet), since a long logarithm of each would cost more than it saved.
// - `product_against_one` is for the simplex method, which asks about many products of the same few
//   scales. Those are often too near 1 for floats, so it uses long logarithms (logarithm.stet) that
//   were worked out once.
import big { Integer, exponents_add, power, power_of_two_is_monotonic }
import ./estimate { Estimate }
import ./formula { Factor, Positive }
import ./logarithm { Logarithm, sign_of_sum }
import ./quotient { above_bar, any_power_will_do, is_on_side }
import ./ratio { gcd, times_is }
import ./scale { Scale, product }
import ./vector { divide_exactly }

part proofs/order

// Returns -1, 0 or 1, as `a` is below, at or above `b`.
pub fn compare(a: Scale, b: Scale) -> Int {
  share = a.divided_by(b)
  Estimate.of(share)?.against_one() else against_one(share)
}

// Returns -1, 0 or 1, as the product of the scales, each raised to its exponent, is below, at or
// above 1. The logarithms have to be those of the scales.
pub fn product_against_one(scales: [Scale], logarithms: [Logarithm], exponents: [Integer]) -> Int {
  sign_of_sum(logarithms, exponents) else against_one(product(scales, exponents))
}

// Returns -1, 0 or 1, as the scale is below, at or above 1. It can't have unknowns.
pub fn against_one(scale: Scale) -> Int {
  claim is_on_side(scale.factors, result)
  claim -1 <= result <= 1 and (result == 0) == scale.factors.is_empty()

  if scale.is_one() { return 0 }

  // This power of the scale is a fraction, which may be far too long to multiply out. But its two
  // sides aren't equal, so with enough bits, one is below the other however they're shortened.
  whole = common_denominator(scale.factors)
  var bits: Size = 64
  loop {
    for order in [-1, 1] {
      smaller =
        shortened_side(scale.factors, whole.mul_int(-order), Shortening { bits, is_up: true })
      larger =
        shortened_side(scale.factors, whole.mul_int(order), Shortening { bits, is_up: false })
      if smaller.is_below(larger) {
        proof any_power_will_do(scale.factors, whole.value())
        return order
      }
    }

    bits *= 2
  }
}

fn common_denominator(factors: [Factor]) -> Integer {
  claim result.value() > 0

  var common = Integer.from_int(1)
  for factor in factors {
    denominator = factor.exponent.denominator
    common = common.mul(divide_exactly(denominator, gcd(common, denominator)))
  }

  common
}

// A whole number, as its leading bits and how many zeros follow them.
data Shortened { leading: Integer, zeros: Integer }
  where not leading.negative and not zeros.negative

fn Shortened.exactly(number: Integer) -> Shortened {
  Shortened { leading: number, zeros: Integer.from_int(0) }
}

fn Shortened.is_below(self, other: Shortened) -> Bool {
  claim if result { @value() < other.value() }

  // A shift that's longer than both numbers has the same effect as any longer one.
  enough = max(@leading.magnitude.bit_length(), other.leading.magnitude.bit_length())
  gap = @zeros.sub(other.zeros)
  shift = if gap.abs().to_int() is some(count) and count < enough { count } else { enough }
  if gap.negative {
    proof {
      shared_zeros_cancel(other, self, -gap.value())
      power_of_two_is_monotonic(shift, -gap.value())
    }

    @leading.compare(other.leading.shl(shift)) < 0
  } else {
    proof {
      shared_zeros_cancel(self, other, gap.value())
      power_of_two_is_monotonic(other.leading.magnitude.bit_length(), enough)
    }

    @leading.shl(shift).compare(other.leading) < 0
  }
}

// Keeps only a number's leading bits, and errs in a known direction. No such number leaves this
// module, so no scale is rounded by it.
data Shortening { bits: Size, is_up: Bool }

fn Shortening.multiply(self, a: Shortened, b: Shortened) -> Shortened {
  claim @gives(result, a.value() * b.value())

  full = a.leading.mul(b.leading)
  extra = max(full.magnitude.bit_length() - @bits, 0)
  kept = full.shr(extra)
  total = Shortened {
    leading: if @is_up and extra > 0 { kept.add_int(1) } else { kept },
    zeros: a.zeros.add(b.zeros).add_int(extra),
  }

  proof cutting_keeps_side(self, a, b, total, extra)
  total
}

// Raises the number by repeated squaring. A count below zero is taken as zero.
fn Shortening.raise(self, number: Positive, count: Integer) -> Shortened {
  claim @gives(result, power(number.value(), count.value()))

  var total = Shortened.exactly(Integer.from_int(1)), square = Shortened.exactly(number)
  var left = copy count
  spec var exact_total = 1
  spec var exact_square = number.value()
  while left.sign() > 0 {
    invariant @gives(total, exact_total) and @gives(square, exact_square)
    invariant exact_total * power(exact_square, left.value())
      == power(number.value(), count.value())

    half = left.shr(1)
    if half.add(half).compare(left) != 0 {
      total = @multiply(total, square)
      spec exact_total *= exact_square
    }

    proof power_of_square(exact_square, half.value())
    square = @multiply(square, square)
    spec exact_square *= exact_square
    left = half
  }

  total
}

// Returns what's above the fraction bar once the factors are raised to `whole`.
fn shortened_side(factors: [Factor], whole: Integer, shortening: Shortening) -> Shortened {
  claim shortening.gives(result, above_bar(factors, whole.value()))
  claim every factor in factors { factor.exponent.is_whole_times(whole.value()) }

  var total = Shortened.exactly(Integer.from_int(1))
  for at, factor in factors {
    invariant shortening.gives(total, above_bar(factors[..at], whole.value()))

    :number(number) = factor.base else panic("only numbers are compared")
    count = divide_exactly(factor.exponent.numerator.mul(whole), factor.exponent.denominator)
    proof times_is(factor.exponent, whole.value(), count.value())
    raised = shortening.raise(number, count)
    spec before = total
    total = shortening.multiply(total, raised)
    proof {
      (earlier, last) =
        (above_bar(factors[..at], whole.value()), power(number.value(), count.value()))
      errors_agree(shortening, before, earlier, raised, last, total)
    }
  }

  total
}
