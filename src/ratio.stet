// Exact fractions, which are used as exponents.
import big { Integer }
import ./vector { Numbers, Vector, divide_exactly, entry, sum_of_products }

part proofs/ratio

// It's always in lowest terms with a positive denominator, so `==` compares values.
pub type Ratio { pub readonly numerator: Integer, pub readonly denominator: Integer }
  claim @denominator.value() > 0

// Whether the ratio's value is `above / below`.
pub spec fn Ratio.comes_to(self, above: Int, below: Int) -> Bool {
  below != 0 and @numerator.value() * below == above * @denominator.value()
}

pub spec fn Ratio.is_sum_of(self, a: Ratio, b: Ratio) -> Bool {
  above = a.numerator.value() * b.denominator.value() + b.numerator.value() * a.denominator.value()
  @comes_to(above, a.denominator.value() * b.denominator.value())
}

pub spec fn Ratio.is_product_of(self, a: Ratio, b: Ratio) -> Bool {
  @comes_to(
    a.numerator.value() * b.numerator.value(),
    a.denominator.value() * b.denominator.value(),
  )
}

// The whole part of the ratio times a number.
pub spec fn Ratio.times(self, factor: Int) -> Int {
  opaque

  @numerator.value() * factor / @denominator.value()
}

pub spec fn Ratio.is_whole_times(self, factor: Int) -> Bool {
  @times(factor) * @denominator.value() == @numerator.value() * factor
}

// A fraction for claims, which is never reduced.
pub spec data Fraction { above: Int, below: Int }

// The sum of the first `count` ratios, each times its weight, by the schoolbook rule.
pub spec fn weighted_total(ratios: [Ratio], weights: Numbers, count: Int) -> Fraction {
  decreases count
  claim result.below > 0

  if not (0 < count <= ratios.size) { return Fraction { above: 0, below: 1 } }
  earlier = weighted_total(ratios, weights, count - 1)
  above = weights.at(count - 1) * ratios[count - 1].numerator.value()
  below = ratios[count - 1].denominator.value()
  Fraction { above: earlier.above * below + above * earlier.below, below: earlier.below * below }
}

pub Ratio is Equal

pub Ratio is Shown {
  fn text(self) -> Text {
    if @is_whole() { "{@numerator}" } else { "{@numerator}/{@denominator}" }
  }
}

pub fn Ratio.new(numerator: Integer, denominator: Integer) -> Ratio {
  require not denominator.is_zero()
  claim result.comes_to(numerator.value(), denominator.value())

  common = gcd(numerator, denominator).mul_int(denominator.sign())
  Ratio {
    numerator: divide_exactly(numerator, common),
    denominator: divide_exactly(denominator, common),
  }
}

pub fn Ratio.whole(number: Integer) -> Ratio {
  Ratio { numerator: number, denominator: Integer.from_int(1) }
}

pub fn Ratio.from_int(number: Int) -> Ratio { Ratio.whole(Integer.from_int(number)) }

pub fn Ratio.is_zero(self) -> Bool { @numerator.is_zero() }

pub fn Ratio.is_whole(self) -> Bool { @denominator.to_int() == 1 }

pub fn Ratio.sign(self) -> Int { @numerator.sign() }

pub fn Ratio.neg(self) -> Ratio {
  claim result.comes_to(-@numerator.value(), @denominator.value())

  Ratio { numerator: @numerator.neg(), denominator: @denominator }
}

pub fn Ratio.add(self, other: Ratio) -> Ratio {
  claim result.is_sum_of(self, other)

  numerator = @numerator.mul(other.denominator).add(other.numerator.mul(@denominator))
  Ratio(numerator, @denominator.mul(other.denominator))
}

pub fn Ratio.mul(self, other: Ratio) -> Ratio {
  claim result.is_product_of(self, other)

  Ratio(@numerator.mul(other.numerator), @denominator.mul(other.denominator))
}

// Splits the ratios into the largest positive unit that they share, and how many of it each holds.
// So 1/2, -3/4 and 0 are 2, -3 and 0 quarters.
pub fn in_common_unit(ratios: [Ratio]) -> (Ratio, Vector) {
  claim result.1.size == ratios.size
  claim every weights: Numbers {
    (sum_of_products(weights, result.1, ratios.size) == 0)
      == (weighted_total(ratios, weights, ratios.size).above == 0)
  }

  var numerator = Integer.from_int(0), denominator = Integer.from_int(1)
  for ratio in ratios {
    numerator = gcd(numerator, ratio.numerator)
    denominator =
      denominator.mul(divide_exactly(ratio.denominator, gcd(denominator, ratio.denominator)))
  }

  if numerator.is_zero() { numerator = Integer.from_int(1) }
  counts = ratios.map(ratio => {
    divide_exactly(ratio.numerator.mul(denominator), ratio.denominator.mul(numerator))
  })

  unit = Ratio(numerator, denominator)
  prove every weights: Numbers {
    (sum_of_products(weights, counts, ratios.size) == 0)
      == (weighted_total(ratios, weights, ratios.size).above == 0)
  } by {
    total_in_units(
      ratios,
      counts,
      Fraction { above: numerator.value(), below: denominator.value() },
      weights,
      ratios.size,
    )
  }

  (unit, counts)
}

pub fn gcd(a: Integer, b: Integer) -> Integer { a.magnitude.gcd(b.magnitude).to_integer() }
