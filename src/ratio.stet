// Exact fractions, which are used as exponents.
import big { Integer }
import ./vector { Vector, divide_exactly }

// It's always in lowest terms with a positive denominator, so `==` compares values.
pub type Ratio { pub readonly numerator: Integer, pub readonly denominator: Integer }

pub Ratio is Equal

pub Ratio is Shown {
  fn text(self) -> Text {
    if @is_whole() { "{@numerator}" } else { "{@numerator}/{@denominator}" }
  }
}

pub fn Ratio.new(numerator: Integer, denominator: Integer) -> Ratio {
  require not denominator.is_zero()

  common = gcd(numerator, denominator).mul_int(denominator.sign())
  Ratio {
    numerator: divide_exactly(numerator, common),
    denominator: divide_exactly(denominator, common),
  }
}

pub fn Ratio.whole(number: Integer) -> Ratio {
  Ratio { numerator: number, denominator: Integer.from_int(1) }
}

pub fn Ratio.from_int(number: Int) -> Ratio { Ratio.whole(Integer.from_int(number)) }

pub fn Ratio.is_zero(self) -> Bool { @numerator.is_zero() }

pub fn Ratio.is_whole(self) -> Bool { @denominator.to_int() == 1 }

pub fn Ratio.sign(self) -> Int { @numerator.sign() }

pub fn Ratio.neg(self) -> Ratio {
  Ratio { numerator: @numerator.neg(), denominator: @denominator }
}

pub fn Ratio.add(self, other: Ratio) -> Ratio {
  numerator = @numerator.mul(other.denominator).add(other.numerator.mul(@denominator))
  Ratio(numerator, @denominator.mul(other.denominator))
}

pub fn Ratio.mul(self, other: Ratio) -> Ratio {
  Ratio(@numerator.mul(other.numerator), @denominator.mul(other.denominator))
}

// Splits the ratios into the largest positive unit that they share, and how many of it each holds.
// So 1/2, -3/4 and 0 are 2, -3 and 0 quarters.
pub fn in_common_unit(ratios: [Ratio]) -> (Ratio, Vector) {
  var numerator = Integer.from_int(0), denominator = Integer.from_int(1)
  for ratio in ratios {
    numerator = gcd(numerator, ratio.numerator)
    denominator =
      denominator.mul(divide_exactly(ratio.denominator, gcd(denominator, ratio.denominator)))
  }

  if numerator.is_zero() { numerator = Integer.from_int(1) }
  counts = ratios.map(ratio => {
    divide_exactly(ratio.numerator.mul(denominator), ratio.denominator.mul(numerator))
  })

  (Ratio(numerator, denominator), counts)
}

pub fn gcd(a: Integer, b: Integer) -> Integer { a.magnitude.gcd(b.magnitude).to_integer() }
