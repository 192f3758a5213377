// Exact positive numbers, which can be multiplied and raised to fractional powers.
import big { Integer }
import ./formula { Factor }
import ./primes { are_coprime }
import ./ratio { Ratio, gcd }
import ./vector { divide_exactly }

// A product of powers of whole numbers, and of names that stand for unknown numbers.
//
// No exponent is zero, no name comes twice, and the numbers are above 1 and share no factor with
// each other. So nothing can cancel any further, and the product is 1 only if it's empty. That
// takes only greatest common divisors, where splitting a long number into primes could take years.
// One value may have several forms, such as 4 and 2^2, so compare with `equals`.
pub type Scale { pub readonly factors: List<Factor> }

pub fn Scale.one() -> Scale { Scale { factors: [] } }

pub fn Scale.of(factors: [Factor]) -> Scale {
  var scale = Scale.one()
  for factor in factors { scale.include(factor) }
  scale
}

pub fn Scale.unknown(name: Str) -> Scale {
  Scale { factors: [Factor { base: :name(name), exponent: Ratio.from_int(1) }] }
}

// Returns the product of the scales, each raised to its exponent.
pub fn product(scales: [Scale], exponents: [Integer]) -> Scale {
  require scales.size == exponents.size

  var total = Scale.one()
  for at, exponent in exponents {
    if not exponent.is_zero() { total.multiply(scales[at], Ratio.whole(exponent)) }
  }

  total
}

pub fn Scale.is_one(self) -> Bool { @factors.is_empty() }

pub fn Scale.equals(self, other: Scale) -> Bool { @divided_by(other).is_one() }

pub fn Scale.has_unknowns(self) -> Bool { @factors.any(factor => factor.base is :name(_)) }

pub fn Scale.times(self, other: Scale) -> Scale {
  var total = self
  total.multiply(other, Ratio.from_int(1))
  total
}

pub fn Scale.divided_by(self, other: Scale) -> Scale {
  var total = self
  total.multiply(other, Ratio.from_int(-1))
  total
}

// Multiplies this by `other` raised to `power`.
pub fn Scale.multiply(edit self, other: Scale, power: Ratio) {
  for factor in other.factors {
    @include(Factor { ..factor, exponent: factor.exponent.mul(power) })
  }
}

fn Scale.include(edit self, factor: Factor) {
  var pending: List<Factor> = [factor]
  while pending.pop() is some(next) {
    if next.exponent.is_zero() or (next.base is :number(number) and number.to_int() == 1) {
      continue
    }

    at = @factors.find_where(held => overlap(held, next)) else {
      @factors.push(next)
      continue
    }

    pending += split(@factors.remove(at), next)
  }
}

fn overlap(a: Factor, b: Factor) -> Bool {
  if a.base is :number(x) and b.base is :number(y) {
    not are_coprime(x, y)
  } else {
    a.base == b.base
  }
}

// Rewrites two factors that overlap as the part that they share, and what's left of each.
fn split(a: Factor, b: Factor) -> List<Factor> {
  exponent = a.exponent.add(b.exponent)
  (:number(x), :number(y)) = (a.base, b.base) else return [Factor { base: a.base, exponent }]
  common = gcd(x, y)
  [
    Factor { base: :number(divide_exactly(x, common)), exponent: a.exponent },
    Factor { base: :number(divide_exactly(y, common)), exponent: b.exponent },
    Factor { base: :number(common), exponent },
  ]
}
