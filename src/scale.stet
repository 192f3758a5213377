// Exact positive numbers, which can be multiplied and raised to fractional powers.
import big { Integer }
import ./formula { Base, Factor }
import ./gauge { Atom, Gauge, has_value_of, is_multiplied }
import ./primes { are_coprime, counts_add, prime_factor_of }
import ./ratio { Ratio, gcd, product_times, sum_times, times_is }
import ./vector { Numbers, cancels, divide_exactly, sum_of_products }

part proofs/scale

// A product of powers of whole numbers, and of names that stand for unknown numbers.
//
// Nothing in it can cancel any further, so the product is 1 only if it's empty. That takes only
// greatest common divisors, where splitting a long number into primes could take years. One value
// may have several forms, such as 4 and 2^2, so compare with `equals`.
pub type Scale { pub readonly factors: List<Factor> }
  claim every factor in @factors { not is_plainly_one(factor) }

  // No name comes twice, and no two numbers share a prime.
  claim every atom: Atom { holders(atom, @factors) <= 1 }

spec fn holders(atom: Atom, factors: [Factor]) -> Int {
  factors.count(factor => atom.count_in(factor.base) > 0)
}

pub spec fn fits_all(gauge: Gauge, scales: [Scale]) -> Bool {
  every scale in scales { gauge.fits(scale.factors) }
}

pub spec fn readings(gauge: Gauge, scales: [Scale]) -> Numbers {
  claim result.items.size == scales.size
  claim every at, scale in scales { result.items[at] == gauge.read(scale.factors) }

  Numbers { items: scales.map(scale => gauge.read(scale.factors)) }
}

// Whether this has the value of the scales multiplied together, each raised to its exponent.
pub spec fn Scale.is_product_of(self, scales: [Scale], exponents: [Integer]) -> Bool {
  scales.size == exponents.size and every gauge: Gauge {
    if fits_all(gauge, scales) {
      gauge.fits(@factors)
        and gauge.read(@factors) == sum_of_products(readings(gauge, scales), exponents, scales.size)
    }
  }
}

// Whether the scales, each raised to its exponent, multiply to exactly 1.
pub spec fn multiply_to_one(scales: [Scale], exponents: [Integer]) -> Bool {
  scales.size == exponents.size and every gauge: Gauge {
    if fits_all(gauge, scales) { cancels(readings(gauge, scales), exponents) }
  }
}

pub fn Scale.one() -> Scale { Scale { factors: [] } }

pub fn Scale.of(factors: [Factor]) -> Scale {
  claim has_value_of(result.factors, factors)

  var scale = Scale.one()
  for at, factor in factors {
    invariant has_value_of(scale.factors, factors[..at])

    scale.include(factor)
  }

  scale
}

pub fn Scale.unknown(name: Str) -> Scale {
  Scale { factors: [Factor { base: :name(name), exponent: Ratio.from_int(1) }] }
}

// Returns the product of the scales, each raised to its exponent.
pub fn product(scales: [Scale], exponents: [Integer]) -> Scale {
  require scales.size == exponents.size
  claim result.is_product_of(scales, exponents)
  claim result.factors.is_empty() == multiply_to_one(scales, exponents) by {
    result.is_empty_just_if_one(scales, exponents)
  }

  var total = Scale.one()
  for at, exponent in exponents {
    invariant every gauge: Gauge {
      if fits_all(gauge, scales) {
        gauge.fits(total.factors)
          and gauge.read(total.factors) == sum_of_products(readings(gauge, scales), exponents, at)
      }
    }

    if not exponent.is_zero() { total.multiply(scales[at], Ratio.whole(exponent)) }
  }

  total
}

pub fn Scale.is_one(self) -> Bool {
  claim result == has_value_of([], @factors) by { @is_empty_just_if_worth_one() }

  @factors.is_empty()
}

pub fn Scale.equals(self, other: Scale) -> Bool { @divided_by(other).is_one() }

pub fn Scale.has_unknowns(self) -> Bool { @factors.any(factor => factor.base is :name(_)) }

// A scale is its numbers times its unknowns.
pub fn Scale.numbers(self) -> Scale {
  Scale { factors: @factors.filter(factor => factor.base is :number(_)) }
}

pub fn Scale.unknowns(self) -> Scale {
  Scale { factors: @factors.filter(factor => factor.base is :name(_)) }
}

pub fn Scale.unknown_names(self) -> List<Text> {
  @factors.filter_map(factor => if factor.base is :name(name) { some(name) } else { none })
}

pub fn Scale.times(self, other: Scale) -> Scale {
  claim has_value_of(result.factors, @factors + other.factors)

  var total = self
  total.multiply(other, Ratio.from_int(1))
  total
}

pub fn Scale.divided_by(self, other: Scale) -> Scale {
  claim every gauge: Gauge {
    if gauge.fits(@factors) and gauge.fits(other.factors) {
      gauge.fits(result.factors)
        and gauge.read(result.factors) == gauge.read(@factors) - gauge.read(other.factors)
    }
  }

  var total = self
  total.multiply(other, Ratio.from_int(-1))
  total
}

// Multiplies this by `other` raised to `power`.
pub fn Scale.multiply(edit self, other: Scale, power: Ratio) {
  claim is_multiplied(@factors, old @factors, other.factors, power)

  for at, factor in other.factors {
    // The factors before this one have been multiplied in.
    invariant is_multiplied(@factors, old @factors, other.factors[..at], power)

    raised = Factor { ..factor, exponent: factor.exponent.mul(power) }
    spec before = @factors
    @include(raised)
    proof multiplying_one_more(
      @factors,
      before,
      old @factors,
      other.factors[..at],
      factor,
      raised,
      power,
    )
  }
}

fn Scale.include(edit self, factor: Factor) {
  claim has_value_of(@factors, old @factors + [factor])

  var pending: List<Factor> = [factor]
  spec wanted = @factors + [factor]
  while pending.pop() is some(next) {
    invariant has_value_of(@factors + pending, wanted)
    invariant every held in @factors { not is_plainly_one(held) }
    invariant every atom: Atom { holders(atom, @factors) <= 1 }

    prove has_value_of(@factors + (pending + [next]), wanted)
    if is_plainly_one(next) {
      proof dropping_keeps_value(@factors, pending, next, wanted)
      continue
    }

    at = @factors.find_where(held => overlap(held, next)) else {
      proof keeping_keeps_value(@factors, pending, next, wanted)
      prove every atom: Atom {
        if atom.count_in(next.base) > 0 { holders(atom, @factors) == 0 }
      }

      @factors.push(next)
      continue
    }

    spec before = @factors
    parts = split(@factors.remove(at), next)
    proof splitting_keeps_value(before, at, pending, next, parts, wanted)
    pending += parts
  }
}

fn is_plainly_one(factor: Factor) -> Bool {
  factor.exponent.is_zero() or (factor.base is :number(number) and number.to_int() == 1)
}

fn overlap(a: Factor, b: Factor) -> Bool {
  claim if result {
    a.base == b.base or (a.base is :number(_) and b.base is :number(_))
  }

  claim every atom: Atom {
    result or atom.count_in(a.base) == 0 or atom.count_in(b.base) == 0
  }

  if a.base is :number(x) and b.base is :number(y) {
    not are_coprime(x, y)
  } else {
    a.base == b.base
  }
}

// Rewrites two factors that overlap as the part that they share, and what's left of each.
fn split(a: Factor, b: Factor) -> List<Factor> {
  proved require a.base == b.base or (a.base is :number(_) and b.base is :number(_))
  claim has_value_of(result, [a, b])

  exponent = a.exponent.add(b.exponent)
  prove every gauge: Gauge {
    if gauge.fits([a, b]) {
      exponent.is_whole_times(gauge.power)
        and exponent.times(gauge.power)
          == a.exponent.times(gauge.power) + b.exponent.times(gauge.power)
    }
  } by {
    sum_times(exponent, a.exponent, b.exponent, gauge.power)
  }

  (:number(x), :number(y)) = (a.base, b.base) else return [Factor { base: a.base, exponent }]
  common = gcd(x, y)
  parts: List<Factor> = [
    Factor { base: :number(divide_exactly(x, common)), exponent: a.exponent },
    Factor { base: :number(divide_exactly(y, common)), exponent: b.exponent },
    Factor { base: :number(common), exponent },
  ]

  prove every gauge: Gauge {
    if gauge.fits([a, b]) { gauge.read(parts) == gauge.read([a, b]) }
  } by {
    splitting_keeps_count(gauge.atom, a.base, parts[0].base, parts[2].base)
    splitting_keeps_count(gauge.atom, b.base, parts[1].base, parts[2].base)
    prove gauge.read(parts)
      == gauge.read_one(parts[0]) + gauge.read_one(parts[1]) + gauge.read_one(parts[2])
    prove gauge.read([a, b]) == gauge.read_one(a) + gauge.read_one(b)
  }

  parts
}
