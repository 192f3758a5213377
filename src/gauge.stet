// What a product of powers is worth, for claims. None of this runs, and it doesn't depend on how
// scale.stet does its arithmetic.
//
// Raising a product to a power that makes its exponents whole turns it into an ordinary fraction.
// Two positive fractions are equal just when each prime occurs equally often in both, and a name
// stands for an unknown number, so it counts as a prime of its own.
import ./formula { Base, Factor }
import ./primes { Prime }
import ./ratio { Ratio }

pub spec type Atom = prime(Prime) | name(Text)

pub spec fn Atom.count_in(self, base: Base) -> Int {
  claim result >= 0

  if self is :prime(prime) and base is :number(number) { return prime.count_in(number.value()) }
  if self is :name(own) and base is :name(name) and own == name { 1 } else { 0 }
}

// Reads off a product how often `atom` occurs in it, once it's raised to `power`. So with the prime
// 2 and the power 6, 12^(1/2) / 2^(1/3) reads 6 - 2.
pub spec data Gauge { atom: Atom, power: Int } where power > 0

// Whether the power makes all of the exponents whole. Every list has such a power.
pub spec fn Gauge.fits(self, factors: [Factor]) -> Bool {
  every factor in factors { factor.exponent.is_whole_times(@power) }
}

pub spec fn Gauge.read(self, factors: [Factor]) -> Int {
  opaque

  factors.sum(factor => @read_one(factor))
}

pub spec fn Gauge.read_one(self, factor: Factor) -> Int {
  factor.exponent.times(@power) * @atom.count_in(factor.base)
}

pub spec fn Gauge.agrees(self, rewritten: [Factor], factors: [Factor]) -> Bool {
  not @fits(factors) or (@fits(rewritten) and @read(rewritten) == @read(factors))
}

pub spec fn has_value_of(rewritten: [Factor], factors: [Factor]) -> Bool {
  every gauge: Gauge { gauge.agrees(rewritten, factors) }
}

// Whether `total` has the value of `start` times `other` raised to `power`.
pub spec fn is_multiplied(total: [Factor], start: [Factor], other: [Factor], power: Ratio) -> Bool {
  every gauge: Gauge {
    finer = Gauge { ..gauge, power: gauge.power * power.denominator.value() }
    if finer.fits(start) and gauge.fits(other) {
      finer.fits(total)
        and finer.read(total) == finer.read(start) + power.numerator.value() * gauge.read(other)
    }
  }
}
