// Whether a product of powers is above or below 1, for claims. None of this runs.
//
// Raising the product to a power that makes its exponents whole leaves it on the same side of 1,
// and turns it into an ordinary fraction. Only a gauge's power matters here. An unknown is taken
// as 1.
import big { Integer, power }
import ./formula { Factor }
import ./gauge { Gauge }
import ./primes { Prime, counts_add, prime_factor_of }
import ./scale { Scale, readings }
import ./vector { entry, sum_of_products }

part proofs/quotient

pub spec data Quotient { above: Int, below: Int } where above > 0 and below > 0

// It's -1, 0 or 1, as the quotient is below, at or above 1.
pub spec fn Quotient.side(self) -> Int {
  if @above < @below { -1 } else if @above == @below { 0 } else { 1 }
}

pub spec fn Quotient.times(self, other: Quotient) -> Quotient {
  Quotient { above: @above * other.above, below: @below * other.below }
}

pub spec fn Quotient.raised(self, count: Int) -> Quotient {
  if count >= 0 {
    Quotient { above: power(@above, count), below: power(@below, count) }
  } else {
    Quotient { above: power(@below, -count), below: power(@above, -count) }
  }
}

// What's above the fraction bar once the factors are raised to `whole`. To `power`, an exponent
// below zero is the same as zero.
pub spec fn above_bar(factors: [Factor], whole: Int) -> Int {
  claim result > 0

  last = factors.last() else return 1
  earlier = above_bar(factors[..factors.size - 1], whole)
  :number(number) = last.base else return earlier
  earlier * power(number.value(), last.exponent.times(whole))
}

pub spec fn multiplied_out(factors: [Factor], whole: Int) -> Quotient {
  Quotient { above: above_bar(factors, whole), below: above_bar(factors, -whole) }
}

// The product of the first `count` scales, each raised to its exponent, and then to `whole`.
pub spec fn product_out(scales: [Scale], exponents: [Integer], whole: Int, count: Int) -> Quotient {
  decreases count

  if not (0 < count <= scales.size) { return Quotient { above: 1, below: 1 } }
  last = multiplied_out(scales[count - 1].factors, whole).raised(entry(exponents, count - 1))
  product_out(scales, exponents, whole, count - 1).times(last)
}

pub spec fn is_on_side(factors: [Factor], side: Int) -> Bool {
  every gauge: Gauge {
    if gauge.fits(factors) { multiplied_out(factors, gauge.power).side() == side }
  }
}
