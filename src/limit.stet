// A bound that the engineer puts on the model.
import ./gauge { Gauge }
import ./order
import ./primes { Prime }
import ./quotient {
  Quotient, count_is_reading, count_of_product, count_with_one_more, gauge_for, is_on_side,
  multiplied_out, product_out, same_counts_same_side,
}
import ./scale { Scale, fits_all, product, readings }
import ./vector { Vector, sum_of_products }

part proofs/limit

// `sign` is the side of its bound that a value mustn't be on.
pub table Side | sign: Int {
  at_most      | 1
  at_least     | -1
}

pub data Limit {
  text: Text,         // as it was typed
  exponents: Vector,  // the quantity or the combination whose scale is bounded
  side: Side,
  bound: Scale,  // on that scale
  real: Scale,   // what turns that scale into the number that was typed
}

// What's limited over its bound, raised to `whole` and multiplied out.
pub spec fn Limit.share(self, scales: [Scale], whole: Int) -> Quotient {
  opaque

  bound = multiplied_out(@bound.factors, whole)
  product_out(scales, @exponents, whole, scales.size).times(bound.raised(-1))
}

pub spec fn keeps_limit(scales: [Scale], limit: Limit) -> Bool {
  scales.size == limit.exponents.size and every gauge: Gauge {
    if fits_all(gauge, scales) and gauge.fits(limit.bound.factors) {
      match limit.side {
        :at_most => limit.share(scales, gauge.power).side() <= 0
        :at_least => limit.share(scales, gauge.power).side() >= 0
      }
    }
  }
}

pub spec fn keeps_limits(scales: [Scale], limits: [Limit]) -> Bool {
  every limit in limits { keeps_limit(scales, limit) }
}

// Returns a scale that's at most 1 just when the settings keep the limit.
pub fn Limit.excess(self, scales: [Scale]) -> Scale {
  value = product(scales, @exponents)
  if @side is :at_most { value.divided_by(@bound) } else { @bound.divided_by(value) }
}

pub fn Limit.is_kept_by(self, scales: [Scale]) -> Bool {
  claim if result { keeps_limit(scales, self) }

  share = product(scales, @exponents).divided_by(@bound)
  side = order.against_one(share)
  proof share_is_on_side(self, scales, share, side)
  side != @side.sign
}
