// A bound that the engineer puts on the model.
import ./order
import ./scale { Scale, product }
import ./vector { Vector }

// `sign` is the side of its bound that a value mustn't be on.
pub table Side | sign: Int {
  at_most      | 1
  at_least     | -1
}

pub data Limit {
  text: Text,         // as it was typed
  exponents: Vector,  // the quantity or the combination whose scale is bounded
  side: Side,
  bound: Scale,  // on that scale
  real: Scale,   // what turns that scale into the number that was typed
}

// Returns a scale that's at most 1 just when the settings keep the limit.
pub fn Limit.excess(self, scales: [Scale]) -> Scale {
  value = product(scales, @exponents)
  if @side is :at_most { value.divided_by(@bound) } else { @bound.divided_by(value) }
}

pub fn Limit.is_kept_by(self, scales: [Scale]) -> Bool {
  order.against_one(product(scales, @exponents).divided_by(@bound)) != @side.sign
}
