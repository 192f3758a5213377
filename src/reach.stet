// Decides whether any settings of a similar model keep the engineer's limits. The simplex method
// proposes the answer, and it's checked here without it.
import big { Integer }
import ./conflicts
import ./limit { Limit }
import ./model { Model, Setup }
import ./order
import ./ratio { Ratio }
import ./region { Empty, Region }
import ./scale { Scale, product }
import ./vector { Vector }

// Some required combinations and limits that can't all hold, though they could if any of them went.
pub data Shortfall {
  combinations: List<Int>,  // positions among the required ones
  limits: List<Missed>,
}

// The rest of the set would hold with this limit if its bound were `needed`, and with none nearer.
pub data Missed { limit: Limit, needed: Scale }

// How far a scale can go within the limits. An end is none if there's no bound on that side.
pub data Range { least: Scale?, most: Scale? }

// A scale has no range if it doesn't depend on a free setting, or is bounded on neither side.
pub fn range_of(scale: Scale, edit region: Region) -> Range? {
  if not scale.has_unknowns() { return none }
  (least, most) = (region.least(scale), region.most(scale))
  if least is none and most is none { none } else { Range { least, most } }
}

// Returns the free settings that keep every limit, or fails with a Shortfall if there are none.
pub fn within_limits(setup: Setup, model: Model) -> Region {
  region = Region.of(
    setup.limits.map(limit => limit.excess(model.scales))
  ) catch Empty { members } {
    fail shortfall_of(members.map(at => setup.limits[at]), setup.givens, model.required)
  }

  scales =
    List.filled_by(setup.givens.size, at => setup.givens[at] else region.sample(model.scales[at]))
  if not model.required.all(combination => product(scales, combination).is_one()) {
    panic("a model matches whatever its free settings are")
  }

  if not setup.limits.all(limit => limit.is_kept_by(scales)) {
    panic("every point of the region keeps the limits")
  }

  region
}

// The limits can't all be kept, so they can't all be met exactly either. That's a conflict like any
// other, in which each bound is one more given quantity, and each limit one more combination.
fn shortfall_of(limits: [Limit], givens: [Scale?], required: [Vector]) -> Shortfall {
  rows = required.map(combination => over_bound(combination, none, limits.size))
    + List.filled_by(limits.size, at => over_bound(limits[at].exponents, at, limits.size))
  [conflict] = conflicts.find(copy givens + limits.map(limit => some(limit.bound)), rows)
    else panic("the limits conflict, and nothing else does")

  // Keeping any of the limits pushes the conflict's product away from the side of 1 that it's on.
  side = order.against_one(conflict.scale)
  weights = conflict.weights[required.size..]
  for at, limit in limits {
    if weights[at].sign() * limit.side.sign != side { panic("the limits all pull the same way") }
  }

  Shortfall {
    combinations: conflict.members().filter(at => at < required.size),
    limits: List.filled_by(limits.size, at => {
      var needed = copy limits[at].bound
      needed.multiply(conflict.scale, Ratio(Integer.from_int(1), weights[at]))
      Missed { limit: limits[at], needed }
    }),
  }
}

// Adds an exponent for each of `count` bounds, so that the product is divided by the one at `at`.
fn over_bound(exponents: Vector, at: Int?, count: Size) -> Vector {
  copy exponents + List.filled_by(count, each => Integer.from_int(if each == at { -1 } else { 0 }))
}
