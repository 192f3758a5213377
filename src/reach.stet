// Decides whether any settings of a similar model keep the engineer's limits. The simplex method
// proposes the answer, and it's checked here without it.
import big { Integer }
import ./conflicts { Conflict, members_match }
import ./gauge { Gauge }
import ./limit { Limit, count_of_share, keeps_limit, keeps_limits }
import ./model { Model, Setup, all_match, keeps_givens }
import ./order
import ./primes { Prime }
import ./quotient {
  Quotient, count_is_reading, count_of_product, count_with_one_more, gauge_for, is_on_side,
  multiplied_out, product_out, same_counts_same_side, side_of_raised,
}
import ./ratio { Ratio }
import ./region { Empty, Region }
import ./scale {
  Scale, all_denominators, fits_all, multiple_fits_all, multiply_to_one, product, readings,
}
import ./vector {
  Numbers, Recipe, Vector, entry, numbers_of, sum_of_products, weighted_dot, weighted_dot_of_built,
  weighted_dot_of_zero, weighted_dot_splits, weighted_sum,
}

part proofs/reach

// Some required combinations and limits that can't all hold, though they could if any of them went.
pub data Shortfall {
  combinations: List<Int>,  // positions among the required ones
  limits: List<Missed>,
}

// The rest of the set would hold with this limit if its bound were `needed`, and with none nearer.
pub data Missed { limit: Limit, needed: Scale }

pub spec fn can_keep(limits: [Limit], givens: [Scale?], required: [Vector]) -> Bool {
  any scales: List<Scale> {
    keeps_givens(scales, givens) and all_match(scales, required) and keeps_limits(scales, limits)
  }
}

// Whether no settings keep what was given, match the shortfall's combinations and keep its limits.
pub spec fn Shortfall.cant_hold(self, givens: [Scale?], required: [Vector]) -> Bool {
  every at in @combinations { 0 <= at < required.size } and every scales: List<Scale> {
    not (keeps_givens(scales, givens)
      and every at in @combinations { multiply_to_one(scales, required[at]) }
      and every missed in @limits { keeps_limit(scales, missed.limit) })
  }
}

// How far a scale can go within the limits. An end is none if there's no bound on that side.
pub data Range { least: Scale?, most: Scale? }

// A scale has no range if it doesn't depend on a free setting, or is bounded on neither side.
pub fn range_of(scale: Scale, edit region: Region) -> Range? {
  if not scale.has_unknowns() { return none }
  (least, most) = (region.least(scale), region.most(scale))
  if least is none and most is none { none } else { Range { least, most } }
}

// Returns the free settings that keep every limit, or fails with a Shortfall if there are none.
pub fn within_limits(setup: Setup, model: Model) -> Region {
  proved require keeps_givens(model.scales, setup.givens)
  claim if succeeds { can_keep(setup.limits, setup.givens, model.required) }
  claim if fails Shortfall(shortfall) {
    shortfall.cant_hold(setup.givens, model.required)
      and every missed in shortfall.limits { setup.limits.has(missed.limit) }
  }

  region = Region.of(
    setup.limits.map(limit => limit.excess(model.scales))
  ) catch Empty { members } {
    fail shortfall_of(members.map(at => setup.limits[at]), setup.givens, model.required)
  }

  // With no limits, the model's own settings show that it's in reach.
  if setup.limits.is_empty() { return region }

  scales =
    List.filled_by(setup.givens.size, at => setup.givens[at] else region.sample(model.scales[at]))
  if not model.required.all(combination => product(scales, combination).is_one()) {
    panic("a model matches whatever its free settings are")
  }

  if not setup.limits.all(limit => limit.is_kept_by(scales)) {
    panic("every point of the region keeps the limits")
  }

  region
}

// The limits can't all be kept, so they can't all be met exactly either. That's a conflict like any
// other, in which each bound is one more given quantity, and each limit one more combination.
fn shortfall_of(limits: [Limit], givens: [Scale?], required: [Vector]) -> Shortfall {
  claim result.cant_hold(givens, required)
  claim every missed in result.limits { limits.has(missed.limit) }

  rows = required.map(combination => over_bound(combination, none, limits.size))
    + List.filled_by(limits.size, at => over_bound(limits[at].exponents, at, limits.size))
  with_bounds_given = copy givens + limits.map(limit => some(limit.bound))
  [conflict] =
    conflicts.find(with_bounds_given, rows) else panic("the limits conflict, and nothing else does")

  // Keeping any of the limits pushes the conflict's product away from the side of 1 that it's on.
  side = order.against_one(conflict.scale)
  weights = conflict.weights[required.size..]
  for at, limit in limits {
    invariant every done in 0..at {
      entry(conflict.weights, required.size + done).sign() * limits[done].side.sign == side
    }

    if weights[at].sign() * limit.side.sign != side { panic("the limits all pull the same way") }
  }

  prove are_rows_for(rows, required, limits)
  prove every scales: List<Scale> {
    if keeps_givens(scales, givens) and members_match(conflict, scales, required) {
      not keeps_limits(scales, limits)
    }
  } by {
    prove keeps_givens(with_bounds(scales, limits), with_bounds_given)
    conflict_breaks_a_limit(conflict, side, rows, required, limits, scales)
  }

  Shortfall {
    combinations: conflict.members().filter(at => at < required.size),
    limits: List.filled_by(limits.size, at => {
      var needed = copy limits[at].bound
      needed.multiply(conflict.scale, Ratio(Integer.from_int(1), weights[at]))
      Missed { limit: limits[at], needed }
    }),
  }
}

// Adds an exponent for each of `count` bounds, so that the product is divided by the one at `at`.
fn over_bound(exponents: Vector, at: Int?, count: Size) -> Vector {
  claim is_over_bound(result, exponents, at, count)

  copy exponents + List.filled_by(count, each => Integer.from_int(if each == at { -1 } else { 0 }))
}
