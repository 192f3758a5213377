// Explains why the required combinations can't all match.
import ./gauge { Gauge, has_value_of }
import ./model { keeps_givens }
import ./null_space { NullSpace }
import ./scale { Scale, fits_all, multiply_to_one, product, readings }
import ./vector {
  Vector, cancels, column, dot, numbers_of, weighted_sum, with_first_positive, cancels_weighted_sum,
  entry, sum_of_products,
}

part proofs/conflicts

// A product of required combinations in which only given quantities are left. If they all matched,
// the product would too. But the givens settle its scale, and that isn't 1.
pub data Conflict {
  weights: Vector,    // each required combination's exponent in the product
  exponents: Vector,  // each quantity's exponent in it
  scale: Scale,
}

// Returns a conflict for each combination that can't match along with the ones before it. Every
// combination in a conflict is needed for it. There are none just when a similar model exists.
pub fn find(givens: [Scale?], required: [Vector]) -> List<Conflict> {
  claim every conflict in result { is_real(conflict, givens, required) }

  columns = List.filled_by(givens.size, at => column(required, at))
  var without_unknowns = NullSpace(required.size)
  for at, given in givens {
    invariant every weights in without_unknowns.basis {
      every earlier in 0..at {
        if givens[earlier] is none { cancels(numbers_of(columns[earlier]), weights) }
      }
    }

    if given is none { without_unknowns.add(columns[at]) }
  }

  scales = known_scales(givens)
  var conflicts = List<Conflict>()
  for vector in without_unknowns.basis {
    invariant every conflict in conflicts { is_real(conflict, givens, required) }

    weights = with_first_positive(vector)
    exponents = columns.map(each => dot(each, weights))
    scale = product(scales, exponents)
    if scale.is_one() { continue }
    conflict = Conflict { weights, exponents, scale }
    proof shown_conflict_is_real(conflict, givens, required, scales)
    conflicts.push(conflict)
  }

  conflicts
}

// The other quantities cancel out of a conflict, so any scale will do for them.
fn known_scales(givens: [Scale?]) -> List<Scale> { givens.map(given => given else Scale.one()) }

// Whatever the other settings are, the conflict's product has the scale that it says, and one of
// its members fails to match.
pub spec fn is_real(conflict: Conflict, givens: [Scale?], required: [Vector]) -> Bool {
  leaves_only_givens(conflict, givens, required)
    and not has_value_of([], conflict.scale.factors)
    and every scales: List<Scale> {
      if keeps_givens(scales, givens) {
        conflict.scale.is_product_of(scales, conflict.exponents)
          and not members_match(conflict, scales, required)
      }
    }
}

pub spec fn members_match(conflict: Conflict, scales: [Scale], required: [Vector]) -> Bool {
  every at, combination in required {
    entry(conflict.weights, at) == 0 or multiply_to_one(scales, combination)
  }
}

spec fn leaves_only_givens(conflict: Conflict, givens: [Scale?], required: [Vector]) -> Bool {
  conflict.weights.size == required.size
    and conflict.exponents.size == givens.size
    and every at, exponent in conflict.exponents {
      exponent.value() == weighted_sum(required, numbers_of(conflict.weights), at)
        and (givens[at] is not none or exponent.value() == 0)
    }
}

// Returns the positions of the required combinations that are in the conflict.
pub fn Conflict.members(self) -> List<Int> {
  claim every at: Int { result.has(at) == (entry(@weights, at) != 0) }

  List.filled_by(@weights.size, at => at).filter(at => not @weights[at].is_zero())
}
