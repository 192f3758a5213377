// Explains why the required combinations can't all match.
import ./null_space { NullSpace }
import ./scale { Scale, product }
import ./vector { Vector, cancels, column, dot, numbers_of, weighted_sum, with_first_positive }

// A product of required combinations in which only given quantities are left. If they all matched,
// the product would too. But the givens settle its scale, and that isn't 1.
pub data Conflict {
  weights: Vector,    // each required combination's exponent in the product
  exponents: Vector,  // each quantity's exponent in it
  scale: Scale,
}

// Returns a conflict for each combination that can't match along with the ones before it. Every
// combination in a conflict is needed for it. There are none just when a similar model exists.
pub fn find(givens: [Scale?], required: [Vector]) -> List<Conflict> {
  claim every conflict in result { is_real(conflict, givens, required) }

  columns = List.filled_by(givens.size, at => column(required, at))
  var without_unknowns = NullSpace(required.size)
  for at, given in givens {
    invariant every weights in without_unknowns.basis {
      every earlier in 0..at {
        if givens[earlier] is none { cancels(numbers_of(columns[earlier]), weights) }
      }
    }

    if given is none { without_unknowns.add(columns[at]) }
  }

  scales = known_scales(givens)
  var conflicts = List<Conflict>()
  for vector in without_unknowns.basis {
    invariant every conflict in conflicts { is_real(conflict, givens, required) }

    weights = with_first_positive(vector)
    exponents = columns.map(each => dot(each, weights))
    scale = product(scales, exponents)
    if not scale.is_one() { conflicts.push(Conflict { weights, exponents, scale }) }
  }

  conflicts
}

// The other quantities cancel out of a conflict, so any scale will do for them.
fn known_scales(givens: [Scale?]) -> List<Scale> { givens.map(given => given else Scale.one()) }

spec fn is_real(conflict: Conflict, givens: [Scale?], required: [Vector]) -> Bool {
  conflict.weights.size == required.size
    and conflict.exponents.size == givens.size
    and conflict.scale.factors.size > 0
    and every at, exponent in conflict.exponents {
      exponent.value() == weighted_sum(required, numbers_of(conflict.weights), at)
        and (givens[at] is not none or exponent.value() == 0)
    }
}

// Returns the positions of the required combinations that are in the conflict.
pub fn Conflict.members(self) -> List<Int> {
  List.filled_by(@weights.size, at => at).filter(at => not @weights[at].is_zero())
}
