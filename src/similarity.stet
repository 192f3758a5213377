// What it means for a model to be similar, for claims. None of this runs.
import ./experiment { Quantity, has_no_units }
import ./gauge { Gauge }
import ./limit { Limit, keeps_limits }
import ./listing { Combination, vectors_of }
import ./model { all_match, keeps_givens }
import ./scale { Scale, fits_all, multiply_to_one, readings }
import ./vector { Numbers, Vector, can_be_built, cancels, cancels_what_is_built, numbers_of }

part proofs/similarity

// Whether the scales keep what was given, and match each combination that wasn't dropped.
pub spec fn is_similar(
  scales: [Scale],
  givens: [Scale?],
  all: [Combination],
  dropped_names: [Text],
) -> Bool {
  keeps_givens(scales, givens) and every each in all {
    dropped_names.has(each.name) or multiply_to_one(scales, each.exponents)
  }
}

// Whether the scales keep what was given, and leave every unitless product as it is in the real
// thing. This is what similar means to the engineer, and it doesn't depend on any list of
// combinations.
pub spec fn is_faithful(scales: [Scale], givens: [Scale?], quantities: [Quantity]) -> Bool {
  keeps_givens(scales, givens) and every product: Vector {
    if has_no_units(quantities, numbers_of(product)) { multiply_to_one(scales, product) }
  }
}

// Whether some similar model keeps every limit.
pub spec fn is_in_reach(
  givens: [Scale?],
  limits: [Limit],
  all: [Combination],
  dropped_names: [Text],
) -> Bool {
  any scales: List<Scale> {
    is_similar(scales, givens, all, dropped_names) and keeps_limits(scales, limits)
  }
}
