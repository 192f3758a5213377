// Why a conflict rules out every model.
part of conflicts

// Only given quantities are left in the product, so the others can be changed at will.
proof fn scale_is_settled(conflict: Conflict, givens: [Scale?], known: [Scale], scales: [Scale]) {
  require conflict.scale.is_product_of(known, conflict.exponents)
  require keeps_givens(known, givens), keeps_givens(scales, givens)
  require every at, given in givens {
    if given is none {
      known[at].factors.is_empty() and entry(conflict.exponents, at) == 0
    }
  }

  claim conflict.scale.is_product_of(scales, conflict.exponents)

  prove every gauge: Gauge {
    if fits_all(gauge, scales) {
      fits_all(gauge, known)
        and sum_of_products(readings(gauge, known), conflict.exponents, givens.size)
          == sum_of_products(readings(gauge, scales), conflict.exponents, givens.size)
    }
  } by {
    prove every at, given in givens { gauge.fits(known[at].factors) }
  }
}

proof fn product_of_matches_matches(
  conflict: Conflict,
  givens: [Scale?],
  required: [Vector],
  scales: [Scale],
) {
  require leaves_only_givens(conflict, givens, required), scales.size == givens.size
  require members_match(conflict, scales, required)
  claim multiply_to_one(scales, conflict.exponents)

  prove every gauge: Gauge {
    if fits_all(gauge, scales) { cancels(readings(gauge, scales), conflict.exponents) }
  } by {
    cancels_weighted_sum(
      readings(gauge, scales),
      required,
      numbers_of(conflict.weights),
      conflict.exponents,
    )
  }
}

proof fn shown_conflict_is_real(
  conflict: Conflict,
  givens: [Scale?],
  required: [Vector],
  known: [Scale],
) {
  require leaves_only_givens(conflict, givens, required), keeps_givens(known, givens)
  require every at, given in givens {
    if given is none { known[at].factors.is_empty() }
  }

  require conflict.scale.is_product_of(known, conflict.exponents), not conflict.scale.is_one()
  claim is_real(conflict, givens, required)

  prove every scales: List<Scale> {
    if keeps_givens(scales, givens) {
      conflict.scale.is_product_of(scales, conflict.exponents)
        and not members_match(conflict, scales, required)
    }
  } by {
    scale_is_settled(conflict, givens, known, scales)
    conflict.scale.is_empty_just_if_one(scales, conflict.exponents)
    if members_match(conflict, scales, required) {
      product_of_matches_matches(conflict, givens, required, scales)
    }
  }
}
