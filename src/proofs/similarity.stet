// Why it's enough to match the combinations that are listed.
part of similarity

pub proof fn listed_stand_for_all(
  scales: [Scale],
  givens: [Scale?],
  quantities: [Quantity],
  all: [Combination],
) {
  require givens.size == quantities.size
  require every each in all { has_no_units(quantities, numbers_of(each.exponents)) }
  require every product: Numbers {
    if has_no_units(quantities, product) { can_be_built(product, vectors_of(all)) }
  }

  claim is_similar(scales, givens, all, []) == is_faithful(scales, givens, quantities)

  if is_similar(scales, givens, all, []) {
    prove every product: Vector {
      if has_no_units(quantities, numbers_of(product)) { multiply_to_one(scales, product) }
    } by {
      prove every gauge: Gauge {
        if fits_all(gauge, scales) { cancels(readings(gauge, scales), product) }
      } by {
        cancels_what_is_built(readings(gauge, scales), vectors_of(all), product)
      }
    }
  }
}

pub proof fn similar_just_if_required_match(
  givens: [Scale?],
  all: [Combination],
  dropped_names: [Text],
  required: [Vector],
) {
  require required == vectors_of(all.filter(each => not dropped_names.has(each.name)))
  claim every scales: List<Scale> {
    is_similar(scales, givens, all, dropped_names)
      == (keeps_givens(scales, givens) and all_match(scales, required))
  }
}
