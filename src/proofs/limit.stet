// Lemmas about limits.
part of limit

pub proof fn count_of_share(prime: Prime, limit: Limit, scales: [Scale], whole: Int) {
  require whole > 0
  claim limit.share(scales, whole).count(prime)
    == sum_of_products(readings(gauge_for(prime, whole), scales), limit.exponents, scales.size)
      - gauge_for(prime, whole).read(limit.bound.factors)

  count_of_product(prime, scales, limit.exponents, whole, scales.size)
  count_is_reading(prime, limit.bound.factors, whole)
  count_with_one_more(
    prime,
    product_out(scales, limit.exponents, whole, scales.size),
    multiplied_out(limit.bound.factors, whole),
    -1,
  )
}

proof fn share_is_on_side(limit: Limit, scales: [Scale], share: Scale, side: Int) {
  require is_on_side(share.factors, side)
  require every gauge: Gauge {
    if fits_all(gauge, scales) and gauge.fits(limit.bound.factors) {
      gauge.fits(share.factors)
        and gauge.read(share.factors)
          == sum_of_products(readings(gauge, scales), limit.exponents, scales.size)
            - gauge.read(limit.bound.factors)
    }
  }

  claim every gauge: Gauge {
    if fits_all(gauge, scales) and gauge.fits(limit.bound.factors) {
      limit.share(scales, gauge.power).side() == side
    }
  } by {
    exact = multiplied_out(share.factors, gauge.power)
    prove every prime: Prime {
      limit.share(scales, gauge.power).count(prime) == exact.count(prime)
    } by {
      count_of_share(prime, limit, scales, gauge.power)
      count_is_reading(prime, share.factors, gauge.power)
    }

    same_counts_same_side(limit.share(scales, gauge.power), exact)
  }
}
