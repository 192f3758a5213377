// How quotients agree with what gauges read, which is what the arithmetic of scales is proved by.
part of quotient

// How often a prime is above the bar, less how often it's below.
pub spec fn Quotient.count(self, prime: Prime) -> Int {
  prime.count_in(@above) - prime.count_in(@below)
}

pub spec fn gauge_for(prime: Prime, whole: Int) -> Gauge {
  require whole > 0

  Gauge { atom: :prime(prime), power: whole }
}

proof fn same_counts_same_number(a: Int, b: Int) {
  require a > 0, b > 0
  require every prime: Prime { prime.count_in(a) == prime.count_in(b) }
  decreases a + b
  claim a == b

  if a > 1 or b > 1 {
    shared = prime_factor_of(max(a, b))
    p = shared.number
    prove shared.count_in(a) == shared.count_in(b)
    prove every prime: Prime { prime.count_in(a / p) == prime.count_in(b / p) } by {
      counts_add(prime, p, a / p)
      counts_add(prime, p, b / p)
    }

    same_counts_same_number(a / p, b / p)
  }
}

pub proof fn same_counts_same_side(a: Quotient, b: Quotient) {
  require every prime: Prime { a.count(prime) == b.count(prime) }
  claim a.side() == b.side()

  prove every prime: Prime {
    prime.count_in(a.above * b.below) == prime.count_in(b.above * a.below)
  } by {
    // These steps come in pairs, here and below, though the prover could find one from the other.
    counts_add(prime, a.above, b.below)
    counts_add(prime, b.above, a.below)
  }

  same_counts_same_number(a.above * b.below, b.above * a.below)
}

proof fn count_in_power(prime: Prime, base: Int, count: Int) {
  require base > 0
  decreases count
  claim prime.count_in(power(base, count)) == max(count, 0) * prime.count_in(base)

  if count > 0 {
    count_in_power(prime, base, count - 1)
    counts_add(prime, base, power(base, count - 1))
  }
}

// This is the step by which every product here is built up.
pub proof fn count_with_one_more(prime: Prime, start: Quotient, other: Quotient, count: Int) {
  claim start.times(other.raised(count)).count(prime)
    == start.count(prime) + count * other.count(prime)

  count_in_power(prime, other.above, count.abs())
  count_in_power(prime, other.below, count.abs())
  counts_add(prime, start.above, other.raised(count).above)
  counts_add(prime, start.below, other.raised(count).below)
}

proof fn power_keeps_order(a: Int, b: Int, count: Int) {
  require 0 < a < b, count > 0
  decreases count
  claim power(a, count) < power(b, count)

  if count > 1 { power_keeps_order(a, b, count - 1) }
}

pub proof fn side_of_raised(base: Quotient, count: Int) {
  claim base.raised(count).side() == count.sign() * base.side()

  if count != 0 and base.above != base.below {
    power_keeps_order(min(base.above, base.below), max(base.above, base.below), count.abs())
  }
}

pub proof fn count_is_reading(prime: Prime, factors: [Factor], whole: Int) {
  require whole > 0
  claim multiplied_out(factors, whole).count(prime) == gauge_for(prime, whole).read(factors)

  if factors.last() is some(last) {
    earlier = factors[..factors.size - 1]
    gauge = gauge_for(prime, whole)
    count_is_reading(prime, earlier, whole)
    prove gauge.read(factors) == gauge.read(earlier) + gauge.read_one(last)
    prove last.exponent.times(-whole) == -last.exponent.times(whole)
    if last.base is :number(number) {
      count = last.exponent.times(whole)
      count_in_power(prime, number.value(), count)
      count_in_power(prime, number.value(), -count)
      counts_add(prime, above_bar(earlier, whole), power(number.value(), count))
      counts_add(prime, above_bar(earlier, -whole), power(number.value(), -count))
    }
  }
}

pub proof fn count_of_product(
  prime: Prime,
  scales: [Scale],
  exponents: [Integer],
  whole: Int,
  count: Int,
) {
  require whole > 0, count <= scales.size
  decreases count
  claim product_out(scales, exponents, whole, count).count(prime)
    == sum_of_products(readings(gauge_for(prime, whole), scales), exponents, count)

  if count > 0 {
    count_of_product(prime, scales, exponents, whole, count - 1)
    count_is_reading(prime, scales[count - 1].factors, whole)
    count_with_one_more(
      prime,
      product_out(scales, exponents, whole, count - 1),
      multiplied_out(scales[count - 1].factors, whole),
      entry(exponents, count - 1),
    )
  }
}

proof fn readings_are_proportional(prime: Prime, factors: [Factor], a: Int, b: Int) {
  require a > 0, b > 0
  require every factor in factors {
    factor.exponent.is_whole_times(a) and factor.exponent.is_whole_times(b)
  }

  claim b * gauge_for(prime, a).read(factors) == a * gauge_for(prime, b).read(factors)

  if factors.last() is some(last) {
    earlier = factors[..factors.size - 1]
    (first, second) = (gauge_for(prime, a), gauge_for(prime, b))
    readings_are_proportional(prime, earlier, a, b)
    prove b * last.exponent.times(a) == a * last.exponent.times(b)
    prove b * first.read_one(last) == a * second.read_one(last)
    prove first.read(factors) == first.read(earlier) + first.read_one(last)
    prove second.read(factors) == second.read(earlier) + second.read_one(last)
  }
}

// One power that makes the exponents whole tells as much as any other.
pub proof fn any_power_will_do(factors: [Factor], whole: Int) {
  require whole > 0, every factor in factors { factor.exponent.is_whole_times(whole) }
  claim is_on_side(factors, multiplied_out(factors, whole).side())

  prove every gauge: Gauge {
    if gauge.fits(factors) {
      multiplied_out(factors, gauge.power).side() == multiplied_out(factors, whole).side()
    }
  } by {
    (a, b) = (multiplied_out(factors, gauge.power), multiplied_out(factors, whole))
    one = Quotient { above: 1, below: 1 }
    prove every prime: Prime {
      a.raised(whole).count(prime) == b.raised(gauge.power).count(prime)
    } by {
      count_is_reading(prime, factors, gauge.power)
      count_is_reading(prime, factors, whole)
      readings_are_proportional(prime, factors, gauge.power, whole)
      count_with_one_more(prime, one, a, whole)
      count_with_one_more(prime, one, b, gauge.power)
    }

    same_counts_same_side(a.raised(whole), b.raised(gauge.power))
    side_of_raised(a, whole)
    side_of_raised(b, gauge.power)
  }
}
