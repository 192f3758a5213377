// Lemmas about scales.
part of scale

proof fn splitting_keeps_count(atom: Atom, whole: Base, a: Base, b: Base) {
  require whole is :number(x)
    and a is :number(y)
    and b is :number(z)
    and x.value() == y.value() * z.value()
  claim atom.count_in(whole) == atom.count_in(a) + atom.count_in(b)

  if atom is :prime(prime) and a is :number(y) and b is :number(z) {
    counts_add(prime, y.value(), z.value())
  }
}

proof fn multiplying_one_more(
  total: [Factor],
  before: [Factor],
  start: [Factor],
  done: [Factor],
  factor: Factor,
  raised: Factor,
  power: Ratio,
) {
  require is_multiplied(before, start, done, power), has_value_of(total, before + [raised])
  require raised.base == factor.base, raised.exponent.is_product_of(factor.exponent, power)
  claim is_multiplied(total, start, done + [factor], power)

  prove every gauge: Gauge {
    finer = Gauge { ..gauge, power: gauge.power * power.denominator.value() }
    if finer.fits(start) and gauge.fits(done + [factor]) {
      finer.fits(total)
        and finer.read(total)
          == finer.read(start) + power.numerator.value() * gauge.read(done + [factor])
    }
  } by {
    finer = Gauge { ..gauge, power: gauge.power * power.denominator.value() }
    prove gauge.fits(done) and factor.exponent.is_whole_times(gauge.power)
    product_times(raised.exponent, factor.exponent, power, gauge.power)

    // The finer gauge makes up for the power's denominator, which leaves only its numerator.
    prove finer.read_one(raised) == power.numerator.value() * gauge.read_one(factor)
    prove finer.fits(before + [raised])
    prove finer.read(total) == finer.read(before) + finer.read_one(raised)
    prove gauge.read(done + [factor]) == gauge.read(done) + gauge.read_one(factor)
  }
}

proof fn reading_in_parts(gauge: Gauge, a: [Factor], b: [Factor]) {
  claim gauge.fits(a + b) == (gauge.fits(a) and gauge.fits(b))
  claim gauge.read(a + b) == gauge.read(a) + gauge.read(b)
}

// This lemma and the next two are the three things that `include` can do with the factor `next`.
proof fn dropping_keeps_value(held: [Factor], pending: [Factor], next: Factor, wanted: [Factor]) {
  require has_value_of(held + (pending + [next]), wanted)
  require is_plainly_one(next)
  claim has_value_of(held + pending, wanted)

  prove every gauge: Gauge { gauge.agrees(held + pending, wanted) } by {
    prove gauge.read([next]) == 0
    reading_in_parts(gauge, held, pending + [next])
    reading_in_parts(gauge, pending, [next])
    reading_in_parts(gauge, held, pending)
  }
}

proof fn keeping_keeps_value(held: [Factor], pending: [Factor], next: Factor, wanted: [Factor]) {
  require has_value_of(held + (pending + [next]), wanted)
  claim has_value_of(held + [next] + pending, wanted)

  prove every gauge: Gauge { gauge.agrees(held + [next] + pending, wanted) } by {
    reading_in_parts(gauge, held, pending + [next])
    reading_in_parts(gauge, pending, [next])
    reading_in_parts(gauge, held + [next], pending)
    reading_in_parts(gauge, held, [next])
  }
}

proof fn splitting_keeps_value(
  held: [Factor],
  at: Int,
  pending: [Factor],
  next: Factor,
  parts: [Factor],
  wanted: [Factor],
) {
  require 0 <= at < held.size, has_value_of(parts, [held[at], next])
  require has_value_of(held + (pending + [next]), wanted)
  claim has_value_of(held.without(at) + (pending + parts), wanted)

  prove every gauge: Gauge { gauge.agrees(held.without(at) + (pending + parts), wanted) } by {
    prove gauge.agrees(held + (pending + [next]), wanted) and gauge.agrees(parts, [held[at], next])
    reading_in_parts(gauge, held, pending + [next])
    reading_in_parts(gauge, pending, [next])
    reading_in_parts(gauge, held.without(at), pending + parts)
    reading_in_parts(gauge, pending, parts)
    prove gauge.read([held[at], next]) == gauge.read_one(held[at]) + gauge.read([next])
    prove gauge.read(held.without(at)) == gauge.read(held) - gauge.read_one(held[at])
    prove if gauge.fits(held) and gauge.fits([next]) {
      gauge.fits(held.without(at)) and gauge.fits([held[at], next])
    }
  }
}

spec fn denominators(factors: [Factor]) -> Int {
  claim result > 0

  last = factors.last() else return 1
  denominators(factors[..factors.size - 1]) * last.exponent.denominator.value()
}

// Any multiple of all the denominators makes the exponents whole.
proof fn multiple_fits(gauge: Gauge, factors: [Factor], times: Int) {
  require gauge.power == times * denominators(factors)
  claim gauge.fits(factors)

  if factors.last() is some(last) {
    earlier = factors[..factors.size - 1]
    multiple_fits(gauge, earlier, times * last.exponent.denominator.value())
    times_is(
      last.exponent,
      gauge.power,
      times * denominators(earlier) * last.exponent.numerator.value(),
    )
  }
}

pub spec fn all_denominators(scales: [Scale]) -> Int {
  claim result > 0

  last = scales.last() else return 1
  all_denominators(scales[..scales.size - 1]) * denominators(last.factors)
}

pub proof fn multiple_fits_all(gauge: Gauge, scales: [Scale], times: Int) {
  require gauge.power == times * all_denominators(scales)
  claim fits_all(gauge, scales)

  if scales.last() is some(last) {
    earlier = scales[..scales.size - 1]
    multiple_fits_all(gauge, earlier, times * denominators(last.factors))
    multiple_fits(gauge, last.factors, times * all_denominators(earlier))
  }
}

spec fn atom_of(factor: Factor) -> Atom {
  opaque

  require not is_plainly_one(factor)
  claim result.count_in(factor.base) > 0

  match factor.base {
    :name(name) => :name(name)
    :number(number) => :prime(prime_factor_of(number.value()))
  }
}

proof fn absent_reads_zero(gauge: Gauge, factors: [Factor]) {
  require holders(gauge.atom, factors) == 0
  claim gauge.read(factors) == 0
}

// An atom of the first factor is in no other, so nothing can cancel it.
proof fn first_factor_shows(scale: Scale, gauge: Gauge) {
  require scale.factors.size > 0, gauge.atom == atom_of(scale.factors[0]), gauge.fits(scale.factors)
  claim gauge.read(scale.factors) != 0

  first = scale.factors[0]
  rest = scale.factors[1..]
  prove scale.factors == [first] + rest
  absent_reads_zero(gauge, rest)
  reading_in_parts(gauge, [first], rest)
}

proof fn Scale.is_empty_just_if_worth_one(self) {
  claim @factors.is_empty() == has_value_of([], @factors)

  if @factors.first() is some(first) {
    gauge = Gauge { atom: atom_of(first), power: denominators(@factors) }
    multiple_fits(gauge, @factors, 1)
    first_factor_shows(self, gauge)
  }
}

pub proof fn Scale.is_empty_just_if_one(self, scales: [Scale], exponents: [Integer]) {
  require @is_product_of(scales, exponents)
  claim @factors.is_empty() == multiply_to_one(scales, exponents)

  if @factors.first() is some(first) {
    gauge = Gauge { atom: atom_of(first), power: all_denominators(scales) }
    multiple_fits_all(gauge, scales, 1)
    first_factor_shows(self, gauge)
  }
}
