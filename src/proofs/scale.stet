// Lemmas about scales.
part of scale

proof fn splitting_keeps_count(atom: Atom, whole: Base, a: Base, b: Base) {
  require whole is :number(x)
    and a is :number(y)
    and b is :number(z)
    and x.value() == y.value() * z.value()
  claim atom.count_in(whole) == atom.count_in(a) + atom.count_in(b)

  if atom is :prime(prime) and a is :number(y) and b is :number(z) {
    counts_add(prime, y.value(), z.value())
  }
}

proof fn multiplying_one_more(
  total: [Factor],
  before: [Factor],
  start: [Factor],
  done: [Factor],
  factor: Factor,
  raised: Factor,
  power: Ratio,
) {
  require is_multiplied(before, start, done, power), has_value_of(total, before + [raised])
  require raised.base == factor.base, raised.exponent.is_product_of(factor.exponent, power)
  claim is_multiplied(total, start, done + [factor], power)

  prove every gauge: Gauge {
    finer = Gauge { ..gauge, power: gauge.power * power.denominator.value() }
    if finer.fits(start) and gauge.fits(done + [factor]) {
      finer.fits(total)
        and finer.read(total)
          == finer.read(start) + power.numerator.value() * gauge.read(done + [factor])
    }
  } by {
    finer = Gauge { ..gauge, power: gauge.power * power.denominator.value() }
    prove gauge.fits(done) and factor.exponent.is_whole_times(gauge.power)
    product_times(raised.exponent, factor.exponent, power, gauge.power)
    prove finer.read_one(raised) == power.numerator.value() * gauge.read_one(factor)
    prove finer.fits(before + [raised])
    prove finer.read(total) == finer.read(before) + finer.read_one(raised)
    prove gauge.read(done + [factor]) == gauge.read(done) + gauge.read_one(factor)
  }
}

proof fn reading_in_parts(gauge: Gauge, a: [Factor], b: [Factor]) {
  claim gauge.fits(a + b) == (gauge.fits(a) and gauge.fits(b))
  claim gauge.read(a + b) == gauge.read(a) + gauge.read(b)
}

// The next three lemmas are the three things that `include` can do with the factor `next`.
proof fn dropping_keeps_value(held: [Factor], pending: [Factor], next: Factor, wanted: [Factor]) {
  require has_value_of(held + (pending + [next]), wanted)
  require next.exponent.is_zero() or (next.base is :number(number) and number.value() == 1)
  claim has_value_of(held + pending, wanted)

  prove every gauge: Gauge { gauge.agrees(held + pending, wanted) } by {
    if next.exponent.is_zero() { zero_times(next.exponent, gauge.power) }
    prove gauge.read([next]) == 0
    reading_in_parts(gauge, held, pending + [next])
    reading_in_parts(gauge, pending, [next])
    reading_in_parts(gauge, held, pending)
  }
}

proof fn keeping_keeps_value(held: [Factor], pending: [Factor], next: Factor, wanted: [Factor]) {
  require has_value_of(held + (pending + [next]), wanted)
  claim has_value_of(held + [next] + pending, wanted)

  prove every gauge: Gauge { gauge.agrees(held + [next] + pending, wanted) } by {
    reading_in_parts(gauge, held, pending + [next])
    reading_in_parts(gauge, pending, [next])
    reading_in_parts(gauge, held + [next], pending)
    reading_in_parts(gauge, held, [next])
  }
}

proof fn splitting_keeps_value(
  held: [Factor],
  at: Int,
  pending: [Factor],
  next: Factor,
  parts: [Factor],
  wanted: [Factor],
) {
  require 0 <= at < held.size, has_value_of(parts, [held[at], next])
  require has_value_of(held + (pending + [next]), wanted)
  claim has_value_of(held.without(at) + (pending + parts), wanted)

  prove every gauge: Gauge { gauge.agrees(held.without(at) + (pending + parts), wanted) } by {
    prove gauge.agrees(held + (pending + [next]), wanted) and gauge.agrees(parts, [held[at], next])
    reading_in_parts(gauge, held, pending + [next])
    reading_in_parts(gauge, pending, [next])
    reading_in_parts(gauge, held.without(at), pending + parts)
    reading_in_parts(gauge, pending, parts)
    prove gauge.read([held[at], next]) == gauge.read_one(held[at]) + gauge.read([next])
    prove gauge.read(held.without(at)) == gauge.read(held) - gauge.read_one(held[at])
    prove if gauge.fits(held) and gauge.fits([next]) {
      gauge.fits(held.without(at)) and gauge.fits([held[at], next])
    }
  }
}
