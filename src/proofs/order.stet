// Why shortened numbers stay on their side of the exact ones.
part of order

spec fn Shortened.value(self) -> Int {
  opaque

  claim result >= 0

  @leading.value() * power(2, @zeros.value())
}

// Whether `shortened` is `exact`, or is off in the direction of the shortening.
spec fn Shortening.gives(self, shortened: Shortened, exact: Int) -> Bool {
  exact >= 0 and if @is_up { shortened.value() >= exact } else { shortened.value() <= exact }
}

proof fn power_of_square(base: Int, count: Int) {
  decreases count
  claim power(base * base, count) == power(base, 2 * count)

  if count > 0 { power_of_square(base, count - 1) }
}

proof fn cutting_keeps_side(
  shortening: Shortening,
  a: Shortened,
  b: Shortened,
  total: Shortened,
  extra: Int,
) {
  require extra >= 0, total.zeros.value() == a.zeros.value() + b.zeros.value() + extra
  require if shortening.is_up {
    total.leading.value() * power(2, extra) >= a.leading.value() * b.leading.value()
  } else {
    total.leading.value() * power(2, extra) <= a.leading.value() * b.leading.value()
  }

  claim shortening.gives(total, a.value() * b.value())

  exponents_add(2, a.zeros.value(), b.zeros.value())
  exponents_add(2, a.zeros.value() + b.zeros.value(), extra)
  shared = power(2, a.zeros.value() + b.zeros.value())
  prove total.value() == total.leading.value() * power(2, extra) * shared
  prove a.value() * b.value() == a.leading.value() * b.leading.value() * shared
}

// The errors of the two parts, and that of their product, all go the same way.
proof fn errors_agree(
  shortening: Shortening,
  a: Shortened,
  x: Int,
  b: Shortened,
  y: Int,
  total: Shortened,
) {
  require shortening.gives(a, x),
    shortening.gives(b, y),
    shortening.gives(total, a.value() * b.value())
  claim shortening.gives(total, x * y)
}

// Zeros that both numbers end with don't affect which is larger.
proof fn shared_zeros_cancel(a: Shortened, b: Shortened, gap: Int) {
  require gap >= 0, a.zeros.value() == b.zeros.value() + gap
  claim (a.value() < b.value()) == (a.leading.value() * power(2, gap) < b.leading.value())
  claim (a.value() > b.value()) == (a.leading.value() * power(2, gap) > b.leading.value())

  exponents_add(2, b.zeros.value(), gap)
}
