// Lemmas of number theory.
part of primes

proof fn divides_mix(divisor: Int, a: Int, x: Int, b: Int, y: Int) {
  require divisor > 0, x % divisor == 0, y % divisor == 0
  claim (a * x - b * y) % divisor == 0
}

// Euclid's lemma, for a factor below the prime. The prime's remainder by it is a smaller one.
proof fn divides_other_factor(prime: Int, small: Int, other: Int) {
  require is_prime(prime), 0 < small < prime, (small * other) % prime == 0
  decreases small
  claim other % prime == 0

  if small > 1 { divides_other_factor(prime, prime % small, other) }
}

proof fn divides_a_factor(prime: Int, a: Int, b: Int) {
  require is_prime(prime), a > 0, (a * b) % prime == 0
  claim a % prime == 0 or b % prime == 0

  if a % prime != 0 { divides_other_factor(prime, a % prime, b) }
}

pub proof fn counts_add(prime: Prime, a: Int, b: Int) {
  require a > 0, b > 0
  decreases a + b
  claim prime.count_in(a * b) == prime.count_in(a) + prime.count_in(b)

  p = prime.number
  if a % p == 0 {
    prove a * b == p * (a / p * b)
    counts_add(prime, a / p, b)
  } else if b % p == 0 {
    counts_add(prime, a, b / p)
  } else if (a * b) % p == 0 {
    divides_a_factor(p, a, b)
  }
}

// The smallest divisor of `number` that is at least `from`.
spec fn first_divisor(number: Int, from: Int) -> Int {
  require 2 <= from <= number
  decreases number - from
  claim from <= result <= number and number % result == 0
  claim every smaller in from..result { number % smaller != 0 }

  if number % from == 0 { from } else { first_divisor(number, from + 1) }
}

proof fn first_divisor_is_prime(number: Int) {
  require number > 1
  claim is_prime(first_divisor(number, 2))
}

pub spec fn prime_factor_of(number: Int) -> Prime {
  opaque

  require number > 1
  claim result.count_in(number) > 0

  proof first_divisor_is_prime(number)

  Prime { number: first_divisor(number, 2) }
}
