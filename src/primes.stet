// Prime factors, by which the claims compare numbers. The program itself never looks for one.
import big { Integer }

part proofs/primes

pub spec fn is_prime(number: Int) -> Bool {
  opaque

  claim if result { number > 1 }

  number > 1 and every divisor in 2..number { number % divisor != 0 }
}

pub spec data Prime { number: Int } where is_prime(number)

// How many times the prime goes into a number that's above zero.
pub spec fn Prime.count_in(self, number: Int) -> Int {
  decreases number
  claim result >= 0
  claim (result > 0) == (number > 0 and number % @number == 0)

  if number <= 0 or number % @number != 0 { return 0 }
  1 + @count_in(number / @number)
}

// The library's `gcd` isn't proved, and a factor that it missed would hide a match.
pub fn are_coprime(a: Integer, b: Integer) -> Bool {
  claim every prime: Prime {
    if result {
      prime.count_in(a.value()) == 0 or prime.count_in(b.value()) == 0
    }
  }

  if a.to_int() is some(x) and b.to_int() is some(y) and x > 0 and y > 0 { return x.gcd(y) == 1 }

  var larger = copy a, smaller = copy b
  while larger.div_rem_floor(smaller) is some(division) {
    invariant every prime: Prime {
      if a.value() % prime.number == 0 and b.value() % prime.number == 0 {
        larger.value() % prime.number == 0 and smaller.value() % prime.number == 0
      }
    }

    prove every prime: Prime {
      if larger.value() % prime.number == 0 and smaller.value() % prime.number == 0 {
        division.remainder.value() % prime.number == 0
      }
    } by {
      divides_mix(prime.number, 1, larger.value(), division.quotient.value(), smaller.value())
    }

    larger = replace(edit smaller, division.remainder)
  }

  larger.to_int() == 1
}

type Positive = Int where it > 0

test "numbers are coprime just when the library finds no common factor" (
  a: Positive,
  b: Positive,
  shift: u8,
) {
  (x, y) = (Integer.from_int(a).shl(shift).add_int(1), Integer.from_int(b).shl(shift))
  expect are_coprime(x, y) == (x.magnitude.gcd(y.magnitude).to_u64() == 1)
  expect not are_coprime(x.mul_int(3), y.mul_int(3))
}
