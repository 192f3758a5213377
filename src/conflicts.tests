import ./helpers { scale_of, setup_of }
import ./model
import ./vector { vector_of }

// The quantities are speed, length, viscosity, the speed of sound and gravity.
const reynolds = vector_of([1, 1, -1, 0, 0])
const mach = vector_of([1, 0, 0, -1, 0])
const froude = vector_of([2, -1, 0, 0, -1])

test "a small model in the same air can't match both Reynolds and Mach" {
  [conflict] = find(setup_of(["?", "1/4", "1", "1", "?"]).givens, [reynolds, mach, froude])
    else panic("there is one conflict")
  expect conflict.weights == vector_of([1, -1, 0])
  expect conflict.exponents == vector_of([0, 1, -1, 1, 0])
  expect conflict.scale.equals(scale_of("1/4"))
}

test "one combination can conflict with the givens alone" {
  found = find(setup_of(["2", "?", "?", "1", "?"]).givens, [reynolds, mach, froude])
  expect found.map(conflict => conflict.members()) == [[1]]
}

type Exponent = Int where -2 <= it <= 2

table Given     | text: Str {
  unknown       | "?"
  other_unknown | "?"
  same          | "1"
  quarter       | "1/4"
  root          | "2^(1/2)"
  sixth         | "1/6"
}

test "there are conflicts just when no model is found, and each needs all of its members" (
  givens: [Given; 5],
  drawn: List<[Exponent; 5]>,
) {
  setup = setup_of(givens.map(given => given.text))
  required = drawn.first_items(6).map(row => vector_of(row.map(exponent => Int(exponent))))
  found = find(setup.givens, required)
  expect found.is_empty() == (model.solve(setup, required) is not none)
  for conflict in found {
    members = conflict.members()
    expect model.solve(setup, members.map(at => required[at])) is none
    for dropped in members {
      rest = members.filter(at => at != dropped).map(at => required[at])
      expect model.solve(setup, rest) is not none
    }
  }
}
