import ./display
import ./helpers { scale_of, setup_of }
import ./vector { vector_of }

// Returns the scales of the quantities a, b, c and so on. A given of "?" is to be solved for.
fn solved(givens: [Str], required: [List<Int>], favorites: [Int] = []) -> Text? {
  setup = Setup { ..setup_of(givens), favorites }
  model = try solve(setup, required.map(combination => vector_of(combination)))
  model.scales.map(scale => display.exact(scale)).join(", ")
}

test "Froude scaling keeps its square roots" {
  // The quantities are length, gravity, speed and force.
  expect solved(["1/20", "1", "?", "?"], [[-1, -1, 2, 0], [-2, 0, -2, 1]])
    == "1/20, 1, (1/20)^(1/2), 1/8000"
}

test "givens that agree exactly are accepted, and a near miss isn't" {
  expect solved(["1/20", "20^(-1/2)"], [[-1, 2]]) == "1/20, (1/20)^(1/2)"
  expect solved(["1/20", "0.22360679774997896964"], [[-1, 2]]) is none
}

test "favorites are left free, best first" {
  expect solved(["1/4", "?", "?"], [[1, 1, -2]]) == "1/4, 4 * scale(c)^2, scale(c)"
  expect solved(["1/4", "?", "?"], [[1, 1, -2]], favorites: [0, 1, 2])
    == "1/4, scale(b), 1/2 * scale(b)^(1/2)"
}

test "with nothing required, every unknown is free" {
  model = solve(setup_of(["?", "2", "?"]), []) else panic("nothing can conflict")
  expect model.free == [0, 2]
}

type Exponent = Int where -3 <= it <= 3

// The scales are powers of 6, so that a combination matches if a sum of Ints is zero.
test "if a similar model exists, one is found, whichever quantities are given" (
  powers: [Exponent; 5],
  is_given: [Bool; 5],
  drawn: List<[Exponent; 5]>,
) {
  // Each drawn row is bent at the last quantity, whose power is 1, so that it matches.
  required = drawn.map(row => {
    var total = 0
    for at in 0..5 { total += row[at] * powers[at] }
    vector_of([row[0], row[1], row[2], row[3], row[4], -total])
  })

  givens = List.filled_by(5, at => if is_given[at] { "6^{powers[at]}" } else { "?" }) + ["6"]
  setup = setup_of(givens.map(given => given[..]))
  model = solve(setup, required) else panic("the hidden model is similar")
  for at in 0..5 {
    if not model.scales[at].has_unknowns() {
      expect model.scales[at].equals(scale_of("6^{powers[at]}"))
    }
  }
}
