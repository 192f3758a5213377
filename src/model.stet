// Solves for the settings that make a model similar to the real thing.
import ./goal { Goal }
import ./limit { Limit }
import ./null_space { NullSpace }
import ./ratio { Ratio }
import ./scale { Scale, multiply_to_one, product }
import ./vector { Vector }

// What the engineer says about a model. There's a name and a given for each quantity.
pub data Setup {
  names: List<Text>,
  givens: List<Scale?>,  // the model's value over the real one, or none if it's to be solved for
  favorites: List<Int>,
  limits: List<Limit> = [],
  goals: List<Goal> = [],  // most wanted first
} where names.size == givens.size

// A model that is similar to the real thing. Only `solve` can make one.
pub type Model {
  pub readonly required: List<Vector>,
  pub readonly scales: List<Scale>,  // each quantity's value in the model over its real one
  pub readonly free: List<Int>,      // the quantities that may have any scale, and so are unknowns
}
  claim all_match(@scales, @required)

// A combination matches if it has the same value in the model as in the real thing.
pub spec fn all_match(scales: [Scale], combinations: [Vector]) -> Bool {
  every combination in combinations { multiply_to_one(scales, combination) }
}

// Returns none if no settings match all of the required combinations.
pub fn solve(setup: Setup, required: [Vector]) -> Model? {
  require required.all(combination => combination.size == setup.givens.size)
  claim if result is some(model) { model.required == required }
  claim if result is some(model) { keeps_givens(model.scales, setup.givens) }

  // Each basis vector is a scaling law: a way to change the quantities that leaves every required
  // combination alone. The quantity that a law belongs to decides how far to apply it.
  order = solving_order(setup)
  var laws = NullSpace.in_order(order)
  for combination in required { laws.add(combination) }

  var solved = List.filled(order.size, Scale.one()), free = List<Int>()
  for law in laws.basis {
    owner = order.last_where(at => not law[at].is_zero()) else panic("a law isn't all zeros")
    if setup.givens[owner] is none { free.push(owner) }
    driver = setup.givens[owner] else Scale.unknown("scale({setup.names[owner]})")
    for at, exponent in law {
      if not exponent.is_zero() { solved[at].multiply(driver, Ratio(exponent, law[owner])) }
    }
  }

  // The laws may want a given quantity to have another scale. Then some combination won't match.
  scales = List.filled_by(setup.givens.size, at => setup.givens[at] else solved[at])
  if not required.all(combination => product(scales, combination).is_one()) { return none }
  Model { required, scales, free: free.sorted() }
}

pub spec fn keeps_givens(scales: [Scale], givens: [Scale?]) -> Bool {
  scales.size == givens.size and every at, given in givens {
    if given is some(scale) { scales[at] == scale }
  }
}

// Earlier quantities are solved for in terms of later ones. So if there's a choice, the favorites
// are the ones that are left free.
fn solving_order(setup: Setup) -> List<Int> {
  positions = List.filled_by(setup.givens.size, at => at)
  others = positions.filter(at => not setup.favorites.has(at))
  (others + setup.favorites.reversed()).sorted_by(at => setup.givens[at] is not none)
}
