// Lists an experiment's combinations by name, and says which of them are the program's choice.
import ./combinations { Flaw }
import ./experiment { Dimension, Experiment, Mistake, OwnCombination, dimensions_of, has_no_units }
import ./vector {
  Numbers, Vector, are_independent, can_be_built, canceling_is_mutual, entry, numbers_of,
}

pub data Combination {
  name: Text,
  exponents: Vector,
  is_programs_choice: Bool,  // neither named by the engineer nor settled by the favorites
}

pub spec fn vectors_of(all: [Combination]) -> List<Vector> { all.map(each => each.exponents) }

// Whether just one of the combination's quantities isn't a favorite.
spec fn has_one_outside(exponents: Vector, favorites: [Int]) -> Bool {
  range_list(0, exponents.size).count(at => entry(exponents, at) != 0 and not favorites.has(at))
    == 1
}

// Whether some product of the favorites alone is unitless.
spec fn favorites_cancel(experiment: Experiment) -> Bool {
  favorites = experiment.favorites.map(at => experiment.quantities[at])
  any product: Numbers { has_no_units(favorites, product) and not product.is_zero() }
}

// Those that the engineer didn't name are Pi1, Pi2 and so on. No two have the same name.
pub fn combinations_of(experiment: Experiment) -> List<Combination> {
  claim if succeeds {
    every each in result {
      has_no_units(experiment.quantities, numbers_of(each.exponents))
    }
  }

  claim if succeeds {
    are_independent(vectors_of(result), experiment.quantities.size)
  }

  // None is missing.
  claim if succeeds {
    every product: Numbers {
      if has_no_units(experiment.quantities, product) { can_be_built(product, vectors_of(result)) }
    }
  }

  // The engineer's own come first, as they were written, and only they can be refused.
  claim if succeeds {
    every at, own in experiment.own_combinations {
      result.get(at) is some(each) and each.name == own.name and each.exponents == own.exponents
    }
  }

  claim if experiment.own_combinations.is_empty() { succeeds }

  claim if succeeds {
    every at, each in result {
      each.is_programs_choice
        == not (at < experiment.own_combinations.size
          or (has_one_outside(each.exponents, experiment.favorites)
            and not favorites_cancel(experiment)))
    }
  }

  own = experiment.own_combinations
  dimensions = dimensions_of(experiment.quantities)
  found = combinations.find(
    experiment.quantities.size,
    dimensions,
    experiment.favorites,
    own.map(each => each.exponents),
  ) catch e {
    fail mistake_in(own[e.at], e.flaw)
  }

  var names = own.map(each => each.name), number = 0
  while names.size < found.size {
    number += 1
    if not experiment.uses_name("Pi{number}") { names.push("Pi{number}") }
  }

  can_settle = are_favorites_independent(experiment)
  all = List.filled_by(found.size, at => {
    is_settled = can_settle and count_outside(found[at], experiment.favorites) == 1
    Combination {
      name: names[at],
      exponents: found[at],
      is_programs_choice: at >= own.size and not is_settled,
    }
  })

  prove every each in found { has_no_units(experiment.quantities, numbers_of(each)) } by {
    canceling_is_mutual(each, dimensions)
  }

  all
}

fn are_favorites_independent(experiment: Experiment) -> Bool {
  claim result == not favorites_cancel(experiment)

  favorites = experiment.favorites.map(at => experiment.quantities[at])
  not combinations.exists(favorites.size, dimensions_of(favorites))
}

// How many of a combination's quantities aren't favorites.
fn count_outside(exponents: Vector, favorites: [Int]) -> Int {
  List
    .filled_by(exponents.size, at => at)
    .count(at => not exponents[at].is_zero() and not favorites.has(at))
}

fn mistake_in(own: OwnCombination, flaw: Flaw) -> Mistake {
  message = match flaw {
    :has_units(at) =>
      "{own.name} isn't unitless: its powers of {Dimension.all[at].name} don't cancel"
    :is_redundant => "{own.name} can be built from the combinations before it"
  }

  Mistake { line: own.line, message }
}
