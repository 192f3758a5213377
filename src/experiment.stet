// What an experiment is: its quantities, and what the engineer says about them.
import ./goal { Goal }
import ./limit { Limit }
import ./model { Setup }
import ./ratio { Ratio, in_common_unit, weighted_total }
import ./scale { Scale }
import ./vector { Numbers, Vector, cancels, cancels_all }

// The parser is a part of this module, so that nothing else can make or change an Experiment.
part parser

pub table Dimension | symbol: Str {
  mass              | "M"
  length            | "L"
  time              | "T"
}

// The unit is only a label, which may be empty. A model's value has the real one's unit.
pub data Measurement { value: Scale, unit: Text }

pub data Quantity {
  name: Text,
  powers: List<Ratio>,  // one for each Dimension
  real: Measurement?,
  given: Scale? = none,  // the model's value over the real one, if the engineer has fixed it
} where powers.size == Dimension.all.size

// Whether the quantities, raised to these exponents, have exactly zero mass, length and time. This
// goes by their powers as the engineer gave them, fractions and all.
pub spec fn has_no_units(quantities: [Quantity], exponents: Numbers) -> Bool {
  every dimension in 0..Dimension.all.size { has_none_of(dimension, quantities, exponents) }
}

spec fn has_none_of(dimension: Int, quantities: [Quantity], exponents: Numbers) -> Bool {
  require 0 <= dimension < Dimension.all.size

  powers = quantities.map(quantity => quantity.powers[dimension])
  exponents.items.size == powers.size and weighted_total(powers, exponents, powers.size).above == 0
}

// A combination that the engineer wrote out.
pub data OwnCombination { name: Text, exponents: Vector, line: Int }

pub type Experiment {
  pub readonly quantities: List<Quantity> = [],
  pub readonly favorites: List<Int> = [],  // positions in `quantities`, best first
  pub readonly own_combinations: List<OwnCombination> = [],
  pub readonly limits: List<Limit> = [],
}

pub data Mistake { line: Int?, message: Text }

// Returns a vector for each dimension, with each quantity's power of it. Each vector is scaled to
// whole numbers, which doesn't change what cancels it.
pub fn dimensions_of(quantities: [Quantity]) -> List<Vector> {
  claim every exponents: Numbers {
    cancels_all(exponents, result) == has_no_units(quantities, exponents)
  }

  List.filled_by(Dimension.all.size, dimension => whole_powers(quantities, dimension))
}

fn whole_powers(quantities: [Quantity], dimension: Int) -> Vector {
  require 0 <= dimension < Dimension.all.size
  claim every exponents: Numbers {
    cancels(exponents, result) == has_none_of(dimension, quantities, exponents)
  }

  in_common_unit(quantities.map(quantity => quantity.powers[dimension])).1
}

pub fn Experiment.setup(self, goals: [Goal] = []) -> Setup {
  Setup {
    names: @quantities.map(quantity => quantity.name),
    givens: @quantities.map(quantity => quantity.given),
    favorites: @favorites,
    limits: @limits,
    goals,
  }
}

pub fn Experiment.has_model(self) -> Bool {
  @quantities.any(quantity => quantity.given is not none) or not @limits.is_empty()
}

// Whether a quantity or one of the engineer's own combinations has this name.
pub fn Experiment.uses_name(self, name: Str) -> Bool {
  @find_quantity(name) is not none or @own_combinations.any(own => own.name == name)
}

// Fails with a Mistake if no quantity has this name.
pub fn Experiment.position_of(self, name: Str) -> Int {
  @find_quantity(name) else fail Mistake { line: none, message: "no quantity is named {name}" }
}

fn Experiment.find_quantity(self, name: Str) -> Int? {
  @quantities.find_where(quantity => quantity.name == name)
}
