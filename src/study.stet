// Names an experiment's combinations, and tries to match those that the engineer requires.
import ./combinations
import ./conflicts { Conflict }
import ./experiment { Experiment }
import ./model { Model, Setup, keeps_givens }
import ./vector { Vector }

pub data Combination { name: Text, exponents: Vector }

// A conflict's members are positions in its trial's `required`.
pub type Outcome = similar(Model) | not_similar(List<Conflict>)

pub data Trial { required: List<Combination>, dropped: List<Combination>, outcome: Outcome }

pub fn combinations_of(experiment: Experiment) -> List<Combination> {
  found =
    combinations.find(experiment.quantities.size, experiment.dimensions(), experiment.favorites)
  List.filled_by(found.size, at => Combination { name: "Pi{at + 1}", exponents: found[at] })
}

// Tries to match every combination whose name isn't in `dropped_names`.
pub fn run_trial(setup: Setup, all: [Combination], dropped_names: [Text]) -> Trial {
  // No combination is let off unless the engineer dropped it.
  claim if result.outcome is :similar(solved) {
    every each in all {
      dropped_names.has(each.name) or solved.required.has(each.exponents)
    }
  }

  claim if result.outcome is :similar(solved) { keeps_givens(solved.scales, setup.givens) }

  required = all.filter(each => not dropped_names.has(each.name))
  dropped = all.filter(each => dropped_names.has(each.name))
  vectors = required.map(each => each.exponents)
  if model.solve(setup, vectors) is some(solved) {
    return Trial { required, dropped, outcome: :similar(solved) }
  }

  found = conflicts.find(setup.givens, vectors)
  if found.is_empty() { panic("if there's no similar model, there's a conflict") }
  Trial { required, dropped, outcome: :not_similar(found) }
}
