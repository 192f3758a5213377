import ./experiment

table Kind  | dimensions: Str {
  length    | "L"
  speed     | "L/T"
  density   | "M L^-3"
  viscosity | "M / (L T)"
  gravity   | "L/T^2"
  force     | "M L/T^2"
  toughness | "M L^(-1/2) T^-2"
  angle     | "1"
}

table Given | text: Str {
  same      | "1"
  quarter   | "1/4"
  sixth     | "1/6"
  root      | "2^(1/2)"
  decimal   | "1.5"
}

data Drawn { kind: Kind, given: Given?, is_favorite: Bool }

fn experiment_of(quantities: [Drawn]) -> Experiment {
  var text = ""
  for at, quantity in quantities {
    text += "quantity q{at} {quantity.kind.dimensions}\n"
    if quantity.given is some(given) { text += "scale q{at} = {given.text}\n" }
    if quantity.is_favorite { text += "prefer q{at}\n" }
  }

  experiment.parse(text)
}

test "the advice on what to drop is right" (quantities: [Drawn; 7]) {
  described = experiment_of(quantities)
  all = combinations_of(described)
  setup = described.setup()
  trial = run_trial(setup, all, [])
  if trial.outcome is :similar(_) { return }

  // Every single drop that would work is among the alternatives.
  offered = alternatives(setup, all, trial)
  for each in all {
    works = run_trial(setup, all, [each.name]).outcome is :similar(_)
    expect works == offered.any(one => one.name == each.name and one.trial.outcome is :similar(_))
  }

  // What else is said to have to go is enough, and no more than enough.
  for alternative in offered {
    further = alternative.trial.enough_to_drop()
    expect run_trial(setup, all, further + [alternative.name]).outcome is :similar(_)
    for kept in further {
      fewer = further.filter(name => name != kept) + [alternative.name]
      expect run_trial(setup, all, fewer).outcome is :not_similar(_)
    }
  }
}

// The harm would be silence about a combination that could have been written another way.
test "favorites only settle a combination if they leave no other for its quantities" (
  quantities: [Drawn; 6],
) {
  for each in combinations_of(experiment_of(quantities)) {
    if each.is_programs_choice { continue }
    within_reach = List
      .filled_by(quantities.size, at => at)
      .filter(at => quantities[at].is_favorite or not each.exponents[at].is_zero())
    expect combinations_of(experiment_of(within_reach.map(at => quantities[at]))).size == 1
  }
}
