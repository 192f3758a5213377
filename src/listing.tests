import ./experiment

pub table Kind | dimensions: Str {
  length       | "L"
  speed        | "L/T"
  density      | "M L^-3"
  viscosity    | "M / (L T)"
  gravity      | "L/T^2"
  force        | "M L/T^2"
  toughness    | "M L^(-1/2) T^-2"
  angle        | "1"
}

pub table Given | text: Str {
  same          | "1"
  quarter       | "1/4"
  sixth         | "1/6"
  root          | "2^(1/2)"
  decimal       | "1.5"
}

pub data DrawnQuantity { kind: Kind, given: Given?, is_favorite: Bool }

pub fn experiment_of(quantities: [DrawnQuantity]) -> Experiment {
  var text = ""
  for at, quantity in quantities {
    text += "quantity q{at} {quantity.kind.dimensions}\n"
    if quantity.given is some(given) { text += "scale q{at} = {given.text}\n" }
    if quantity.is_favorite { text += "prefer q{at}\n" }
  }

  experiment.parse(text)
}

// The harm would be silence about a combination that could have been written another way.
test "favorites only settle a combination if they leave no other for its quantities" (
  quantities: [DrawnQuantity; 6],
) {
  for each in combinations_of(experiment_of(quantities)) {
    if each.is_programs_choice { continue }
    within_reach = List
      .filled_by(quantities.size, at => at)
      .filter(at => quantities[at].is_favorite or not each.exponents[at].is_zero())
    expect combinations_of(experiment_of(within_reach.map(at => quantities[at]))).size == 1
  }
}
