// Puts the results into words.
import big { Integer }
import ./experiment { Experiment }
import ./formula { Factor }
import ./ratio { Ratio }
import ./vector { Vector }

pub fn combinations_section(experiment: Experiment, combinations: [Vector]) -> Text {
  if combinations.is_empty() { return "No combination of these quantities is unitless.\n" }

  var text = "Unitless combinations:\n"
  for at, combination in combinations {
    text += "  Pi{at + 1} = {product_of(quantity_names(experiment), combination)}\n"
  }

  // This usually means that a quantity was forgotten.
  for at, quantity in experiment.quantities {
    if combinations.all(combination => combination[at].is_zero()) {
      text += "Note: {quantity.name} is in no combination, since nothing cancels its units.\n"
    }
  }

  text
}

fn quantity_names(experiment: Experiment) -> List<Text> {
  experiment.quantities.map(quantity => quantity.name)
}

fn product_of(names: [Text], exponents: [Integer]) -> Text {
  formula.write(List.filled_by(names.size, at => {
    Factor { base: :name(names[at]), exponent: Ratio.whole(exponents[at]) }
  }))
}
