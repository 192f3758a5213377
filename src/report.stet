// Puts the results into words.
import big { Integer }
import unicode
import ./display
import ./experiment { Experiment }
import ./formula { Factor }
import ./model { Model }
import ./ratio { Ratio }
import ./vector { Vector }

pub fn combinations_section(experiment: Experiment, combinations: [Vector]) -> Text {
  if combinations.is_empty() { return "No combination of these quantities is unitless.\n" }

  var text = "Unitless combinations:\n"
  for at, combination in combinations {
    text += "  Pi{at + 1} = {product_of(quantity_names(experiment), combination)}\n"
  }

  // This usually means that a quantity was forgotten.
  for at, quantity in experiment.quantities {
    if combinations.all(combination => combination[at].is_zero()) {
      text += "Note: {quantity.name} is in no combination, since nothing cancels its units.\n"
    }
  }

  text
}

pub fn model_section(experiment: Experiment, model: Model) -> Text {
  verdict = if model.required.is_empty() {
    "No combination is required, so nothing ties the model to the real thing."
  } else {
    "Similar: with these settings, every required combination matches."
  }

  "{verdict}\n{indented(settings_table(experiment, model))}"
}

fn settings_table(experiment: Experiment, model: Model) -> Text {
  var rows: List<List<Text>> = [["Quantity", "Setting", "Scale (model/real)"]]
  for at, quantity in experiment.quantities {
    source = if quantity.given is not none {
      "given"
    } else if model.free.has(at) {
      "free"
    } else {
      "solved"
    }

    rows.push([
      quantity.name,
      source,
      if model.free.has(at) { "any" } else { display.both(model.scales[at]) },
    ])
  }

  unicode.format_table(rows, [])
}

fn indented(text: Str) -> Text { text.lines().map(line => "  {line}\n").join("") }

fn quantity_names(experiment: Experiment) -> List<Text> {
  experiment.quantities.map(quantity => quantity.name)
}

fn product_of(names: [Text], exponents: [Integer]) -> Text {
  formula.write(List.filled_by(names.size, at => {
    Factor { base: :name(names[at]), exponent: Ratio.whole(exponents[at]) }
  }))
}
