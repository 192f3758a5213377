// Puts the results into words.
import big { Integer }
import unicode
import ./conflicts { Conflict }
import ./display
import ./experiment { Experiment, Quantity }
import ./formula { Factor }
import ./model { Model }
import ./ratio { Ratio }
import ./reach { Shortfall }
import ./scale { Scale }
import ./study { Alternative, Combination, Trial }

pub fn combinations_section(experiment: Experiment, all: [Combination]) -> Text {
  if all.is_empty() { return "No combination of these quantities is unitless.\n" }

  var text = "Unitless combinations:\n"
  for combination in all {
    text += "  {combination.name} = {product_of(quantity_names(experiment), combination.exponents)}\n"
  }

  // This usually means that a quantity was forgotten.
  for at, quantity in experiment.quantities {
    if all.all(combination => combination.exponents[at].is_zero()) {
      text += "Note: {quantity.name} is in no combination, since nothing cancels its units.\n"
    }
  }

  text
}

pub fn trial_section(experiment: Experiment, trial: Trial) -> Text {
  match trial.outcome {
    :similar(model) => "{verdict(trial)}\n{indented(settings(experiment, trial, model))}"
    :not_similar(conflicts) => {
      explanations = conflicts.map(conflict => explanation(experiment, trial, conflict))
      "Not similar: the required combinations can't all match.\n{indented(explanations.join(""))}"
    }
    :out_of_reach(shortfall) =>
      "Out of reach: no settings match within the limits.\n{indented(cant_hold(trial, shortfall))}"
  }
}

pub fn alternative_section(experiment: Experiment, alternative: Alternative) -> Text {
  trial = alternative.trial
  match trial.outcome {
    :similar(model) => {
      "Dropping {alternative.name} would allow:\n{indented(settings(experiment, trial, model))}"
    }
    :not_similar(conflicts) => {
      var text = "Dropping {alternative.name} isn't enough:\n"
      for conflict in conflicts { text += "  {summary(trial, conflict)}.\n" }
      proviso = if experiment.limits.is_empty() { "" } else { ", limits aside" }
      text + "  It would be if {listed(trial.enough_to_drop())} went too{proviso}.\n"
    }
    :out_of_reach(shortfall) =>
      "Dropping {alternative.name} is out of reach:\n{indented(cant_hold(trial, shortfall))}"
  }
}

// The heading for a trial in which every required combination matches.
fn verdict(trial: Trial) -> Text {
  if trial.required.is_empty() {
    "No combination is required, so nothing ties the model to the real thing."
  } else if trial.dropped.is_empty() {
    "Similar: with these settings, every required combination matches."
  } else {
    "Similar apart from {listed(names_of(trial.dropped))}: with these settings, the rest match."
  }
}

fn settings(experiment: Experiment, trial: Trial, model: Model) -> Text {
  var heading: List<Text> = ["Quantity", "Setting", "Scale (model/real)"]
  if experiment.quantities.any(quantity => quantity.real is not none) {
    heading += ["Real", "Model", "Unit"]
  }

  var rows: List<List<Text>> = [heading]
  for at, quantity in experiment.quantities {
    rows.push(settings_row(quantity, model.scales[at], is_free: model.free.has(at)))
  }

  var text = unicode.format_table(rows, [])
  for combination in trial.dropped {
    distortion = display.both(scale.product(model.scales, combination.exponents))
    text += "{combination.name} is dropped, and scales by {distortion}.\n"
  }

  chosen = names_of(trial.to_warn_about(model))
  if not chosen.is_empty() {
    text += """
      Warning: the program chose {listed(chosen)}, and another choice could give other settings.
      Name the combinations that you mean to keep.

      """
  }

  text
}

fn settings_row(quantity: Quantity, factor: Scale, is_free: Bool) -> List<Text> {
  source = if is_free { "free" } else if quantity.given is none { "solved" } else { "given" }
  row: List<Text> = [quantity.name, source, if is_free { "any" } else { display.both(factor) }]
  real = quantity.real else return row
  in_model = if is_free { "any" } else { display.brief(real.value.times(factor)) }
  row + [display.brief(real.value), in_model, real.unit]
}

fn explanation(experiment: Experiment, trial: Trial, conflict: Conflict) -> Text {
  of_combinations = product_of(names_of(trial.required), conflict.weights)
  of_quantities = product_of(quantity_names(experiment), conflict.exponents)
  """
    {summary(trial, conflict)}:
      {of_combinations} = {of_quantities}
      This has to scale by 1, but what is given scales it by {display.both(conflict.scale)}.

    """
}

fn summary(trial: Trial, conflict: Conflict) -> Text {
  members = conflict.members().map(at => trial.required[at].name)
  if members.size == 1 {
    "{members[0]} can't match"
  } else {
    "{listed(members)} can't match together"
  }
}

fn cant_hold(trial: Trial, shortfall: Shortfall) -> Text {
  var text = "These can't all hold:\n"
  for at in shortfall.combinations { text += "  {trial.required[at].name} matches\n" }
  for missed in shortfall.limits {
    needed = missed.needed.times(missed.limit.real)
    bound = match missed.limit.side {
      :at_most => display.rounded_up(needed)
      :at_least => display.rounded_down(needed)
    }

    text += "  {missed.limit.text}, which would have to be {bound}\n"
  }

  text
}

fn names_of(combinations: [Combination]) -> List<Text> { combinations.map(each => each.name) }

// Joins one or more names, as in "a, b and c".
fn listed(names: [Text]) -> Text {
  last = names[names.size - 1]
  if names.size == 1 { last } else { "{names[..names.size - 1].join(", ")} and {last}" }
}

fn indented(text: Str) -> Text { text.lines().map(line => "  {line}\n").join("") }

fn quantity_names(experiment: Experiment) -> List<Text> {
  experiment.quantities.map(quantity => quantity.name)
}

fn product_of(names: [Text], exponents: [Integer]) -> Text {
  formula.write(List.filled_by(names.size, at => {
    Factor { base: :name(names[at]), exponent: Ratio.whole(exponents[at]) }
  }))
}
