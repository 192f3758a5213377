// Puts the results into words.
import big { Integer }
import unicode
import ./conflicts { Conflict }
import ./display
import ./experiment { Experiment, Measurement, Quantity }
import ./formula { Factor }
import ./goal { Attempt, End, goal_met }
import ./listing { Combination }
import ./ratio { Ratio }
import ./reach { Range, Shortfall }
import ./scale { Scale }
import ./settings { Settings }
import ./trial { Alternative, Trial }
import ./warning { to_warn_about }

pub fn combinations_section(experiment: Experiment, all: [Combination]) -> Text {
  if all.is_empty() { return "No combination of these quantities is unitless.\n" }

  var text = "Unitless combinations:\n"
  for combination in all {
    text += "  {combination.name} = {product_of(quantity_names(experiment), combination.exponents)}\n"
  }

  // This usually means that a quantity was forgotten.
  for at, quantity in experiment.quantities {
    if all.all(combination => combination.exponents[at].is_zero()) {
      text += "Note: {quantity.name} is in no combination, since nothing cancels its units.\n"
    }
  }

  text
}

pub fn trial_section(experiment: Experiment, trial: Trial) -> Text {
  match trial.outcome {
    :similar(found) => "{verdict(trial)}\n{indented(settings_text(experiment, trial, found))}"
    :not_similar(conflicts) => {
      explanations = conflicts.map(conflict => explanation(experiment, trial, conflict))
      text = explanations.join("") + warning_text(trial)
      "Not similar: the required combinations can't all match.\n{indented(text)}"
    }
    :out_of_reach(shortfall) =>
      "Out of reach: no settings match within the limits.\n{indented(cant_hold(trial, shortfall))}"
  }
}

pub fn alternative_section(experiment: Experiment, alternative: Alternative) -> Text {
  trial = alternative.trial
  match trial.outcome {
    :similar(found) => {
      allowed = settings_text(experiment, trial, found)
      "Dropping {alternative.name} would allow:\n{indented(allowed)}"
    }
    :not_similar(conflicts) => {
      var text = "Dropping {alternative.name} isn't enough:\n"
      for conflict in conflicts { text += "  {summary(trial, conflict)}.\n" }
      proviso = if experiment.limits.is_empty() { "" } else { ", limits aside" }
      text += "  It would be if {listed(trial.enough_to_drop())} went too{proviso}.\n"
      text + indented(warning_text(trial))
    }
    :out_of_reach(shortfall) =>
      "Dropping {alternative.name} is out of reach:\n{indented(cant_hold(trial, shortfall))}"
  }
}

// The heading for a trial in which every required combination matches.
fn verdict(trial: Trial) -> Text {
  if trial.required.is_empty() {
    "No combination is required, so nothing ties the model to the real thing."
  } else if trial.dropped.is_empty() {
    "Similar: with these settings, every required combination matches."
  } else {
    "Similar apart from {listed(names_of(trial.dropped))}: with these settings, the rest match."
  }
}

fn settings_text(experiment: Experiment, trial: Trial, found: Settings) -> Text {
  Settings { model, attempts, ranges, distortions, .. } = found
  var heading: List<Text> = ["Quantity", "Setting", "Scale (model/real)"]
  if experiment.quantities.any(quantity => quantity.real is not none) {
    heading += ["Real", "Model", "Unit"]
  }

  var rows: List<List<Text>> = [heading]
  for at, quantity in experiment.quantities {
    is_limited = ranges[at] is not none
    end = goal_met(attempts[at])?.end
    rows.push(
      settings_row(quantity, model.scales[at], end, is_free: model.free.has(at), is_limited)
    )
  }

  var text = unicode.format_table(rows, [])
  for at, combination in trial.dropped {
    text += "{combination.name} is dropped, and scales by {display.both(distortions[at].scale)}.\n"
  }

  text += warning_text(trial) + ranges_text(experiment, trial, found)
  for attempt in attempts {
    Attempt { goal, fate } = attempt else continue
    remark = match fate {
      :at_its_end => continue
      :gave_way => "gives way to the other options"
      :no_effect => "has no effect here"
    }

    text += "Note: --{goal.end.name} {experiment.quantities[goal.at].name} {remark}.\n"
  }

  text
}

fn warning_text(trial: Trial) -> Text {
  chosen = to_warn_about(trial)
  if chosen.is_empty() { return "" }
  """
    Warning: the program chose {listed(names_of(chosen))}, and another choice could give other settings.
    Name the combinations that you mean to keep.

    """
}

fn settings_row(
  quantity: Quantity,
  factor: Scale,
  end: End?,
  is_free: Bool,
  is_limited: Bool,
) -> List<Text> {
  freedom = if is_limited { "limited" } else { "any" }
  source = if is_free {
    "free"
  } else if quantity.given is none {
    end?.name else "solved"
  } else {
    "given"
  }

  row: List<Text> = [quantity.name, source, if is_free { freedom } else { display.both(factor) }]
  real = quantity.real else return row
  in_model = if is_free { freedom } else { display.brief(real.value.times(factor)) }
  row + [display.brief(real.value), in_model, real.unit]
}

fn ranges_text(experiment: Experiment, trial: Trial, settings: Settings) -> Text {
  var lines = ""
  for at, quantity in experiment.quantities {
    range = settings.ranges[at] else continue
    lines += range_line(quantity.name, quantity.real, range)
  }

  for at, combination in trial.dropped {
    range = settings.distortions[at].range else continue
    lines += range_line(combination.name, none, range)
  }

  if lines.is_empty() { "" } else { "Within the limits, each taken alone:\n{indented(lines)}" }
}

// Shows the model's value if there's a real one, and otherwise the scale.
fn range_line(name: Str, real: Measurement?, range: Range) -> Text {
  measured = real else return "{between("scale({name})", range)}\n"
  values = Range {
    least: range.least.map(least => least.times(measured.value)),
    most: range.most.map(most => most.times(measured.value)),
  }

  unit = if measured.unit.is_empty() { "" } else { " [{measured.unit}]" }
  "{between(name, values)}{unit}\n"
}

fn between(subject: Str, range: Range) -> Text {
  match (range.least, range.most) {
    (some(least), some(most)) => {
      (low, high) = display.rounded_inward(least, most)
      "{low} <= {subject} <= {high}"
    }
    (some(least), none) => "{subject} >= {display.rounded_up(least)}"
    (none, some(most)) => "{subject} <= {display.rounded_down(most)}"
    (none, none) => panic("a range has an end")
  }
}

fn explanation(experiment: Experiment, trial: Trial, conflict: Conflict) -> Text {
  of_combinations = product_of(names_of(trial.required), conflict.weights)
  of_quantities = product_of(quantity_names(experiment), conflict.exponents)
  """
    {summary(trial, conflict)}:
      {of_combinations} = {of_quantities}
      This has to scale by 1, but what is given scales it by {display.both(conflict.scale)}.

    """
}

fn summary(trial: Trial, conflict: Conflict) -> Text {
  members = conflict.members().map(at => trial.required[at].name)
  if members.size == 1 {
    "{members[0]} can't match"
  } else {
    "{listed(members)} can't match together"
  }
}

fn cant_hold(trial: Trial, shortfall: Shortfall) -> Text {
  var text = "These can't all hold:\n"
  for at in shortfall.combinations { text += "  {trial.required[at].name} matches\n" }
  for missed in shortfall.limits {
    needed = missed.needed.times(missed.limit.real)
    bound = match missed.limit.side {
      :at_most => display.rounded_up(needed)
      :at_least => display.rounded_down(needed)
    }

    text += "  {missed.limit.text}, which would have to be {bound}\n"
  }

  text + warning_text(trial)
}

fn names_of(combinations: [Combination]) -> List<Text> { combinations.map(each => each.name) }

// Joins one or more names, as in "a, b and c".
fn listed(names: [Text]) -> Text {
  last = names[names.size - 1]
  if names.size == 1 { last } else { "{names[..names.size - 1].join(", ")} and {last}" }
}

fn indented(text: Str) -> Text { text.lines().map(line => "  {line}\n").join("") }

fn quantity_names(experiment: Experiment) -> List<Text> {
  experiment.quantities.map(quantity => quantity.name)
}

fn product_of(names: [Text], exponents: [Integer]) -> Text {
  formula.write(List.filled_by(names.size, at => {
    Factor { base: :name(names[at]), exponent: Ratio.whole(exponents[at]) }
  }))
}
