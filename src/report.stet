// Puts the results into words.
import big { Integer }
import unicode
import ./conflicts { Conflict }
import ./display
import ./experiment { Experiment, Measurement, Quantity }
import ./formula { Factor }
import ./goal { Attempt, goal_met }
import ./listing { Combination }
import ./ratio { Ratio }
import ./reach { Range, Shortfall }
import ./scale { Scale }
import ./settings { Settings }
import ./trial { Alternative, Trial }
import ./warning { to_warn_about }

pub fn combinations_section(experiment: Experiment, all: [Combination]) -> Text {
  if all.is_empty() { return "No combination of these quantities is unitless.\n" }

  var text = "Unitless combinations:\n"
  for combination in all {
    text += "  {combination.name} = {product_of(quantity_names(experiment), combination.exponents)}\n"
  }

  // This usually means that a quantity was forgotten.
  for at, quantity in experiment.quantities {
    if all.all(combination => combination.exponents[at].is_zero()) {
      text += "Note: {quantity.name} is in no combination, since nothing cancels its units.\n"
    }
  }

  text
}

pub fn trial_section(experiment: Experiment, trial: Trial) -> Text {
  section = match trial.outcome {
    :similar(settings) => table_section(verdict(trial), experiment, trial, settings)
    :not_similar(conflicts) => Section {
      heading: "Not similar: the required combinations can't all match.",
      findings: conflicts.map(conflict => explanation(experiment, trial, conflict)).join(""),
    }
    :out_of_reach(shortfall) => Section {
      heading: "Out of reach: no settings match within the limits.",
      findings: cant_hold(trial, shortfall),
    }
  }

  section.with_warning(trial)
}

pub fn alternative_section(experiment: Experiment, alternative: Alternative) -> Text {
  Alternative { name, trial } = alternative
  section = match trial.outcome {
    :similar(settings) => table_section("Dropping {name} would allow:", experiment, trial, settings)
    :not_similar(conflicts) => Section {
      heading: "Dropping {name} isn't enough:",
      findings: what_else_to_drop(experiment, trial, conflicts),
    }
    :out_of_reach(shortfall) => Section {
      heading: "Dropping {name} is out of reach:",
      findings: cant_hold(trial, shortfall),
    }
  }

  section.with_warning(trial)
}

// What's said about one trial, apart from its warning.
data Section { heading: Text, findings: Text, footnotes: Text = "" }

// Every trial is written out here, so none can miss a warning that's due.
fn Section.with_warning(self, trial: Trial) -> Text {
  "{@heading}\n{indented("{@findings}{warning_text(trial)}{@footnotes}")}"
}

fn warning_text(trial: Trial) -> Text {
  chosen = to_warn_about(trial)
  if chosen.is_empty() { return "" }
  """
    Warning: the program chose {listed(names_of(chosen))}, and another choice could give other settings.
    Name the combinations that you mean to keep.

    """
}

// The heading for a trial in which every required combination matches.
fn verdict(trial: Trial) -> Text {
  if trial.required.is_empty() {
    "No combination is required, so nothing ties the model to the real thing."
  } else if trial.dropped.is_empty() {
    "Similar: with these settings, every required combination matches."
  } else {
    "Similar apart from {listed(names_of(trial.dropped))}: with these settings, the rest match."
  }
}

fn table_section(
  heading: Str,
  experiment: Experiment,
  trial: Trial,
  settings: Settings,
) -> Section {
  Section {
    heading,
    findings: table_text(experiment, settings) + drops_text(trial, settings),
    footnotes: ranges_text(experiment, trial, settings) + notes_text(experiment, settings),
  }
}

fn table_text(experiment: Experiment, settings: Settings) -> Text {
  var heading: List<Text> = ["Quantity", "Setting", "Scale (model/real)"]
  if experiment.quantities.any(quantity => quantity.real is not none) {
    heading += ["Real", "Model", "Unit"]
  }

  var rows: List<List<Text>> = [heading]
  for at, quantity in experiment.quantities { rows.push(table_row(quantity, settings, at)) }
  unicode.format_table(rows, [])
}

fn table_row(quantity: Quantity, settings: Settings, at: Int) -> List<Text> {
  factor = settings.model.scales[at]
  is_free = settings.model.free.has(at)
  freedom = if settings.ranges[at] is none { "any" } else { "limited" }
  source = if is_free {
    "free"
  } else if quantity.given is none {
    goal_met(settings.attempts[at])?.end.name else "solved"
  } else {
    "given"
  }

  row: List<Text> = [quantity.name, source, if is_free { freedom } else { display.both(factor) }]
  real = quantity.real else return row
  in_model = if is_free { freedom } else { display.brief(real.value.times(factor)) }
  row + [display.brief(real.value), in_model, real.unit]
}

fn drops_text(trial: Trial, settings: Settings) -> Text {
  var text = ""
  for at, combination in trial.dropped {
    distortion = display.both(settings.distortions[at].scale)
    text += "{combination.name} is dropped, and scales by {distortion}.\n"
  }

  text
}

fn ranges_text(experiment: Experiment, trial: Trial, settings: Settings) -> Text {
  var lines = ""
  for at, quantity in experiment.quantities {
    range = settings.ranges[at] else continue
    lines += range_line(quantity.name, quantity.real, range)
  }

  for at, combination in trial.dropped {
    range = settings.distortions[at].range else continue
    lines += range_line(combination.name, none, range)
  }

  if lines.is_empty() { "" } else { "Within the limits, each taken alone:\n{indented(lines)}" }
}

// Shows the model's value if there's a real one, and otherwise the scale.
fn range_line(name: Str, real: Measurement?, range: Range) -> Text {
  measured = real else return "{between("scale({name})", range)}\n"
  values = Range {
    least: range.least.map(least => least.times(measured.value)),
    most: range.most.map(most => most.times(measured.value)),
  }

  unit = if measured.unit.is_empty() { "" } else { " [{measured.unit}]" }
  "{between(name, values)}{unit}\n"
}

fn between(subject: Str, range: Range) -> Text {
  match (range.least, range.most) {
    (some(least), some(most)) => {
      (low, high) = display.rounded_inward(least, most)
      "{low} <= {subject} <= {high}"
    }
    (some(least), none) => "{subject} >= {display.rounded_up(least)}"
    (none, some(most)) => "{subject} <= {display.rounded_down(most)}"
    (none, none) => panic("a range has an end")
  }
}

fn notes_text(experiment: Experiment, settings: Settings) -> Text {
  var text = ""
  for at, quantity in experiment.quantities {
    Attempt { goal, fate } = settings.attempts[at] else continue
    remark = match fate {
      :at_its_end => continue
      :gave_way => "gives way to the other options"
      :no_effect => "has no effect here"
    }

    text += "Note: --{goal.end.name} {quantity.name} {remark}.\n"
  }

  text
}

fn explanation(experiment: Experiment, trial: Trial, conflict: Conflict) -> Text {
  of_combinations = product_of(names_of(trial.required), conflict.weights)
  of_quantities = product_of(quantity_names(experiment), conflict.exponents)
  """
    {summary(trial, conflict)}:
      {of_combinations} = {of_quantities}
      This has to scale by 1, but what is given scales it by {display.both(conflict.scale)}.

    """
}

fn what_else_to_drop(experiment: Experiment, trial: Trial, conflicts: [Conflict]) -> Text {
  summaries = conflicts.map(conflict => "{summary(trial, conflict)}.\n").join("")
  proviso = if experiment.limits.is_empty() { "" } else { ", limits aside" }
  summaries + "It would be if {listed(trial.enough_to_drop())} went too{proviso}.\n"
}

fn summary(trial: Trial, conflict: Conflict) -> Text {
  members = conflict.members().map(at => trial.required[at].name)
  if members.size == 1 {
    "{members[0]} can't match"
  } else {
    "{listed(members)} can't match together"
  }
}

fn cant_hold(trial: Trial, shortfall: Shortfall) -> Text {
  var text = "These can't all hold:\n"
  for at in shortfall.combinations { text += "  {trial.required[at].name} matches\n" }
  for missed in shortfall.limits {
    needed = missed.needed.times(missed.limit.real)
    bound = match missed.limit.side {
      :at_most => display.rounded_up(needed)
      :at_least => display.rounded_down(needed)
    }

    text += "  {missed.limit.text}, which would have to be {bound}\n"
  }

  text
}

fn names_of(combinations: [Combination]) -> List<Text> { combinations.map(each => each.name) }

// Joins one or more names, as in "a, b and c".
fn listed(names: [Text]) -> Text {
  last = names[names.size - 1]
  if names.size == 1 { last } else { "{names[..names.size - 1].join(", ")} and {last}" }
}

fn indented(text: Str) -> Text { text.lines().map(line => "  {line}\n").join("") }

fn quantity_names(experiment: Experiment) -> List<Text> {
  experiment.quantities.map(quantity => quantity.name)
}

fn product_of(names: [Text], exponents: [Integer]) -> Text {
  formula.write(List.filled_by(names.size, at => {
    Factor { base: :name(names[at]), exponent: Ratio.whole(exponents[at]) }
  }))
}
