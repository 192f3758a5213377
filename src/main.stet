// The command: reads an experiment's file, and prints the report.
import cli
import io
import system
import ./experiment { Experiment, Mistake }
import ./goal { End, Goal }
import ./limit { keeps_limits }
import ./listing
import ./report
import ./scale { Scale }
import ./similarity { is_faithful, is_similar, listed_stand_for_all }
import ./trial { alternatives, run_trial }

// Finds the unitless combinations that govern an experiment, and a scale model's settings.
data Options {
  file: cli.FileOrDash,  // the experiment, or - for standard input
  drop: List<Text>,      // don't require this combination to match
  ends: List<EndOption>,
}

// These share a list, since the order in which they're typed matters.
type EndOption =
  | max(Text)  // put this quantity at the top of its range
  | min(Text)  // put this quantity at the bottom of its range

Options is cli.Cli { file as "FILE", drop as "--drop NAME" }
EndOption is cli.Cli { max as "--max NAME", min as "--min NAME" }

const exit_not_similar: u8 = 1
const exit_bad_input: u8 = 2
const exit_output_lost: u8 = 3

data Answer { text: Text, exit_code: u8 }

fn answer(contents: [u8], dropped_names: [Text], ends: [EndOption]) -> Answer {
  source = contents.utf8() else fail Mistake { line: none, message: "the input isn't UTF-8 text" }
  described = experiment.parse(source)
  answer_for(described, dropped_names, goals_of(described, ends))
}

fn goals_of(described: Experiment, ends: [EndOption]) -> List<Goal> {
  var goals = List<Goal>()
  for option in ends {
    (name, end) = match option {
      :max(name) => (name, End.max)
      :min(name) => (name, End.min)
    }

    at = described.position_of(name)
    if goals.any(goal => goal.at == at) {
      fail Mistake { line: none, message: "--max and --min can name {name} only once" }
    }

    goals.push(Goal { at, end })
  }

  goals
}

fn answer_for(described: Experiment, dropped_names: [Text], goals: [Goal]) -> Answer {
  spec givens = described.quantities.map(quantity => quantity.given)
  spec limits = described.limits
  spec has_verdict = givens.any(given => given is not none) or not limits.is_empty()

  // Only a combination of the engineer's own, or a name to drop, can be refused here.
  claim if described.own_combinations.is_empty() and dropped_names.is_empty() { succeeds }

  // The exit code says whether a similar model exists within the limits.
  claim if succeeds and has_verdict and listing.combinations_of(described) returns all {
    is_possible = any scales: List<Scale> {
      is_similar(scales, givens, all, dropped_names) and keeps_limits(scales, limits)
    }

    result.exit_code == if is_possible { 0 } else { exit_not_similar }
  }

  // With nothing dropped, no choice of favorites or own combinations can change the verdict.
  claim if succeeds and has_verdict and dropped_names.is_empty() {
    is_possible = any scales: List<Scale> {
      is_faithful(scales, givens, described.quantities) and keeps_limits(scales, limits)
    }

    result.exit_code == if is_possible { 0 } else { exit_not_similar }
  }

  all = listing.combinations_of(described)
  prove every scales: List<Scale> {
    is_similar(scales, givens, all, []) == is_faithful(scales, givens, described.quantities)
  } by {
    listed_stand_for_all(scales, givens, described.quantities, all)
  }

  if dropped_names.first_where(name => not all.any(each => each.name == name)) is some(name) {
    fail Mistake { line: none, message: "no combination is named {name}" }
  }

  var text = report.combinations_section(described, all)
  if not described.has_model() { return Answer { text, exit_code: 0 } }

  setup = described.setup(goals)
  trial = run_trial(setup, all, dropped_names)
  text += "\n" + report.trial_section(described, trial)
  for alternative in alternatives(setup, all, trial) {
    text += "\n" + report.alternative_section(described, alternative)
  }

  Answer { text, exit_code: if trial.outcome is :similar(_) { 0 } else { exit_not_similar } }
}

fn complain(exit_code: u8, message: Str) -> u8 {
  io.report(exit_code, "similitude: {system.unquoted_line(message)}")
}

fn main() -> u8 {
  options = cli.read<Options>("similitude") catch e { return cli.report(e) }
  contents = io.reader_or_stdin(options.file.path()).read_all() catch e {
    return complain(exit_bad_input, "{e}")
  }

  found = answer(contents, options.drop, options.ends) catch mistake {
    place = if mistake.line is some(line) { "line {line}: " } else { "" }
    return complain(exit_bad_input, place + mistake.message)
  }

  io.with_stdout(add => add(found.text)) catch e {
    return complain(exit_output_lost, "the output is incomplete: {e}")
  }

  found.exit_code
}
