// The command: reads an experiment's file, and prints the report.
import cli
import io
import system
import ./experiment
import ./report
import ./study

// Finds the unitless combinations that govern an experiment, and a scale model's settings.
data Options {
  file: cli.FileOrDash,  // the experiment, or - for standard input
  drop: List<Text>,      // don't require this combination to match
}

Options is cli.Cli { file as "FILE", drop as "--drop NAME" }

const exit_not_similar: u8 = 1
const exit_bad_input: u8 = 2
const exit_output_lost: u8 = 3

fn complain(exit_code: u8, message: Str) -> u8 {
  io.report(exit_code, "similitude: {system.unquoted_line(message)}")
}

fn main() -> u8 {
  options = cli.read<Options>("similitude") catch e { return cli.report(e) }
  contents = io.reader_or_stdin(options.file.path()).read_all() catch e {
    return complain(exit_bad_input, "{e}")
  }

  text = contents.utf8() else return complain(exit_bad_input, "the input isn't UTF-8 text")
  described = experiment.parse(text) catch e {
    place = if e.line is some(line) { "line {line}: " } else { "" }
    return complain(exit_bad_input, place + e.message)
  }

  all = study.combinations_of(described)
  if options.drop.first_where(name => not all.any(each => each.name == name)) is some(name) {
    return complain(exit_bad_input, "no combination is named {name}")
  }

  var output = report.combinations_section(described, all), exit_code: u8 = 0
  if described.has_model() {
    setup = described.setup()
    trial = study.run_trial(setup, all, options.drop)
    output += "\n" + report.trial_section(described, trial)
    for alternative in study.alternatives(setup, all, trial) {
      output += "\n" + report.alternative_section(described, alternative)
    }

    if trial.outcome is :not_similar(_) { exit_code = exit_not_similar }
  }

  io.write_stdout(output) catch e {
    return complain(exit_output_lost, "the output is incomplete: {e}")
  }

  exit_code
}
