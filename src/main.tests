// Runs the real main on a simulated machine. The tests of what it prints are in command/, by topic.
import tasks
import server/scenarios { CommandResult, run_command }

pub fn expect_run(arguments: Str, input: Str, expected: CommandResult) {
  scenarios.run(main, autostart: false, files: [("in", input)], () => {
    expect run_command(arguments, input: input) == expected
  })
}

// For a test that looks at only a part of the report.
pub fn report_of(arguments: Str, input: Str) -> Text {
  var text = ""
  scenarios.run(main, autostart: false, () => {
    text = run_command(arguments, input: input).stdout
  })

  text
}

pub fn printed(lines: Str, exit_code: u8 = 0) -> CommandResult {
  CommandResult { exit_code, stdout: "{lines}\n" }
}

pub fn refused(message: Str) -> CommandResult {
  CommandResult { exit_code: 2, stderr: "similitude: {message}\n" }
}

test "bad input is refused" with scenarios {
  (arguments, input, message) = each(
    ("missing", "", "\"missing\": no such file or folder"),
    ("in", "", "no quantity is listed"),
    ("in", "quantity a L\nprefer b", "line 2: no quantity is named b"),
    ("in --drop Pi2", "quantity angle 1", "no combination is named Pi2"),
  )
  expect_run(arguments, input, refused(message))
}

// Changes one byte of an input that has every kind of line, or cuts the input off there.
test "damaged input is answered or refused, with no crash or hang" (position: u16, new_byte: u8?) {
  text = """
    quantity force M L^(2/2) T^-2 = 1.5e13 [N]  # a comment
    quantity speed L/T
    quantity length L
    quantity viscosity L^2/T
    quantity sound L/T
    prefer speed length
    scale length = 1/4
    same viscosity sound

    combination Re = speed length / (viscosity)
    model force = 2^0.5 * 1:3 [N]
    limit force >= 0.1 [N]
    limit scale(Re) <= 3^(1/2)
    """
  var input = copy text.bytes
  at = Int(position) % input.size
  if new_byte is some(byte) { input[at] = byte } else { input.truncate(at) }
  _ = tasks.isolated(limits: tasks.Limits { cpu: :total(5s), memory: 1 << 28 }, () => {
    answer(input, [], []).exit_code catch _ { exit_bad_input }
  })
}
