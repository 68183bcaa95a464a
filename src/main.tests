// Runs the real main, and the real Python module, on a simulated machine. The tests in command/ do
// the same with these helpers, and have a file for each subject.
import server/scenarios { CommandResult, run_command }

pub const piece = "1 1 C3\n1 2 C6\n"

const printed = """
  bar  beat  note  limb  effort  old  remarks
    1  1     C3    LF        22  LF
    1  2     C6    RH        10  RH

                  effort  unplayable
  old split           32           0
  new assignment      32           0

  No bar is too demanding.

  """

// The machine has `piece` in a file of that name.
pub fn with_tool(scene: fn()) {
  scenarios.run(main, autostart: false, files: [("piece", piece)], scene)
}

// What's printed for an arrangement, which has to succeed with nothing on standard error.
pub fn answer(input: Str) -> Text {
  CommandResult { exit_code, stdout, stderr } = run_command("", input)
  expect exit_code == 0 and stderr == ""
  stdout
}

// The rows of the note list, with single spaces.
pub fn rows(input: Str) -> List<Text> {
  listing = run_command("", input).stdout
  listing.cut_text("\n\n").0.lines()[1..].map(line => line.words().list().join(" "))
}

pub fn refusal(exit_code: u8, message: Str) -> CommandResult {
  CommandResult { exit_code, stderr: "bells: {message}\n" }
}

test "an arrangement comes from a file or from standard input" with scenarios {
  with_tool(() => {
    expect run_command("piece") == CommandResult { stdout: printed }
    expect run_command("", input: piece) == CommandResult { stdout: printed }
    expect run_command("", input: "").stdout.ends_with("No bar is too demanding.\n")
    expect run_command("--help").stdout.contains("usage")
  })
}
