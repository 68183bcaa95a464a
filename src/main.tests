// Runs the real main, and the real Python module, on a simulated machine. The tests in command/ do
// the same with these helpers, and have a file for each subject.
import server/scenarios { CommandResult, run_command, write_file }

pub const piece = "1 1 C3\n1 2 C6\n"

const printed = """
  bar  beat  note  limb  effort  old  remarks
    1  1     C3    LF        22  LF
    1  2     C6    RH        10  RH

                  effort  unplayable
  old split           32           0
  new assignment      32           0

  No bar is too demanding.

  """

// The machine has `piece` in a file of that name.
pub fn with_tool(scene: fn()) {
  scenarios.run(main, autostart: false, files: [("piece", piece)], scene)
}

// What's printed for an arrangement, which has to succeed with nothing on standard error.
pub fn answer(input: Str) -> Text {
  CommandResult { exit_code, stdout, stderr } = run_command("", input)
  expect exit_code == 0 and stderr == ""
  stdout
}

// The rows of the note list, with single spaces.
pub fn rows(input: Str) -> List<Text> {
  listing = run_command("", input).stdout
  listing.cut_text("\n\n").0.lines()[1..].map(line => line.words().list().join(" "))
}

pub fn refusal(exit_code: u8, message: Str) -> CommandResult {
  CommandResult { exit_code, stderr: "bells: {message}\n" }
}

test "an arrangement comes from a file or from standard input" with scenarios {
  with_tool(() => {
    expect run_command("piece") == CommandResult { stdout: printed }
    expect run_command("", input: piece) == CommandResult { stdout: printed }
    expect run_command("", input: "").stdout.ends_with("No bar is too demanding.\n")
    expect run_command("--help").stdout.contains("usage")
  })
}

test "a file may have comments, flats, thirds of a beat and CR LF, in any order" with scenarios {
  carol = "# A carol\r\n2 1 Bb4 F3  # held\r\ntempo 66\r\n1 3+1/3 Eb5\r\n"
    + "beats 3\r\n1 3 F5 D3\r\n1 3+2/3 Db5\r\n"
  stdout = """
    bar  beat   note  limb  effort  old  remarks
      1  3      D3    LF        21  LF
      1  3      F5    RH        10  RH
      1  3+1/3  Eb5   LH        11  RH   other hand
      1  3+2/3  Db5   RH        44  RH
      2  1      F3    RF        22  LF   other foot
      2  1      Bb4   LH        27  LH

                    effort  unplayable
    old split          173           0
    new assignment     135           0

    No bar is too demanding.

    """
  with_tool(() => {
    write_file("carol.txt", carol)
    expect run_command("carol.txt") == CommandResult { stdout }
  })
}

test "an arrangement with no notes gets an empty report" with scenarios {
  with_tool(() => {
    expect answer("# Nothing yet\n") == """
      bar  beat  note  limb  effort  old  remarks

                      effort  unplayable
      old split            0           0
      new assignment       0           0

      No bar is too demanding.

      """
  })
}
