// These tests run the real main, and the real Python module, on a simulated machine.
import glue
import server/scenarios { CommandResult, run_command, write_file }
import ./old_module { OldModule }

const piece = "1 1 C3\n1 2 C6\n"

const printed = """
  bar  beat  note  limb  effort  old  remarks
    1  1     C3    LF        22  LF
    1  2     C6    RH        10  RH

                  effort  unplayable
  old split           32           0
  new assignment      32           0

  No bar is too demanding.

  """

fn with_tool(scene: fn()) {
  scenarios.run(main, autostart: false, files: [("piece", piece)], scene)
}

fn refusal(exit_code: u8, message: Str) -> CommandResult {
  CommandResult { exit_code, stderr: "bells: {message}\n" }
}

test "an arrangement comes from a file or from standard input" with scenarios {
  with_tool(() => {
    expect run_command("piece") == CommandResult { stdout: printed }
    expect run_command("", input: piece) == CommandResult { stdout: printed }
    expect run_command("", input: "").stdout.ends_with("No bar is too demanding.\n")
    expect run_command("--help").stdout.contains("usage")
  })
}

test "input that can't be read is refused, and nothing is printed" with scenarios {
  with_tool(() => {
    write_file("binary", [0xff])
    expect run_command("absent") == refusal(2, "\"absent\": no such file or folder")
    expect run_command("binary") == refusal(2, "the arrangement isn't UTF-8 text")
    expect run_command("", input: piece + "1 5 C4") == refusal(2, "line 3: bar 1 has no beat 5")
  })
}

test "an exception in her module is reported" with scenarios {
  OldModule.split.answer_next(glue.LibraryError { message: "oops" })
  with_tool(() => {
    expect run_command("piece") == refusal(1, "the Python module failed: oops")
  })
}
