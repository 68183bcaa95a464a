// What the command refuses in its input. Her module's faults are in her_module.tests.
import server/scenarios { run_command, write_file }
import ../main { piece, refusal, with_tool }

test "input that can't be read is refused, and nothing is printed" with scenarios {
  with_tool(() => {
    write_file("binary", [0xff])
    expect run_command("absent") == refusal(2, "\"absent\": no such file or folder")
    expect run_command("binary") == refusal(2, "the arrangement isn't UTF-8 text")
    expect run_command("", input: piece + "1 5 C4") == refusal(2, "line 3: bar 1 has no beat 5")
  })
}

test "two different tunes from one bar are refused" with scenarios {
  with_tool(() => {
    expect run_command("", input: "tune top from 2\n1 1 C5\ntune bottom from 2\n2 1 C5 E5\n")
      == refusal(2, "line 3: that's already been set")
  })
}

test "sparing two limbs, or one limb twice, is refused" with scenarios {
  with_tool(() => {
    expect run_command("", input: "1 1 C5\nspare LH LF\n")
      == refusal(2, "line 2: expected LH, RH, LF or RF, but found 'LH LF'")
    expect run_command("", input: "spare RF\n1 1 C5\nspare RF\n")
      == refusal(2, "line 3: that's already been set")
  })
}

test "one bell twice at one time is refused, however it's spelled" with scenarios {
  with_tool(() => {
    expect run_command("", input: "1 1.5 C#4\n1 1+1/2 Db4\n")
      == refusal(2, "line 2: Db4 is already struck at that time")
  })
}
