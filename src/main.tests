// These tests run the real main, and the real Python module, on a simulated machine.
import glue
import server/scenarios { CommandResult, run_command, write_file }
import ./edited { Edited, Rule }
import ./music { Limb }
import ./old_module { Body, OldModule, Pair, Prices }

const piece = "1 1 C3\n1 2 C6\n"

const printed = """
  bar  beat  note  limb  effort  old  remarks
    1  1     C3    LF        22  LF
    1  2     C6    RH        10  RH

                  effort  unplayable
  old split           32           0
  new assignment      32           0

  No bar is too demanding.

  """

fn with_tool(scene: fn()) {
  scenarios.run(main, autostart: false, files: [("piece", piece)], scene)
}

fn refusal(exit_code: u8, message: Str) -> CommandResult {
  CommandResult { exit_code, stderr: "bells: {message}\n" }
}

test "an arrangement comes from a file or from standard input" with scenarios {
  with_tool(() => {
    expect run_command("piece") == CommandResult { stdout: printed }
    expect run_command("", input: piece) == CommandResult { stdout: printed }
    expect run_command("", input: "").stdout.ends_with("No bar is too demanding.\n")
    expect run_command("--help").stdout.contains("usage")
  })
}

test "input that can't be read is refused, and nothing is printed" with scenarios {
  with_tool(() => {
    write_file("binary", [0xff])
    expect run_command("absent") == refusal(2, "\"absent\": no such file or folder")
    expect run_command("binary") == refusal(2, "the arrangement isn't UTF-8 text")
    expect run_command("", input: piece + "1 5 C4") == refusal(2, "line 3: bar 1 has no beat 5")
  })
}

test "an exception in her module is reported" with scenarios {
  OldModule.split.answer_next(glue.LibraryError { message: "oops" })
  with_tool(() => {
    expect run_command("piece") == refusal(1, "the Python module failed: oops")
  })
}

test "nothing is printed if a rest doesn't free the limbs, as her module said it would"
    with scenarios {
  for _ in 0..2 { Prices.rest_ms.answer_next(100) }
  with_tool(() => {
    expect run_command("", input: "1 1 C5:RH\n1 1.1 C7:RH") == refusal(
      1,
      "the Python module failed: its prices for the whole piece aren't those for its phrases",
    )
  })
}

test "nothing is printed if her module allows what her measurements rule out" with scenarios {
  usual = OldModule.body()
  OldModule.body.answer_next(Body { ..usual, hands: Pair { ..usual.hands, reach: 100 } })
  with_tool(() => {
    expect run_command("", input: "2 1 C5 C6")
      == refusal(1, "the Python module failed: it allows C6 in bar 2, beyond her reach or speed")
  })
}

// The rows of the note list, with single spaces.
fn rows(input: Str) -> List<Text> {
  listing = run_command("", input).stdout
  listing.cut_text("\n\n").0.lines()[1..].map(line => line.words().list().join(" "))
}

test "a change of meter or tempo doesn't shift the notes" with scenarios {
  with_tool(() => {
    // A fist needs 209 ms for this leap, and has just that.
    for setting in ["", "beats 3 from 1"] {
      expect rows("tempo 72\n{setting}\n1 2.75 E5:RH\n1 3 A5:RH")
        == ["1 2.75 E5 RH 10 RH marked RH", "1 3 A5 RH 116 RH marked RH"]
    }

    // Here it has 208.
    expect rows("tempo 72\nbeats 4 from 1\n1 3 E5:RH\n1 3.25 A5:RH") == [
      "1 3 E5 RH 10 RH marked RH",
      "1 3.25 A5 - - RH! marked RH, UNPLAYABLE: clashes with another marking",
    ]

    expect rows("tempo 72\ntempo 144 from 1\n1 4.5 E5\n2 1 A5")
      == ["1 4.5 E5 LH 12 RH other hand", "2 1 A5 RH 10 RH"]

    slowing = "tempo 108\ntempo 90 from 1\ntempo 72 from 2\ntempo 54 from 3"
    expect rows("{slowing}\n3 1 C3 C5:RH\n3 1.25 B5:RH")
      == ["3 1 C3 LF 22 LF", "3 1 C5 RH 10 RH marked RH", "3 1.25 B5 RH 123 RH marked RH"]
  })
}

test "a setting that repeats the tempo or meter in force changes nothing" with scenarios {
  with_tool(() => {
    prelude = "tempo 72\nbeats 3 from 2\n1 3 E5:RH\n1 3.25 A5:RH\n2 2.75 E5\n2 3 C3 A5\n"
    answer = run_command("", input: prelude)
    for repeat in ["tempo 72 from 1", "beats 4 from 1", "tempo 72", "beats 3 from 2"] {
      expect run_command("", input: prelude + repeat) == answer
    }
  })
}

test "unmarked notes in a thick, fast passage don't cost a marked one" with scenarios {
  passage = """
    tempo 144
    pedals C3-C5
    1 1.25 E4 D6
    1 1.375 A#3
    1 1.5 E6
    1 1.625 A#3 G#6 G5
    1 1.75 G#3:LH F6 A#4
    1 1.875 D3
    1 2 E6
    1 2.125 G4 A6
    1 2.25 G#6
    1 2.5 F#6:LH
    1 3.375 A3:LH
    """
  with_tool(() => {
    clash = "1 2.5 F#6 - - LH! marked LH, UNPLAYABLE: clashes with another marking"
    expect rows("tempo 144\npedals C3-C5\n1 1.75 G#3:LH\n1 2.5 F#6:LH\n1 3.375 A3:LH")
      == ["1 1.75 G#3 LH 26 LH marked LH", clash, "1 3.375 A3 LH 31 LH marked LH"]
    expect rows(passage).filter(row => row.contains("marked LH, UNPLAYABLE")) == [clash]

    // The best answers tie at this score, which a search of 65,000 positions doesn't improve on.
    expect run_command("", input: passage).stdout.contains("new assignment     282          10")
  })
}

test "two markings that clash cost one of those notes, and no other" with scenarios {
  passage = """
    tempo 120
    0 4.75 D#5
    1 1.25 D#3 G3 C5
    1 1.5 G5
    1 2 D3
    1 2.25 F6
    1 2.5 F#3 F4
    1 2.75 F3:RH
    1 3.5 C6:RH
    """
  with_tool(() => {
    expect rows(passage).filter(row => row.contains("UNPLAYABLE"))
      == ["1 2.75 F3 - - RH! marked RH, UNPLAYABLE: clashes with another marking"]
  })
}

// What's printed for an arrangement, which has to succeed with nothing on standard error.
fn answer(input: Str) -> Text {
  CommandResult { exit_code, stdout, stderr } = run_command("", input)
  expect exit_code == 0 and stderr == ""
  stdout
}

test "a tower of three octaves gets the same answer with its pedals written or left out"
    with scenarios {
  with_tool(() => {
    pedals = each("", "pedals C4-G4")
    expect answer("bells C4-C7\n{pedals}\n1 1 C5\n1 2 G5\n1 3 E5\n1 4 C6\n") == """
      bar  beat  note  limb  effort  old  remarks
        1  1     C5    RH        10  RH
        1  2     G5    RH        10  RH
        1  3     E5    RH        10  RH
        1  4     C6    RH        10  RH

                      effort  unplayable
      old split           40           0
      new assignment      40           0

      No bar is too demanding.

      """
  })
}

test "a usual pedal below the lowest bell doesn't widen the pedalboard" with scenarios {
  with_tool(() => {
    expect answer("bells D3-C7\n1 1 D3\n1 2 F3\n1 3 E3 G5\n") == """
      bar  beat  note  limb  effort  old  remarks
        1  1     D3    LF        21  LF
        1  2     F3    LF        20  LF
        1  3     E3    LF        20  LF
        1  3     G5    RH        10  RH

                      effort  unplayable
      old split           71           0
      new assignment      71           0

      No bar is too demanding.

      """
  })
}

test "written pedals above the highest bell don't widen the pedalboard" with scenarios {
  with_tool(() => {
    tower = "pedals C3-C6\nbells C3-C5\ntempo 48\ntempo 40 from 2"
    expect answer("{tower}\n1 3 C3:LF\n1 4 G3:LF\n2 1 D3:LF\n2 2 E3:LF\n") == """
      bar  beat  note  limb  effort  old  remarks
        1  3     C3    LF        22  LF   marked LF
        1  4     G3    LF        54  LF   marked LF
        2  1     D3    LF        46  LF   marked LF
        2  2     E3    LF        20  LF   marked LF

                      effort  unplayable
      old split          142           0
      new assignment     142           0

      No bar is too demanding.

      """
  })
}

test "slow feet don't matter where no pedal has a bell" with scenarios {
  with_tool(() => {
    pedals = each("", "pedals")
    expect answer("bells C5-C7\n{pedals}\nfeet speed 300\ntempo 30\n1 1 E5\n1 2 C7\n1 3 G5\n")
      == """
        bar  beat  note  limb  effort  old  remarks
          1  1     E5    RH        10  RH
          1  2     C7    RH        10  RH
          1  3     G5    RH        10  RH

                        effort  unplayable
        old split           30           0
        new assignment      30           0

        No bar is too demanding.

        """
  })
}

test "a note that the tower lacks has no such bell, even if it's marked for a foot" with scenarios {
  with_tool(() => {
    notes = "1 1 C3:LF\n1 2 A4:RF\n1 3 G3\n1 4 C4:LF\n2 1 G4:LF\n"
    expect answer("bells C4-C7\npedals C3-G4\n{notes}") == """
      bar  beat  note  limb  effort  old  remarks
        1  1     C3    -          -  LF!  marked LF, UNPLAYABLE: no such bell
        1  2     A4    -          -  RF!  marked RF, UNPLAYABLE: no such pedal
        1  3     G3    -          -  RF!  UNPLAYABLE: no such bell
        1  4     C4    LF        24  LF   marked LF
        2  1     G4    LF        33  LF   marked LF

                      effort  unplayable
      old split           57           3
      new assignment      57           3
      Unplayable notes add no effort, so playing more of them can raise the score.

      Too demanding:
        bar 1: 3 unplayable notes

      """
  })
}

test "the usual pedals all count on the usual tower" with scenarios {
  with_tool(() => {
    expect answer("1 1 C5:RH\n1 2 G5:RH\n1 3 E5:RH\n1 4 C6:RH\n") == """
      bar  beat  note  limb  effort  old  remarks
        1  1     C5    RH        10  RH   marked RH
        1  2     G5    RH        24  RH   marked RH
        1  3     E5    RH        17  RH   marked RH
        1  4     C6    RH        27  RH   marked RH

                      effort  unplayable
      old split           78           0
      new assignment      78           0

      No bar is too demanding.

      """
  })
}

test "a hymn keeps its tune, and loses its doubles first" with scenarios {
  with_tool(() => {
    source = """
      tempo 72
      tune top
      1 1 C3 C5 G5 C6
      1 2 G3 D5 G5 B5
      1 3 A3 B4 E5 A5
      1 4 E3 B4 G5 E6
      """
    expect answer(source) == """
      bar  beat  note  limb  effort  old  remarks
        1  1     C3    LF        22  LF
        1  1     C5    -          -  RH   double, UNPLAYABLE: no limb is free within reach
        1  1     G5    LH        14  RH!  other hand
        1  1     C6    RH        10  RH!  tune
        1  2     G3    RF        19  RF
        1  2     D5    LH        23  RH   other hand
        1  2     G5    -          -  RH!  double, UNPLAYABLE: no limb is free within reach
        1  2     B5    RH        15  RH!  tune
        1  3     A3    LF        21  RF   other foot
        1  3     B4    LH        18  LH
        1  3     E5    -          -  RH   UNPLAYABLE: no limb is free within reach
        1  3     A5    RH        15  RH!  tune
        1  4     E3    RF        24  LF   other foot
        1  4     B4    LH        12  LH
        1  4     G5    -          -  RH   UNPLAYABLE: no limb is free within reach
        1  4     E6    RH        26  RH!  tune

                      effort  unplayable  in the tune
      old split          178           6            4
      new assignment     219           4            0
      Unplayable notes add no effort, so playing more of them can raise the score.

      Too demanding:
        bar 1: 4 unplayable notes

      """
  })
}

test "stars overrule the setting in their chord" with scenarios {
  with_tool(() => {
    source = """
      tempo 90
      tune top
      1 1 A4 D5* F5
      1 2 A4
      1 2 C5 E5
      2 1 A4* D5 F5*:RH
      """
    expect answer(source) == """
      bar  beat  note  limb  effort  old  remarks
        1  1     A4    LH        10  LH
        1  1     D5    RH        10  RH   tune
        1  1     F5    -          -  RH!  UNPLAYABLE: no limb is free within reach
        1  2     A4    LH        14  LH
        1  2     C5    -          -  RH   UNPLAYABLE: no limb is free within reach
        1  2     E5    RH        17  RH!  tune
        2  1     A4    LH        10  LH   tune
        2  1     D5    -          -  RH   UNPLAYABLE: no limb is free within reach
        2  1     F5    RH        10  RH!  tune, marked RH

                      effort  unplayable  in the tune
      old split           71           3            2
      new assignment      71           3            0
      Unplayable notes add no effort, so playing more of them can raise the score.

      Too demanding:
        bar 1: 2 unplayable notes
        bar 2: 1 unplayable note

      """
  })
}

test "the tune can change from bar to bar, and keep to a range" with scenarios {
  with_tool(() => {
    source = """
      tune none from 3
      tune top C5-C7
      tune bottom A4-C7 from 2
      1 1 G3 B4
      1 3 A4 D5 F5
      2 1 D3 A4 C5 F5
      3 1 C5 E5
      3 3 G5*
      """
    expect answer(source) == """
      bar  beat  note  limb  effort  old  remarks
        1  1     G3    RF        19  RF
        1  1     B4    LH        10  LH
        1  3     A4    LH        10  LH
        1  3     D5    -          -  RH   UNPLAYABLE: no limb is free within reach
        1  3     F5    RH        10  RH!  tune
        2  1     D3    LF        21  LF
        2  1     A4    LH        10  LH   tune
        2  1     C5    RH        10  RH
        2  1     F5    -          -  RH!  UNPLAYABLE: no limb is free within reach
        3  1     C5    LH        10  RH   other hand
        3  1     E5    RH        10  RH!
        3  3     G5    RH        10  RH   tune

                      effort  unplayable  in the tune
      old split          110           3            1
      new assignment     120           2            0
      Unplayable notes add no effort, so playing more of them can raise the score.

      Too demanding:
        bar 1: 1 unplayable note
        bar 2: 1 unplayable note

      """
  })
}

test "a marked note doesn't give way to the tune, unless that's marked too" with scenarios {
  with_tool(() => {
    source = """
      tune top
      1 1 A4:LH D5:RH F5
      2 1 D5:RH F5:RH
      """
    expect answer(source) == """
      bar  beat  note  limb  effort  old  remarks
        1  1     A4    LH        10  LH   marked LH
        1  1     D5    RH        10  RH   marked RH
        1  1     F5    -          -  RH!  tune, UNPLAYABLE: no limb is free within reach
        2  1     D5    -          -  RH   marked RH, UNPLAYABLE: clashes with another marking
        2  1     F5    RH        10  RH!  tune, marked RH

                      effort  unplayable  in the tune
      old split           30           2            2
      new assignment      30           2            1
      Unplayable notes add no effort, so playing more of them can raise the score.

      Too demanding:
        bar 1: 1 unplayable note (1 in the tune)
        bar 2: 1 unplayable note

      """
  })
}

test "several notes go to save one of the tune" with scenarios {
  with_tool(() => {
    source = """
      tempo 120
      limit 10
      1 1 A4 D5
      1 1.25 C7*
      1 1.5 B4 E5
      1 3 C#7*
      """
    expect answer(source) == """
      bar  beat  note  limb  effort  old  remarks
        1  1     A4    LH        10  LH
        1  1     D5    -          -  RH   UNPLAYABLE: no limb is free within reach
        1  1.25  C7    RH        10  RH!  tune
        1  1.5   B4    LH        54  LH
        1  1.5   E5    -          -  RH   UNPLAYABLE: no limb is free within reach
        1  3     C#7   -          -  RH!  tune, UNPLAYABLE: no such bell

                      effort  unplayable  in the tune
      old split          128           2            2
      new assignment      74           3            1
      Unplayable notes add no effort, so playing more of them can raise the score.

      Too demanding:
        bar 1: 3 unplayable notes (1 in the tune), and effort of 37 a second, over her limit of 10

      """
  })
}

test "no note takes the place of a tune note that the tower lacks, or doubles a missing bell"
    with scenarios {
  with_tool(() => {
    source = """
      tune top
      1 1 A4 E5 D7
      2 1 C#3 C#5 G5 A5
      3 1 D3 D5 G5 A5
      """
    expect answer(source) == """
      bar  beat  note  limb  effort  old  remarks
        1  1     A4    LH        10  LH
        1  1     E5    RH        10  RH
        1  1     D7    -          -  RH!  tune, UNPLAYABLE: no such bell
        2  1     C#3   -          -  LF!  UNPLAYABLE: no such bell
        2  1     C#5   LH        10  RH   other hand
        2  1     G5    -          -  RH!  UNPLAYABLE: no limb is free within reach
        2  1     A5    RH        10  RH!  tune
        3  1     D3    LF        21  LF
        3  1     D5    -          -  RH   double, UNPLAYABLE: no limb is free within reach
        3  1     G5    LH        14  RH!  other hand
        3  1     A5    RH        10  RH!  tune

                      effort  unplayable  in the tune
      old split           61           6            3
      new assignment      85           4            1
      Unplayable notes add no effort, so playing more of them can raise the score.

      Too demanding:
        bar 1: 1 unplayable note (1 in the tune)
        bar 2: 2 unplayable notes
        bar 3: 1 unplayable note

      """
  })
}

test "a setting that finds no tune changes nothing" with scenarios {
  with_tool(() => {
    source = """
      tune top C6-C7
      tune top C6-C7 from 0
      1 1 G4 C5 E5
      1 3 A4 D5 F5:RH
      """
    expect answer(source) == """
      bar  beat  note  limb  effort  old  remarks
        1  1     G4    RF        18  LH   pedal for baton
        1  1     C5    LH        10  RH   other hand
        1  1     E5    RH        10  RH!
        1  3     A4    LH        10  LH
        1  3     D5    -          -  RH   UNPLAYABLE: no limb is free within reach
        1  3     F5    RH        10  RH!  marked RH

                      effort  unplayable
      old split           40           2
      new assignment      58           1
      Unplayable notes add no effort, so playing more of them can raise the score.

      Too demanding:
        bar 1: 1 unplayable note

      """
  })
}

test "two different tunes from one bar are refused" with scenarios {
  with_tool(() => {
    expect run_command("", input: "tune top from 2\n1 1 C5\ntune bottom from 2\n2 1 C5 E5\n")
      == refusal(2, "line 3: that's already been set")
  })
}

test "a spared foot still plays where a note would be lost" with scenarios {
  with_tool(() => {
    source = """
      spare LF
      1 1 C3 G3 E4 C5
      """
    expect answer(source) == """
      bar  beat  note  limb  effort  old  remarks
        1  1     C3    LF        22  LF
        1  1     G3    RF        19  RF
        1  1     E4    LH        14  LH
        1  1     C5    RH        10  RH

                      effort  unplayable  by LF
      old split           65           0      1
      new assignment      65           0      1

      No bar is too demanding.

      """
  })
}

test "sparing two limbs, or one limb twice, is refused" with scenarios {
  with_tool(() => {
    expect run_command("", input: "1 1 C5\nspare LH LF\n")
      == refusal(2, "line 2: expected LH, RH, LF or RF, but found 'LH LF'")
    expect run_command("", input: "spare RF\n1 1 C5\nspare RF\n")
      == refusal(2, "line 3: that's already been set")
  })
}

test "a spared fist hands its notes to the other limbs" with scenarios {
  with_tool(() => {
    source = """
      spare LH
      tempo 80
      1 1 C4
      1 2 G4
      1 3 B4
      1 4 C5
      """
    expect answer(source) == """
      bar  beat  note  limb  effort  old  remarks
        1  1     C4    RF        18  LH   pedal for baton
        1  2     G4    RH        13  LH   other hand
        1  3     B4    RH        21  LH   other hand
        1  4     C5    RH        16  RH

                      effort  unplayable  by LH
      old split           78           0      3
      new assignment      68           0      0

      No bar is too demanding.

      """
  })
}

test "the same notes use both fists when no limb is spared" with scenarios {
  with_tool(() => {
    source = """
      tempo 80
      1 1 C4
      1 2 G4
      1 3 B4
      1 4 C5
      """
    expect answer(source) == """
      bar  beat  note  limb  effort  old  remarks
        1  1     C4    RF        18  LH   pedal for baton
        1  2     G4    LH        10  LH
        1  3     B4    RH        11  LH   other hand
        1  4     C5    LH        10  RH   other hand

                      effort  unplayable
      old split           78           0
      new assignment      49           0

      No bar is too demanding.

      """
  })
}

test "a spared fist takes its turn in a run that's too fast for one" with scenarios {
  with_tool(() => {
    source = """
      tempo 120
      1 1 C5
      1 1.25 D5
      1 1.5 E5
      1 1.75 F5
      1 2 G5
      1 3 E5
      1 4 C5
      spare RH
      """
    expect answer(source) == """
      bar  beat  note  limb  effort  old  remarks
        1  1     C5    LH        10  RH   other hand
        1  1.25  D5    RH        10  RH!
        1  1.5   E5    LH       107  RH   other hand
        1  1.75  F5    RH        69  RH!
        1  2     G5    LH       109  RH   other hand
        1  3     E5    LH        29  RH   other hand
        1  4     C5    LH        27  RH   other hand

                      effort  unplayable  by RH
      old split          202           2      5
      new assignment     361           0      2
      Unplayable notes add no effort, so playing more of them can raise the score.

      No bar is too demanding.

      """
  })
}

test "the tune and the doubles are settled before a limb is spared" with scenarios {
  with_tool(() => {
    source = """
      spare RH
      tune top
      tempo 80
      1 1 C3 C5 G5 C6
      1 2 G3 B5
      1 3 C3 E5 C6
      """
    expect answer(source) == """
      bar  beat  note  limb  effort  old  remarks
        1  1     C3    LF        22  LF
        1  1     C5    -          -  RH   double, UNPLAYABLE: no limb is free within reach
        1  1     G5    LH        14  RH!  other hand
        1  1     C6    RH        10  RH!  tune
        1  2     G3    RF        19  RF
        1  2     B5    LH        26  RH   tune, other hand
        1  3     C3    LF        22  LF
        1  3     E5    LH        30  RH   other hand
        1  3     C6    RH        10  RH!  tune

                      effort  unplayable  in the tune  by RH
      old split          137           3            2      3
      new assignment     153           1            0      2
      Unplayable notes add no effort, so playing more of them can raise the score.

      Too demanding:
        bar 1: 1 unplayable note

      """
  })
}

test "sparing a foot may take more effort than an old split that's unplayable" with scenarios {
  with_tool(() => {
    source = """
      spare LF
      tempo 80
      1 1 C#3 E5
      1 2 D3 F5
      1 3 G3 D5
      """
    expect answer(source) == """
      bar  beat  note  limb  effort  old  remarks
        1  1     C#3   -          -  LF!  UNPLAYABLE: no such bell
        1  1     E5    LH        12  RH   other hand
        1  2     D3    RF        27  LF   other foot
        1  2     F5    RH        10  RH
        1  3     G3    LH        28  RF   baton for pedal
        1  3     D5    RH        20  RH

                      effort  unplayable  by LF
      old split           86           1      1
      new assignment      97           1      0
      Unplayable notes add no effort, so playing more of them can raise the score.

      Too demanding:
        bar 1: 1 unplayable note

      """
  })
}

test "a limb is only spared as far as a playable old split's effort allows" with scenarios {
  with_tool(() => {
    // The left fist would take 18.
    expect rows("spare RH\n1 1 C6") == ["1 1 C6 RH 10 RH"]

    // Nor does that depend on whether she could play the other phrases.
    expect rows("spare RH\n1 1 C6\n3 1 C#3 C6") == [
      "1 1 C6 RH 10 RH",
      "3 1 C#3 - - LF! UNPLAYABLE: no such bell",
      "3 1 C6 LH 18 RH other hand",
    ]
  })
}

test "with slow feet, a fist takes the repeated notes, so that the chord loses none"
    with scenarios {
  with_tool(() => {
    source = """
      feet speed 200
      1 1 C3
      1 1.5 C3
      1 2 C3
      1 2.5 C3
      1 3 C3
      1 3.5 C3
      1 4 C3
      1 4.5 C3
      2 1 E4 G4 C5 E5
      """
    expect answer(source) == """
      bar  beat  note  limb  effort  old  remarks
        1  1     C3    LH        38  LF   baton for pedal
        1  1.5   C3    LH        45  LF   baton for pedal
        1  2     C3    LH        45  LF   baton for pedal
        1  2.5   C3    LH        45  LF   baton for pedal
        1  3     C3    LH        45  LF   baton for pedal
        1  3.5   C3    LH        45  LF   baton for pedal
        1  4     C3    LH        45  LF   baton for pedal
        1  4.5   C3    LH        45  LF   baton for pedal
        2  1     E4    LF        28  LH   pedal for baton
        2  1     G4    RF        18  LH!  pedal for baton
        2  1     C5    LH       127  RH   other hand
        2  1     E5    RH        10  RH!

                      effort  unplayable
      old split          375           2
      new assignment     536           0
      Unplayable notes add no effort, so playing more of them can raise the score.

      No bar is too demanding.

      """
  })
}

test "a slow stroke of the feet costs no note that she could play" with scenarios {
  with_tool(() => {
    source = """
      feet stroke 2000
      tempo 45
      1 1 D3
      1 1.25 D3
      1 1.5 D3
      1 1.75 D3
      1 2 D3
      1 2.25 D3
      1 2.5 D3
      1 2.75 D3
      1 3 E4 F#4 G4 B4
      """
    expect answer(source) == """
      bar  beat  note  limb  effort  old  remarks
        1  1     D3    LH        35  LF   baton for pedal
        1  1.25  D3    LH        52  LF!  baton for pedal
        1  1.5   D3    LH        52  LF!  baton for pedal
        1  1.75  D3    LH        52  LF!  baton for pedal
        1  2     D3    LH        52  LF!  baton for pedal
        1  2.25  D3    LH        52  LF!  baton for pedal
        1  2.5   D3    LH        52  LF   baton for pedal
        1  2.75  D3    LH        52  LF!  baton for pedal
        1  3     E4    LH       126  LH
        1  3     F#4   LF        31  LH!  pedal for baton
        1  3     G4    RF        18  LH!  pedal for baton
        1  3     B4    RH        11  LH!  other hand

                      effort  unplayable
      old split          156           9
      new assignment     585           0
      Unplayable notes add no effort, so playing more of them can raise the score.

      No bar is too demanding.

      """
  })
}

test "a wider pedalboard costs no note that she could play" with scenarios {
  with_tool(() => {
    source = """
      bells G2 Bb2-C7
      pedals G2 Bb2-C5
      tempo 105
      1 1 G2
      1 1.25 G2
      1 1.5 G2
      1 1.75 G2
      1 2 G2
      1 2.25 G2
      1 2.5 G2
      1 2.75 G2
      1 3 G2
      1 3.25 G2
      1 3.5 G2
      1 3.75 E4 G4 C5 G5
      """
    expect answer(source) == """
      bar  beat  note  limb  effort  old  remarks
        1  1     G2    LF        23  LF
        1  1.25  G2    LH        46  LF!  baton for pedal
        1  1.5   G2    RH        65  LF   baton for pedal
        1  1.75  G2    LH        69  LF!  baton for pedal
        1  2     G2    RH        88  LF   baton for pedal
        1  2.25  G2    LH        69  LF!  baton for pedal
        1  2.5   G2    RH        89  LF   baton for pedal
        1  2.75  G2    LH        70  LF!  baton for pedal
        1  3     G2    RH        88  LF   baton for pedal
        1  3.25  G2    LH        69  LF!  baton for pedal
        1  3.5   G2    LH       141  LF   baton for pedal
        1  3.75  E4    RH       140  LH   other hand
        1  3.75  G4    LF        33  LH!  pedal for baton
        1  3.75  C5    RF        18  RH   pedal for baton
        1  3.75  G5    -          -  RH!  UNPLAYABLE: no limb is free within reach

                      effort  unplayable
      old split          542           7
      new assignment    1008           1
      Unplayable notes add no effort, so playing more of them can raise the score.

      Too demanding:
        bar 1: 1 unplayable note, and effort of 441 a second, over her limit of 400

      """
  })
}

test "slow hands cost no note that she could play" with scenarios {
  with_tool(() => {
    source = """
      hands speed 800
      tempo 105
      1 1 D3
      1 1.25 D3
      1 1.5 D3
      1 1.75 D3
      1 2 D3
      1 2.25 D3
      1 2.5 D3
      1 2.75 D3
      1 3 D3
      1 3.25 D#4 E4 A#4 C#5
      """
    expect answer(source) == """
      bar  beat  note  limb  effort  old  remarks
        1  1     D3    LH        35  LF   baton for pedal
        1  1.25  D3    LF        21  LF!
        1  1.5   D3    LH        58  LF   baton for pedal
        1  1.75  D3    LF        97  LF!
        1  2     D3    LH        58  LF   baton for pedal
        1  2.25  D3    LH       130  LF!  baton for pedal
        1  2.5   D3    LH       132  LF   baton for pedal
        1  2.75  D3    LH       130  LF!  baton for pedal
        1  3     D3    LH       130  LF   baton for pedal
        1  3.25  D#4   LF       143  LH   pedal for baton
        1  3.25  E4    RF        18  LH!  pedal for baton
        1  3.25  A#4   -          -  LH!  UNPLAYABLE: no limb is free within reach
        1  3.25  C#5   RH        10  RH

                      effort  unplayable
      old split          435           6
      new assignment     962           1
      Unplayable notes add no effort, so playing more of them can raise the score.

      Too demanding:
        bar 1: 1 unplayable note, and effort of 421 a second, over her limit of 400

      """
  })
}

test "with slow feet, the tune and its accompaniment are all played" with scenarios {
  with_tool(() => {
    source = """
      tune top
      feet speed 200
      1 1 C3
      1 1.5 C3
      1 2 C3
      1 2.5 C3
      1 3 C3
      1 3.5 C3
      1 4 C3
      1 4.5 C3
      2 1 E4 G4 C5 E5
      """
    expect answer(source) == """
      bar  beat  note  limb  effort  old  remarks
        1  1     C3    LH        38  LF   tune, baton for pedal
        1  1.5   C3    LH        45  LF   tune, baton for pedal
        1  2     C3    LH        45  LF   tune, baton for pedal
        1  2.5   C3    LH        45  LF   tune, baton for pedal
        1  3     C3    LH        45  LF   tune, baton for pedal
        1  3.5   C3    LH        45  LF   tune, baton for pedal
        1  4     C3    LH        45  LF   tune, baton for pedal
        1  4.5   C3    LH        45  LF   tune, baton for pedal
        2  1     E4    LF        28  LH   pedal for baton
        2  1     G4    RF        18  LH!  pedal for baton
        2  1     C5    LH       127  RH   other hand
        2  1     E5    RH        10  RH!  tune

                      effort  unplayable  in the tune
      old split          375           2            1
      new assignment     536           0            0
      Unplayable notes add no effort, so playing more of them can raise the score.

      No bar is too demanding.

      """
  })
}

test "slow feet cost no note inside a longer phrase" with scenarios {
  with_tool(() => {
    source = """
      feet speed 200
      1 1 G4
      1 2 G5
      1 3 E5
      1 4 A4
      2 1 B4
      2 2 G3
      2 3 E3
      2 4 D3
      3 1 C3
      3 1.5 C3
      3 2 C3
      3 2.5 C3
      3 3 C3
      3 3.5 C3
      3 4 C3
      3 4.5 C3
      4 1 E4 G4 C5 E5
      4 2 F5
      4 3 A5
      4 4 G5
      5 1 E5
      5 2 A5
      5 3 B5
      5 4 C6
      """
    expect answer(source) == """
      bar  beat  note  limb  effort  old  remarks
        1  1     G4    RH        13  LH   other hand
        1  2     G5    LH        14  RH   other hand
        1  3     E5    LH        19  RH   other hand
        1  4     A4    RH        14  LH   other hand
        2  1     B4    RH        15  LH   other hand
        2  2     G3    RF        19  RF
        2  3     E3    LF        20  LF
        2  4     D3    LH        35  LF   baton for pedal
        3  1     C3    LH        42  LF   baton for pedal
        3  1.5   C3    LH        45  LF   baton for pedal
        3  2     C3    LH        45  LF   baton for pedal
        3  2.5   C3    LH        45  LF   baton for pedal
        3  3     C3    LH        45  LF   baton for pedal
        3  3.5   C3    LH        45  LF   baton for pedal
        3  4     C3    LH        45  LF   baton for pedal
        3  4.5   C3    LH        45  LF   baton for pedal
        4  1     E4    LF        28  LH   pedal for baton
        4  1     G4    RF        18  LH!  pedal for baton
        4  1     C5    LH       127  RH   other hand
        4  1     E5    RH        10  RH!
        4  2     F5    RH        14  RH
        4  3     A5    RH        17  RH
        4  4     G5    RH        14  RH
        5  1     E5    LH        16  RH   other hand
        5  2     A5    RH        12  RH
        5  3     B5    RH        14  RH
        5  4     C6    RH        14  RH

                      effort  unplayable
      old split          714           2
      new assignment     790           0
      Unplayable notes add no effort, so playing more of them can raise the score.

      No bar is too demanding.

      """
  })
}

test "sparing a very slow foot loses no note" with scenarios {
  with_tool(() => {
    source = """
      feet speed 100
      1 1 C3
      1 1.5 C3
      1 2 C3
      1 2.5 C3
      1 3 C3
      1 3.5 C3
      1 4 C3
      1 4.5 C3
      2 1 E4 G4 C5 E5
      spare RF
      """
    expect answer(source) == """
      bar  beat  note  limb  effort  old  remarks
        1  1     C3    LH        38  LF   baton for pedal
        1  1.5   C3    LH        45  LF   baton for pedal
        1  2     C3    LH        45  LF   baton for pedal
        1  2.5   C3    LH        45  LF   baton for pedal
        1  3     C3    LH        45  LF   baton for pedal
        1  3.5   C3    LH        45  LF   baton for pedal
        1  4     C3    LH        45  LF   baton for pedal
        1  4.5   C3    LH        45  LF   baton for pedal
        2  1     E4    LF        28  LH   pedal for baton
        2  1     G4    RF        18  LH!  pedal for baton
        2  1     C5    LH       127  RH   other hand
        2  1     E5    RH        10  RH!

                      effort  unplayable  by RF
      old split          375           2      0
      new assignment     536           0      1
      Unplayable notes add no effort, so playing more of them can raise the score.

      No bar is too demanding.

      """
  })
}

test "a fist isn't spared in a slow phrase, since that takes more effort than the old split"
    with scenarios {
  with_tool(() => {
    source = """
      spare RH
      tempo 50
      1 1 E5
      1 2 G5
      1 3 C6
      1 4 D5
      """
    expect answer(source) == """
      bar  beat  note  limb  effort  old  remarks
        1  1     E5    RH        10  RH
        1  2     G5    RH        10  RH
        1  3     C6    RH        10  RH
        1  4     D5    RH        10  RH

                      effort  unplayable  by RH
      old split           40           0      4
      new assignment      40           0      4

      No bar is too demanding.

      """
  })
}

fn with_rule(rule: Rule) -> Edited { Edited { rules: [rule] } }

test "a limb never gets a bell for which her module says that it can't strike"
    with scenarios,
      OldModule = with_rule(Rule { place: :stroke, limbs: [:left_hand], low: 48, high: 48 }) {
  with_tool(() => {
    expect rows("1 1 C3") == ["1 1 C3 LF 22 LF"]
    expect rows("1 1 C3:LH") == ["1 1 C3 - - LH! marked LH, UNPLAYABLE: her module rules it out"]
    expect rows("pedals\n1 1 C3") == ["1 1 C3 RH 54 LF! baton for pedal"]
    expect rows("1 1 C3:LH D3:LH") == [
      "1 1 C3 - - LH! marked LH, UNPLAYABLE: her module rules it out",
      "1 1 D3 LH 35 LH marked LH",
    ]
  })
}

test "a missing bell or pedal comes before her module's rule, and an unmarked note has no new reason"
    with scenarios,
      OldModule = with_rule(Rule { place: :stroke, limbs: Limb.all, low: 48, high: 69 }) {
  with_tool(() => {
    expect rows("1 1 C#3:LH\n1 2 A4:LF\n1 3 G4:LF\n1 4 G4") == [
      "1 1 C#3 - - LH! marked LH, UNPLAYABLE: no such bell",
      "1 2 A4 - - LF! marked LF, UNPLAYABLE: no such pedal",
      "1 3 G4 - - LF! marked LF, UNPLAYABLE: her module rules it out",
      "1 4 G4 - - LH! UNPLAYABLE: no limb is free within reach",
    ]
  })
}

test "nothing is printed if her module has a rule where it adds up a note's whole price"
    with scenarios {
  rule = Rule {
    place: :whole,
    limbs: [:right_foot],
    low: 60,
    high: 127,
    points: each(none, some(50)),
  }

  with OldModule = with_rule(rule) {
    with_tool(() => {
      expect run_command("", input: "1 1 C4 E5 G5") == refusal(
        1,
        "the Python module failed: its whole price for C4 in bar 1 isn't the sum of its prices for "
          + "the stroke, the move and the stance, and a rule belongs in one of those three prices",
      )

      expect rows("1 1 C4:LF E5 G5")[0] == "1 1 C4 LF 24 LF marked LF"
    })
  }
}

test "nothing is printed if her module rules out a move that the search chose after a rest"
    with scenarios {
  rule = Rule { place: :move, limbs: [:right_foot], low: 60, high: 127, outlasts_rest: true }
  with OldModule = with_rule(rule) {
    with_tool(() => {
      expect run_command("", input: "1 1 G3:RF\n1 2 C6\n1 3 C4 E5 G5") == refusal(
        1,
        "the Python module failed: it rules out C4 in bar 1 for a move or a stance after a rest, "
          + "which should free every limb",
      )
    })
  }
}
