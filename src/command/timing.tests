// How the tempo and the meter set the time between two notes, and the length of a bar.
import server/scenarios { run_command }
import ../main { answer, rows, with_tool }

test "a change of meter or tempo doesn't shift the notes" with scenarios {
  with_tool(() => {
    // A fist needs 209 ms for this leap, and has just that.
    for setting in ["", "beats 3 from 1"] {
      expect rows("tempo 72\n{setting}\n1 2.75 E5:RH\n1 3 A5:RH")
        == ["1 2.75 E5 RH 10 RH marked RH", "1 3 A5 RH 116 RH marked RH"]
    }

    // Here it has 208.
    expect rows("tempo 72\nbeats 4 from 1\n1 3 E5:RH\n1 3.25 A5:RH") == [
      "1 3 E5 RH 10 RH marked RH",
      "1 3.25 A5 - - RH! marked RH, UNPLAYABLE: clashes with another marking",
    ]

    expect rows("tempo 72\ntempo 144 from 1\n1 4.5 E5\n2 1 A5")
      == ["1 4.5 E5 LH 12 RH other hand", "2 1 A5 RH 10 RH"]

    slowing = "tempo 108\ntempo 90 from 1\ntempo 72 from 2\ntempo 54 from 3"
    expect rows("{slowing}\n3 1 C3 C5:RH\n3 1.25 B5:RH")
      == ["3 1 C3 LF 22 LF", "3 1 C5 RH 10 RH marked RH", "3 1.25 B5 RH 123 RH marked RH"]
  })
}

test "a setting that repeats the tempo or meter in force changes nothing" with scenarios {
  with_tool(() => {
    prelude = "tempo 72\nbeats 3 from 2\n1 3 E5:RH\n1 3.25 A5:RH\n2 2.75 E5\n2 3 C3 A5\n"
    answer = run_command("", input: prelude)
    for repeat in ["tempo 72 from 1", "beats 4 from 1", "tempo 72", "beats 3 from 2"] {
      expect run_command("", input: prelude + repeat) == answer
    }
  })
}

test "a pickup in a bar of its own length is judged alone" with scenarios {
  with_tool(() => {
    expect answer("limit 5\nbeats 1\nbeats 4 from 1\n0 1 G4\n1 1 C5\n") == """
      bar  beat  note  limb  effort  old  remarks
        0  1     G4    LH        10  LH
        1  1     C5    RH        10  RH

                      effort  unplayable
      old split           20           0
      new assignment      20           0

      Too demanding:
        bar 0: effort of 10 a second, over her limit of 5

      """
  })
}
