// How far a limb is spared, and what comes before that.
import server/scenarios
import ../main { answer, rows, with_tool }

test "a spared fist hands its notes to the other limbs" with scenarios {
  with_tool(() => {
    source = """
      spare LH
      tempo 80
      1 1 C4
      1 2 G4
      1 3 B4
      1 4 C5
      """
    expect answer(source) == """
      bar  beat  note  limb  effort  old  remarks
        1  1     C4    RF        18  LH   pedal for baton
        1  2     G4    RH        13  LH   other hand
        1  3     B4    RH        21  LH   other hand
        1  4     C5    RH        16  RH

                      effort  unplayable  by LH
      old split           78           0      3
      new assignment      68           0      0

      No bar is too demanding.

      """
  })
}

test "the same notes use both fists when no limb is spared" with scenarios {
  with_tool(() => {
    source = """
      tempo 80
      1 1 C4
      1 2 G4
      1 3 B4
      1 4 C5
      """
    expect answer(source) == """
      bar  beat  note  limb  effort  old  remarks
        1  1     C4    RF        18  LH   pedal for baton
        1  2     G4    LH        10  LH
        1  3     B4    RH        11  LH   other hand
        1  4     C5    LH        10  RH   other hand

                      effort  unplayable
      old split           78           0
      new assignment      49           0

      No bar is too demanding.

      """
  })
}

test "a spared foot still plays where a note would be lost" with scenarios {
  with_tool(() => {
    source = """
      spare LF
      1 1 C3 G3 E4 C5
      """
    expect answer(source) == """
      bar  beat  note  limb  effort  old  remarks
        1  1     C3    LF        22  LF
        1  1     G3    RF        19  RF
        1  1     E4    LH        14  LH
        1  1     C5    RH        10  RH

                      effort  unplayable  by LF
      old split           65           0      1
      new assignment      65           0      1

      No bar is too demanding.

      """
  })
}

test "a spared fist takes its turn in a run that's too fast for one" with scenarios {
  with_tool(() => {
    source = """
      tempo 120
      1 1 C5
      1 1.25 D5
      1 1.5 E5
      1 1.75 F5
      1 2 G5
      1 3 E5
      1 4 C5
      spare RH
      """
    expect answer(source) == """
      bar  beat  note  limb  effort  old  remarks
        1  1     C5    LH        10  RH   other hand
        1  1.25  D5    RH        10  RH!
        1  1.5   E5    LH       107  RH   other hand
        1  1.75  F5    RH        69  RH!
        1  2     G5    LH       109  RH   other hand
        1  3     E5    LH        29  RH   other hand
        1  4     C5    LH        27  RH   other hand

                      effort  unplayable  by RH
      old split          202           2      5
      new assignment     361           0      2
      Unplayable notes add no effort, so playing more of them can raise the score.

      No bar is too demanding.

      """
  })
}

test "the tune and the doubles are settled before a limb is spared" with scenarios {
  with_tool(() => {
    source = """
      spare RH
      tune top
      tempo 80
      1 1 C3 C5 G5 C6
      1 2 G3 B5
      1 3 C3 E5 C6
      """
    expect answer(source) == """
      bar  beat  note  limb  effort  old  remarks
        1  1     C3    LF        22  LF
        1  1     C5    -          -  RH   double, UNPLAYABLE: no limb is free within reach
        1  1     G5    LH        14  RH!  other hand
        1  1     C6    RH        10  RH!  tune
        1  2     G3    RF        19  RF
        1  2     B5    LH        26  RH   tune, other hand
        1  3     C3    LF        22  LF
        1  3     E5    LH        30  RH   other hand
        1  3     C6    RH        10  RH!  tune

                      effort  unplayable  in the tune  by RH
      old split          137           3            2      3
      new assignment     153           1            0      2
      Unplayable notes add no effort, so playing more of them can raise the score.

      Too demanding:
        bar 1: 1 unplayable note

      """
  })
}

test "sparing a foot may take more effort than an old split that's unplayable" with scenarios {
  with_tool(() => {
    source = """
      spare LF
      tempo 80
      1 1 C#3 E5
      1 2 D3 F5
      1 3 G3 D5
      """
    expect answer(source) == """
      bar  beat  note  limb  effort  old  remarks
        1  1     C#3   -          -  LF!  UNPLAYABLE: no such bell
        1  1     E5    LH        12  RH   other hand
        1  2     D3    RF        27  LF   other foot
        1  2     F5    RH        10  RH
        1  3     G3    LH        28  RF   baton for pedal
        1  3     D5    RH        20  RH

                      effort  unplayable  by LF
      old split           86           1      1
      new assignment      97           1      0
      Unplayable notes add no effort, so playing more of them can raise the score.

      Too demanding:
        bar 1: 1 unplayable note

      """
  })
}

test "a limb is only spared as far as a playable old split's effort allows" with scenarios {
  with_tool(() => {
    // The left fist would take 18.
    expect rows("spare RH\n1 1 C6") == ["1 1 C6 RH 10 RH"]

    // Nor does that depend on whether she could play the other phrases.
    expect rows("spare RH\n1 1 C6\n3 1 C#3 C6") == [
      "1 1 C6 RH 10 RH",
      "3 1 C#3 - - LF! UNPLAYABLE: no such bell",
      "3 1 C6 LH 18 RH other hand",
    ]
  })
}

test "a fist isn't spared in a slow phrase, since that takes more effort than the old split"
    with scenarios {
  with_tool(() => {
    source = """
      spare RH
      tempo 50
      1 1 E5
      1 2 G5
      1 3 C6
      1 4 D5
      """
    expect answer(source) == """
      bar  beat  note  limb  effort  old  remarks
        1  1     E5    RH        10  RH
        1  2     G5    RH        10  RH
        1  3     C6    RH        10  RH
        1  4     D5    RH        10  RH

                      effort  unplayable  by RH
      old split           40           0      4
      new assignment      40           0      4

      No bar is too demanding.

      """
  })
}

test "a spared fist plays the note that's marked for it, which counts among its notes"
    with scenarios {
  with_tool(() => {
    expect answer("spare LH\ntempo 80\n1 1 C4\n1 2 G4:LH\n1 3 B4:RH D5:RH E4\n") == """
      bar  beat  note  limb  effort  old  remarks
        1  1     C4    RF        18  LH   pedal for baton
        1  2     G4    LH        10  LH   marked LH
        1  3     E4    RF        18  LH   pedal for baton
        1  3     B4    -          -  RH   marked RH, UNPLAYABLE: clashes with another marking
        1  3     D5    RH        10  RH!  marked RH

                      effort  unplayable  by LH
      old split           83           1      3
      new assignment      56           1      1
      Unplayable notes add no effort, so playing more of them can raise the score.

      Too demanding:
        bar 1: 1 unplayable note

      """
  })
}

test "the scores count a spared limb's notes over all the phrases" with scenarios {
  with_tool(() => {
    expect answer("spare RH\n1 1 C6\n3 1 C#3 C6\n") == """
      bar  beat  note  limb  effort  old  remarks
        1  1     C6    RH        10  RH
        3  1     C#3   -          -  LF!  UNPLAYABLE: no such bell
        3  1     C6    LH        18  RH   other hand

                      effort  unplayable  by RH
      old split           20           1      2
      new assignment      28           1      1
      Unplayable notes add no effort, so playing more of them can raise the score.

      Too demanding:
        bar 3: 1 unplayable note

      """
  })
}
