// Which notes are the tune, and how the other notes give way to them.
import server/scenarios
import ../main { answer, with_tool }

test "a hymn keeps its tune, and loses its doubles first" with scenarios {
  with_tool(() => {
    source = """
      tempo 72
      tune top
      1 1 C3 C5 G5 C6
      1 2 G3 D5 G5 B5
      1 3 A3 B4 E5 A5
      1 4 E3 B4 G5 E6
      """
    expect answer(source) == """
      bar  beat  note  limb  effort  old  remarks
        1  1     C3    LF        22  LF
        1  1     C5    -          -  RH   double, UNPLAYABLE: no limb is free within reach
        1  1     G5    LH        14  RH!  other hand
        1  1     C6    RH        10  RH!  tune
        1  2     G3    RF        19  RF
        1  2     D5    LH        23  RH   other hand
        1  2     G5    -          -  RH!  double, UNPLAYABLE: no limb is free within reach
        1  2     B5    RH        15  RH!  tune
        1  3     A3    LF        21  RF   other foot
        1  3     B4    LH        18  LH
        1  3     E5    -          -  RH   UNPLAYABLE: no limb is free within reach
        1  3     A5    RH        15  RH!  tune
        1  4     E3    RF        24  LF   other foot
        1  4     B4    LH        12  LH
        1  4     G5    -          -  RH   UNPLAYABLE: no limb is free within reach
        1  4     E6    RH        26  RH!  tune

                      effort  unplayable  in the tune
      old split          178           6            4
      new assignment     219           4            0
      Unplayable notes add no effort, so playing more of them can raise the score.

      Too demanding:
        bar 1: 4 unplayable notes

      """
  })
}

test "stars overrule the setting in their chord" with scenarios {
  with_tool(() => {
    source = """
      tempo 90
      tune top
      1 1 A4 D5* F5
      1 2 A4
      1 2 C5 E5
      2 1 A4* D5 F5*:RH
      """
    expect answer(source) == """
      bar  beat  note  limb  effort  old  remarks
        1  1     A4    LH        10  LH
        1  1     D5    RH        10  RH   tune
        1  1     F5    -          -  RH!  UNPLAYABLE: no limb is free within reach
        1  2     A4    LH        14  LH
        1  2     C5    -          -  RH   UNPLAYABLE: no limb is free within reach
        1  2     E5    RH        17  RH!  tune
        2  1     A4    LH        10  LH   tune
        2  1     D5    -          -  RH   UNPLAYABLE: no limb is free within reach
        2  1     F5    RH        10  RH!  tune, marked RH

                      effort  unplayable  in the tune
      old split           71           3            2
      new assignment      71           3            0
      Unplayable notes add no effort, so playing more of them can raise the score.

      Too demanding:
        bar 1: 2 unplayable notes
        bar 2: 1 unplayable note

      """
  })
}

test "the tune can change from bar to bar, and keep to a range" with scenarios {
  with_tool(() => {
    source = """
      tune none from 3
      tune top C5-C7
      tune bottom A4-C7 from 2
      1 1 G3 B4
      1 3 A4 D5 F5
      2 1 D3 A4 C5 F5
      3 1 C5 E5
      3 3 G5*
      """
    expect answer(source) == """
      bar  beat  note  limb  effort  old  remarks
        1  1     G3    RF        19  RF
        1  1     B4    LH        10  LH
        1  3     A4    LH        10  LH
        1  3     D5    -          -  RH   UNPLAYABLE: no limb is free within reach
        1  3     F5    RH        10  RH!  tune
        2  1     D3    LF        21  LF
        2  1     A4    LH        10  LH   tune
        2  1     C5    RH        10  RH
        2  1     F5    -          -  RH!  UNPLAYABLE: no limb is free within reach
        3  1     C5    LH        10  RH   other hand
        3  1     E5    RH        10  RH!
        3  3     G5    RH        10  RH   tune

                      effort  unplayable  in the tune
      old split          110           3            1
      new assignment     120           2            0
      Unplayable notes add no effort, so playing more of them can raise the score.

      Too demanding:
        bar 1: 1 unplayable note
        bar 2: 1 unplayable note

      """
  })
}

test "a marked note doesn't give way to the tune, unless that's marked too" with scenarios {
  with_tool(() => {
    source = """
      tune top
      1 1 A4:LH D5:RH F5
      2 1 D5:RH F5:RH
      """
    expect answer(source) == """
      bar  beat  note  limb  effort  old  remarks
        1  1     A4    LH        10  LH   marked LH
        1  1     D5    RH        10  RH   marked RH
        1  1     F5    -          -  RH!  tune, UNPLAYABLE: no limb is free within reach
        2  1     D5    -          -  RH   marked RH, UNPLAYABLE: clashes with another marking
        2  1     F5    RH        10  RH!  tune, marked RH

                      effort  unplayable  in the tune
      old split           30           2            2
      new assignment      30           2            1
      Unplayable notes add no effort, so playing more of them can raise the score.

      Too demanding:
        bar 1: 1 unplayable note (1 in the tune)
        bar 2: 1 unplayable note

      """
  })
}

test "several notes go to save one of the tune" with scenarios {
  with_tool(() => {
    source = """
      tempo 120
      limit 10
      1 1 A4 D5
      1 1.25 C7*
      1 1.5 B4 E5
      1 3 C#7*
      """
    expect answer(source) == """
      bar  beat  note  limb  effort  old  remarks
        1  1     A4    LH        10  LH
        1  1     D5    -          -  RH   UNPLAYABLE: no limb is free within reach
        1  1.25  C7    RH        10  RH!  tune
        1  1.5   B4    LH        54  LH
        1  1.5   E5    -          -  RH   UNPLAYABLE: no limb is free within reach
        1  3     C#7   -          -  RH!  tune, UNPLAYABLE: no such bell

                      effort  unplayable  in the tune
      old split          128           2            2
      new assignment      74           3            1
      Unplayable notes add no effort, so playing more of them can raise the score.

      Too demanding:
        bar 1: 3 unplayable notes (1 in the tune), and effort of 37 a second, over her limit of 10

      """
  })
}

test "no note takes the place of a tune note that the tower lacks, or doubles a missing bell"
    with scenarios {
  with_tool(() => {
    source = """
      tune top
      1 1 A4 E5 D7
      2 1 C#3 C#5 G5 A5
      3 1 D3 D5 G5 A5
      """
    expect answer(source) == """
      bar  beat  note  limb  effort  old  remarks
        1  1     A4    LH        10  LH
        1  1     E5    RH        10  RH
        1  1     D7    -          -  RH!  tune, UNPLAYABLE: no such bell
        2  1     C#3   -          -  LF!  UNPLAYABLE: no such bell
        2  1     C#5   LH        10  RH   other hand
        2  1     G5    -          -  RH!  UNPLAYABLE: no limb is free within reach
        2  1     A5    RH        10  RH!  tune
        3  1     D3    LF        21  LF
        3  1     D5    -          -  RH   double, UNPLAYABLE: no limb is free within reach
        3  1     G5    LH        14  RH!  other hand
        3  1     A5    RH        10  RH!  tune

                      effort  unplayable  in the tune
      old split           61           6            3
      new assignment      85           4            1
      Unplayable notes add no effort, so playing more of them can raise the score.

      Too demanding:
        bar 1: 1 unplayable note (1 in the tune)
        bar 2: 2 unplayable notes
        bar 3: 1 unplayable note

      """
  })
}

test "a setting that finds no tune changes nothing" with scenarios {
  with_tool(() => {
    source = """
      tune top C6-C7
      tune top C6-C7 from 0
      1 1 G4 C5 E5
      1 3 A4 D5 F5:RH
      """
    expect answer(source) == """
      bar  beat  note  limb  effort  old  remarks
        1  1     G4    RF        18  LH   pedal for baton
        1  1     C5    LH        10  RH   other hand
        1  1     E5    RH        10  RH!
        1  3     A4    LH        10  LH
        1  3     D5    -          -  RH   UNPLAYABLE: no limb is free within reach
        1  3     F5    RH        10  RH!  marked RH

                      effort  unplayable
      old split           40           2
      new assignment      58           1
      Unplayable notes add no effort, so playing more of them can raise the score.

      Too demanding:
        bar 1: 1 unplayable note

      """
  })
}
