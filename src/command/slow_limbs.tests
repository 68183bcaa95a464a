// Slow limbs and wide keyboards, with which the easiest limb for one note can cost a later one.
import server/scenarios
import ../main { answer, with_tool }

// A foot is the easiest limb for each C3, but the chord needs both feet far from there.
const repeats_then_chord = """
  1 1 C3
  1 1.5 C3
  1 2 C3
  1 2.5 C3
  1 3 C3
  1 3.5 C3
  1 4 C3
  1 4.5 C3
  2 1 E4 G4 C5 E5
  """

test "with slow feet, a fist takes the repeated notes, so that the chord loses none"
    with scenarios {
  with_tool(() => {
    expect answer("feet speed 200\n{repeats_then_chord}") == """
      bar  beat  note  limb  effort  old  remarks
        1  1     C3    LH        38  LF   baton for pedal
        1  1.5   C3    LH        45  LF   baton for pedal
        1  2     C3    LH        45  LF   baton for pedal
        1  2.5   C3    LH        45  LF   baton for pedal
        1  3     C3    LH        45  LF   baton for pedal
        1  3.5   C3    LH        45  LF   baton for pedal
        1  4     C3    LH        45  LF   baton for pedal
        1  4.5   C3    LH        45  LF   baton for pedal
        2  1     E4    LF        28  LH   pedal for baton
        2  1     G4    RF        18  LH!  pedal for baton
        2  1     C5    LH       127  RH   other hand
        2  1     E5    RH        10  RH!

                      effort  unplayable
      old split          375           2
      new assignment     536           0
      Unplayable notes add no effort, so playing more of them can raise the score.

      No bar is too demanding.

      """
  })
}

test "with slow feet, the tune and its accompaniment are all played" with scenarios {
  with_tool(() => {
    expect answer("tune top\nfeet speed 200\n{repeats_then_chord}") == """
      bar  beat  note  limb  effort  old  remarks
        1  1     C3    LH        38  LF   tune, baton for pedal
        1  1.5   C3    LH        45  LF   tune, baton for pedal
        1  2     C3    LH        45  LF   tune, baton for pedal
        1  2.5   C3    LH        45  LF   tune, baton for pedal
        1  3     C3    LH        45  LF   tune, baton for pedal
        1  3.5   C3    LH        45  LF   tune, baton for pedal
        1  4     C3    LH        45  LF   tune, baton for pedal
        1  4.5   C3    LH        45  LF   tune, baton for pedal
        2  1     E4    LF        28  LH   pedal for baton
        2  1     G4    RF        18  LH!  pedal for baton
        2  1     C5    LH       127  RH   other hand
        2  1     E5    RH        10  RH!  tune

                      effort  unplayable  in the tune
      old split          375           2            1
      new assignment     536           0            0
      Unplayable notes add no effort, so playing more of them can raise the score.

      No bar is too demanding.

      """
  })
}

test "sparing a very slow foot loses no note" with scenarios {
  with_tool(() => {
    expect answer("feet speed 100\n{repeats_then_chord}\nspare RF") == """
      bar  beat  note  limb  effort  old  remarks
        1  1     C3    LH        38  LF   baton for pedal
        1  1.5   C3    LH        45  LF   baton for pedal
        1  2     C3    LH        45  LF   baton for pedal
        1  2.5   C3    LH        45  LF   baton for pedal
        1  3     C3    LH        45  LF   baton for pedal
        1  3.5   C3    LH        45  LF   baton for pedal
        1  4     C3    LH        45  LF   baton for pedal
        1  4.5   C3    LH        45  LF   baton for pedal
        2  1     E4    LF        28  LH   pedal for baton
        2  1     G4    RF        18  LH!  pedal for baton
        2  1     C5    LH       127  RH   other hand
        2  1     E5    RH        10  RH!

                      effort  unplayable  by RF
      old split          375           2      0
      new assignment     536           0      1
      Unplayable notes add no effort, so playing more of them can raise the score.

      No bar is too demanding.

      """
  })
}

test "slow feet cost no note inside a longer phrase" with scenarios {
  with_tool(() => {
    source = """
      feet speed 200
      1 1 G4
      1 2 G5
      1 3 E5
      1 4 A4
      2 1 B4
      2 2 G3
      2 3 E3
      2 4 D3
      3 1 C3
      3 1.5 C3
      3 2 C3
      3 2.5 C3
      3 3 C3
      3 3.5 C3
      3 4 C3
      3 4.5 C3
      4 1 E4 G4 C5 E5
      4 2 F5
      4 3 A5
      4 4 G5
      5 1 E5
      5 2 A5
      5 3 B5
      5 4 C6
      """
    expect answer(source) == """
      bar  beat  note  limb  effort  old  remarks
        1  1     G4    RH        13  LH   other hand
        1  2     G5    LH        14  RH   other hand
        1  3     E5    LH        19  RH   other hand
        1  4     A4    RH        14  LH   other hand
        2  1     B4    RH        15  LH   other hand
        2  2     G3    RF        19  RF
        2  3     E3    LF        20  LF
        2  4     D3    LH        35  LF   baton for pedal
        3  1     C3    LH        42  LF   baton for pedal
        3  1.5   C3    LH        45  LF   baton for pedal
        3  2     C3    LH        45  LF   baton for pedal
        3  2.5   C3    LH        45  LF   baton for pedal
        3  3     C3    LH        45  LF   baton for pedal
        3  3.5   C3    LH        45  LF   baton for pedal
        3  4     C3    LH        45  LF   baton for pedal
        3  4.5   C3    LH        45  LF   baton for pedal
        4  1     E4    LF        28  LH   pedal for baton
        4  1     G4    RF        18  LH!  pedal for baton
        4  1     C5    LH       127  RH   other hand
        4  1     E5    RH        10  RH!
        4  2     F5    RH        14  RH
        4  3     A5    RH        17  RH
        4  4     G5    RH        14  RH
        5  1     E5    LH        16  RH   other hand
        5  2     A5    RH        12  RH
        5  3     B5    RH        14  RH
        5  4     C6    RH        14  RH

                      effort  unplayable
      old split          714           2
      new assignment     790           0
      Unplayable notes add no effort, so playing more of them can raise the score.

      No bar is too demanding.

      """
  })
}

test "a slow stroke of the feet costs no note that she could play" with scenarios {
  with_tool(() => {
    source = """
      feet stroke 2000
      tempo 45
      1 1 D3
      1 1.25 D3
      1 1.5 D3
      1 1.75 D3
      1 2 D3
      1 2.25 D3
      1 2.5 D3
      1 2.75 D3
      1 3 E4 F#4 G4 B4
      """
    expect answer(source) == """
      bar  beat  note  limb  effort  old  remarks
        1  1     D3    LH        35  LF   baton for pedal
        1  1.25  D3    LH        52  LF!  baton for pedal
        1  1.5   D3    LH        52  LF!  baton for pedal
        1  1.75  D3    LH        52  LF!  baton for pedal
        1  2     D3    LH        52  LF!  baton for pedal
        1  2.25  D3    LH        52  LF!  baton for pedal
        1  2.5   D3    LH        52  LF   baton for pedal
        1  2.75  D3    LH        52  LF!  baton for pedal
        1  3     E4    LH       126  LH
        1  3     F#4   LF        31  LH!  pedal for baton
        1  3     G4    RF        18  LH!  pedal for baton
        1  3     B4    RH        11  LH!  other hand

                      effort  unplayable
      old split          156           9
      new assignment     585           0
      Unplayable notes add no effort, so playing more of them can raise the score.

      No bar is too demanding.

      """
  })
}

test "slow hands cost no note that she could play" with scenarios {
  with_tool(() => {
    source = """
      hands speed 800
      tempo 105
      1 1 D3
      1 1.25 D3
      1 1.5 D3
      1 1.75 D3
      1 2 D3
      1 2.25 D3
      1 2.5 D3
      1 2.75 D3
      1 3 D3
      1 3.25 D#4 E4 A#4 C#5
      """
    expect answer(source) == """
      bar  beat  note  limb  effort  old  remarks
        1  1     D3    LH        35  LF   baton for pedal
        1  1.25  D3    LF        21  LF!
        1  1.5   D3    LH        58  LF   baton for pedal
        1  1.75  D3    LF        97  LF!
        1  2     D3    LH        58  LF   baton for pedal
        1  2.25  D3    LH       130  LF!  baton for pedal
        1  2.5   D3    LH       132  LF   baton for pedal
        1  2.75  D3    LH       130  LF!  baton for pedal
        1  3     D3    LH       130  LF   baton for pedal
        1  3.25  D#4   LF       143  LH   pedal for baton
        1  3.25  E4    RF        18  LH!  pedal for baton
        1  3.25  A#4   -          -  LH!  UNPLAYABLE: no limb is free within reach
        1  3.25  C#5   RH        10  RH

                      effort  unplayable
      old split          435           6
      new assignment     962           1
      Unplayable notes add no effort, so playing more of them can raise the score.

      Too demanding:
        bar 1: 1 unplayable note, and effort of 421 a second, over her limit of 400

      """
  })
}

test "a wider pedalboard costs no note that she could play" with scenarios {
  with_tool(() => {
    source = """
      bells G2 Bb2-C7
      pedals G2 Bb2-C5
      tempo 105
      1 1 G2
      1 1.25 G2
      1 1.5 G2
      1 1.75 G2
      1 2 G2
      1 2.25 G2
      1 2.5 G2
      1 2.75 G2
      1 3 G2
      1 3.25 G2
      1 3.5 G2
      1 3.75 E4 G4 C5 G5
      """
    expect answer(source) == """
      bar  beat  note  limb  effort  old  remarks
        1  1     G2    LF        23  LF
        1  1.25  G2    LH        46  LF!  baton for pedal
        1  1.5   G2    RH        65  LF   baton for pedal
        1  1.75  G2    LH        69  LF!  baton for pedal
        1  2     G2    RH        88  LF   baton for pedal
        1  2.25  G2    LH        69  LF!  baton for pedal
        1  2.5   G2    RH        89  LF   baton for pedal
        1  2.75  G2    LH        70  LF!  baton for pedal
        1  3     G2    RH        88  LF   baton for pedal
        1  3.25  G2    LH        69  LF!  baton for pedal
        1  3.5   G2    LH       141  LF   baton for pedal
        1  3.75  E4    RH       140  LH   other hand
        1  3.75  G4    LF        33  LH!  pedal for baton
        1  3.75  C5    RF        18  RH   pedal for baton
        1  3.75  G5    -          -  RH!  UNPLAYABLE: no limb is free within reach

                      effort  unplayable
      old split          542           7
      new assignment    1008           1
      Unplayable notes add no effort, so playing more of them can raise the score.

      Too demanding:
        bar 1: 1 unplayable note, and effort of 441 a second, over her limit of 400

      """
  })
}
