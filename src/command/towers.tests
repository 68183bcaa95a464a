// Towers with other bells and pedals than the usual ones.
import server/scenarios
import ../main { answer, with_tool }

test "a tower of three octaves gets the same answer with its pedals written or left out"
    with scenarios {
  with_tool(() => {
    pedals = each("", "pedals C4-G4")
    expect answer("bells C4-C7\n{pedals}\n1 1 C5\n1 2 G5\n1 3 E5\n1 4 C6\n") == """
      bar  beat  note  limb  effort  old  remarks
        1  1     C5    RH        10  RH
        1  2     G5    RH        10  RH
        1  3     E5    RH        10  RH
        1  4     C6    RH        10  RH

                      effort  unplayable
      old split           40           0
      new assignment      40           0

      No bar is too demanding.

      """
  })
}

test "a usual pedal below the lowest bell doesn't widen the pedalboard" with scenarios {
  with_tool(() => {
    expect answer("bells D3-C7\n1 1 D3\n1 2 F3\n1 3 E3 G5\n") == """
      bar  beat  note  limb  effort  old  remarks
        1  1     D3    LF        21  LF
        1  2     F3    LF        20  LF
        1  3     E3    LF        20  LF
        1  3     G5    RH        10  RH

                      effort  unplayable
      old split           71           0
      new assignment      71           0

      No bar is too demanding.

      """
  })
}

test "written pedals above the highest bell don't widen the pedalboard" with scenarios {
  with_tool(() => {
    tower = "pedals C3-C6\nbells C3-C5\ntempo 48\ntempo 40 from 2"
    expect answer("{tower}\n1 3 C3:LF\n1 4 G3:LF\n2 1 D3:LF\n2 2 E3:LF\n") == """
      bar  beat  note  limb  effort  old  remarks
        1  3     C3    LF        22  LF   marked LF
        1  4     G3    LF        54  LF   marked LF
        2  1     D3    LF        46  LF   marked LF
        2  2     E3    LF        20  LF   marked LF

                      effort  unplayable
      old split          142           0
      new assignment     142           0

      No bar is too demanding.

      """
  })
}

test "slow feet don't matter where no pedal has a bell" with scenarios {
  with_tool(() => {
    pedals = each("", "pedals")
    expect answer("bells C5-C7\n{pedals}\nfeet speed 300\ntempo 30\n1 1 E5\n1 2 C7\n1 3 G5\n")
      == """
        bar  beat  note  limb  effort  old  remarks
          1  1     E5    RH        10  RH
          1  2     C7    RH        10  RH
          1  3     G5    RH        10  RH

                        effort  unplayable
        old split           30           0
        new assignment      30           0

        No bar is too demanding.

        """
  })
}

test "a note that the tower lacks has no such bell, even if it's marked for a foot" with scenarios {
  with_tool(() => {
    notes = "1 1 C3:LF\n1 2 A4:RF\n1 3 G3\n1 4 C4:LF\n2 1 G4:LF\n"
    expect answer("bells C4-C7\npedals C3-G4\n{notes}") == """
      bar  beat  note  limb  effort  old  remarks
        1  1     C3    -          -  LF!  marked LF, UNPLAYABLE: no such bell
        1  2     A4    -          -  RF!  marked RF, UNPLAYABLE: no such pedal
        1  3     G3    -          -  RF!  UNPLAYABLE: no such bell
        1  4     C4    LF        24  LF   marked LF
        2  1     G4    LF        33  LF   marked LF

                      effort  unplayable
      old split           57           3
      new assignment      57           3
      Unplayable notes add no effort, so playing more of them can raise the score.

      Too demanding:
        bar 1: 3 unplayable notes

      """
  })
}

test "the usual pedals all count on the usual tower" with scenarios {
  with_tool(() => {
    expect answer("1 1 C5:RH\n1 2 G5:RH\n1 3 E5:RH\n1 4 C6:RH\n") == """
      bar  beat  note  limb  effort  old  remarks
        1  1     C5    RH        10  RH   marked RH
        1  2     G5    RH        24  RH   marked RH
        1  3     E5    RH        17  RH   marked RH
        1  4     C6    RH        27  RH   marked RH

                      effort  unplayable
      old split           78           0
      new assignment      78           0

      No bar is too demanding.

      """
  })
}

test "a tower with no pedals leaves every note to the fists" with scenarios {
  with_tool(() => {
    expect answer("pedals\nhands reach 300\n1 1 C3 C4\n1 3 G4 E5\n2 1 C3:LF\n") == """
      bar  beat  note  limb  effort  old  remarks
        1  1     C3    -          -  LF!  UNPLAYABLE: no limb is free within reach
        1  1     C4    LH        20  LH
        1  3     G4    LH        10  LH
        1  3     E5    RH        10  RH
        2  1     C3    -          -  LF!  marked LF, UNPLAYABLE: no such pedal

                      effort  unplayable
      old split           40           2
      new assignment      40           2
      Unplayable notes add no effort, so playing more of them can raise the score.

      Too demanding:
        bar 1: 1 unplayable note
        bar 2: 1 unplayable note

      """
  })
}
