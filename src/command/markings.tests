// What becomes of the notes that she marked for a limb.
import server/scenarios { run_command }
import ../main { rows, with_tool }

test "unmarked notes in a thick, fast passage don't cost a marked one" with scenarios {
  passage = """
    tempo 144
    pedals C3-C5
    1 1.25 E4 D6
    1 1.375 A#3
    1 1.5 E6
    1 1.625 A#3 G#6 G5
    1 1.75 G#3:LH F6 A#4
    1 1.875 D3
    1 2 E6
    1 2.125 G4 A6
    1 2.25 G#6
    1 2.5 F#6:LH
    1 3.375 A3:LH
    """
  with_tool(() => {
    clash = "1 2.5 F#6 - - LH! marked LH, UNPLAYABLE: clashes with another marking"
    expect rows("tempo 144\npedals C3-C5\n1 1.75 G#3:LH\n1 2.5 F#6:LH\n1 3.375 A3:LH")
      == ["1 1.75 G#3 LH 26 LH marked LH", clash, "1 3.375 A3 LH 31 LH marked LH"]
    expect rows(passage).filter(row => row.contains("marked LH, UNPLAYABLE")) == [clash]

    // The best answers tie at this score, which a search of 65,000 positions doesn't improve on.
    expect run_command("", input: passage).stdout.contains("new assignment     282          10")
  })
}

test "two markings that clash cost one of those notes, and no other" with scenarios {
  passage = """
    tempo 120
    0 4.75 D#5
    1 1.25 D#3 G3 C5
    1 1.5 G5
    1 2 D3
    1 2.25 F6
    1 2.5 F#3 F4
    1 2.75 F3:RH
    1 3.5 C6:RH
    """
  with_tool(() => {
    expect rows(passage).filter(row => row.contains("UNPLAYABLE"))
      == ["1 2.75 F3 - - RH! marked RH, UNPLAYABLE: clashes with another marking"]
  })
}
