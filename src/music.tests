expect ["C4", "D4", "E4", "F4", "G4", "A4", "B4"].filter_map(name => read_pitch(name))
  == [60, 62, 64, 65, 67, 69, 71]

expect read_pitch("C#4") == 61 and read_pitch("Db4") == 61
expect read_pitch("Cb4") == 59 and read_pitch("B#3") == 60
expect read_pitch("C0") == 12 and read_pitch("G9") == 127
expect read_limb("LF") == :left_foot and read_limb("lf") is none

test "other names aren't pitches" {
  expect read_pitch(each("", "C", "H4", "c4", "C##4", "C10", "Cb0", "G#9", "é4", "C#")) is none
}

test "a limb needs a key, and mustn't go against a marking" {
  tower = Tower(bells: Set.of<Pitch>([48, 72]), pedals: Set.of<Pitch>([48, 49]))
  low = Note { bar: 1, beat: "1", name: "C3", pitch: 48, ms: 0, marking: none }
  expect allowed(tower, low) == "LH RH LF RF"
  expect allowed(tower, Note { ..low, marking: :right_foot }) == "RF"
  expect allowed(tower, Note { ..low, pitch: 72 }) == "LH RH"
  expect allowed(tower, Note { ..low, pitch: 72, marking: :right_foot }) == ""
  expect allowed(tower, Note { ..low, pitch: 49 }) == ""
}

fn allowed(tower: Tower, note: Note) -> Text {
  Limb.all.filter(limb => tower.allows(limb, note)).map(limb => limb.label).join(" ")
}
