// These tests call the real Python module.
import ./arrangement
import ./old_module { OldModule }

// The old split's limb and effort for each note, or a dash if it's unplayable.
fn old_split(text: Str) -> Text {
  piece = arrangement.read(text)
  limbs = OldModule.split(piece.notes.map(note => (note.pitch, note.marking)))
  strokes =
    priced(old_module.prices_for(piece), piece.tower, piece.notes, limbs.map(limb => some(limb)))
  strokes.map(each => if each is some(it) { "{it.limb.label}{it.effort}" } else { "-" }).join(" ")
}

expect old_split("1 1 C3 G3 G4 C5") == "LF22 RF19 LH10 RH10"
expect old_split("1 1 C3:LH") == "LH38"
expect old_split("1 1 C5 E5") == "RH10 -"

test "the tower rules out what her module would have priced" {
  expect old_split("1 1 C#3") == "-"
  expect old_split("pedals G3\n1 1 C3 G3") == "- RF19"
  expect old_split("1 1 C6:RF") == "-"
}

test "her measurements reach her module" {
  expect old_split("1 1 C5\n1 1.602 C6") == "RH10 RH51"
  expect old_split("hands speed 500\n1 1 C5\n1 1.602 C6") == "RH10 -"
  expect old_split("hands reach 100\n1 1 G4 C6") == "LH10 -"
  expect old_split("feet stroke 600\n1 1 C3\n1 1.5 C3") == "LF22 -"
}
