import ./arrangement
import ./testing/random_tunes

// The names of the notes that have the role.
fn named(text: Str, wanted: Role) -> Text {
  arrangement.read(text).notes.filter(note => note.role == wanted).map(note => note.name).join(" ")
}

fn tune(text: Str) -> Text { named(text, :tune) }
fn double(text: Str) -> Text { named(text, :double) }

test "the tune is the top or the bottom of each chord, on one line or several" {
  notes = "1 1 E5 C4\n1 2 D5\n1 1+0/2 G4"
  expect tune("tune top\n{notes}") == "E5 D5"
  expect tune("tune bottom\n{notes}") == "C4 D5"
  expect tune("{each("", "tune none")}\n{notes}") == ""
}

test "only the setting's pitches are considered" {
  expect tune("tune top C5-C6 A6\n1 1 C4 D5 G6\n1 2 C4 B4\n1 3 C5 A6 B6") == "D5 A6"
  expect tune("tune bottom C5-C6\n1 1 C4 D5 G5\n1 2 C7") == "D5"
}

test "a setting lasts until the next change, in whatever order they're written" {
  notes = "0 1 C4 C5\n1 1 D4 D5\n2 1 E4 E5\n3 1 F4 F5\n4 1 G4 G5"
  expect tune("tune none from 4\n{notes}\ntune bottom from 3\ntune top from 1") == "D5 E5 F4"
}

test "in a chord with stars, they alone are the tune" {
  setting = each("top", "bottom", "none", "top C7")
  expect tune("tune {setting}\n1 1 C4 E4*:LH\n1 1 G4* C5") == "E4 G4"
}

expect tune("tune top\n1 1 C5 D7") == "D7"

test "a chord across a bar line goes by each note's own setting" {
  notes = "tempo 70\n0 4.9999 C5 D5\n1 1 E4 F4"
  expect tune("tune top\n{notes}") == "D5"
  expect tune("tune top\ntune bottom from 1\n{notes}") == "E4 D5"
}

test "a double is whole octaves from a tune note or a lower note" {
  expect double("tune top\n1 1 C3 E4 C5 E5 G5 G6") == "C5 E5 G5"
  expect double("1 1 C4* E4 C5:RH E6 C8") == "C5 E6 C8"
  expect double("1 1 C4 Db4 C#5 G5*") == "C#5"
}

test "the lowest note, a tune note and a chord with no tune have no doubles" {
  expect double("tune top\n1 1 C3 C5\n1 2 C4* C5*") == ""
  expect double("tune top C6-C7\n1 1 C3 C4 C5") == ""
}

test "a note doesn't double one that the tower lacks" {
  expect double("tune top\n1 1 C#3 C#5 A5\n1 2 C3 D5 D7") == ""
  expect double("tune top\n1 1 C#3 C#4 C#5 A5\n1 2 B2 C4 C5") == "C#5 C4"
}

test "every note of a drawn piece has the role that the rules give it" (seed: u64) {
  for drawn in [random_tunes.draw(seed), random_tunes.thick(seed)] {
    expect arrangement.read(drawn.text()).notes.map(it => (it.role == :tune, it.role == :double))
      == drawn.notes.map(it => (it.is_tune, it.is_double))
  }
}

test "some of a piece's notes get the roles that they'd have if only they were written" (
  seed: u64,
) {
  drawn = random_tunes.thick(seed)
  piece = arrangement.read(drawn.text())
  expect with_roles(piece.tower, piece.notes.filter(note => note.pitch % 5 < 3))
    == arrangement.read(drawn.text_with(note => note.written.pitch % 5 < 3)).notes
}
