import ./arrangement

test "a score adds up the notes that are played, and counts the others" {
  notes = arrangement.read("1 1 C5\n1 2 C5\n1 3 C3").notes
  strokes: List<Stroke?> = [
    Stroke { limb: :left_hand, effort: 3 },
    none,
    Stroke { limb: :left_foot, effort: 4 },
  ]
  expect effort(strokes) == 7 and unplayable(notes, strokes).all == 1
}
