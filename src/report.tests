import random
import ./testing/random_settings { Pace, key_line }
import ./testing/random_tunes

fn report(source: Str) -> Text {
  piece = arrangement.read(source)
  text(piece, plan.make(piece))
}

fn last_part(source: Str) -> Text { report(source).split_text("\n\n").last() else "" }

test "each change of limb and each unplayable note is explained" {
  source = """
    pedals C3 D3 G4
    1 1 G4 C5 E5
    1 3 A3 C6:RH
    2 1 C3 D3
    3 1 C#3 C6:LF
    3 3 C5:LH E5:LH
    4 1 A4 C5 C7
    """
  expect report(source) == """
    bar  beat  note  limb  effort  old  remarks
      1  1     G4    RF        18  LH   pedal for baton
      1  1     C5    LH        10  RH   other hand
      1  1     E5    RH        10  RH!
      1  3     A3    LH        25  RF!  baton for pedal
      1  3     C6    RH        10  RH   marked RH
      2  1     C3    LF        22  LF
      2  1     D3    RF        27  LF!  other foot
      3  1     C#3   -          -  LF!  UNPLAYABLE: no such bell
      3  1     C6    -          -  LF!  marked LF, UNPLAYABLE: no such pedal
      3  3     C5    LH        10  LH   marked LH
      3  3     E5    -          -  LH!  marked LH, UNPLAYABLE: clashes with another marking
      4  1     A4    LH        10  LH
      4  1     C5    RH        10  RH
      4  1     C7    -          -  RH!  UNPLAYABLE: no limb is free within reach

                    effort  unplayable
    old split           82           7
    new assignment     152           4
    Unplayable notes add no effort, so playing more of them can raise the score.

    Too demanding:
      bar 3: 3 unplayable notes
      bar 4: 1 unplayable note

    """
}

// A lone C6 costs 10.
test "a bar is too demanding only above her limit, at its own tempo and meter" {
  expect last_part("limit 5\nbeats 2\n1 1 C6") == "No bar is too demanding.\n"
  expect last_part("limit 5\nbeats 2\ntempo 61 from 3\nbeats 1 from 5\n1 1 C6\n3 1 C6\n5 1 C6")
    == """
      Too demanding:
        bar 3: effort of 6 a second, over her limit of 5
        bar 5: effort of 11 a second, over her limit of 5

      """
}

expect last_part("limit 2\n0 4 C6 C8")
  == "Too demanding:\n  bar 0: 1 unplayable note, and effort of 3 a second, over her limit of 2\n"

test "a pickup is judged over the whole of bar 0, or alone if that bar has just its beats" {
  expect last_part("limit 5\n0 4 G4\n1 1 C5") == "No bar is too demanding.\n"
  expect last_part("limit 5\nbeats 1\nbeats 4 from 1\n0 1 G4\n1 1 C5")
    == "Too demanding:\n  bar 0: effort of 10 a second, over her limit of 5\n"
}

// The old split gives both notes to the right fist, for 10 and 33. Two fists take 12 and 10.
test "the least effort comes before her limit, and a bar that it puts over the limit is listed" {
  settings = "limit 20\ntempo 120\nbeats 1\nbeats 4 from 2"
  expect last_part("{settings}\n1 1 E5:RH\n2 1 A5:RH") == "No bar is too demanding.\n"
  expect last_part("{settings}\n1 1 E5\n2 1 A5")
    == "Too demanding:\n  bar 1: effort of 24 a second, over her limit of 20\n"
}

test "a bar that only the old split couldn't play isn't listed" {
  expect last_part("1 1 C5 E5") == "No bar is too demanding.\n"
}

// The three parts of a report, as the words on each of their lines.
fn printed_words(source: Str) -> List<List<List<Text>>> {
  piece = arrangement.read(source)
  printed = text(piece, plan.make(piece, width: 8))
  printed.split_text("\n\n").map(part => part.lines().map(line => line.words().map(it => "{it}")))
}

// A dash stands for an unplayable note.
fn printed_effort(row: [Text]) -> Int {
  if row[4] == "-" { 0 } else { row[4].to_int() else panic("an effort is a number") }
}

test "every note is printed once, with a limb that may have it or as unplayable" (seed: u64) {
  drawn = random_settings.draw(seed)
  parts = printed_words(drawn.text)
  rows = parts[0][1..]
  expect rows.size == drawn.notes.size
  for index, note in drawn.notes {
    row = rows[index]
    expect row[..3].join(" ") == "{note.bar} {note.beat} {note.name}"
    expect (row[3] == "-") == row.has("UNPLAYABLE:") and (row[3] == "-") == (row[4] == "-")
    if row[3] == "-" { continue }
    expect drawn.bells.has(note.pitch)
    expect row[3] is "LH" | "RH" or (row[3] is "LF" | "RF" and drawn.pedals.has(note.pitch))
    if note.marking is some(marked) { expect row[3] == marked.label }
  }

  expect parts[1][1][3] == "{rows.count(row => row[5].ends_with("!"))}"
  expect parts[1][2].join(" ")
    == "new assignment {rows.sum(row => printed_effort(row))} {rows.count(row => row[3] == "-")}"
}

test "the bars that are listed are just those that the printed notes make too demanding" (
  seed: u64,
) {
  drawn = random_settings.draw(seed)
  parts = printed_words(drawn.text)
  var expected = List<Text>()
  for bar, Pace { tempo, meter } in drawn.paces {
    rows = parts[0][1..].filter(row => row[0] == "{bar}")
    var reasons = List<Text>()
    unplayable = rows.count(row => row[3] == "-")
    if unplayable > 0 {
      reasons.push("{unplayable} unplayable {if unplayable == 1 { "note" } else { "notes" }}")
    }

    // The bar lasts 60 * meter / tempo seconds.
    var rate = 0
    points = rows.sum(row => printed_effort(row))
    while rate * 60 * meter < points * tempo { rate += 1 }
    if rate > drawn.limit {
      reasons.push("effort of {rate} a second, over her limit of {drawn.limit}")
    }

    if not reasons.is_empty() { expected.push("bar {bar}: {reasons.join(", and ")}") }
  }

  expect parts[2].map(words => words.join(" "))
    == ["{if expected.is_empty() { "No bar is too demanding." } else { "Too demanding:" }}"]
      + expected
}

test "two ways of writing the same bells, with the same pedals among them, get one answer" (
  seed: u64,
) {
  set_time_limit(120s)
  drawn = random_settings.draw(seed, most_notes: 20)
  var rng = random.new(seed)
  bells = key_line(edit rng, "bells", drawn.bells)
  pedals = drawn.pedals.filter(pitch => drawn.bells.has(pitch))
  answer = printed_words(drawn.with_tower(bells, key_line(edit rng, "pedals", pedals)))
  expect printed_words(drawn.text) == answer

  // These pedals are below, within and above the tower's range, and are written before the bells.
  var with_strays = copy pedals
  for pitch in 12..=127 {
    if not drawn.bells.has(pitch) and rng.below(4) == 0 { with_strays.add(pitch) }
  }

  expect printed_words(drawn.with_tower(key_line(edit rng, "pedals", with_strays), bells)) == answer

  // The usual pedals are C3, and D3 to G4.
  usual = key_line(edit rng, "pedals", drawn.bells.filter(pitch => pitch is 48 | 50..=67))
  expect printed_words(drawn.with_tower(bells, "")) == printed_words(drawn.with_tower(bells, usual))
}

test "the tune and the unplayable doubles are named first in the remarks, and counted" {
  expect report("limit 2\n1 1 C3 C4 C5*:RH C7:LF\n1 3 C#3 D7*\n2 1 C8") == """
    bar  beat  note  limb  effort  old  remarks
      1  1     C3    LF        22  LF
      1  1     C4    RF        18  LH   pedal for baton
      1  1     C5    RH        10  RH   tune, marked RH
      1  1     C7    -          -  LF!  double, marked LF, UNPLAYABLE: no such pedal
      1  3     C#3   -          -  LF!  UNPLAYABLE: no such bell
      1  3     D7    -          -  RH!  tune, UNPLAYABLE: no such bell
      2  1     C8    -          -  RH!  UNPLAYABLE: no such bell

                    effort  unplayable  in the tune
    old split           52           4            1
    new assignment      50           4            1
    Unplayable notes add no effort, so playing more of them can raise the score.

    Too demanding:
      bar 1: 3 unplayable notes (1 in the tune), and effort of 13 a second, over her limit of 2
      bar 2: 1 unplayable note

    """
}

test "what's printed about the tune and the doubles agrees with the notes" (seed: u64) {
  set_time_limit(120s)
  for drawn in [random_tunes.draw(seed), random_tunes.thick(seed)] {
    parts = printed_words(drawn.text())
    var old_unplayable = 0, unplayable = Map<Int, Int>()
    for index, note in drawn.notes {
      row = parts[0][index + 1]
      first_remark = (row.get(6) else "").trim_suffix(",")
      expect row[2] == note.written.name
      expect (first_remark == "tune") == note.is_tune
      expect (first_remark == "double") == (note.is_double and row[3] == "-")
      if note.is_tune and row[5].ends_with("!") { old_unplayable += 1 }
      if note.is_tune and row[3] == "-" { unplayable.increment(note.written.bar) }
    }

    if drawn.notes.any(note => note.is_tune) {
      expect parts[1][0].join(" ") == "effort unplayable in the tune"
      expect parts[1][1][4] == "{old_unplayable}"
        and parts[1][2][4] == "{unplayable.values().sum()}"
    } else {
      expect parts == printed_words(drawn.text_without_tune())
    }

    expect parts[2].filter(line => line.has("in")).map(line => "{line[1]} {line[5]}")
      == unplayable.map((bar, count) => "{bar}: ({count}")
  }
}

test "the scores' last column counts the notes that the spared limb plays" {
  expect report("spare RH\n1 1 C5*:RH E5:RH\n1 3 C3").split_text("\n\n")[1] == """
                    effort  unplayable  in the tune  by RH
    old split           32           1            0      1
    new assignment      32           1            0      1
    Unplayable notes add no effort, so playing more of them can raise the score.
    """
}

test "what's printed about the spared limb agrees with the notes" (seed: u64, spared: Limb) {
  set_time_limit(120s)
  parts = printed_words(random_tunes.draw(seed, most_notes: 20).sparing(spared).text())
  (rows, totals) = (parts[0][1..], parts[1])
  expect totals[0].last_items(2).join(" ") == "by {spared.label}"
  expect totals[1].last() == "{rows.count(row => row[5] == spared.label)}"
  expect totals[2].last() == "{rows.count(row => row[3] == spared.label)}"
}
