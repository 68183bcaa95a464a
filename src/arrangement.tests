import ./testing/random_settings

test "notes come back in order, with their spelling, time and marking" {
  text =
    "\u{feff}2 1 Db4  # the end\r\n\n1 2.5 G5:RH C#3\ntempo 120\nbeats 3\ntempo 60 from 2\n2 2 C4"
  expect read(text).notes == [
    Note { bar: 1, beat: "2.5", name: "C#3", pitch: 49, ms: 2250, marking: none },
    Note { bar: 1, beat: "2.5", name: "G5", pitch: 79, ms: 2250, marking: :right_hand },
    Note { bar: 2, beat: "1", name: "Db4", pitch: 61, ms: 3000, marking: none },
    Note { bar: 2, beat: "2", name: "C4", pitch: 60, ms: 4000, marking: none },
  ]
}

test "the usual tower has four octaves, without the lowest C sharp" {
  piece = read("")
  expect piece.notes.is_empty() and piece.limit == 400
  expect piece.tower.bells.size == 48 and not piece.tower.bells.has(49)
  expect piece.tower.pedals == Set.of(piece.tower.bells.keys().filter(pitch => pitch <= 67))
}

test "settings describe the tower and the player" {
  piece = read("bells Bb2 C3-D3\npedals\nhands reach 900\nfeet speed 7\nfeet stroke 8\nlimit 50")
  expect piece.tower.bells == Set.of<Pitch>([46, 48, 49, 50]) and piece.tower.pedals.is_empty()
  expect piece.hands == Ability { reach: 900 } and piece.feet == Ability { speed: 7, stroke: 8 }
  expect piece.limit == 50
}

fn mistake(text: Str) -> Text {
  _ = read(text) catch e { return "{e.line}: {e.message}" }
  "accepted"
}

expect mistake("\n1 1") == "2: expected a setting, or a bar, a beat and notes"
expect mistake("tempi 90 from 2") == "1: expected a setting, or a bar, a beat and notes"
expect mistake("1 1 H4") == "1: expected a pitch such as C4, F#3 or Bb5, but found 'H4'"
expect mistake("1 1 C4:") == "1: expected LH, RH, LF or RF, but found ''"
expect mistake("1 0 C4") == "1: expected a beat such as 2, 2.5 or 2+1/3, but found '0'"
expect mistake("1 4 C4\nbeats 3") == "1: bar 1 has no beat 4"
expect mistake("1000000 1 C4") == "1: expected a bar from 0 to 999999, but found '1000000'"
expect mistake("1 1.5 C#4\n1 1+1/2 Db4") == "2: Db4 is already struck at that time"
expect mistake("tempo 0") == "1: a tempo is 1 to 9999"
expect mistake("tempo fast") == "1: expected a number, but found 'fast'"
expect mistake("beats 0") == "1: a bar has 1 to 999 beats"
expect mistake("tempo 90 at 3") == "1: expected 'from' and a bar, but found 'at 3'"
expect mistake("tempo 90\ntempo 80") == "2: that's already been set"
expect mistake("pedals\npedals C3") == "2: that's already been set"
expect mistake("bells C7-C3") == "1: expected a range from low to high, but found 'C7-C3'"
expect mistake("hands size 9") == "1: expected reach, speed or stroke, but found 'size'"
expect mistake("feet speed 0") == "1: expected a number from 1 to 999999, but found '0'"

const sample = "bells C3-C7\nfeet reach 9\ntempo 90 from 2\nbeats 3\n1 2+1/3 C#4:LH # a\n2 1.5 E4"

test "damaged text is read, or refused at one of its lines" (at: u8, inserted: Text, cut: Bool) {
  split = Int(at) % sample.size
  text = sample[..split] + inserted + if cut { "" } else { sample[split..] }
  _ = read(text) catch e {
    expect 1 <= e.line <= with_plain_line_ends(text).lines().size
    return
  }
}

// At most of these, a beat isn't a whole number of milliseconds, or of any decimal unit.
table Pace | tempo: Int {
  largo    | 54
  adagio   | 63
  andante  | 72
  moderato | 90
  allegro  | 132
  presto   | 144
}

type Beats = Int where 1 <= it <= 5

// The settings that start at a bar, if any.
data Changes { pace: Pace?, beats: Beats? }

// A twelfth of a beat is a whole number of ticks at each of those tempos, and at 60.
const ticks_per_ms = 54 * 63 * 11

test "a note's time is all that came before it, rounded down once" (bars: List<Changes>) {
  var text = "", tempo = 60, meter = 4, ticks = 0, times = List<Int>()
  for bar, changes in bars {
    if changes.pace is some(pace) {
      tempo = pace.tempo
      text.add("tempo {tempo} from {bar}\n")
    }

    if changes.beats is some(beats) {
      meter = beats
      text.add("beats {meter} from {bar}\n")
    }

    for twelfth in 0..12 * meter {
      text = "{bar} {twelfth / 12 + 1}+{twelfth % 12}/12 C4\n{text}"
      times.push(ticks / ticks_per_ms)
      ticks += 5000 * ticks_per_ms / tempo
    }
  }

  expect read(text).notes.map(note => Int(note.ms)) == times
}

type EarlyBar = Int where 1 <= it <= 8

test "repeating the tempo or the meter moves no note" (
  tempo: Tempo,
  meter: Meter,
  repeats: Map<EarlyBar, Bool>,
) {
  var plain = "tempo {tempo}\nbeats {meter}\n", settings = ""
  for bar in 0..10 {
    for twelfth in 0..12 { plain.add("{bar} 1+{twelfth}/12 C{twelfth % 9}\n") }
  }

  for bar, is_tempo in repeats {
    settings.add(if is_tempo { "tempo {tempo} from {bar}\n" } else { "beats {meter} from {bar}\n" })
  }

  expect read(plain + settings).notes == read(plain).notes
}

test "every note and setting is read as it was written, in whatever order" (seed: u64) {
  drawn = random_settings.draw(seed)
  piece = read(drawn.text)
  expect piece.notes.map(it => (Int(it.bar), it.beat, it.name, Int(it.pitch), it.marking))
    == drawn.notes.map(it => (it.bar, it.beat, it.name, it.pitch, it.marking))
  expect Set.of(piece.tower.bells.map(pitch => Int(pitch))) == drawn.bells
  expect Set.of(piece.tower.pedals.map(pitch => Int(pitch)))
    == drawn.pedals.filter(pitch => drawn.bells.has(pitch))
  expect piece.limit == drawn.limit
  for bar, pace in drawn.paces {
    expect piece.timeline.tempo(bar) == pace.tempo and piece.timeline.meter(bar) == pace.meter
  }
}

test "a comment doesn't swallow the notes of a file whose lines end in CR" {
  expect read("# An air\r1 1 C4  # softly\r1 2 D4\r").notes.map(note => note.name) == ["C4", "D4"]
}

// All that Unicode says must end a line. Word processors put some of them in pasted text.
table LineEnd         | written: Str {
  lf                  | "\n"
  cr_lf               | "\r\n"
  cr                  | "\r"
  vertical_tab        | "\u{b}"
  form_feed           | "\u{c}"
  next_line           | "\u{85}"
  line_separator      | "\u{2028}"
  paragraph_separator | "\u{2029}"
}

test "however its lines end, comments take nothing from a piece" (seed: u64, ends: [LineEnd; 3]) {
  plain = random_settings.draw(seed).text
  var text = ""
  for index, line in plain.lines() {
    text.add("{line}{if index % 2 == 0 { " # 1 1 C4 – très doux" } else { "" }}")
    text.add(ends[index % 3].written)
  }

  expect read(text) == read(plain)
  expect mistake(text + "1 1 H4").starts_with("{plain.lines().size + 1}: expected a pitch")
}

expect mistake("tune") == "1: expected a setting, or a bar, a beat and notes"
expect mistake("tune middle") == "1: expected top, bottom or none, but found 'middle'"
expect mistake("tune from 2") == "1: expected top, bottom or none, but found 'from'"
expect mistake("tune none C5") == "1: expected 'from' and a bar, but found 'C5'"
expect mistake("tune top from") == "1: expected 'from' and a bar, but found 'from'"
expect mistake("tune top from 2 C5") == "1: expected 'from' and a bar, but found 'from 2 C5'"
expect mistake("tune top C7-C5") == "1: expected a range from low to high, but found 'C7-C5'"
expect mistake("tune top C5*") == "1: expected a pitch such as C4, F#3 or Bb5, but found 'C5*'"
expect mistake("1 1 D5:RH*") == "1: expected LH, RH, LF or RF, but found 'RH*'"

test "a star goes once, straight after a pitch" {
  expect mistake("1 1 {each("D5**", "*D5", "D5 *", "D*5", "*:RH")}")
    .starts_with("1: expected a pitch")
  expect mistake("1 1 D5* D5") == "1: D5 is already struck at that time"
  expect read("1 1 D5* F5*:RH").notes.map(note => (note.name, note.marking?.label else "-"))
    == [("D5", "-"), ("F5", "RH")]
}

test "two tunes from one bar are refused, unless they mean the same" {
  for other in ["bottom C5-C6", "top", "top C5-B5", "none"] {
    expect mistake("tune top C5-C6\ntune {other} from 0") == "2: that's already been set"
  }

  expect mistake("tune top C5-C6 from 2\ntune top Gb5-C6 C5-G5 from 2") == "accepted"
  expect mistake("tune bottom\ntune bottom C0-G9") == "accepted"
  expect mistake("tune top C5\ntune bottom C5") == "accepted"
  expect mistake("tune none\ntune none from 0") == "accepted"
}

test "one limb may be spared, on any line" {
  limb = each(Limb.all)
  expect read("spare {limb.label}\n1 1 C4").spared == limb
  expect read("1 1 C4\n spare {limb.label}  # it's sore").spared == limb
  expect read("1 1 C4").spared is none
}

test "any other form of `spare` is refused" {
  rest = each("", "lh", "hands", "LH LF", "LH LH", "LH from 2", "L H")
  expect mistake("1 1 C4\nspare {rest}") == "2: expected LH, RH, LF or RF, but found '{rest}'"
}

expect mistake("spare LH\nspare RF") == "2: that's already been set"
expect mistake("spare LH\nspare LH") == "2: that's already been set"
