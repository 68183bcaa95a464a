// Reads an arrangement: its notes, and the settings for the tower and the player. README.md
// describes the format.
import ./chords
import ./music { Cue, Limb, Note, Pitch, Tower }
import ./timing { Bar, Meter, Offset, Tempo, Timeline }

pub type Amount = Int where 1 <= it <= 999_999

// Measurements of a pair of limbs, to use in place of those in her module.
pub data Ability { reach: Amount? = none, speed: Amount? = none, stroke: Amount? = none }

pub data Arrangement {
  notes: List<Note>,  // in order of time, and then of pitch
  timeline: Timeline,
  tower: Tower,
  hands: Ability,
  feet: Ability,
  limit: Amount,  // the effort that she can keep up, in points a second
  spared: Limb?,
}

pub data Mistake { line: Int, message: Text }

// A mistake whose line isn't known yet.
data Problem { message: Text }

// A note as it's written. Its time has to wait until every tempo and meter has been read.
data Entry { line: Int, note: Note, offset: Offset }

// A `tune` setting, as the cue that it gives each pitch.
data Tune { cues: [Cue?; 128] = [none; 128] }

type Draft {
  entries: List<Entry> = [],
  tempos: Map<Bar, Tempo> = Map(),
  meters: Map<Bar, Meter> = Map(),
  tunes: Map<Bar, Tune> = Map(),
  bells: Set<Pitch>? = none,
  pedals: Set<Pitch>? = none,
  hands: Ability = Ability {},
  feet: Ability = Ability {},
  limit: Amount? = none,
  spared: Limb? = none,
}

const usual_bells = "C3 D3-C7"
const usual_pedals = "C3 D3-G4"
const usual_limit = 400
const every_pitch = "C0-G9"

pub fn read(text: Str) -> Arrangement {
  var draft = Draft {}
  for index, line in with_plain_line_ends(text).lines() {
    words = line.words().list()

    // A comment starts at a word, since C#4 has the same sign in it.
    end = words.find_where(word => word.starts_with("#")) else words.size
    draft.add(index + 1, words[..end]) catch problem {
      fail Mistake { line: index + 1, message: problem.message }
    }
  }

  timeline = Timeline(draft.tempos, draft.meters)
  tower = Tower(
    bells: draft.bells else usual_keys(usual_bells),
    pedals: draft.pedals else usual_keys(usual_pedals),
  )

  Arrangement {
    notes: chords.with_roles(tower, with_cues(timed_notes(draft.entries, timeline), draft.tunes)),
    timeline,
    tower,
    hands: draft.hands,
    feet: draft.feet,
    limit: draft.limit else usual_limit,
    spared: draft.spared,
  }
}

// Any of these looks like the end of a line, so a comment mustn't run on past it.
const line_ends: List<Text> = ["\r\n", "\r", "\u{b}", "\u{c}", "\u{85}", "\u{2028}", "\u{2029}"]

fn with_plain_line_ends(text: Str) -> Text {
  var plain: Text = text
  for end in line_ends { plain = plain.replace(end, "\n") }
  plain
}

fn Draft.add(edit self, line: Int, words: [Str]) {
  match words {
    [] => {}
    ["bells", ..] => set_once(edit @bells, read_keys(words[1..]))
    ["pedals", ..] => set_once(edit @pedals, read_keys(words[1..]))
    ["hands", measure, amount] => @hands.set(measure, read_amount(amount))
    ["feet", measure, amount] => @feet.set(measure, read_amount(amount))
    ["limit", amount] => set_once(edit @limit, read_amount(amount))
    ["spare", ..] => set_once(edit @spared, read_limb(words[1..].join(" ")))
    ["tempo", number, ..] => {
      tempo = Tempo.of(read_number(number)) else fail Problem { message: "a tempo is 1 to 9999" }
      change_from(edit @tempos, words[2..], tempo)
    }
    ["beats", number, ..] => {
      meter = Meter.of(read_number(number))
        else fail Problem { message: "a bar has 1 to 999 beats" }
      change_from(edit @meters, words[2..], meter)
    }
    ["tune", part, ..] => {
      end = words[2..].find_where(word => word == "from") else words.size - 2
      change_from(edit @tunes, words[2 + end..], read_tune(part, words[2..2 + end]))
    }
    [bar, beat, _, ..] if bar[0].is_digit() => @add_notes(line, read_bar(bar), beat, words[2..])
    else => fail Problem { message: "expected a setting, or a bar, a beat and notes" }
  }
}

fn Draft.add_notes(edit self, line: Int, bar: Bar, beat: Str, words: [Str]) {
  offset = timing.read_beat(beat) else fail expected("a beat such as 2, 2.5 or 2+1/3", beat)
  for word in words {
    (written, label) = word.cut(':')
    name = written.strip_suffix("*") else written
    cue: Cue? = if name == written { none } else { :star }
    var marking: Limb? = none
    if label is some(given) { marking = read_limb(given) }
    note = Note { bar, beat, name, pitch: read_pitch(name), ms: 0, marking, cue }
    @entries.push(Entry { line, note, offset })
  }
}

fn Ability.set(edit self, measure: Str, amount: Amount) {
  match measure {
    "reach" => set_once(edit @reach, amount)
    "speed" => set_once(edit @speed, amount)
    "stroke" => set_once(edit @stroke, amount)
    else => fail expected("reach, speed or stroke", measure)
  }
}

fn set_once<T>(edit setting: T?, take value: T) {
  if setting is not none { fail Problem { message: "that's already been set" } }
  setting = value
}

// `words` are "from BAR", or nothing for the start of the piece.
fn change_from<T: Equal>(edit changes: Map<Bar, T>, words: [Str], take value: T) {
  bar: Bar = match words {
    [] => 0
    ["from", number] => read_bar(number)
    else => fail expected("'from' and a bar", words.join(" "))
  }

  if changes.get(bar) is some(given) and given != value {
    fail Problem { message: "that's already been set" }
  }

  changes[bar] = value
}

fn timed_notes(entries: [Entry], timeline: Timeline) -> List<Note> {
  var notes = List<Note>(), struck = Set<(Size, Pitch)>()
  times = timeline.times(entries.map(entry => (entry.note.bar, entry.offset)))
  for index, entry in entries {
    Entry { line, note, .. } = entry
    ms = times[index] else fail Mistake { line, message: "bar {note.bar} has no beat {note.beat}" }
    if struck.has((ms, note.pitch)) {
      fail Mistake { line, message: "{note.name} is already struck at that time" }
    }

    struck.add((ms, note.pitch))
    notes.push(Note { ..note, ms })
  }

  notes.sorted_by(note => (note.ms, note.pitch))
}

// Gives each note that has no star the cue of the setting in force at its bar.
fn with_cues(take notes: List<Note>, tunes: Map<Bar, Tune>) -> List<Note> {
  bars = tunes.keys().sorted()
  for edit note in notes {
    from = bars[..bars.partition_point(bar => bar <= note.bar)].last() else continue
    note.cue = note.cue else tunes[from].cues[note.pitch]
  }

  notes
}

// Settings that mean the same come out equal, however they're written.
fn read_tune(part: Str, ranges: [Str]) -> Tune {
  cue: Cue = match part {
    "top" => :top
    "bottom" => :bottom
    "none" if ranges.is_empty() => return Tune {}
    "none" => fail expected("'from' and a bar", ranges.join(" "))
    else => fail expected("top, bottom or none", part)
  }

  pitches = if ranges.is_empty() { usual_keys(every_pitch) } else { read_keys(ranges) }
  var tune = Tune {}

  // The lowest of one pitch is also the highest.
  for pitch in pitches {
    tune.cues[pitch] = if pitches.size == 1 { :top } else { cue }
  }

  tune
}

// Reads pitches and ranges, such as "C3 D3-G4".
fn read_keys(words: [Str]) -> Set<Pitch> {
  var keys = Set<Pitch>()
  for word in words {
    (from, to) = word.cut('-')
    (low, high) = (read_pitch(from), read_pitch(to else from))
    if low > high { fail expected("a range from low to high", word) }
    for pitch in low..=high { keys.add(pitch) }
  }

  keys
}

fn usual_keys(text: Str) -> Set<Pitch> {
  read_keys(text.words().list()) catch _ { panic("the usual keys are well written") }
}

fn read_pitch(word: Str) -> Pitch {
  music.read_pitch(word) else fail expected("a pitch such as C4, F#3 or Bb5", word)
}

fn read_limb(word: Str) -> Limb {
  music.read_limb(word) else fail expected("LH, RH, LF or RF", word)
}

fn read_number(word: Str) -> Int { timing.read_whole(word) else fail expected("a number", word) }

fn read_bar(word: Str) -> Bar {
  Bar.of(read_number(word)) else fail expected("a bar from 0 to 999999", word)
}

fn read_amount(word: Str) -> Amount {
  Amount.of(read_number(word)) else fail expected("a number from 1 to 999999", word)
}

fn expected(wanted: Str, found: Str) -> Problem {
  Problem { message: "expected {wanted}, but found '{found}'" }
}
