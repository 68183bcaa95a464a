// Pieces for a rule that has to hold whatever the settings. The tower, her measurements and the
// pitches all vary, as do the tempo and meter from bar to bar. There's no tune.
//
// What was drawn is kept beside the text, so that a test can judge an answer without the program's
// own reading of it.
import random { Rng }
import ../arrangement { Arrangement }
import ../music { Limb }

pub data Measures { reach: Int, speed: Int, stroke: Int }
pub data Pace { tempo: Int, meter: Int }
pub data Written { bar: Int, beat: Text, name: Text, pitch: Int, marking: Limb? }

pub data Drawn {
  text: Text,
  bells: Set<Int>,
  pedals: Set<Int>,
  hands: Measures,
  feet: Measures,
  limit: Int,
  paces: List<Pace>,     // one for each bar, from bar 0
  notes: List<Written>,  // in order of time, and then of pitch
}

pub const her_hands = Measures { reach: 1150, speed: 2000, stroke: 140 }
pub const her_feet = Measures { reach: 800, speed: 1200, stroke: 250 }

pub fn piece(seed: u64, most_notes: Int = 40) -> Arrangement {
  arrangement.read(draw(seed, most_notes).text)
}

pub fn draw(seed: u64, most_notes: Int = 40) -> Drawn {
  var rng = random.new(seed), lines = List<Text>()
  span = pick(edit rng, [3, 12, 24, 48, 48, 115])
  low = between(edit rng, max(12, 55 - span), min(60, 127 - span))
  bells = keys(edit rng, edit lines, "bells", low, low + span)

  // Pedals may be missing altogether, or go on past the lowest bell.
  top_pedal = low + pick(edit rng, [-3, span / 3, span / 2, span])
  pedals = keys(edit rng, edit lines, "pedals", max(12, low - 2), top_pedal)
  hands = measures(edit rng, edit lines, "hands", her_hands)
  feet = measures(edit rng, edit lines, "feet", her_feet)
  limit = setting(edit rng, edit lines, "limit", 400)

  // In twelfths of a beat. The longest gaps end a phrase, and may pass over whole bars.
  gaps = [0, 0, 1, 2, 3, pick(edit rng, [1, 4, 6]), pick(edit rng, [3, 12, 18, 70])]
  marked_percent = pick(edit rng, [0, 10, 50, 50, 100])
  var paces: List<Pace> = [changed(edit rng, edit lines, 0, Pace { tempo: 60, meter: 4 })]
  var notes = List<Written>(), twelfth = 0
  for _ in 0..most_notes {
    twelfth += pick(edit rng, gaps)
    while paces.last() is some(pace) and twelfth >= 12 * pace.meter {
      twelfth -= 12 * pace.meter
      paces.push(changed(edit rng, edit lines, paces.size, pace))
    }

    (bar, beat) = (paces.size - 1, "{twelfth / 12 + 1}+{twelfth % 12}/12")
    pitch = between(edit rng, max(12, low - 1), min(127, low + span + 1))
    if notes.any(note => note.bar == bar and note.beat == beat and note.pitch == pitch) { continue }
    marking = Limb.all.get(if rng.below(100) < marked_percent { rng.below(4) } else { 4 })
    name = name_of(edit rng, pitch)
    lines.push("{bar} {beat} {name}{if marking is some(limb) { ":{limb.label}" } else { "" }}")
    at = notes.find_where(note => note.bar == bar and note.beat == beat and note.pitch > pitch)
    notes.insert(at else notes.size, Written { bar, beat, name, pitch, marking })
  }

  rng.shuffle(edit lines)
  Drawn { text: lines.join("\n"), bells, pedals, hands, feet, limit, paces, notes }
}

// The same piece, with these lines in place of its own for the bells and the pedals.
pub fn Drawn.with_tower(self, first: Str, last: Str) -> Text {
  others =
    @text.lines().filter(line => not (line.starts_with("bells") or line.starts_with("pedals")))
  "{first}\n{others.join("\n")}\n{last}"
}

// A setting such as `bells`, with its pitches in any order and spelling.
pub fn key_line(edit rng: Rng, word: Str, pitches: Set<Int>) -> Text {
  var names = pitches.map(pitch => name_of(edit rng, pitch))
  rng.shuffle(edit names)
  "{word} {names.join(" ")}"
}

fn pick(edit rng: Rng, choices: [Int]) -> Int { choices[rng.below(choices.size)] }

fn between(edit rng: Rng, low: Int, high: Int) -> Int { low + rng.below(high - low + 1) }

pub fn name_of(edit rng: Rng, pitch: Int) -> Text {
  names = if rng.below(2) == 0 {
    "C C# D D# E F F# G G# A A# B"
  } else {
    "C Db D Eb E F Gb G Ab A Bb B"
  }

  "{names.words().list()[pitch % 12]}{pitch / 12 - 1}"
}

// The keys from `low` to `high`, with a few missing.
fn keys(edit rng: Rng, edit lines: List<Text>, word: Str, low: Int, high: Int) -> Set<Int> {
  var pitches = Set<Int>(), line = "{word}"
  for pitch in low..=high {
    if rng.below(12) == 0 { continue }
    pitches.add(pitch)
    line.add(" {name_of(edit rng, pitch)}")
  }

  lines.push(line)
  pitches
}

fn measures(edit rng: Rng, edit lines: List<Text>, pair: Str, usual: Measures) -> Measures {
  Measures {
    reach: setting(edit rng, edit lines, "{pair} reach", usual.reach),
    speed: setting(edit rng, edit lines, "{pair} speed", usual.speed),
    stroke: setting(edit rng, edit lines, "{pair} stroke", usual.stroke),
  }
}

// A setting is left out, or up to twice the usual, or now and then the least or most there can be.
fn setting(edit rng: Rng, edit lines: List<Text>, words: Str, usual: Int) -> Int {
  amount = match rng.below(16) {
    0..=5 => return usual
    6 => pick(edit rng, [1, 999_999])
    else => between(edit rng, 1, 2 * usual)
  }

  lines.push("{words} {amount}")
  amount
}

// Up to a tempo of 5,000, no two twelfths fall in one millisecond, where a bell can't be repeated.
fn changed(edit rng: Rng, edit lines: List<Text>, bar: Int, before: Pace) -> Pace {
  var pace = before
  if rng.below(2) == 0 {
    pace.tempo = if rng.below(10) == 0 { pick(edit rng, [1, 5000]) } else { 30 + rng.below(200) }
    lines.push("tempo {pace.tempo} from {bar}")
  }

  if rng.below(2) == 0 {
    pace.meter = between(edit rng, 1, 5)
    lines.push("beats {pace.meter} from {bar}")
  }

  pace
}
