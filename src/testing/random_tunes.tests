// Pieces for a rule about the tune or the doubles. Each note's role is worked out here from the
// rules' words, so that a test can judge an answer without the program's own reading of it.
import random { Rng }
import ../music { Limb }
import ./random_settings { Written }

pub data Voiced { written: Written, has_star: Bool, is_tune: Bool, is_double: Bool }

pub data PieceWithTune {
  settings: Text,  // all but those for the tune
  tunes: Text,
  notes: List<Voiced>,  // in order of time, and then of pitch
}

pub fn PieceWithTune.text(self) -> Text { @text_with(_ => true) }

// The piece with just some of its notes.
pub fn PieceWithTune.text_with(self, keep: fn(Voiced) -> Bool) -> Text {
  lines = @notes.filter(keep).map(note => line(note.written, note.has_star))
  "{@settings}\n{@tunes}\n{lines.join("\n")}"
}

pub fn PieceWithTune.text_without_tune(self) -> Text {
  "{@settings}\n{@notes.map(note => line(note.written, false)).join("\n")}"
}

pub fn PieceWithTune.sparing(self, limb: Limb) -> PieceWithTune {
  PieceWithTune { ..self, settings: "{@settings}\nspare {limb.label}" }
}

fn line(note: Written, has_star: Bool) -> Text {
  marking = if note.marking is some(limb) { ":{limb.label}" } else { "" }
  "{note.bar} {note.beat} {note.name}{if has_star { "*" } else { "" }}{marking}"
}

// A piece with random settings, and a tune.
pub fn draw(seed: u64, most_notes: Int = 40) -> PieceWithTune {
  drawn = random_settings.draw(seed, most_notes)
  var rng = random.new(~seed)
  settings = drawn.text.lines().filter(it => not it[0].is_digit()).join("\n")
  with_tune(edit rng, settings, drawn.bells, drawn.notes)
}

// Quick chords at the usual tower, with many octaves in them.
pub fn thick(seed: u64, most_notes: Int = 40) -> PieceWithTune {
  var rng = random.new(seed), notes = List<Written>(), sixteenth = 0
  marked_percent = [0, 0, 15, 50][rng.below(4)]
  while notes.size < most_notes {
    sixteenth += 1 + rng.below(3)
    (bar, beat) = (sixteenth / 16, "{sixteenth / 4 % 4 + 1}+{sixteenth % 4}/4")
    for pitch in 48..=100 {
      if pitch % 12 is not 0 | 4 | 7 or rng.below(4) > 0 or notes.size == most_notes { continue }
      marking = Limb.all.get(if rng.below(100) < marked_percent { rng.below(4) } else { 4 })
      notes.push(Written {
        bar,
        beat,
        name: random_settings.name_of(edit rng, pitch),
        pitch,
        marking,
      })
    }
  }

  bells = Set.of([48] + List.filled_by(47, i => 50 + i))
  with_tune(edit rng, "tempo {60 + rng.below(180)}", bells, notes)
}

fn with_tune(edit rng: Rng, settings: Str, bells: Set<Int>, written: [Written]) -> PieceWithTune {
  var tunes = "", notes = List<Voiced>(), part = "none", low = 12, high = 127
  starred_percent = [0, 0, 10, 40][rng.below(4)]
  for bar in written.chunks_by(note => note.bar) {
    if notes.is_empty() or rng.below(3) == 0 {
      part = ["top", "top", "top", "bottom", "none"][rng.below(5)]
      (low, high) = (12, 127)
      var range = ""
      if part != "none" and rng.below(3) == 0 {
        ends = [bar[rng.below(bar.size)], bar[rng.below(bar.size)]].sorted_by(note => note.pitch)
        (low, high) = (ends[0].pitch, ends[1].pitch)
        range = "{ends[0].name}-{ends[1].name}"
      }

      tunes = "tune {part} {range} from {bar[0].bar}\n{tunes}"
    }

    for chord in bar.chunks_by(note => note.beat) {
      pitches = chord.map(note => note.pitch)
      considered = pitches.filter(pitch => low <= pitch <= high)
      var stars = List<Int>()
      for pitch in pitches {
        if rng.below(100) < starred_percent { stars.push(pitch) }
      }

      tune = match part {
        _ if not stars.is_empty() => stars[..]
        "top" => considered.last_items(1)
        "bottom" => considered.first_items(1)
        else => considered[..0]
      }

      for at, note in chord {
        is_tune = tune.has(note.pitch)
        is_double = not is_tune
          and not tune.is_empty()
          and at > 0
          and (pitches[..at] + tune).any(
            other => other % 12 == note.pitch % 12 and bells.has(other)
          )
        notes.push(Voiced { written: note, has_star: stars.has(note.pitch), is_tune, is_double })
      }
    }
  }

  PieceWithTune { settings, tunes, notes }
}
