// Kinds of passage that each make one part of the search work hard. Use one to aim a test at that
// part: `crowded` and `clashing` for markings, `flowing` for sparing, and `leading` for foresight.
import random
import ../arrangement { Arrangement }
import ../music { Limb }
import ./close_notes { Bell, Gap, Sample }

// A thick, fast passage, in which half of the notes are marked.
pub fn crowded_piece(seed: u64) -> Arrangement {
  var rng = random.new(seed)
  gaps = [Gap.together, Gap.flam, Gap.flam, Gap.quick, Gap.quick, Gap.brisk]
  close_notes.piece_of(List.filled_by(60, _ => Sample {
    gap: gaps[rng.below(gaps.size)],
    bell: Bell.all[rng.below(Bell.all.size)],
    marking: Limb.all[rng.below(Limb.all.size)],
    is_plain: rng.below(2) == 0,
  }))
}

// Twelve notes within two beats or so, and then two quick ones that are marked for the same limb,
// which often clash.
pub fn clashing_piece(seed: u64) -> Arrangement {
  var rng = random.new(seed), text = "tempo 120\n", sixteenth = 0, struck = Set<(Int, Text)>()
  limb = Limb.all[rng.below(4)]
  while struck.size < 14 {
    is_marked = struck.size >= 12
    sixteenth += if is_marked { 1 } else { rng.below(2) }
    octaves = if is_marked and limb.is_foot { 1 } else { 3 }
    name = "{Char("CDEFGAB"[rng.below(7)])}{3 + rng.below(octaves)}"
    if struck.has((sixteenth, name)) { continue }
    struck.add((sixteenth, name))
    text.add("{sixteenth / 16} {sixteenth / 4 % 4 + 1}+{sixteenth % 4}/4 {name}")
    text.add(if is_marked { ":{limb.label}\n" } else { "\n" })
  }

  arrangement.read(text)
}

// A tune with a few low notes under it, at a pace that the old split can usually play.
pub fn flowing_text(seed: u64, chords: Int) -> Text {
  var rng = random.new(seed), text = "tempo {40 + rng.below(60)}\n"
  for eighth in 0..chords {
    step = 5 + rng.below(9)
    text.add("{eighth / 8} {eighth / 2 % 4 + 1}+{eighth % 2}/2 {natural(step + 7)}")
    if rng.below(4) == 0 { text.add(" {natural(rng.below(7))}") }
    text.add("\n")
  }

  text
}

// A line of low notes that leads to a chord, for slow limbs or on a wide pedalboard. The easiest
// limbs for the line are often those that the chord needs.
pub fn leading_text(seed: u64, notes: Int) -> Text {
  var rng = random.new(seed)
  settings: List<Text> = [
    "feet speed {100 + rng.below(300)}\ntempo {30 + rng.below(30)}",
    "feet stroke {1000 + rng.below(2000)}\ntempo {30 + rng.below(30)}",
    "hands speed {400 + rng.below(600)}\ntempo {60 + rng.below(60)}",
    "pedals C3-C6\ntempo {90 + rng.below(60)}",
  ]

  var text = "{settings[rng.below(4)]}\ntune {["none", "top", "bottom"][rng.below(3)]}\n"
  if Limb.all.get(rng.below(8)) is some(limb) { text.add("spare {limb.label}\n") }
  (last, spread) = (notes - 4, 1 + rng.below(3))
  var step = 7
  for at in 0..notes {
    step = if at < last { rng.below(spread) } else { max(step, 7) + 1 + rng.below(3) }
    sixteenth = min(at, last)
    text.add("{sixteenth / 16} {sixteenth / 4 % 4 + 1}+{sixteenth % 4}/4 {natural(step)}")
    text.add(if Limb.all.get(rng.below(80)) is some(limb) { ":{limb.label}\n" } else { "\n" })
  }

  text
}

// The natural that's this many above C3.
fn natural(step: Int) -> Text { "{Char("CDEFGAB"[step % 7])}{3 + step / 7}" }
