// Notes at the usual tower, with few enough pitches and gaps that they get in each other's way.
// Take a list of Samples as a test's parameter, and a piece that fails is shrunk to a few notes.
import ../arrangement { Arrangement }
import ../music { Limb }

pub table Bell | written: Str {
  lowest       | "C3"
  missing      | "C#3"
  low          | "E3"
  middle       | "C4"
  top_pedal    | "G4"
  no_pedal     | "A4"
  high         | "E5"
  highest      | "C7"
}

pub table Gap | ms: Int {
  together    | 0
  flam        | 30
  quick       | 150
  brisk       | 300
  easy        | 600
  almost_rest | 1038
  rest        | 1039
}

pub data Sample { gap: Gap, bell: Bell, marking: Limb?, is_plain: Bool }

fn text_of(samples: [Sample]) -> Text {
  var text = "", ms = 0, struck = Set<(Int, Bell)>()
  for sample in samples {
    ms += sample.gap.ms
    if struck.has((ms, sample.bell)) { continue }
    struck.add((ms, sample.bell))
    text.add("{ms / 4000 + 1} {ms / 1000 % 4 + 1}.{(ms % 1000).zero_pad(3)} {sample.bell.written}")
    if not sample.is_plain and sample.marking is some(limb) { text.add(":{limb.label}") }
    text.add("\n")
  }

  text
}

pub fn piece_of(samples: [Sample]) -> Arrangement { arrangement.read(text_of(samples)) }
