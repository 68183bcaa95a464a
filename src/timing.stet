// Turns bars and beats into time, through changes of tempo and meter.

// These ranges are far beyond any music, and keep the arithmetic exact.
pub type Bar = Int where 0 <= it <= 999_999
pub type Tempo = Int where 1 <= it <= 9999  // beats a minute
pub type Meter = Int where 1 <= it <= 999   // beats in a bar

// How far a note is into its bar: `beats`, and then `parts / whole` of another.
pub data Offset { beats: u16, parts: u32, whole: u32 } where parts < whole

// Reads a beat such as 2, 2.75 or 2+1/3. A bar starts at beat 1.
pub fn read_beat(text: Str) -> Offset? {
  (beat, parts, whole) = match (text.cut('.'), text.cut('+')) {
    ((beat, some(decimals)), _) if decimals.size <= 9 => (beat, decimals, 10.pow(decimals.size))
    (_, (beat, some(fraction))) => {
      (above, below) = fraction.cut('/')
      (beat, above, try read_whole(try below))
    }
    else => (text, "0", 1)
  }

  numerator = try read_whole(parts)
  if numerator >= whole { return none }
  beats = try u16.of(try read_whole(beat) - 1)
  Offset { beats, parts: try u32.of(numerator), whole: try u32.of(whole) }
}

// Reads digits, with no sign.
pub fn read_whole(text: Str) -> Int? { try Int.of(try text.to_u64()) }

// The bars from `first` until the next section, which share a tempo and a meter.
type Section { first: Bar, start_micros: Int, tempo: Tempo, meter: Meter }

fn Section.micros_at(self, bar: Bar, offset: Offset) -> Int {
  beats = (bar - @first) * @meter + offset.beats
  @start_micros + (beats * 60_000_000 + Int(offset.parts) * 60_000_000 / offset.whole) / @tempo
}

const downbeat = Offset { beats: 0, parts: 0, whole: 1 }

pub type Timeline { sections: List<Section> }

// Each map has the bars at which its value changes. Before those, it's 60 a minute and 4 to a bar.
pub fn Timeline.new(tempos: Map<Bar, Tempo>, meters: Map<Bar, Meter>) -> Timeline {
  var sections: List<Section> = [Section { first: 0, start_micros: 0, tempo: 60, meter: 4 }]
  for first in (tempos.keys() + meters.keys()).sorted() {
    previous = sections[sections.size - 1]
    sections.push(Section {
      first,
      start_micros: previous.micros_at(first, downbeat),
      tempo: tempos.get(first) else previous.tempo,
      meter: meters.get(first) else previous.meter,
    })
  }

  Timeline { sections }
}

fn Timeline.section(self, bar: Bar) -> Section {
  @sections[@sections.partition_point(section => section.first <= bar) - 1]
}

pub fn Timeline.tempo(self, bar: Bar) -> Tempo { @section(bar).tempo }
pub fn Timeline.meter(self, bar: Bar) -> Meter { @section(bar).meter }

// The time since the start of bar 0, or none if the bar is too short to have that beat.
pub fn Timeline.ms_at(self, bar: Bar, offset: Offset) -> Size? {
  section = @section(bar)
  if offset.beats >= section.meter { return none }
  Size(section.micros_at(bar, offset) / 1000)
}
