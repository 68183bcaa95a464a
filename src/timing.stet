// Turns bars and beats into time, through changes of tempo and meter.
import big { Integer }

// These ranges are far beyond any music, and keep the arithmetic exact.
pub type Bar = Int where 0 <= it <= 999_999
pub type Tempo = Int where 1 <= it <= 9999  // beats a minute
pub type Meter = Int where 1 <= it <= 999   // beats in a bar

// How far a note is into its bar: `beats`, and then `parts / whole` of another.
pub data Offset { beats: u16, parts: u32, whole: u32 } where parts < whole

// Reads a beat such as 2, 2.75 or 2+1/3. A bar starts at beat 1.
pub fn read_beat(text: Str) -> Offset? {
  (beat, parts, whole) = match (text.cut('.'), text.cut('+')) {
    ((beat, some(decimals)), _) if decimals.size <= 9 => (beat, decimals, 10.pow(decimals.size))
    (_, (beat, some(fraction))) => {
      (above, below) = fraction.cut('/')
      (beat, above, try read_whole(try below))
    }
    else => (text, "0", 1)
  }

  numerator = try read_whole(parts)
  if numerator >= whole { return none }
  beats = try u16.of(try read_whole(beat) - 1)
  Offset { beats, parts: try u32.of(numerator), whole: try u32.of(whole) }
}

// Reads digits, with no sign.
pub fn read_whole(text: Str) -> Int? { try Int.of(try text.to_u64()) }

// The bars from `first` until the next section, which share a tempo and a meter.
type Section { first: Bar, tempo: Tempo, meter: Meter }

const opening = Section { first: 0, tempo: 60, meter: 4 }

pub type Timeline { sections: List<Section> }
  // So every bar has a section.
  claim @sections.size > 0 and @sections[0].first == 0

// Each map has the bars at which its value changes. Before those, it's 60 a minute and 4 to a bar.
pub fn Timeline.new(tempos: Map<Bar, Tempo>, meters: Map<Bar, Meter>) -> Timeline {
  var sections: List<Section> = [opening]
  for first in (tempos.keys() + meters.keys()).sorted() {
    previous = sections[sections.size - 1]
    sections.push(Section {
      first,
      tempo: tempos.get(first) else previous.tempo,
      meter: meters.get(first) else previous.meter,
    })
  }

  Timeline { sections }
}

fn Timeline.section(self, bar: Bar) -> Section {
  claim never panics

  @sections[@sections.partition_point(section => section.first <= bar) - 1]
}

pub fn Timeline.tempo(self, bar: Bar) -> Tempo { @section(bar).tempo }
pub fn Timeline.meter(self, bar: Bar) -> Meter { @section(bar).meter }

// For each place, its exact time since the start of bar 0, rounded down to a millisecond, or none
// if the bar is too short to have that beat. An exact time can take kilobytes, so this goes through
// the places in order of bar, and keeps just one.
pub fn Timeline.times(self, places: [(Bar, Offset)]) -> List<Size?> {
  var times = List.filled<Size?>(places.size, none), at = 0
  var start = Time { ticks: Integer.from_int(0), ticks_per_minute: Integer.from_int(1) }
  for index in List.filled_by(places.size, i => i).sorted_by(i => places[i].0) {
    (bar, offset) = places[index]
    while @sections.get(at + 1) is some(next) and next.first <= bar {
      Section { first, tempo, meter } = @sections[at]
      start = start.after((next.first - first) * meter, tempo)
      at += 1
    }

    Section { first, tempo, meter } = @sections[at]
    if offset.beats >= meter { continue }
    parts = ((bar - first) * meter + offset.beats) * offset.whole + offset.parts
    times[index] = start.after(parts, Int(offset.whole) * tempo).ms()
  }

  times
}

// An exact time. A beat at each tempo so far is a whole number of ticks, so they outgrow an Int.
type Time { ticks: Integer, ticks_per_minute: Integer }

// The time after `count` more steps, at `per_minute` steps a minute.
fn Time.after(self, count: Int, per_minute: Int) -> Time {
  // Ticks are split no further than it takes for a step to be a whole number of them.
  rate = Integer.from_int(per_minute)
  split = per_minute / per_minute.gcd(small(divide(@ticks_per_minute, rate).remainder))
  ticks_per_minute = @ticks_per_minute.mul_int(split)
  step = divide(ticks_per_minute, rate).quotient
  Time { ticks: @ticks.mul_int(split).add(step.mul_int(count)), ticks_per_minute }
}

fn Time.ms(self) -> Size {
  Size(small(divide(@ticks.mul_int(60_000), @ticks_per_minute).quotient))
}

fn divide(number: Integer, by: Integer) -> big.Division {
  number.div_rem_floor(by) else panic("no rate is zero")
}

fn small(number: Integer) -> Int {
  number.to_int() else panic("the ranges keep it within an Int")
}
