// Pitches, limbs, notes and the tower, and which limb may play what.
import ./timing { Bar }

// A MIDI number, from C0 to G9. C4 is 60.
pub type Pitch = Int where 12 <= it <= 127

pub table Limb | label: Str | is_foot: Bool | partner: Limb {
  left_hand    | "LH"       | false         | :right_hand
  right_hand   | "RH"       | false         | :left_hand
  left_foot    | "LF"       | true          | :right_foot
  right_foot   | "RF"       | true          | :left_foot
}

// What may put a note in the tune: its star, or a `tune` setting that considers its pitch.
pub type Cue = star | top | bottom

// What a note is to its chord. A double and a harmony note are both accompaniment.
pub type Role = tune | double | harmony

pub data Note {
  bar: Bar,
  beat: Text,  // as she wrote it
  name: Text,  // as she wrote it, since C#4 and Db4 are one pitch
  pitch: Pitch,
  ms: Size,  // since the start of bar 0
  marking: Limb?,
  cue: Cue? = none,
  role: Role = :harmony,
}

// Whether accompaniment that she didn't mark has to give way to the note.
pub fn Note.is_essential(self) -> Bool { @marking is not none or @role == :tune }

pub type Tower { pub readonly bells: Set<Pitch>, pub readonly pedals: Set<Pitch> }
  // A pedal exists only where the tower has its bell.
  claim every pitch: Pitch {
    if @pedals.has(pitch) { @bells.has(pitch) }
  }

// Ignores the pedals that have no bell.
pub fn Tower.new(take bells: Set<Pitch>, pedals: Set<Pitch>) -> Tower {
  // No bell is added or lost, and each has a pedal just if it was given one.
  claim result.bells == bells
  claim every pitch in bells { result.pedals.has(pitch) == pedals.has(pitch) }

  Tower { pedals: pedals.intersection(bells), bells }
}

// Whether the limb has a baton or a pedal that sounds the pitch.
pub fn Tower.has_key(self, limb: Limb, pitch: Pitch) -> Bool {
  @bells.has(pitch) and (not limb.is_foot or @pedals.has(pitch))
}

// Whether the tower and her marking let the limb have the note, whatever is played around it.
pub fn Tower.allows(self, limb: Limb, note: Note) -> Bool {
  @has_key(limb, note.pitch) and (note.marking else limb) == limb
}

table semitones_above_c(letter: u8) -> Int? {
  'C'  => 0
  'D'  => 2
  'E'  => 4
  'F'  => 5
  'G'  => 7
  'A'  => 9
  'B'  => 11
  else => none
}

// Reads a name such as C4, F#3 or Bb5.
pub fn read_pitch(name: Str) -> Pitch? {
  (letter, accidental, digit) = match name.bytes {
    [letter, digit] => (letter, 0, digit)
    [letter, '#', digit] => (letter, 1, digit)
    [letter, 'b', digit] => (letter, -1, digit)
    else => return none
  }

  octave = Int(try digit.to_digit(10))
  semitones = try semitones_above_c(letter)
  Pitch.of(12 * (octave + 1) + semitones + accidental)
}

pub fn read_limb(label: Str) -> Limb? { try Limb.all.first_where(limb => limb.label == label) }
