// Finds the tune and the doubles in each chord.
import ./music { Note, Pitch, Role, Tower }

// Gives each note its role among these notes, whatever it had before. They're in order of time.
pub fn with_roles(tower: Tower, take notes: List<Note>) -> List<Note> {
  var start = 0
  while start < notes.size {
    size = notes[start..].find_where(note => note.ms != notes[start].ms) else notes.size - start
    for at, role in roles(tower, notes[start..start + size]) { notes[start + at].role = role }
    start += size
  }

  notes
}

// The notes as they'd be read if she had named no tune.
pub fn without_tune(notes: [Note]) -> List<Note> {
  notes.map(note => Note { ..note, cue: none, role: :harmony })
}

fn roles(tower: Tower, chord: [Note]) -> List<Role> {
  tune = chord.filter(note => is_tune(chord, note)).map(note => note.pitch)
  chord.map(note => role(tower, chord, tune, note))
}

fn role(tower: Tower, chord: [Note], tune: [Pitch], note: Note) -> Role {
  if is_tune(chord, note) { return :tune }
  if tune.is_empty() or chord.all(it => it.pitch >= note.pitch) { return :harmony }
  is_double = tune.any(pitch => doubles(tower, note, pitch))
    or chord.any(it => it.pitch < note.pitch and doubles(tower, note, it.pitch))
  if is_double { :double } else { :harmony }
}

fn doubles(tower: Tower, note: Note, other: Pitch) -> Bool {
  (note.pitch - other) % 12 == 0 and tower.bells.has(other)
}

fn is_tune(chord: [Note], note: Note) -> Bool {
  match note.cue {
    none => false
    some(:star) => true
    some(:top) => not chord.any(it => it.cue == :star or (it.cue == :top and it.pitch > note.pitch))
    some(:bottom) =>
      not chord.any(it => it.cue == :star or (it.cue == :bottom and it.pitch < note.pitch))
  }
}
