// Finds the tune and the doubles in each chord.
import ./music { Note, Pitch, Role, Tower }

pub spec fn differ_only_in_role(notes: [Note], others: [Note]) -> Bool {
  notes.size == others.size
    and every i in 0..notes.size { notes[i] == Note { ..others[i], role: notes[i].role } }
}

// Gives each note its role among these notes, whatever it had before. They're in order of time.
pub fn with_roles(tower: Tower, take notes: List<Note>) -> List<Note> {
  claim differ_only_in_role(result, old notes)

  var start = 0
  while start < notes.size {
    size = notes[start..].find_where(note => note.ms != notes[start].ms) else notes.size - start
    for at, role in roles(tower, notes[start..start + size]) { notes[start + at].role = role }
    start += size
  }

  notes
}

// The notes as they'd be read if she had named no tune.
pub fn without_tune(notes: [Note]) -> List<Note> {
  notes.map(note => Note { ..note, cue: none, role: :harmony })
}

// Stars alone are the tune. Without any, it's the highest or lowest of the notes considered.
spec fn is_in_tune(chord: [Note], note: Note) -> Bool {
  if any other in chord { other.cue == :star } { return note.cue == :star }
  (note.cue == :top and every other in chord { other.cue != :top or other.pitch <= note.pitch })
    or (note.cue == :bottom
      and every other in chord { other.cue != :bottom or other.pitch >= note.pitch })
}

spec fn is_a_double(tower: Tower, chord: [Note], note: Note) -> Bool {
  not is_in_tune(chord, note)
    and (any other in chord { is_in_tune(chord, other) })
    and (any other in chord { other.pitch < note.pitch })
    and any other in chord {
      other.pitch % 12 == note.pitch % 12
        and (is_in_tune(chord, other) or other.pitch < note.pitch)
        and tower.bells.has(other.pitch)
    }
}

fn roles(tower: Tower, chord: [Note]) -> List<Role> {
  claim result.size == chord.size
  claim every i in 0..chord.size { (result[i] == :tune) == is_in_tune(chord, chord[i]) }
  claim every i in 0..chord.size {
    (result[i] == :double) == is_a_double(tower, chord, chord[i])
  }

  // Losing a double never takes the chord's bass, or a note that no other bell could stand for.
  claim every i in 0..chord.size {
    if result[i] == :double {
      (any j in 0..chord.size { chord[j].pitch < chord[i].pitch }) and any j in 0..chord.size {
        j != i and chord[j].pitch % 12 == chord[i].pitch % 12 and tower.bells.has(chord[j].pitch)
      }
    }
  }

  tune = chord.filter(note => is_tune(chord, note)).map(note => note.pitch)
  chord.map(note => role(tower, chord, tune, note))
}

fn role(tower: Tower, chord: [Note], tune: [Pitch], note: Note) -> Role {
  if is_tune(chord, note) { return :tune }
  if tune.is_empty() or chord.all(it => it.pitch >= note.pitch) { return :harmony }
  is_double = tune.any(pitch => doubles(tower, note, pitch))
    or chord.any(it => it.pitch < note.pitch and doubles(tower, note, it.pitch))
  if is_double { :double } else { :harmony }
}

fn doubles(tower: Tower, note: Note, other: Pitch) -> Bool {
  (note.pitch - other) % 12 == 0 and tower.bells.has(other)
}

fn is_tune(chord: [Note], note: Note) -> Bool {
  match note.cue {
    none => false
    some(:star) => true
    some(:top) => not chord.any(it => it.cue == :star or (it.cue == :top and it.pitch > note.pitch))
    some(:bottom) =>
      not chord.any(it => it.cue == :star or (it.cue == :bottom and it.pitch < note.pitch))
  }
}
