// An assignment has a stroke for each note, or none where the note is unplayable. Every one comes
// from `priced`, whoever proposed its limbs, so they all keep the same rules at the same prices.
import ./music { Limb, Note, Tower }
import ./old_module { Attempt, Effort, Prices }

pub data Stroke { limb: Limb, effort: Effort }

// The bell exists, a foot only has it if it has a pedal, and no marking is overruled.
pub spec fn keeps_rules(tower: Tower, note: Note, stroke: Stroke?) -> Bool {
  Stroke { limb, .. } = stroke else return true
  tower.bells.has(note.pitch)
    and (if limb is :left_foot | :right_foot { tower.pedals.has(note.pitch) } else { true })
    and (note.marking is none or note.marking == limb)
}

// Has her module price the limbs. A note is unplayable if its limb isn't allowed or can't get
// there.
pub fn priced(prices: Prices, tower: Tower, notes: [Note], limbs: [Limb?]) -> List<Stroke?> {
  require limbs.size == notes.size
  claim if succeeds {
    result.size == notes.size
      and every i in 0..notes.size { keeps_rules(tower, notes[i], result[i]) }
  }

  attempts = List.filled_by(notes.size, i => attempt(tower, notes[i], limbs[i]))
  efforts = prices.efforts(attempts)
  List.filled_by(notes.size, i => stroke(attempts[i].limb, efforts[i]))
}

fn attempt(tower: Tower, note: Note, proposed: Limb?) -> Attempt {
  is_allowed = proposed is some(limb) and tower.allows(limb, note)
  Attempt { ms: note.ms, pitch: note.pitch, limb: if is_allowed { proposed } else { none } }
}

fn stroke(limb: Limb?, effort: Effort?) -> Stroke? { Stroke { limb: try limb, effort: try effort } }

// The effort of the notes that are played.
pub fn effort(strokes: [Stroke?]) -> Int { strokes.sum(each => Int(each?.effort else 0)) }

pub fn unplayable(strokes: [Stroke?]) -> Int { strokes.count(each => each is none) }
