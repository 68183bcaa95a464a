// An assignment has a stroke for each note, or none where the note is unplayable. Every one comes
// from `priced`, whoever proposed its limbs, so they all keep the same rules at the same prices.
import ./music { Limb, Note, Tower }
import ./old_module { Attempt, Effort, Prices }

pub data Stroke { limb: Limb, effort: Effort }

// The bell exists, a foot only has it if it has a pedal, and no marking is overruled.
pub spec fn may_have(tower: Tower, note: Note, limb: Limb) -> Bool {
  tower.bells.has(note.pitch)
    and (if limb is :left_foot | :right_foot { tower.pedals.has(note.pitch) } else { true })
    and (note.marking is none or note.marking == limb)
}

pub spec fn keeps_rules(tower: Tower, note: Note, stroke: Stroke?) -> Bool {
  Stroke { limb, .. } = stroke else return true
  may_have(tower, note, limb)
}

// Her module was asked about just these notes, each with its limb if the limb may have it, and the
// strokes are its answer. So a note is unplayable only if its limb is ruled out or gets no price.
pub spec fn is_priced(tower: Tower, notes: [Note], limbs: [Limb?], strokes: [Stroke?]) -> Bool {
  limbs.size == notes.size
    and strokes.size == notes.size
    and any Prices.efforts(_, attempts) returned efforts {
      attempts.size == notes.size and efforts.size == notes.size and every i in 0..notes.size {
        asks_about(attempts[i], tower, notes[i], limbs[i])
          and is_answer(strokes[i], attempts[i], efforts[i])
      }
    }
}

spec fn asks_about(attempt: Attempt, tower: Tower, note: Note, proposed: Limb?) -> Bool {
  is_allowed = proposed is some(limb) and may_have(tower, note, limb)
  attempt.ms == note.ms
    and attempt.pitch == note.pitch
    and attempt.limb == if is_allowed { proposed } else { none }
}

spec fn is_answer(stroke: Stroke?, attempt: Attempt, price: Effort?) -> Bool {
  match stroke {
    some(played) => attempt.limb == played.limb and price == played.effort
    none => attempt.limb is none or price is none
  }
}

// Has her module price the limbs. A note is unplayable if its limb isn't allowed or can't get
// there.
pub fn priced(prices: Prices, tower: Tower, notes: [Note], limbs: [Limb?]) -> List<Stroke?> {
  require limbs.size == notes.size
  claim if succeeds {
    result.size == notes.size
      and every i in 0..notes.size { keeps_rules(tower, notes[i], result[i]) }
  }

  claim if succeeds { is_priced(tower, notes, limbs, result) }

  attempts = List.filled_by(notes.size, i => attempt(tower, notes[i], limbs[i]))
  efforts = prices.efforts(attempts)
  List.filled_by(notes.size, i => stroke(attempts[i].limb, efforts[i]))
}

fn attempt(tower: Tower, note: Note, proposed: Limb?) -> Attempt {
  is_allowed = proposed is some(limb) and tower.allows(limb, note)
  Attempt { ms: note.ms, pitch: note.pitch, limb: if is_allowed { proposed } else { none } }
}

fn stroke(limb: Limb?, effort: Effort?) -> Stroke? { Stroke { limb: try limb, effort: try effort } }
