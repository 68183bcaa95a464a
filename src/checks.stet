// Checks that her module's answers fit together. She may edit it, and no assignment is better than
// one that may be wrong.
import ./arrangement { Arrangement }
import ./assignment { Stroke }
import ./body
import ./music { Limb, Note }
import ./old_module { OldModule }
import ./pricer { Pricer }
import ./rules { all_keep_rules }

// Her module's answers don't fit together, so the plan can't be trusted.
pub data Contradiction { message: Text }

// Has her module price limbs that a search found playable. If it disagrees, it has a rule that the
// search can't see, and calling the note unplayable would hide that another limb may be free.
pub fn priced_as_searched(edit pricer: Pricer, notes: [Note], limbs: [Limb?]) -> List<Stroke?> {
  require limbs.size == notes.size
  claim if succeeds { all_keep_rules(pricer.tower, notes, result) }
  claim if succeeds {
    every i in 0..notes.size { result[i]?.limb == limbs[i] }
  }

  strokes = pricer.priced(notes, limbs)
  check_sums(edit pricer, notes, limbs, strokes)
  for index, note in notes {
    if strokes[index]?.limb != limbs[index] {
      fail Contradiction {
        message: "it rules out {note.name} in bar {note.bar} for a move or a stance after a rest, "
          + "which should free every limb",
      }
    }
  }

  strokes
}

// The phrases were priced apart, which is only right if a rest frees every limb, as it should.
pub fn check_whole_piece(edit pricer: Pricer, notes: [Note], chosen: [Stroke?]) {
  limbs = chosen.map(stroke => stroke?.limb)
  whole = pricer.priced(notes, limbs)
  check_sums(edit pricer, notes, limbs, whole)
  if whole != chosen {
    fail Contradiction { message: "its prices for the whole piece aren't those for its phrases" }
  }
}

pub fn check_reach_and_speed(piece: Arrangement, chosen: [Stroke?]) {
  hers = body.adjusted(OldModule.body(), piece.hands, piece.feet)
  at = body.find_impossible(hers, piece.notes, chosen) else return
  Note { name, bar, .. } = piece.notes[at]
  fail Contradiction { message: "it allows {name} in bar {bar}, beyond her reach or speed" }
}

fn check_sums(edit pricer: Pricer, notes: [Note], limbs: [Limb?], strokes: [Stroke?]) {
  at = find_mispriced(edit pricer, notes, limbs, strokes) else return
  Note { name, bar, .. } = notes[at]
  fail Contradiction {
    message: "its whole price for {name} in bar {bar} isn't the sum of its prices for the stroke, "
      + "the move and the stance, and a rule belongs in one of those three prices",
  }
}

// `strokes` has her module's whole prices for the limbs. Returns the index of a note for which that
// isn't the sum of the three prices that the search goes by, if there is one.
fn find_mispriced(edit pricer: Pricer, notes: [Note], limbs: [Limb?], strokes: [Stroke?]) -> Size? {
  var latest: [Size?; 4] = [none; 4]
  for index, note in notes {
    limb = limbs[index] else continue
    whole = strokes[index].map(stroke => Int(stroke.effort))
    if whole != sum_of_prices(edit pricer, limb, note, notes, latest) { return index }
    if whole is not none { latest[Int(limb)] = index }
  }

  none
}

// `latest` has the index of each limb's note before this one.
fn sum_of_prices(
  edit pricer: Pricer,
  limb: Limb,
  note: Note,
  notes: [Note],
  latest: [Size?; 4],
) -> Int? {
  var sum = Int(try pricer.strike(limb, note))
  if latest[Int(limb)] is some(at) {
    sum += try pricer.link_even_after_rest(limb, notes[at], note).move
  }

  if latest[Int(limb.partner)] is some(at) {
    sum += try pricer.link_even_after_rest(limb.partner, notes[at], note).stance
  }

  sum
}
