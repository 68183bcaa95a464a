// Finds limbs that are free for the notes that have none, without changing any other note's limb.
import ./music { Limb, Note }
import ./pricer { Pricer, free }

// Keeps the limbs that are given, and gives each other note that's wanted the easiest limb that's
// free, if any is. The spared limb is the last resort.
pub fn filled_in(
  edit pricer: Pricer,
  notes: [Note],
  given: [Limb?],
  is_wanted: fn(Note) -> Bool,
  spared: Limb? = none,
) -> List<Limb?> {
  var limbs = copy given
  loop {
    ahead = next_notes(limbs)
    var latest: [Size?; 4] = [none; 4], has_changed = false
    for index, note in notes {
      if limbs[index] is none and is_wanted(note) {
        limbs[index] = easiest_free(edit pricer, index, notes, latest, ahead, spared)
        if limbs[index] is not none { has_changed = true }
      }

      if limbs[index] is some(limb) { latest[Int(limb)] = index }
    }

    // A limb's new note may take it out of its partner's way, and so free it for an earlier one.
    if not has_changed { return limbs }
  }
}

// For each note, the index of each limb's first note after it.
fn next_notes(limbs: [Limb?]) -> List<[Size?; 4]> {
  var next: [Size?; 4] = [none; 4], ahead = List.filled(limbs.size, next)
  for index, limb in reverse limbs {
    ahead[index] = next
    if limb is some(it) { next[Int(it)] = index }
  }

  ahead
}

// `latest` has the index of each limb's note before this one, and `ahead` is from `next_notes`.
fn easiest_free(
  edit pricer: Pricer,
  index: Size,
  notes: [Note],
  latest: [Size?; 4],
  ahead: [[Size?; 4]],
  spared: Limb?,
) -> Limb? {
  note = notes[index]
  var links = [free; 4], efforts = List<(Limb, Int)>()
  for limb in Limb.all {
    if latest[Int(limb)] is some(at) {
      links[Int(limb)] = pricer.link_free_after_rest(limb, notes[at], note)
    }
  }

  for limb in Limb.all {
    strike = pricer.strike(limb, note) else continue
    move = links[Int(limb)].move else continue
    stance = links[Int(limb.partner)].stance else continue
    if can_go_on(edit pricer, limb, index, notes, ahead) {
      efforts.push((limb, Int(strike) + move + stance))
    }
  }

  efforts.min_by(((limb, effort)) => (limb == spared, effort))?.0
}

// Whether the limb can get from the note at `index` to its next, and its partner play all its own
// notes meanwhile. A rule in her module may forbid any one of those and allow the others.
fn can_go_on(
  edit pricer: Pricer,
  limb: Limb,
  index: Size,
  notes: [Note],
  ahead: [[Size?; 4]],
) -> Bool {
  (note, own) = (notes[index], ahead[index][Int(limb)])
  if own is some(next) and pricer.link_free_after_rest(limb, note, notes[next]).move is none {
    return false
  }

  var at = index
  loop {
    at = ahead[at][Int(limb.partner)] else return true
    if at > (own else notes.size) or notes[at].ms - note.ms >= pricer.rest_ms { return true }
    if pricer.link_free_after_rest(limb, note, notes[at]).stance is none { return false }
  }
}
