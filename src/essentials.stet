// Keeps a phrase's essential notes, the marked ones and the tune, from being crowded out by others.
// A trial of them alone shows how many can be played, and the phrase is searched again until it
// does as well as that.
import ./assignment { Stroke }
import ./chords
import ./cost { is_better, unplayable }
import ./free_limbs
import ./music { Limb, Note, Tower }
import ./plan
import ./rules {
  all_keep_rules, loses_no_more, unplayable_marked, unplayable_notes, unplayable_tune,
}
import ./search { Searcher }
import ./stages { try_limbs }

// Some of a phrase's notes, which the others mustn't crowd out.
type Group = marked | essential

fn Group.has(self, note: Note) -> Bool {
  match self {
    :marked => note.marking is not none
    :essential => note.is_essential()
  }
}

// Whatever the search has missed, no marked note or tune note gives way to a lesser one. The
// claims for that are on `search_in_stages`, since they compare its final answer with these trials.
pub fn put_essentials_first(
  edit searcher: Searcher,
  notes: [Note],
  found: [Stroke?],
  spared: Limb?,
) -> List<Stroke?> {
  proved require all_keep_rules(searcher.pricer.tower, notes, found)

  // An unmarked note can only be to blame if there is one, and a marked note or a tune note is
  // unplayable.
  if unplayable(notes, found).essentials() == (0, 0)
      or notes.all(note => note.marking is not none) {
    return found
  }

  var alone = trial_of(edit searcher, notes, :marked, spared)
  if notes.any(note => note.role == :tune) and not notes.all(note => note.is_essential()) {
    with_tune = trial_of(edit searcher, notes, :essential, spared)
    if is_better(notes, with_tune, alone, spared) { alone = with_tune }
  }

  win_back_essentials(edit searcher, notes, found, alone, spared)
}

// A trial assigns the group as if it were the whole piece, and gives the other notes no limb.
fn trial_of(edit searcher: Searcher, notes: [Note], group: Group, spared: Limb?) -> List<Stroke?> {
  claim if succeeds { all_keep_rules(searcher.pricer.tower, notes, result) }
  claim if succeeds {
    kept = notes.filter(note => group.has(note))
    any plan.assign(notes: fewer, spared: same) returned alone {
      same == spared
        and chords.differ_only_in_role(fewer, kept)
        and unplayable_marked(notes, result) == unplayable_marked(kept, alone.chosen)
        and (if group == :marked {
          unplayable_marked(notes, result) == unplayable_notes(alone.chosen)
        } else {
          unplayable_tune(notes, result) == unplayable_tune(kept, alone.chosen)
        })
    }
  }

  // Among fewer notes, others may be the tune or be doubles.
  fewer = chords.with_roles(searcher.pricer.tower, notes.filter(note => group.has(note)))
  alone = plan.assign(edit searcher, fewer, spared)
  among_others(searcher.pricer.tower, notes, group, alone.chosen)
}

// Puts the group's strokes in their places, and none in those of the other notes.
fn among_others(tower: Tower, notes: [Note], group: Group, given: [Stroke?]) -> List<Stroke?> {
  proved require all_keep_rules(tower, notes.filter(note => group.has(note)), given)
  spec kept = notes.filter(note => group.has(note))
  claim all_keep_rules(tower, notes, result)
  claim unplayable_marked(notes, result) == unplayable_marked(kept, given)
  claim if group == :marked {
    unplayable_marked(notes, result) == unplayable_notes(given)
  } else {
    unplayable_tune(notes, result) == unplayable_tune(kept, given)
  }

  var strokes = List<Stroke?>(), used = 0
  for index, note in notes {
    invariant used == notes[..index].count(it => group.has(it))
    invariant all_keep_rules(tower, notes[..index], strokes)
    invariant unplayable_marked(notes, strokes) == unplayable_marked(kept, given[..used])
    invariant if group == :marked {
      unplayable_marked(notes, strokes) == unplayable_notes(given[..used])
    } else {
      unplayable_tune(notes, strokes) == unplayable_tune(kept, given[..used])
    }

    if not group.has(note) {
      proof rules.one_more_stroke(notes, strokes, none)
      strokes.push(none)
    } else {
      prove notes.filter(it => group.has(it))[used] == note by {
        prove notes == notes[..index] + notes[index..]
      }

      proof rules.one_more_stroke(notes, strokes, given[used])
      proof rules.one_more_stroke(kept, given[..used], given[used])
      strokes.push(given[used])
      used += 1
    }
  }

  prove given[..used] == given
  strokes
}

// A thick phrase can crowd the ways that save a marked note or a tune note out of the search. So
// for as long as leaving out lesser notes would save one, this searches again and holds on to it.
// It ends with no more of them unplayable than `alone` has.
pub fn win_back_essentials(
  edit searcher: Searcher,
  notes: [Note],
  found: [Stroke?],
  alone: [Stroke?],
  spared: Limb?,
) -> List<Stroke?> {
  proved require all_keep_rules(searcher.pricer.tower, notes, found)
    and all_keep_rules(searcher.pricer.tower, notes, alone)
  claim if succeeds { all_keep_rules(searcher.pricer.tower, notes, result) }
  claim if succeeds { loses_no_more(notes, result, alone) }
  claim if succeeds { result == found or not loses_no_more(notes, found, result) }

  // `bare` leaves out all the accompaniment that she didn't mark.
  var best = copy found, bare = copy alone
  loop {
    invariant all_keep_rules(searcher.pricer.tower, notes, best)
      and all_keep_rules(searcher.pricer.tower, notes, bare)
    invariant loses_no_more(notes, bare, alone)
    invariant best == found or not loses_no_more(notes, found, best)

    if unplayable(notes, bare).essentials() < unplayable(notes, best).essentials() {
      limbs = searcher.limbs_for(notes, kept: played(notes, bare, :essential), spared: spared)
      best = try_limbs(edit searcher, notes, limbs, bare, spared)
    }

    bare = essentials_that_fit(edit searcher, notes, best)
    if unplayable(notes, bare).essentials() >= unplayable(notes, best).essentials() { return best }
  }
}

// The marked notes that are played, and any others that fit in among them. If none does, the same
// for the marked notes and the tune together.
fn essentials_that_fit(edit searcher: Searcher, notes: [Note], found: [Stroke?]) -> List<Stroke?> {
  proved require found.size == notes.size
  claim if succeeds { all_keep_rules(searcher.pricer.tower, notes, result) }

  markings = searcher.safe_markings(notes, played(notes, found, :marked))
  marked = searcher.pricer.priced(notes, markings)
  before = unplayable(notes, found)
  if unplayable(notes, marked).marked < before.marked or before.tune == 0 { return marked }

  kept = played(notes, found, :essential)
  limbs = List.filled_by(notes.size, i => kept.get(i))
  filled = free_limbs.filled_in(edit searcher.pricer, notes, limbs, note => note.is_essential())
  searcher.pricer.priced(notes, filled)
}

// The limb of each of the group's notes that's played, by its index.
fn played(notes: [Note], strokes: [Stroke?], group: Group) -> Map<Size, Limb> {
  var limbs = Map<Size, Limb>()
  for index, stroke in strokes {
    if stroke is some(it) and group.has(notes[index]) { limbs[index] = it.limb }
  }

  limbs
}
