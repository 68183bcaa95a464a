// The terms in which the claims about an assignment are stated. They share no code with the
// planning that they judge, so that one slip can't change both.
import ./assignment { Stroke, keeps_rules }
import ./music { Limb, Note, Tower }

pub spec fn all_keep_rules(tower: Tower, notes: [Note], strokes: [Stroke?]) -> Bool {
  strokes.size == notes.size
    and every i in 0..notes.size { keeps_rules(tower, notes[i], strokes[i]) }
}

pub spec fn is_playable(strokes: [Stroke?]) -> Bool {
  every stroke in strokes { stroke is not none }
}

spec fn points(strokes: [Stroke?]) -> Int { strokes.sum(each => Int(each?.effort else 0)) }

pub spec fn unplayable_notes(strokes: [Stroke?]) -> Int { strokes.count(each => each is none) }

pub spec fn unplayable_marked(notes: [Note], strokes: [Stroke?]) -> Int {
  range_list(0, min(notes.size, strokes.size))
    .count(i => notes[i].marking is not none and strokes[i] is none)
}

pub spec fn unplayable_tune(notes: [Note], strokes: [Stroke?]) -> Int {
  range_list(0, min(notes.size, strokes.size))
    .count(i => notes[i].role == :tune and strokes[i] is none)
}

pub spec fn unplayable_undoubled(notes: [Note], strokes: [Stroke?]) -> Int {
  range_list(0, min(notes.size, strokes.size))
    .count(i => notes[i].role != :double and strokes[i] is none)
}

pub spec fn struck_by(limb: Limb?, strokes: [Stroke?]) -> Int {
  strokes.count(each => each is some(it) and it.limb == limb)
}

pub proof fn one_more_stroke(notes: [Note], strokes: [Stroke?], stroke: Stroke?) {
  require strokes.size < notes.size

  spec note = notes[strokes.size]
  claim unplayable_marked(notes, strokes + [stroke])
    == unplayable_marked(notes, strokes)
      + if note.marking is not none and stroke is none { 1 } else { 0 }
  claim unplayable_tune(notes, strokes + [stroke])
    == unplayable_tune(notes, strokes) + if note.role == :tune and stroke is none { 1 } else { 0 }
}

pub proof fn none_unplayable(notes: [Note], strokes: [Stroke?]) {
  claim if is_playable(strokes) {
    unplayable_marked(notes, strokes) == 0
      and unplayable_tune(notes, strokes) == 0
      and unplayable_undoubled(notes, strokes) == 0
  }
}

pub spec fn is_no_harder(chosen: [Stroke?], split: [Stroke?]) -> Bool {
  if is_playable(split) { is_playable(chosen) and points(chosen) <= points(split) } else { true }
}

// Fewer marked notes are unplayable, or failing that fewer tune notes, or fewer notes, or fewer
// that aren't doubles. Failing all that, it gives the spared limb fewer notes, or else takes less
// effort.
pub spec fn beats(notes: [Note], strokes: [Stroke?], rival: [Stroke?], spared: Limb?) -> Bool {
  (marked, rival_marked) = (unplayable_marked(notes, strokes), unplayable_marked(notes, rival))
  if marked != rival_marked { return marked < rival_marked }
  (tune, rival_tune) = (unplayable_tune(notes, strokes), unplayable_tune(notes, rival))
  if tune != rival_tune { return tune < rival_tune }
  if unplayable_notes(strokes) != unplayable_notes(rival) {
    return unplayable_notes(strokes) < unplayable_notes(rival)
  }

  (single, rival_single) =
    (unplayable_undoubled(notes, strokes), unplayable_undoubled(notes, rival))
  if single != rival_single { return single < rival_single }
  (sore, rival_sore) = (struck_by(spared, strokes), struck_by(spared, rival))
  if sore != rival_sore { return sore < rival_sore }
  points(strokes) < points(rival)
}

spec fn four_counts(notes: [Note], strokes: [Stroke?]) -> (Int, Int, Int, Int) {
  (
    unplayable_marked(notes, strokes),
    unplayable_tune(notes, strokes),
    unplayable_notes(strokes),
    unplayable_undoubled(notes, strokes),
  )
}

// It does better in the four counts, or the same in them with no more notes for the sore limb.
pub spec fn is_no_loss(notes: [Note], strokes: [Stroke?], unspared: [Stroke?], sore: Limb) -> Bool {
  four_counts(notes, strokes) < four_counts(notes, unspared)
    or (four_counts(notes, strokes) == four_counts(notes, unspared)
      and struck_by(sore, strokes) <= struck_by(sore, unspared))
}

// An assignment that plays every note compares with any other in the same way, whatever the tune.
pub proof fn roles_are_moot(
  notes: [Note],
  others: [Note],
  strokes: [Stroke?],
  rival: [Stroke?],
  spared: Limb,
) {
  require is_playable(strokes)
  claim beats(notes, strokes, rival, spared) == beats(others, strokes, rival, spared)
  claim is_no_loss(notes, strokes, rival, spared) == is_no_loss(others, strokes, rival, spared)

  none_unplayable(notes, strokes)
  none_unplayable(notes, rival)
  none_unplayable(others, strokes)
  none_unplayable(others, rival)
}

// Fewer marked notes are unplayable than `marked`, or as many and no more tune notes than `tune`.
pub spec fn loses_at_most(notes: [Note], strokes: [Stroke?], marked: Int, tune: Int) -> Bool {
  unplayable_marked(notes, strokes) < marked
    or (unplayable_marked(notes, strokes) == marked and unplayable_tune(notes, strokes) <= tune)
}

pub spec fn loses_no_more(notes: [Note], strokes: [Stroke?], rival: [Stroke?]) -> Bool {
  loses_at_most(notes, strokes, unplayable_marked(notes, rival), unplayable_tune(notes, rival))
}

// Whether `at` is either end of the piece, or the index of a note that follows a rest.
pub spec fn is_break(notes: [Note], rest_ms: Int, at: Int) -> Bool {
  at <= 0 or at >= notes.size or notes[at].ms - notes[at - 1].ms >= rest_ms
}

pub spec fn is_phrase(notes: [Note], rest_ms: Int, start: Int, end: Int) -> Bool {
  0 <= start < end <= notes.size
    and is_break(notes, rest_ms, start)
    and is_break(notes, rest_ms, end)
    and every at in start + 1..end { not is_break(notes, rest_ms, at) }
}

// A phrase keeps the old split unless it gets something strictly better. And whatever "better"
// comes to mean, a phrase that she could play stays playable, with no more effort.
pub spec fn improves(notes: [Note], chosen: [Stroke?], split: [Stroke?], spared: Limb?) -> Bool {
  (chosen == split or beats(notes, chosen, split, spared)) and is_no_harder(chosen, split)
}

// That holds of every phrase that has been assigned.
pub spec fn each_phrase_improves(
  notes: [Note],
  rest_ms: Int,
  chosen: [Stroke?],
  split: [Stroke?],
  spared: Limb?,
) -> Bool {
  chosen.size <= split.size and every start in 0..chosen.size {
    every end in start + 1..=chosen.size {
      if is_phrase(notes, rest_ms, start, end) {
        improves(notes[start..end], chosen[start..end], split[start..end], spared)
      }
    }
  }
}
