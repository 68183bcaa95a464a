// Assigns a whole piece. In each phrase, the search's answer stands only if her module prices it
// better than the old split, so the promises here don't depend on how well the search does.
import ./arrangement { Arrangement }
import ./assignment {
  Stroke, effort, is_priced, keeps_rules, priced, unplayable, unplayable_in_tune,
}
import ./body
import ./chords
import ./music { Limb, Note, Tower }
import ./old_module { OldModule, Prices }
import ./rules {
  all_keep_rules, beats, each_phrase_improves, flagged, improves, is_break, is_no_harder, is_phrase,
  is_playable, loses_at_most, loses_no_more, marked_flagged, tune_flagged, undoubled_flagged,
}
import ./search { Cost, Searcher, Width }

// Each list has one item for each note.
pub data Plan {
  notes: List<Note>,
  split_limbs: List<Limb>,  // what the old split asks for, even where that's unplayable
  split: List<Stroke?>,
  chosen: List<Stroke?>,
}

// Her module's answers don't fit together, so the plan can't be trusted.
pub data Contradiction { message: Text }

// The plan's split has the limbs that her module gave for these notes, at its prices for them.
spec fn has_old_split(plan: Plan, tower: Tower, notes: [Note]) -> Bool {
  (any OldModule.split(asked) returned limbs {
    asked == notes.map(note => (note.pitch, note.marking)) and limbs == plan.split_limbs
  }) and is_priced(tower, notes, plan.split_limbs.map(limb => some(limb)), plan.split)
}

// No marked note is flagged, or there's no unmarked one to blame. Or else the marked notes were
// assigned by themselves, as a piece of their own would be, and that flagged at least as many.
spec fn spares_marked(notes: [Note], chosen: [Stroke?]) -> Bool {
  marked_flagged(notes, chosen) == 0
    or notes.all(note => note.marking is not none)
    or any assign(notes: marked) returned alone {
      chords.differ_only_in_role(marked, notes.filter(note => note.marking is not none))
        and marked_flagged(notes, chosen) <= flagged(alone.chosen)
    }
}

// No tune note is flagged, or there's no unmarked accompaniment to blame. Or else the other notes
// were assigned by themselves, and that flagged more marked notes, or as many and no fewer of the
// tune.
spec fn spares_tune(notes: [Note], chosen: [Stroke?]) -> Bool {
  kept = notes.filter(note => note.marking is not none or note.role == :tune)
  tune_flagged(notes, chosen) == 0
    or notes.all(note => note.marking is not none or note.role == :tune)
    or any assign(notes: fewer) returned alone {
      chords.differ_only_in_role(fewer, kept)
        and loses_at_most(
          notes,
          chosen,
          marked_flagged(kept, alone.chosen),
          tune_flagged(kept, alone.chosen),
        )
    }
}

spec fn each_phrase_spares_essentials(notes: [Note], rest_ms: Int, chosen: [Stroke?]) -> Bool {
  every start in 0..chosen.size {
    every end in start + 1..=chosen.size {
      if is_phrase(notes, rest_ms, start, end) {
        spares_marked(notes[start..end], chosen[start..end])
          and spares_tune(notes[start..end], chosen[start..end])
      }
    }
  }
}

pub fn make(piece: Arrangement, width: Width = search.usual_width) -> Plan {
  // Every note comes back as it was, with one stroke or none.
  claim if succeeds {
    result.notes == piece.notes and result.chosen.size == piece.notes.size
  }

  claim if succeeds {
    every i in 0..piece.notes.size { keeps_rules(piece.tower, piece.notes[i], result.chosen[i]) }
  }

  // Both sides are her module's answers about the whole piece.
  claim if succeeds { has_old_split(result, piece.tower, piece.notes) }
  claim if succeeds {
    is_priced(piece.tower, piece.notes, result.chosen.map(stroke => stroke?.limb), result.chosen)
  }

  // She's no worse off, in the piece or in any phrase. Her module says how long a rest is.
  claim if succeeds { is_no_harder(result.chosen, result.split) }
  claim if succeeds {
    any Prices.rest_ms(_) returned rest_ms {
      each_phrase_improves(piece.notes, rest_ms, result.chosen, result.split)
        and each_phrase_spares_essentials(piece.notes, rest_ms, result.chosen)
    }
  }

  // It's all within her reach and speed.
  claim if succeeds {
    any OldModule.body() returned usual {
      body.is_possible(body.adjusted(usual, piece.hands, piece.feet), piece.notes, result.chosen)
    }
  }

  // No limb has two bells at once, whatever her module says of her.
  claim if succeeds {
    every j in 0..piece.notes.size {
      every i in 0..j {
        if result.chosen[i] is some(stroke) and result.chosen[j]?.limb == stroke.limb {
          piece.notes[i].ms < piece.notes[j].ms
        }
      }
    }
  }

  // Every price is for this tower and these measurements.
  claim before Prices.open(batons, pedals, hands, feet) {
    batons == piece.tower.bells.keys()
      and pedals == piece.tower.pedals.keys()
      and hands == piece.hands
      and feet == piece.feet
  }

  prices = old_module.prices_for(piece)
  var searcher = Searcher(prices, piece.tower, width)
  plan = assign(edit searcher, prices, piece.tower, piece.notes)

  // The phrases were priced apart, which is only right if a rest frees every limb, as it should.
  limbs = plan.chosen.map(stroke => stroke?.limb)
  if priced(prices, piece.tower, piece.notes, limbs) != plan.chosen {
    fail Contradiction { message: "its prices for the whole piece aren't those for its phrases" }
  }

  hers = body.adjusted(OldModule.body(), piece.hands, piece.feet)
  if body.find_impossible(hers, piece.notes, plan.chosen) is some(at) {
    Note { name, bar, .. } = piece.notes[at]
    fail Contradiction { message: "it allows {name} in bar {bar}, beyond her reach or speed" }
  }

  plan
}

fn assign(edit searcher: Searcher, prices: Prices, tower: Tower, notes: [Note]) -> Plan {
  claim if succeeds {
    result.notes == notes
      and all_keep_rules(tower, notes, result.chosen)
      and is_no_harder(result.chosen, result.split)
  }

  claim if succeeds { has_old_split(result, tower, notes) }
  claim if succeeds {
    any Prices.rest_ms(_) returned rest_ms {
      each_phrase_improves(notes, rest_ms, result.chosen, result.split)
        and each_phrase_spares_essentials(notes, rest_ms, result.chosen)
    }
  }

  split_limbs = OldModule.split(notes.map(note => (note.pitch, note.marking)))
  split = priced(prices, tower, notes, split_limbs.map(limb => some(limb)))
  rest_ms = prices.rest_ms()
  var chosen = List<Stroke?>(), start = 0
  while start < notes.size {
    // The claims hold of the phrases that are done.
    invariant chosen.size == start and start <= notes.size and is_no_harder(chosen, split[..start])
    invariant is_break(notes, rest_ms, start)
      and each_phrase_improves(notes, rest_ms, chosen, split)
    invariant each_phrase_spares_essentials(notes, rest_ms, chosen)

    // Whichever assignment wins a phrase, it came from `priced`.
    invariant every i in 0..start { keeps_rules(tower, notes[i], chosen[i]) }

    end = phrase_end(notes, start, rest_ms)
    chosen.extend(assign_phrase(edit searcher, prices, tower, notes[start..end], split[start..end]))
    start = end
  }

  Plan { notes, split_limbs, split, chosen }
}

fn assign_phrase(
  edit searcher: Searcher,
  prices: Prices,
  tower: Tower,
  notes: [Note],
  split: [Stroke?],
) -> List<Stroke?> {
  proved require all_keep_rules(tower, notes, split)
  claim if succeeds {
    all_keep_rules(tower, notes, result) and improves(notes, result, split)
  }

  claim if succeeds { spares_marked(notes, result) and spares_tune(notes, result) }

  if notes.all(note => note.role != :tune) {
    return improved(edit searcher, prices, tower, notes, split)
  }

  // The tune changes which ways the search follows, even where no note has to go. So she starts
  // from the limbs that she'd have had without it.
  plain = chords.without_tune(notes)
  usual = improved(edit searcher, prices, tower, plain, split)
  if unplayable(usual) == 0 {
    // Only effort can decide between two that flag nothing, with a tune or without.
    prove improves(notes, usual, split) by {
      rules.nothing_flagged(notes, usual)
      rules.nothing_flagged(notes, split)
      rules.nothing_flagged(plain, usual)
      rules.nothing_flagged(plain, split)
      cases is_playable(split)
    }

    return usual
  }

  rival = if is_better(notes, usual, split) { usual } else { split }
  improved(edit searcher, prices, tower, notes, rival)
}

// Searches the phrase, and returns `rival` unless it finds something better.
fn improved(
  edit searcher: Searcher,
  prices: Prices,
  tower: Tower,
  notes: [Note],
  rival: [Stroke?],
) -> List<Stroke?> {
  proved require all_keep_rules(tower, notes, rival)
  claim if succeeds {
    all_keep_rules(tower, notes, result) and improves(notes, result, rival)
  }

  claim if succeeds { spares_marked(notes, result) and spares_tune(notes, result) }

  searched = priced(prices, tower, notes, searcher.limbs_for(notes))
  best = if is_better(notes, searched, rival) { searched } else { rival }

  // An unmarked note can only be to blame if there is one, and a marked note or a tune note is
  // flagged.
  if losses(notes, best) == (0, 0) or notes.all(note => note.marking is not none) {
    return with_free_limbs_used(edit searcher, prices, tower, notes, best)
  }

  var alone = by_itself(edit searcher, prices, tower, notes, :marked)
  if notes.any(note => note.role == :tune) and not notes.all(note => note.is_essential()) {
    with_tune = by_itself(edit searcher, prices, tower, notes, :essential)
    if is_better(notes, with_tune, alone) { alone = with_tune }
  }

  saved = with_essentials_saved(edit searcher, prices, tower, notes, best, alone)
  with_free_limbs_used(edit searcher, prices, tower, notes, saved)
}

// Whatever the search has missed, no note stays flagged while a limb is free for it.
fn with_free_limbs_used(
  edit searcher: Searcher,
  prices: Prices,
  tower: Tower,
  notes: [Note],
  found: [Stroke?],
) -> List<Stroke?> {
  proved require all_keep_rules(tower, notes, found)
  claim if succeeds {
    all_keep_rules(tower, notes, result) and improves(notes, result, found)
  }

  if unplayable(found) == 0 { return found }
  limbs = searcher.filled_in(notes, found.map(stroke => stroke?.limb), _ => true)
  filled = priced(prices, tower, notes, limbs)
  if is_better(notes, filled, found) { filled } else { found }
}

// Some of a phrase's notes, which the others mustn't crowd out.
type Group = marked | essential

fn Group.has(self, note: Note) -> Bool {
  match self {
    :marked => note.marking is not none
    :essential => note.is_essential()
  }
}

// Leaves out the other notes, and assigns the group as if it were the whole piece.
fn by_itself(
  edit searcher: Searcher,
  prices: Prices,
  tower: Tower,
  notes: [Note],
  group: Group,
) -> List<Stroke?> {
  claim if succeeds { all_keep_rules(tower, notes, result) }
  claim if succeeds {
    kept = notes.filter(note => group.has(note))
    any assign(notes: fewer) returned alone {
      chords.differ_only_in_role(fewer, kept)
        and marked_flagged(notes, result) == marked_flagged(kept, alone.chosen)
        and (if group == :marked {
          marked_flagged(notes, result) == flagged(alone.chosen)
        } else {
          tune_flagged(notes, result) == tune_flagged(kept, alone.chosen)
        })
    }
  }

  // Among fewer notes, others may be the tune or be doubles.
  fewer = chords.with_roles(tower, notes.filter(note => group.has(note)))
  alone = assign(edit searcher, prices, tower, fewer)
  among_others(tower, notes, group, alone.chosen)
}

// Puts the group's strokes in their places, and leaves out the other notes.
fn among_others(tower: Tower, notes: [Note], group: Group, given: [Stroke?]) -> List<Stroke?> {
  proved require all_keep_rules(tower, notes.filter(note => group.has(note)), given)
  spec kept = notes.filter(note => group.has(note))
  claim all_keep_rules(tower, notes, result)
  claim marked_flagged(notes, result) == marked_flagged(kept, given)
  claim if group == :marked {
    marked_flagged(notes, result) == flagged(given)
  } else {
    tune_flagged(notes, result) == tune_flagged(kept, given)
  }

  var strokes = List<Stroke?>(), used = 0
  for index, note in notes {
    invariant used == notes[..index].count(it => group.has(it))
    invariant all_keep_rules(tower, notes[..index], strokes)
    invariant marked_flagged(notes, strokes) == marked_flagged(kept, given[..used])
    invariant if group == :marked {
      marked_flagged(notes, strokes) == flagged(given[..used])
    } else {
      tune_flagged(notes, strokes) == tune_flagged(kept, given[..used])
    }

    if not group.has(note) {
      proof rules.one_more_stroke(notes, strokes, none)
      strokes.push(none)
    } else {
      prove notes.filter(it => group.has(it))[used] == note by {
        prove notes == notes[..index] + notes[index..]
      }

      proof rules.one_more_stroke(notes, strokes, given[used])
      proof rules.one_more_stroke(kept, given[..used], given[used])
      strokes.push(given[used])
      used += 1
    }
  }

  prove given[..used] == given
  strokes
}

// A thick phrase can crowd the ways that save a marked note or a tune note out of the search. So
// for as long as leaving out lesser notes would save one, this searches again and holds on to it.
fn with_essentials_saved(
  edit searcher: Searcher,
  prices: Prices,
  tower: Tower,
  notes: [Note],
  found: [Stroke?],
  alone: [Stroke?],
) -> List<Stroke?> {
  proved require all_keep_rules(tower, notes, found) and all_keep_rules(tower, notes, alone)
  claim if succeeds { all_keep_rules(tower, notes, result) }
  claim if succeeds { loses_no_more(notes, result, alone) }
  claim if succeeds { result == found or not loses_no_more(notes, found, result) }

  // `bare` leaves out all the accompaniment that she didn't mark.
  var best = copy found, bare = copy alone
  loop {
    invariant all_keep_rules(tower, notes, best) and all_keep_rules(tower, notes, bare)
    invariant loses_no_more(notes, bare, alone)
    invariant best == found or not loses_no_more(notes, found, best)

    if losses(notes, bare) < losses(notes, best) {
      kept = played(notes, bare, :essential)
      searched = priced(prices, tower, notes, searcher.limbs_for(notes, kept))
      best = if is_better(notes, searched, bare) { searched } else { bare }
    }

    bare = with_room_made(edit searcher, prices, tower, notes, best)
    if losses(notes, bare) >= losses(notes, best) { return best }
  }
}

// The marked notes that are played, and any others that fit in among them. If none does, the same
// for the marked notes and the tune together.
fn with_room_made(
  edit searcher: Searcher,
  prices: Prices,
  tower: Tower,
  notes: [Note],
  found: [Stroke?],
) -> List<Stroke?> {
  proved require found.size == notes.size
  claim if succeeds { all_keep_rules(tower, notes, result) }

  marked =
    priced(prices, tower, notes, searcher.safe_markings(notes, played(notes, found, :marked)))
  if marked_left_out(notes, marked) < marked_left_out(notes, found)
      or unplayable_in_tune(notes, found) == 0 {
    return marked
  }

  kept = played(notes, found, :essential)
  limbs = List.filled_by(notes.size, i => kept.get(i))
  priced(prices, tower, notes, searcher.filled_in(notes, limbs, note => note.is_essential()))
}

// The limb of each of the group's notes that's played, by its index.
fn played(notes: [Note], strokes: [Stroke?], group: Group) -> Map<Size, Limb> {
  var limbs = Map<Size, Limb>()
  for index, stroke in strokes {
    if stroke is some(it) and group.has(notes[index]) { limbs[index] = it.limb }
  }

  limbs
}

// How many marked notes are flagged, and how many tune notes, which compare in that order.
fn losses(notes: [Note], strokes: [Stroke?]) -> (Int, Int) {
  (marked_left_out(notes, strokes), unplayable_in_tune(notes, strokes))
}

// A phrase ends at a silence that frees every limb, so phrases can be assigned separately.
fn phrase_end(notes: [Note], start: Size, rest_ms: Int) -> Size {
  require start < notes.size
  claim if is_break(notes, rest_ms, start) { is_phrase(notes, rest_ms, start, result) }
  claim start < result <= notes.size

  for next in start + 1..notes.size {
    if notes[next].ms - notes[next - 1].ms >= rest_ms { return next }
  }

  notes.size
}

// A tie isn't better, so she doesn't relearn a phrase for nothing.
fn is_better(notes: [Note], searched: [Stroke?], rival: [Stroke?]) -> Bool {
  proved require searched.size == notes.size and rival.size == notes.size
  claim result == beats(notes, searched, rival)
  claim if result { is_no_harder(searched, rival) }

  cost(notes, searched) < cost(notes, rival)
}

fn cost(notes: [Note], strokes: [Stroke?]) -> Cost {
  Cost {
    marked_left_out: u32(marked_left_out(notes, strokes)),
    tune_left_out: u32(unplayable_in_tune(notes, strokes)),
    left_out: u32(unplayable(strokes)),
    undoubled_left_out: u32(undoubled_left_out(notes, strokes)),
    effort: effort(strokes),
  }
}

fn marked_left_out(notes: [Note], strokes: [Stroke?]) -> Int {
  require strokes.size == notes.size
  claim result == marked_flagged(notes, strokes)
  claim if is_playable(strokes) { result == 0 }

  var count = 0
  for index, stroke in strokes {
    if stroke is none and notes[index].marking is not none { count += 1 }
  }

  count
}

fn undoubled_left_out(notes: [Note], strokes: [Stroke?]) -> Int {
  require strokes.size == notes.size
  claim result == undoubled_flagged(notes, strokes)
  claim if is_playable(strokes) { result == 0 }

  var count = 0
  for index, stroke in strokes {
    if stroke is none and notes[index].role != :double { count += 1 }
  }

  count
}
