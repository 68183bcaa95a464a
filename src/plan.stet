// Assigns a whole piece. In each phrase, the search's answer stands only if her module prices it
// better than the old split, so the promises here don't depend on how well the search does.
import ./arrangement { Arrangement }
import ./assignment { Stroke, is_priced, keeps_rules }
import ./body
import ./checks { priced_as_searched }
import ./chords
import ./cost { effort, is_better, played_by, plays_every_note, unplayable }
import ./free_limbs
import ./music { Limb, Note, Tower }
import ./old_module { OldModule, Prices }
import ./pricer { Pricer }
import ./rules {
  all_keep_rules, beats, each_phrase_improves, unplayable_notes, improves, is_break, is_no_harder,
  is_no_loss, is_phrase, is_playable, loses_at_most, loses_no_more, unplayable_marked,
  unplayable_tune, unplayable_undoubled,
}
import ./search { Route, Searcher, Width }

// Each list has one item for each note.
pub data Plan {
  notes: List<Note>,
  split_limbs: List<Limb>,  // what the old split asks for, even where that's unplayable
  split: List<Stroke?>,
  chosen: List<Stroke?>,
  is_ruled_out: List<Bool>,  // her module keeps the limb that it's marked for from its bell
}

// The plan's split has the limbs that her module gave for these notes, at its prices for them.
spec fn has_old_split(plan: Plan, tower: Tower, notes: [Note]) -> Bool {
  (any OldModule.split(asked) returned limbs {
    asked == notes.map(note => (note.pitch, note.marking)) and limbs == plan.split_limbs
  }) and is_priced(tower, notes, plan.split_limbs.map(limb => some(limb)), plan.split)
}

// No marked note is unplayable, or there's no unmarked one to blame. Or else the marked notes were
// assigned by themselves, as a piece of their own would be, and at least as many were unplayable.
spec fn puts_marked_first(notes: [Note], chosen: [Stroke?], spared: Limb?) -> Bool {
  unplayable_marked(notes, chosen) == 0
    or notes.all(note => note.marking is not none)
    or any assign(notes: marked, spared: same) returned alone {
      same == spared
        and chords.differ_only_in_role(marked, notes.filter(note => note.marking is not none))
        and unplayable_marked(notes, chosen) <= unplayable_notes(alone.chosen)
    }
}

// No tune note is unplayable, or there's no unmarked accompaniment to blame. Or else the other
// notes were assigned by themselves, and then more marked notes were unplayable, or as many and no
// fewer of the tune.
spec fn puts_tune_first(notes: [Note], chosen: [Stroke?], spared: Limb?) -> Bool {
  kept = notes.filter(note => note.marking is not none or note.role == :tune)
  unplayable_tune(notes, chosen) == 0
    or notes.all(note => note.marking is not none or note.role == :tune)
    or any assign(notes: fewer, spared: same) returned alone {
      same == spared
        and chords.differ_only_in_role(fewer, kept)
        and loses_at_most(
          notes,
          chosen,
          unplayable_marked(kept, alone.chosen),
          unplayable_tune(kept, alone.chosen),
        )
    }
}

spec fn each_phrase_puts_essentials_first(
  notes: [Note],
  rest_ms: Int,
  chosen: [Stroke?],
  spared: Limb?,
) -> Bool {
  every start in 0..chosen.size {
    every end in start + 1..=chosen.size {
      if is_phrase(notes, rest_ms, start, end) {
        puts_marked_first(notes[start..end], chosen[start..end], spared)
          and puts_tune_first(notes[start..end], chosen[start..end], spared)
      }
    }
  }
}

// The phrase was also assigned with no limb spared, and sparing one lost nothing against that. If
// no note is unplayable, that may have been without its tune.
spec fn costs_no_note(notes: [Note], split: [Stroke?], chosen: [Stroke?], spared: Limb) -> Bool {
  any assign_unspared(notes: asked, split: same) returned unspared {
    (asked == notes or (is_playable(chosen) and asked == chords.without_tune(notes)))
      and same == split
      and is_no_loss(notes, chosen, unspared, spared)
  }
}

spec fn sparing_costs_no_phrase_a_note(
  notes: [Note],
  rest_ms: Int,
  chosen: [Stroke?],
  split: [Stroke?],
  spared: Limb?,
) -> Bool {
  chosen.size <= split.size and every start in 0..chosen.size {
    every end in start + 1..=chosen.size {
      if spared is some(limb) and is_phrase(notes, rest_ms, start, end) {
        costs_no_note(notes[start..end], split[start..end], chosen[start..end], limb)
      }
    }
  }
}

pub fn make(piece: Arrangement, width: Width = search.usual_width) -> Plan {
  // Every note comes back as it was, with one stroke or none.
  claim if succeeds {
    result.notes == piece.notes and result.chosen.size == piece.notes.size
  }

  claim if succeeds {
    every i in 0..piece.notes.size { keeps_rules(piece.tower, piece.notes[i], result.chosen[i]) }
  }

  // Both sides are her module's answers about the whole piece.
  claim if succeeds { has_old_split(result, piece.tower, piece.notes) }
  claim if succeeds {
    is_priced(piece.tower, piece.notes, result.chosen.map(stroke => stroke?.limb), result.chosen)
  }

  // She's no worse off, in the piece or in any phrase. Her module says how long a rest is.
  claim if succeeds { is_no_harder(result.chosen, result.split) }
  claim if succeeds {
    any Prices.rest_ms(_) returned rest_ms {
      each_phrase_improves(piece.notes, rest_ms, result.chosen, result.split, piece.spared)
        and each_phrase_puts_essentials_first(piece.notes, rest_ms, result.chosen, piece.spared)
        and sparing_costs_no_phrase_a_note(
          piece.notes, rest_ms, result.chosen, result.split, piece.spared,
        )
    }
  }

  // Each of those prices was compared with her module's for the stroke, the move and the stance.
  claim if succeeds {
    any checks.find_mispriced(_, notes, limbs, strokes) returned found {
      found is none
        and notes == piece.notes
        and limbs == result.chosen.map(stroke => stroke?.limb)
        and strokes == result.chosen
    }
  }

  // It's all within her reach and speed.
  claim if succeeds {
    any OldModule.body() returned usual {
      body.is_possible(body.adjusted(usual, piece.hands, piece.feet), piece.notes, result.chosen)
    }
  }

  // No limb has two bells at once, whatever her module says of her.
  claim if succeeds {
    every j in 0..piece.notes.size {
      every i in 0..j {
        if result.chosen[i] is some(stroke) and result.chosen[j]?.limb == stroke.limb {
          piece.notes[i].ms < piece.notes[j].ms
        }
      }
    }
  }

  // Every price is for this tower and these measurements.
  claim before Prices.open(batons, pedals, hands, feet) {
    batons == piece.tower.bells.keys()
      and pedals == piece.tower.pedals.keys()
      and hands == piece.hands
      and feet == piece.feet
  }

  prices = old_module.prices_for(piece)
  var searcher = Searcher(prices, piece, width)
  plan = assign(edit searcher, piece.notes, piece.spared)
  checks.check_whole_piece(edit searcher.pricer, piece.notes, plan.chosen)
  checks.check_reach_and_speed(piece, plan.chosen)
  plan
}

fn assign(edit searcher: Searcher, notes: [Note], spared: Limb?) -> Plan {
  claim if succeeds {
    result.notes == notes
      and all_keep_rules(searcher.pricer.tower, notes, result.chosen)
      and is_no_harder(result.chosen, result.split)
  }

  claim if succeeds { has_old_split(result, searcher.pricer.tower, notes) }
  claim if succeeds {
    any Prices.rest_ms(_) returned rest_ms {
      each_phrase_improves(notes, rest_ms, result.chosen, result.split, spared)
        and each_phrase_puts_essentials_first(notes, rest_ms, result.chosen, spared)
        and sparing_costs_no_phrase_a_note(notes, rest_ms, result.chosen, result.split, spared)
    }
  }

  split_limbs = OldModule.split(notes.map(note => (note.pitch, note.marking)))
  split = searcher.pricer.priced(notes, split_limbs.map(limb => some(limb)))
  rest_ms = searcher.pricer.prices.rest_ms()
  var chosen = List<Stroke?>(), start = 0
  while start < notes.size {
    // The claims hold of the phrases that are done.
    invariant chosen.size == start and start <= notes.size and is_no_harder(chosen, split[..start])
    invariant is_break(notes, rest_ms, start)
      and each_phrase_improves(notes, rest_ms, chosen, split, spared)
    invariant each_phrase_puts_essentials_first(notes, rest_ms, chosen, spared)
    invariant sparing_costs_no_phrase_a_note(notes, rest_ms, chosen, split, spared)

    // Whichever assignment wins a phrase, it came from `priced`.
    invariant every i in 0..start { keeps_rules(searcher.pricer.tower, notes[i], chosen[i]) }

    end = phrase_end(notes, start, rest_ms)
    (phrase, its_split) = (notes[start..end], split[start..end])
    chosen.extend(match spared {
      none => assign_unspared(edit searcher, phrase, its_split)
      some(limb) => assign_sparing(edit searcher, phrase, its_split, limb)
    })

    start = end
  }

  ruled_out = notes.map(note => is_ruled_out(edit searcher.pricer, note))
  Plan { notes, split_limbs, split, chosen, is_ruled_out: ruled_out }
}

// Whether the note is marked for a limb that has a key for it, but that her module keeps from it.
fn is_ruled_out(edit pricer: Pricer, note: Note) -> Bool {
  note.marking is some(limb)
    and pricer.tower.allows(limb, note)
    and pricer.strike(limb, note) is none
}

// The phrase's assignment when no limb is spared.
fn assign_unspared(edit searcher: Searcher, notes: [Note], split: [Stroke?]) -> List<Stroke?> {
  proved require all_keep_rules(searcher.pricer.tower, notes, split)
  claim if succeeds {
    all_keep_rules(searcher.pricer.tower, notes, result)
      and improves(notes, result, split, spared: none)
  }

  claim if succeeds {
    puts_marked_first(notes, result, spared: none) and puts_tune_first(notes, result, spared: none)
  }

  if notes.all(note => note.role != :tune) {
    return search_in_stages(edit searcher, notes, split, spared: none)
  }

  // The tune changes which ways the search follows, even where no note has to go. So she starts
  // from the limbs that she'd have had without it.
  plain = chords.without_tune(notes)
  usual = search_in_stages(edit searcher, plain, split, spared: none)
  if plays_every_note(usual) {
    // Only effort can decide between two that play every note, with a tune or without.
    prove improves(notes, usual, split, spared: none) by {
      rules.none_unplayable(notes, usual)
      rules.none_unplayable(notes, split)
      rules.none_unplayable(plain, usual)
      rules.none_unplayable(plain, split)
      cases is_playable(split)
    }

    return usual
  }

  rival = if is_better(notes, usual, split, spared: none) { usual } else { split }
  search_in_stages(edit searcher, notes, rival, spared: none)
}

// Starts from the assignment that she'd have had without sparing the limb, so it costs her no note.
fn assign_sparing(
  edit searcher: Searcher,
  notes: [Note],
  split: [Stroke?],
  spared: Limb,
) -> List<Stroke?> {
  proved require all_keep_rules(searcher.pricer.tower, notes, split)
  claim if succeeds {
    all_keep_rules(searcher.pricer.tower, notes, result) and improves(notes, result, split, spared)
  }

  claim if succeeds {
    puts_marked_first(notes, result, spared) and puts_tune_first(notes, result, spared)
  }

  claim if succeeds { costs_no_note(notes, split, result, spared) }

  if notes.all(note => note.role != :tune) {
    unspared = assign_unspared(edit searcher, notes, split)
    return spare_limb(edit searcher, notes, split, unspared, spared)
  }

  // Here too, naming the tune changes nothing where no note has to go.
  plain = chords.without_tune(notes)
  plain_unspared = assign_unspared(edit searcher, plain, split)
  usual = spare_limb(edit searcher, plain, split, plain_unspared, spared)
  if plays_every_note(usual) {
    proof rules.roles_are_moot(notes, plain, usual, split, spared)
    proof rules.roles_are_moot(notes, plain, usual, plain_unspared, spared)
    return usual
  }

  unspared = assign_unspared(edit searcher, notes, split)
  found = if is_better(notes, unspared, usual, spared) { unspared } else { usual }
  spare_limb(edit searcher, notes, split, found, spared)
}

// Returns the better of `found` and the old split, unless it finds something better than both.
fn spare_limb(
  edit searcher: Searcher,
  notes: [Note],
  split: [Stroke?],
  found: [Stroke?],
  spared: Limb,
) -> List<Stroke?> {
  proved require all_keep_rules(searcher.pricer.tower, notes, split)
    and all_keep_rules(searcher.pricer.tower, notes, found)
  proved require is_no_harder(found, split)
  claim if succeeds {
    all_keep_rules(searcher.pricer.tower, notes, result) and improves(notes, result, split, spared)
  }

  claim if succeeds {
    puts_marked_first(notes, result, spared) and puts_tune_first(notes, result, spared)
  }

  claim if succeeds { is_no_loss(notes, result, found, spared) }

  // A phrase that she could play with the old split never takes more effort than that did.
  budget = if plays_every_note(split) { some(effort(split)) } else { none }
  rival = if is_better(notes, found, split, spared) { found } else { split }
  if plays_every_note(rival) {
    return spare_within_budget(edit searcher, notes, rival, spared, budget)
  }

  best = search_in_stages(edit searcher, notes, rival, spared)
  if not plays_every_note(best) { return best }

  // Sparing the limb has happened to save the last unplayable note, so `assign_sparing` will keep
  // this answer whatever tune she names. But the tune may save that note without `spare` too, and
  // then she mustn't find that the limb plays more for being spared. The two answers are never
  // compared, so this one is searched for as widely as there's time for.
  var widest = searcher.widest()
  spare_within_budget(edit widest, notes, best, spared, budget)
}

// `rival` plays every note, within the budget. This returns it unless it finds something better.
fn spare_within_budget(
  edit searcher: Searcher,
  notes: [Note],
  rival: [Stroke?],
  spared: Limb,
  budget: Int?,
) -> List<Stroke?> {
  proved require all_keep_rules(searcher.pricer.tower, notes, rival) and is_playable(rival)
  claim if succeeds {
    all_keep_rules(searcher.pricer.tower, notes, result) and is_playable(result)
  }

  claim if succeeds {
    result == rival
      or (beats(notes, result, rival, spared)
        and (budget is none or budget is some(most) and effort(result) <= most))
  }

  limbs = rival.map(stroke => stroke?.limb)
  known = Route { limbs, by_spared: played_by(spared, rival), effort: effort(rival) }
  route = searcher.most_sparing(notes, spared, known, budget)
  best = keep_if_better(edit searcher, notes, route.limbs, rival, spared)
  if budget is some(most) and effort(best) > most { rival } else { best }
}

// Returns `rival` unless a stage finds something better.
fn search_in_stages(
  edit searcher: Searcher,
  notes: [Note],
  rival: [Stroke?],
  spared: Limb?,
) -> List<Stroke?> {
  proved require all_keep_rules(searcher.pricer.tower, notes, rival)
  proved require spared is none or not is_playable(rival)
  claim if succeeds {
    all_keep_rules(searcher.pricer.tower, notes, result) and improves(notes, result, rival, spared)
  }

  claim if succeeds {
    puts_marked_first(notes, result, spared) and puts_tune_first(notes, result, spared)
  }

  searched = search_once(edit searcher, notes, rival, spared)
  protected = put_essentials_first(edit searcher, notes, searched, spared)
  filled = use_free_limbs(edit searcher, notes, protected, spared)
  search_with_foresight(edit searcher, notes, filled, spared)
}

fn search_once(
  edit searcher: Searcher,
  notes: [Note],
  rival: [Stroke?],
  spared: Limb?,
) -> List<Stroke?> {
  proved require all_keep_rules(searcher.pricer.tower, notes, rival)
  proved require spared is none or not is_playable(rival)
  claim if succeeds {
    all_keep_rules(searcher.pricer.tower, notes, result) and improves(notes, result, rival, spared)
  }

  // Where a limb is spared, the rival has already been searched for, and is hard to match unguided.
  rival_limbs = rival.map(stroke => stroke?.limb)
  guide = if spared is none { none } else { some(rival_limbs[..]) }
  limbs = searcher.limbs_for(notes, spared: spared, guide: guide)
  keep_if_better(edit searcher, notes, limbs, rival, spared)
}

// Whatever the search has missed, no marked note or tune note gives way to a lesser one. The
// claims for that are on `search_in_stages`, since they compare its final answer with these trials.
fn put_essentials_first(
  edit searcher: Searcher,
  notes: [Note],
  found: [Stroke?],
  spared: Limb?,
) -> List<Stroke?> {
  proved require all_keep_rules(searcher.pricer.tower, notes, found)

  // An unmarked note can only be to blame if there is one, and a marked note or a tune note is
  // unplayable.
  if unplayable(notes, found).essentials() == (0, 0)
      or notes.all(note => note.marking is not none) {
    return found
  }

  var alone = trial_of(edit searcher, notes, :marked, spared)
  if notes.any(note => note.role == :tune) and not notes.all(note => note.is_essential()) {
    with_tune = trial_of(edit searcher, notes, :essential, spared)
    if is_better(notes, with_tune, alone, spared) { alone = with_tune }
  }

  win_back_essentials(edit searcher, notes, found, alone, spared)
}

// Whatever the search has missed, no note stays unplayable while a limb is free for it.
fn use_free_limbs(
  edit searcher: Searcher,
  notes: [Note],
  found: [Stroke?],
  spared: Limb?,
) -> List<Stroke?> {
  proved require all_keep_rules(searcher.pricer.tower, notes, found)
  claim if succeeds {
    all_keep_rules(searcher.pricer.tower, notes, result) and improves(notes, result, found, spared)
  }

  if plays_every_note(found) { return found }
  given = found.map(stroke => stroke?.limb)
  limbs = free_limbs.filled_in(edit searcher.pricer, notes, given, _ => true, spared)
  keep_if_better(edit searcher, notes, limbs, found, spared)
}

fn search_with_foresight(
  edit searcher: Searcher,
  notes: [Note],
  found: [Stroke?],
  spared: Limb?,
) -> List<Stroke?> {
  proved require all_keep_rules(searcher.pricer.tower, notes, found)
  claim if succeeds {
    all_keep_rules(searcher.pricer.tower, notes, result) and improves(notes, result, found, spared)
  }

  if plays_every_note(found) { return found }
  limbs = searcher.with_foresight(notes, spared)
  foreseen = keep_if_better(edit searcher, notes, limbs, found, spared)
  if foreseen == found { return found }

  // In a long phrase, even that search can leave room for a note.
  protected = win_back_essentials(edit searcher, notes, foreseen, found, spared)
  use_free_limbs(edit searcher, notes, protected, spared)
}

// Has her module price the limbs that a search proposes, and returns `rival` unless they're better.
fn keep_if_better(
  edit searcher: Searcher,
  notes: [Note],
  limbs: [Limb?],
  rival: [Stroke?],
  spared: Limb?,
) -> List<Stroke?> {
  proved require all_keep_rules(searcher.pricer.tower, notes, rival)
  claim if succeeds { all_keep_rules(searcher.pricer.tower, notes, result) }
  claim if succeeds { result == rival or beats(notes, result, rival, spared) }

  searched = priced_as_searched(edit searcher.pricer, notes, limbs)
  if is_better(notes, searched, rival, spared) { searched } else { rival }
}

// Some of a phrase's notes, which the others mustn't crowd out.
type Group = marked | essential

fn Group.has(self, note: Note) -> Bool {
  match self {
    :marked => note.marking is not none
    :essential => note.is_essential()
  }
}

// A trial assigns the group as if it were the whole piece, and gives the other notes no limb.
fn trial_of(edit searcher: Searcher, notes: [Note], group: Group, spared: Limb?) -> List<Stroke?> {
  claim if succeeds { all_keep_rules(searcher.pricer.tower, notes, result) }
  claim if succeeds {
    kept = notes.filter(note => group.has(note))
    any assign(notes: fewer, spared: same) returned alone {
      same == spared
        and chords.differ_only_in_role(fewer, kept)
        and unplayable_marked(notes, result) == unplayable_marked(kept, alone.chosen)
        and (if group == :marked {
          unplayable_marked(notes, result) == unplayable_notes(alone.chosen)
        } else {
          unplayable_tune(notes, result) == unplayable_tune(kept, alone.chosen)
        })
    }
  }

  // Among fewer notes, others may be the tune or be doubles.
  fewer = chords.with_roles(searcher.pricer.tower, notes.filter(note => group.has(note)))
  alone = assign(edit searcher, fewer, spared)
  among_others(searcher.pricer.tower, notes, group, alone.chosen)
}

// Puts the group's strokes in their places, and none in those of the other notes.
fn among_others(tower: Tower, notes: [Note], group: Group, given: [Stroke?]) -> List<Stroke?> {
  proved require all_keep_rules(tower, notes.filter(note => group.has(note)), given)
  spec kept = notes.filter(note => group.has(note))
  claim all_keep_rules(tower, notes, result)
  claim unplayable_marked(notes, result) == unplayable_marked(kept, given)
  claim if group == :marked {
    unplayable_marked(notes, result) == unplayable_notes(given)
  } else {
    unplayable_tune(notes, result) == unplayable_tune(kept, given)
  }

  var strokes = List<Stroke?>(), used = 0
  for index, note in notes {
    invariant used == notes[..index].count(it => group.has(it))
    invariant all_keep_rules(tower, notes[..index], strokes)
    invariant unplayable_marked(notes, strokes) == unplayable_marked(kept, given[..used])
    invariant if group == :marked {
      unplayable_marked(notes, strokes) == unplayable_notes(given[..used])
    } else {
      unplayable_tune(notes, strokes) == unplayable_tune(kept, given[..used])
    }

    if not group.has(note) {
      proof rules.one_more_stroke(notes, strokes, none)
      strokes.push(none)
    } else {
      prove notes.filter(it => group.has(it))[used] == note by {
        prove notes == notes[..index] + notes[index..]
      }

      proof rules.one_more_stroke(notes, strokes, given[used])
      proof rules.one_more_stroke(kept, given[..used], given[used])
      strokes.push(given[used])
      used += 1
    }
  }

  prove given[..used] == given
  strokes
}

// A thick phrase can crowd the ways that save a marked note or a tune note out of the search. So
// for as long as leaving out lesser notes would save one, this searches again and holds on to it.
// It ends with no more of them unplayable than `alone` has.
fn win_back_essentials(
  edit searcher: Searcher,
  notes: [Note],
  found: [Stroke?],
  alone: [Stroke?],
  spared: Limb?,
) -> List<Stroke?> {
  proved require all_keep_rules(searcher.pricer.tower, notes, found)
    and all_keep_rules(searcher.pricer.tower, notes, alone)
  claim if succeeds { all_keep_rules(searcher.pricer.tower, notes, result) }
  claim if succeeds { loses_no_more(notes, result, alone) }
  claim if succeeds { result == found or not loses_no_more(notes, found, result) }

  // `bare` leaves out all the accompaniment that she didn't mark.
  var best = copy found, bare = copy alone
  loop {
    invariant all_keep_rules(searcher.pricer.tower, notes, best)
      and all_keep_rules(searcher.pricer.tower, notes, bare)
    invariant loses_no_more(notes, bare, alone)
    invariant best == found or not loses_no_more(notes, found, best)

    if unplayable(notes, bare).essentials() < unplayable(notes, best).essentials() {
      limbs = searcher.limbs_for(notes, kept: played(notes, bare, :essential), spared: spared)
      best = keep_if_better(edit searcher, notes, limbs, bare, spared)
    }

    bare = essentials_that_fit(edit searcher, notes, best)
    if unplayable(notes, bare).essentials() >= unplayable(notes, best).essentials() { return best }
  }
}

// The marked notes that are played, and any others that fit in among them. If none does, the same
// for the marked notes and the tune together.
fn essentials_that_fit(edit searcher: Searcher, notes: [Note], found: [Stroke?]) -> List<Stroke?> {
  proved require found.size == notes.size
  claim if succeeds { all_keep_rules(searcher.pricer.tower, notes, result) }

  markings = searcher.safe_markings(notes, played(notes, found, :marked))
  marked = searcher.pricer.priced(notes, markings)
  before = unplayable(notes, found)
  if unplayable(notes, marked).marked < before.marked or before.tune == 0 { return marked }

  kept = played(notes, found, :essential)
  limbs = List.filled_by(notes.size, i => kept.get(i))
  filled = free_limbs.filled_in(edit searcher.pricer, notes, limbs, note => note.is_essential())
  searcher.pricer.priced(notes, filled)
}

// The limb of each of the group's notes that's played, by its index.
fn played(notes: [Note], strokes: [Stroke?], group: Group) -> Map<Size, Limb> {
  var limbs = Map<Size, Limb>()
  for index, stroke in strokes {
    if stroke is some(it) and group.has(notes[index]) { limbs[index] = it.limb }
  }

  limbs
}

// A phrase ends at a silence that frees every limb, so phrases can be assigned separately.
fn phrase_end(notes: [Note], start: Size, rest_ms: Int) -> Size {
  require start < notes.size
  claim if is_break(notes, rest_ms, start) { is_phrase(notes, rest_ms, start, result) }
  claim start < result <= notes.size

  for next in start + 1..notes.size {
    if notes[next].ms - notes[next - 1].ms >= rest_ms { return next }
  }

  notes.size
}
