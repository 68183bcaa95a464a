// Assigns one phrase, in up to four passes.
//
// 1. With no tune and no limb spared, starting from the old split.
// 2. With the limb spared, if there is one.
//
// If every note is then played, that's the answer, so naming a tune changes nothing. Otherwise, if
// the phrase has a tune:
//
// 3. With the tune, and no limb spared.
// 4. With the tune and the limb spared, if there is one.
//
// A pass goes through the stages in stages.stet. One that spares a limb needs those only while a
// note is unplayable, and then goes on to the search in sparing.stet.
import ./assignment { Stroke }
import ./chords
import ./cost { effort, is_better, played_by, plays_every_note }
import ./music { Limb, Note }
import ./promises { costs_no_note, puts_marked_first, puts_tune_first }
import ./rules { all_keep_rules, beats, improves, is_no_harder, is_no_loss, is_playable }
import ./search { Route, Searcher }
import ./stages { try_limbs, search_in_stages }

// Passes 1 and 3, which give the phrase's assignment when no limb is spared.
pub fn assign_unspared(edit searcher: Searcher, notes: [Note], split: [Stroke?]) -> List<Stroke?> {
  proved require all_keep_rules(searcher.pricer.tower, notes, split)
  claim if succeeds {
    all_keep_rules(searcher.pricer.tower, notes, result)
      and improves(notes, result, split, spared: none)
  }

  claim if succeeds {
    puts_marked_first(notes, result, spared: none) and puts_tune_first(notes, result, spared: none)
  }

  if notes.all(note => note.role != :tune) {
    return search_in_stages(edit searcher, notes, split, spared: none)
  }

  // The tune changes which ways the search follows, even where no note has to go. So she starts
  // from the limbs that she'd have had without it.
  plain = chords.without_tune(notes)
  usual = search_in_stages(edit searcher, plain, split, spared: none)
  if plays_every_note(usual) {
    // Only effort can decide between two that play every note, with a tune or without.
    prove improves(notes, usual, split, spared: none) by {
      rules.none_unplayable(notes, usual)
      rules.none_unplayable(notes, split)
      rules.none_unplayable(plain, usual)
      rules.none_unplayable(plain, split)
      cases is_playable(split)
    }

    return usual
  }

  rival = if is_better(notes, usual, split, spared: none) { usual } else { split }
  search_in_stages(edit searcher, notes, rival, spared: none)
}

// Adds passes 2 and 4. Each starts from the assignment that she'd have had without sparing the
// limb, so it costs her no note.
pub fn assign_sparing(
  edit searcher: Searcher,
  notes: [Note],
  split: [Stroke?],
  spared: Limb,
) -> List<Stroke?> {
  proved require all_keep_rules(searcher.pricer.tower, notes, split)
  claim if succeeds {
    all_keep_rules(searcher.pricer.tower, notes, result) and improves(notes, result, split, spared)
  }

  claim if succeeds {
    puts_marked_first(notes, result, spared) and puts_tune_first(notes, result, spared)
  }

  claim if succeeds { costs_no_note(notes, split, result, spared) }

  if notes.all(note => note.role != :tune) {
    unspared = assign_unspared(edit searcher, notes, split)
    return spare_limb(edit searcher, notes, split, unspared, spared)
  }

  // Here too, naming the tune changes nothing where no note has to go.
  plain = chords.without_tune(notes)
  plain_unspared = assign_unspared(edit searcher, plain, split)
  usual = spare_limb(edit searcher, plain, split, plain_unspared, spared)
  if plays_every_note(usual) {
    proof rules.roles_are_moot(notes, plain, usual, split, spared)
    proof rules.roles_are_moot(notes, plain, usual, plain_unspared, spared)
    return usual
  }

  unspared = assign_unspared(edit searcher, notes, split)
  found = if is_better(notes, unspared, usual, spared) { unspared } else { usual }
  spare_limb(edit searcher, notes, split, found, spared)
}

// Returns the better of `found` and the old split, unless it finds something better than both.
fn spare_limb(
  edit searcher: Searcher,
  notes: [Note],
  split: [Stroke?],
  found: [Stroke?],
  spared: Limb,
) -> List<Stroke?> {
  proved require all_keep_rules(searcher.pricer.tower, notes, split)
    and all_keep_rules(searcher.pricer.tower, notes, found)
  proved require is_no_harder(found, split)
  claim if succeeds {
    all_keep_rules(searcher.pricer.tower, notes, result) and improves(notes, result, split, spared)
  }

  claim if succeeds {
    puts_marked_first(notes, result, spared) and puts_tune_first(notes, result, spared)
  }

  claim if succeeds { is_no_loss(notes, result, found, spared) }

  // A phrase that she could play with the old split never takes more effort than that did.
  budget = if plays_every_note(split) { some(effort(split)) } else { none }
  rival = if is_better(notes, found, split, spared) { found } else { split }
  if plays_every_note(rival) {
    return spare_within_budget(edit searcher, notes, rival, spared, budget)
  }

  best = search_in_stages(edit searcher, notes, rival, spared)
  if not plays_every_note(best) { return best }

  // Sparing the limb has happened to save the last unplayable note, so `assign_sparing` will keep
  // this answer whatever tune she names. But the tune may save that note without `spare` too, and
  // then she mustn't find that the limb plays more for being spared. The two answers are never
  // compared, so this one is searched for as widely as there's time for.
  var widest = searcher.widest()
  spare_within_budget(edit widest, notes, best, spared, budget)
}

// `rival` plays every note, within the budget. This returns it unless it finds something better.
fn spare_within_budget(
  edit searcher: Searcher,
  notes: [Note],
  rival: [Stroke?],
  spared: Limb,
  budget: Int?,
) -> List<Stroke?> {
  proved require all_keep_rules(searcher.pricer.tower, notes, rival) and is_playable(rival)
  claim if succeeds {
    all_keep_rules(searcher.pricer.tower, notes, result) and is_playable(result)
  }

  claim if succeeds {
    result == rival
      or (beats(notes, result, rival, spared)
        and (budget is none or budget is some(most) and effort(result) <= most))
  }

  limbs = rival.map(stroke => stroke?.limb)
  known = Route { limbs, by_spared: played_by(spared, rival), effort: effort(rival) }
  route = searcher.most_sparing(notes, spared, known, budget)
  best = try_limbs(edit searcher, notes, route.limbs, rival, spared)
  if budget is some(most) and effort(best) > most { rival } else { best }
}
