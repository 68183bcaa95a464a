// The stages of one pass over a phrase. The first is a quick search, and each of the others only
// runs while a note is unplayable, to make up for what that search can miss.
import ./assignment { Stroke }
import ./checks { priced_as_searched }
import ./cost { is_better, plays_every_note }
import ./essentials { put_essentials_first, win_back_essentials }
import ./free_limbs
import ./music { Limb, Note }
import ./promises { puts_marked_first, puts_tune_first }
import ./rules { all_keep_rules, beats, improves, is_playable }
import ./search { Searcher }

// Returns `rival` unless a stage finds something better.
pub fn search_in_stages(
  edit searcher: Searcher,
  notes: [Note],
  rival: [Stroke?],
  spared: Limb?,
) -> List<Stroke?> {
  proved require all_keep_rules(searcher.pricer.tower, notes, rival)
  proved require spared is none or not is_playable(rival)
  claim if succeeds {
    all_keep_rules(searcher.pricer.tower, notes, result) and improves(notes, result, rival, spared)
  }

  claim if succeeds {
    puts_marked_first(notes, result, spared) and puts_tune_first(notes, result, spared)
  }

  searched = search_once(edit searcher, notes, rival, spared)
  protected = put_essentials_first(edit searcher, notes, searched, spared)
  filled = use_free_limbs(edit searcher, notes, protected, spared)
  search_with_foresight(edit searcher, notes, filled, spared)
}

fn search_once(
  edit searcher: Searcher,
  notes: [Note],
  rival: [Stroke?],
  spared: Limb?,
) -> List<Stroke?> {
  proved require all_keep_rules(searcher.pricer.tower, notes, rival)
  proved require spared is none or not is_playable(rival)
  claim if succeeds {
    all_keep_rules(searcher.pricer.tower, notes, result) and improves(notes, result, rival, spared)
  }

  // Where a limb is spared, the rival has already been searched for, and is hard to match unguided.
  rival_limbs = rival.map(stroke => stroke?.limb)
  guide = if spared is none { none } else { some(rival_limbs[..]) }
  limbs = searcher.limbs_for(notes, spared: spared, guide: guide)
  try_limbs(edit searcher, notes, limbs, rival, spared)
}

// Whatever the search has missed, no note stays unplayable while a limb is free for it.
fn use_free_limbs(
  edit searcher: Searcher,
  notes: [Note],
  found: [Stroke?],
  spared: Limb?,
) -> List<Stroke?> {
  proved require all_keep_rules(searcher.pricer.tower, notes, found)
  claim if succeeds {
    all_keep_rules(searcher.pricer.tower, notes, result) and improves(notes, result, found, spared)
  }

  if plays_every_note(found) { return found }
  given = found.map(stroke => stroke?.limb)
  limbs = free_limbs.filled_in(edit searcher.pricer, notes, given, _ => true, spared)
  try_limbs(edit searcher, notes, limbs, found, spared)
}

fn search_with_foresight(
  edit searcher: Searcher,
  notes: [Note],
  found: [Stroke?],
  spared: Limb?,
) -> List<Stroke?> {
  proved require all_keep_rules(searcher.pricer.tower, notes, found)
  claim if succeeds {
    all_keep_rules(searcher.pricer.tower, notes, result) and improves(notes, result, found, spared)
  }

  if plays_every_note(found) { return found }
  limbs = searcher.with_foresight(notes, spared)
  foreseen = try_limbs(edit searcher, notes, limbs, found, spared)
  if foreseen == found { return found }

  // In a long phrase, even that search can leave room for a note.
  protected = win_back_essentials(edit searcher, notes, foreseen, found, spared)
  use_free_limbs(edit searcher, notes, protected, spared)
}

// Has her module price the limbs that a search proposes, and returns `rival` unless they're better.
pub fn try_limbs(
  edit searcher: Searcher,
  notes: [Note],
  limbs: [Limb?],
  rival: [Stroke?],
  spared: Limb?,
) -> List<Stroke?> {
  proved require all_keep_rules(searcher.pricer.tower, notes, rival)
  claim if succeeds { all_keep_rules(searcher.pricer.tower, notes, result) }
  claim if succeeds { result == rival or beats(notes, result, rival, spared) }

  searched = priced_as_searched(edit searcher.pricer, notes, limbs)
  if is_better(notes, searched, rival, spared) { searched } else { rival }
}
