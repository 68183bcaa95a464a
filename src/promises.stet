// The promises about a plan that depend on other calls in the same run: to her module, or to assign
// a trial of the same phrase. They're stated in the terms of rules.stet, and plan.make claims them.
import ./assignment { Stroke, is_priced }
import ./chords
import ./music { Limb, Note, Tower }
import ./old_module { OldModule }
import ./phrase
import ./plan { Plan }
import ./rules {
  is_no_loss, is_phrase, is_playable, loses_at_most, unplayable_marked, unplayable_notes,
  unplayable_tune,
}

// The plan's split has the limbs that her module gave for these notes, at its prices for them.
pub spec fn has_old_split(made: Plan, tower: Tower, notes: [Note]) -> Bool {
  (any OldModule.split(asked) returned limbs {
    asked == notes.map(note => (note.pitch, note.marking)) and limbs == made.split_limbs
  }) and is_priced(tower, notes, made.split_limbs.map(limb => some(limb)), made.split)
}

// No marked note is unplayable, or there's no unmarked one to blame. Or else the marked notes were
// assigned by themselves, as a piece of their own would be, and at least as many were unplayable.
pub spec fn puts_marked_first(notes: [Note], chosen: [Stroke?], spared: Limb?) -> Bool {
  unplayable_marked(notes, chosen) == 0
    or notes.all(note => note.marking is not none)
    or any plan.assign(notes: marked, spared: same) returned alone {
      same == spared
        and chords.differ_only_in_role(marked, notes.filter(note => note.marking is not none))
        and unplayable_marked(notes, chosen) <= unplayable_notes(alone.chosen)
    }
}

// No tune note is unplayable, or there's no unmarked accompaniment to blame. Or else the other
// notes were assigned by themselves, and then more marked notes were unplayable, or as many and no
// fewer of the tune.
pub spec fn puts_tune_first(notes: [Note], chosen: [Stroke?], spared: Limb?) -> Bool {
  kept = notes.filter(note => note.marking is not none or note.role == :tune)
  unplayable_tune(notes, chosen) == 0
    or notes.all(note => note.marking is not none or note.role == :tune)
    or any plan.assign(notes: fewer, spared: same) returned alone {
      same == spared
        and chords.differ_only_in_role(fewer, kept)
        and loses_at_most(
          notes,
          chosen,
          unplayable_marked(kept, alone.chosen),
          unplayable_tune(kept, alone.chosen),
        )
    }
}

pub spec fn each_phrase_puts_essentials_first(
  notes: [Note],
  rest_ms: Int,
  chosen: [Stroke?],
  spared: Limb?,
) -> Bool {
  every start in 0..chosen.size {
    every end in start + 1..=chosen.size {
      if is_phrase(notes, rest_ms, start, end) {
        puts_marked_first(notes[start..end], chosen[start..end], spared)
          and puts_tune_first(notes[start..end], chosen[start..end], spared)
      }
    }
  }
}

// The phrase was also assigned with no limb spared, and sparing one lost nothing against that. If
// no note is unplayable, that may have been without its tune.
pub spec fn costs_no_note(
  notes: [Note],
  split: [Stroke?],
  chosen: [Stroke?],
  spared: Limb,
) -> Bool {
  any phrase.assign_unspared(notes: asked, split: same) returned unspared {
    (asked == notes or (is_playable(chosen) and asked == chords.without_tune(notes)))
      and same == split
      and is_no_loss(notes, chosen, unspared, spared)
  }
}

pub spec fn sparing_costs_no_phrase_a_note(
  notes: [Note],
  rest_ms: Int,
  chosen: [Stroke?],
  split: [Stroke?],
  spared: Limb?,
) -> Bool {
  chosen.size <= split.size and every start in 0..chosen.size {
    every end in start + 1..=chosen.size {
      if spared is some(limb) and is_phrase(notes, rest_ms, start, end) {
        costs_no_note(notes[start..end], split[start..end], chosen[start..end], limb)
      }
    }
  }
}
