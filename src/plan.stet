// Assigns a whole piece, by cutting it into phrases for phrase.stet. In each, a search's answer
// stands only if her module prices it better than the old split, so the claims here don't depend on
// how well the search does.
import ./arrangement { Arrangement }
import ./assignment { Stroke, is_priced, keeps_rules }
import ./body
import ./checks
import ./music { Limb, Note }
import ./old_module { OldModule, Prices }
import ./phrase
import ./pricer { Pricer }
import ./promises {
  each_phrase_puts_essentials_first, has_old_split, sparing_costs_no_phrase_a_note,
}
import ./rules { all_keep_rules, each_phrase_improves, is_break, is_no_harder, is_phrase }
import ./search { Searcher, Width }

// Each list has one item for each note.
pub data Plan {
  notes: List<Note>,
  split_limbs: List<Limb>,  // what the old split asks for, even where that's unplayable
  split: List<Stroke?>,
  chosen: List<Stroke?>,
  is_ruled_out: List<Bool>,  // her module keeps the limb that it's marked for from its bell
}

pub fn make(piece: Arrangement, width: Width = search.usual_width) -> Plan {
  // Every note comes back as it was, with one stroke or none.
  claim if succeeds {
    result.notes == piece.notes and result.chosen.size == piece.notes.size
  }

  claim if succeeds {
    every i in 0..piece.notes.size { keeps_rules(piece.tower, piece.notes[i], result.chosen[i]) }
  }

  // Both sides are her module's answers about the whole piece.
  claim if succeeds { has_old_split(result, piece.tower, piece.notes) }
  claim if succeeds {
    is_priced(piece.tower, piece.notes, result.chosen.map(stroke => stroke?.limb), result.chosen)
  }

  // She's no worse off, in the piece or in any phrase. Her module says how long a rest is.
  claim if succeeds { is_no_harder(result.chosen, result.split) }
  claim if succeeds {
    any Prices.rest_ms(_) returned rest_ms {
      each_phrase_improves(piece.notes, rest_ms, result.chosen, result.split, piece.spared)
        and each_phrase_puts_essentials_first(piece.notes, rest_ms, result.chosen, piece.spared)
        and sparing_costs_no_phrase_a_note(
          piece.notes, rest_ms, result.chosen, result.split, piece.spared,
        )
    }
  }

  // Each of those prices was compared with her module's for the stroke, the move and the stance.
  claim if succeeds {
    any checks.find_mispriced(_, notes, limbs, strokes) returned found {
      found is none
        and notes == piece.notes
        and limbs == result.chosen.map(stroke => stroke?.limb)
        and strokes == result.chosen
    }
  }

  // It's all within her reach and speed.
  claim if succeeds {
    any OldModule.body() returned usual {
      body.is_possible(body.adjusted(usual, piece.hands, piece.feet), piece.notes, result.chosen)
    }
  }

  // No limb has two bells at once, whatever her module says of her.
  claim if succeeds {
    every j in 0..piece.notes.size {
      every i in 0..j {
        if result.chosen[i] is some(stroke) and result.chosen[j]?.limb == stroke.limb {
          piece.notes[i].ms < piece.notes[j].ms
        }
      }
    }
  }

  // Every price is for this tower and these measurements.
  claim before Prices.open(batons, pedals, hands, feet) {
    batons == piece.tower.bells.keys()
      and pedals == piece.tower.pedals.keys()
      and hands == piece.hands
      and feet == piece.feet
  }

  prices = old_module.prices_for(piece)
  var searcher = Searcher(prices, piece, width)
  plan = assign(edit searcher, piece.notes, piece.spared)
  checks.check_whole_piece(edit searcher.pricer, piece.notes, plan.chosen)
  checks.check_reach_and_speed(piece, plan.chosen)
  plan
}

// The notes are the whole piece's, or those of a trial in essentials.stet.
pub fn assign(edit searcher: Searcher, notes: [Note], spared: Limb?) -> Plan {
  claim if succeeds {
    result.notes == notes
      and all_keep_rules(searcher.pricer.tower, notes, result.chosen)
      and is_no_harder(result.chosen, result.split)
  }

  claim if succeeds { has_old_split(result, searcher.pricer.tower, notes) }
  claim if succeeds {
    any Prices.rest_ms(_) returned rest_ms {
      each_phrase_improves(notes, rest_ms, result.chosen, result.split, spared)
        and each_phrase_puts_essentials_first(notes, rest_ms, result.chosen, spared)
        and sparing_costs_no_phrase_a_note(notes, rest_ms, result.chosen, result.split, spared)
    }
  }

  split_limbs = OldModule.split(notes.map(note => (note.pitch, note.marking)))
  split = searcher.pricer.priced(notes, split_limbs.map(limb => some(limb)))
  rest_ms = searcher.pricer.prices.rest_ms()
  var chosen = List<Stroke?>(), start = 0
  while start < notes.size {
    // The claims hold of the phrases that are done.
    invariant chosen.size == start and start <= notes.size and is_no_harder(chosen, split[..start])
    invariant is_break(notes, rest_ms, start)
      and each_phrase_improves(notes, rest_ms, chosen, split, spared)
    invariant each_phrase_puts_essentials_first(notes, rest_ms, chosen, spared)
    invariant sparing_costs_no_phrase_a_note(notes, rest_ms, chosen, split, spared)

    // Whichever assignment wins a phrase, it came from `priced`.
    invariant every i in 0..start { keeps_rules(searcher.pricer.tower, notes[i], chosen[i]) }

    end = phrase_end(notes, start, rest_ms)
    (its_notes, its_split) = (notes[start..end], split[start..end])
    chosen.extend(match spared {
      none => phrase.assign_unspared(edit searcher, its_notes, its_split)
      some(limb) => phrase.assign_sparing(edit searcher, its_notes, its_split, limb)
    })

    start = end
  }

  ruled_out = notes.map(note => is_ruled_out(edit searcher.pricer, note))
  Plan { notes, split_limbs, split, chosen, is_ruled_out: ruled_out }
}

// A phrase ends at a silence that frees every limb, so phrases can be assigned separately.
fn phrase_end(notes: [Note], start: Size, rest_ms: Int) -> Size {
  require start < notes.size
  claim if is_break(notes, rest_ms, start) { is_phrase(notes, rest_ms, start, result) }
  claim start < result <= notes.size

  for next in start + 1..notes.size {
    if notes[next].ms - notes[next - 1].ms >= rest_ms { return next }
  }

  notes.size
}

// Whether the note is marked for a limb that has a key for it, but that her module keeps from it.
fn is_ruled_out(edit pricer: Pricer, note: Note) -> Bool {
  note.marking is some(limb)
    and pricer.tower.allows(limb, note)
    and pricer.strike(limb, note) is none
}
