// Assigns a whole piece. In each phrase, the search's answer stands only if her module prices it
// better than the old split, so the promises here don't depend on how well the search does.
import ./arrangement { Arrangement }
import ./assignment { Stroke, effort, keeps_rules, priced, unplayable }
import ./music { Limb, Note }
import ./old_module { OldModule }
import ./search { Cost, Searcher, Width }

// Each list has one item for each note.
pub data Plan {
  notes: List<Note>,
  split_limbs: List<Limb>,  // what the old split asks for, even where that's unplayable
  split: List<Stroke?>,
  chosen: List<Stroke?>,
}

spec fn is_playable(strokes: [Stroke?]) -> Bool {
  every stroke in strokes { stroke is not none }
}

spec fn is_no_harder(chosen: [Stroke?], split: [Stroke?]) -> Bool {
  if is_playable(split) {
    is_playable(chosen)
      and chosen.sum(each => Int(each?.effort else 0))
        <= split.sum(each => Int(each?.effort else 0))
  } else {
    true
  }
}

pub fn make(piece: Arrangement, width: Width = search.usual_width) -> Plan {
  // Every note comes back as it was, with one stroke or none.
  claim if succeeds {
    result.notes == piece.notes and result.chosen.size == piece.notes.size
  }

  claim if succeeds {
    every i in 0..piece.notes.size { keeps_rules(piece.tower, piece.notes[i], result.chosen[i]) }
  }

  claim if succeeds { is_no_harder(result.chosen, result.split) }

  prices = old_module.prices_for(piece)
  var searcher = Searcher(prices, piece.tower, width)
  split_limbs = OldModule.split(piece.notes.map(note => (note.pitch, note.marking)))
  rest_ms = prices.rest_ms()
  var split = List<Stroke?>(), chosen = List<Stroke?>(), start = 0
  while start < piece.notes.size {
    // The claims hold of the phrases that are done.
    invariant chosen.size == start and start <= piece.notes.size and is_no_harder(chosen, split)

    // Whichever assignment wins a phrase, it came from `priced`.
    invariant every i in 0..start { keeps_rules(piece.tower, piece.notes[i], chosen[i]) }

    end = phrase_end(piece.notes, start, rest_ms)
    phrase = piece.notes[start..end]
    by_pitch = priced(prices, piece.tower, phrase, split_limbs[start..end].map(limb => some(limb)))
    searched = priced(prices, piece.tower, phrase, searcher.limbs_for(phrase))
    chosen.extend(if is_better(phrase, searched, by_pitch) { searched } else { by_pitch })
    split.extend(by_pitch)
    start = end
  }

  Plan { notes: piece.notes, split_limbs, split, chosen }
}

// A phrase ends at a silence that frees every limb, so phrases can be assigned separately.
fn phrase_end(notes: [Note], start: Size, rest_ms: Int) -> Size {
  require start < notes.size
  claim start < result <= notes.size

  for next in start + 1..notes.size {
    if notes[next].ms - notes[next - 1].ms >= rest_ms { return next }
  }

  notes.size
}

// A tie isn't better, so she doesn't relearn a phrase for nothing.
fn is_better(notes: [Note], searched: [Stroke?], split: [Stroke?]) -> Bool {
  claim if result { is_no_harder(searched, split) }

  cost(notes, searched) < cost(notes, split)
}

fn cost(notes: [Note], strokes: [Stroke?]) -> Cost {
  var marked_left_out = 0
  for index, stroke in strokes {
    if stroke is none and notes[index].marking is not none { marked_left_out += 1 }
  }

  Cost { marked_left_out, left_out: unplayable(strokes), effort: effort(strokes) }
}
