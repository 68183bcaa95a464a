import ./assignment { priced }
import ./testing/added_rules { ModuleWithRules, Place }
import ./testing/close_notes { Sample }
import ./testing/passages
import ./testing/random_settings { Measures }
import ./testing/random_tunes { PieceWithTune }
import ./testing/ranking { Counts, Rank, count_unplayable, rank }

fn labels(strokes: [Stroke?]) -> Text { strokes.map(each => each?.limb.label else "-").join(" ") }

test "a run that the split can't play is shared between the hands" {
  plan = make(arrangement.read("tempo 120\n1 1 C5\n1 1.25 D5\n1 1.5 E5\n1 1.75 F5"))
  expect labels(plan.split) == "RH - RH -" and labels(plan.chosen) == "LH RH LH RH"
}

test "the split is kept in a phrase where the search does worse, even if another is unplayable" {
  piece = arrangement.read("1 1 C5\n1 1.3 A4\n3 1 C5 E5")
  prices = old_module.prices_for(piece)
  var searcher = Searcher(prices, piece, width: 1)
  greedy = priced(prices, piece.tower, piece.notes, searcher.limbs_for(piece.notes))
  plan = make(piece, width: 1)
  expect rank(plan.notes[..2], greedy[..2]).effort > rank(plan.notes[..2], plan.split[..2]).effort
  expect labels(plan.split) == "RH LH RH -" and labels(plan.chosen) == "RH LH LH RH"
}

test "a phrase ends only at a full rest" {
  notes = arrangement.read("1 1 C5\n1 1.999 C5\n1 2.999 C5\n1 3 C5").notes
  expect phrase_end(notes, 0, 1000) == 2 and phrase_end(notes, 2, 1000) == 4
}

// The time for a stroke and for the way from the lowest key to the highest, if there are any.
fn crossing_ms(keys: Set<Int>, half_key_mm: Int, pair: Measures) -> Int {
  // There's no sharp between E and F, or between B and C.
  places = keys.map(pitch => pitch + 2 * (pitch / 12) + if pitch % 12 >= 5 { 1 } else { 0 })
  (some(low), some(high)) = (places.min(), places.max()) else return 0
  pair.stroke + (1000 * (high - low) * half_key_mm).ceil_div(pair.speed)
}

test "a rest is a second, or the time to cross the batons or the pedals that have bells" (
  seed: u64,
) {
  drawn = random_settings.draw(seed)
  hands_ms = crossing_ms(drawn.bells, 23, drawn.hands)
  feet_ms = crossing_ms(drawn.pedals.filter(pitch => drawn.bells.has(pitch)), 43, drawn.feet)
  expect old_module.prices_for(arrangement.read(drawn.text)).rest_ms()
    == max(1000, max(hands_ms, feet_ms))
}

// At these widths, a short phrase overflows the search as a thick, fast one does at the usual
// width.
type Narrow = Int where 1 <= it <= 8

fn expect_whole_piece_prices(piece: Arrangement, width: Width) {
  plan = make(piece, width)
  prices = old_module.prices_for(piece)
  chosen_limbs = plan.chosen.map(stroke => stroke?.limb)
  expect priced(prices, piece.tower, piece.notes, chosen_limbs) == plan.chosen
  expect priced(prices, piece.tower, piece.notes, plan.split_limbs.map(limb => some(limb)))
    == plan.split
}

test "both scores are what her module gives for the piece as a whole" (drawn: List<Sample>) {
  expect_whole_piece_prices(close_notes.piece_of(drawn), width: 2)
}

test "both scores are her module's in a varied piece" (seed: u64, width: Narrow) {
  expect_whole_piece_prices(random_settings.piece(seed), width)
}

test "each phrase keeps the old split, unless it gets something strictly better" (
  seed: u64,
  width: Narrow,
) {
  set_time_limit(120s)
  for piece in [random_settings.piece(seed), arrangement.read(random_tunes.draw(seed).text())] {
    plan = make(piece, width)
    for phrase in phrases(piece) {
      expect phrase.all(i => plan.chosen[i] == plan.split[i])
        or rank_of_phrase(phrase, plan.notes, plan.chosen)
          < rank_of_phrase(phrase, plan.notes, plan.split)
    }
  }
}

// `phrase` has the indexes of its notes.
fn rank_of_phrase(phrase: [Int], notes: [Note], strokes: [Stroke?], spared: Limb? = none) -> Rank {
  rank(phrase.map(i => notes[i]), phrase.map(i => strokes[i]), spared)
}

// This goes by her body and the keyboard, and asks her module nothing.
fn expect_possible(plan: Plan, hands: Measures, feet: Measures) {
  for j, later in plan.notes {
    limb = plan.chosen[j]?.limb else continue
    Measures { reach, speed, stroke } = if limb.is_foot { feet } else { hands }

    // Her arms can cross by a quarter of her reach, and her legs not at all.
    (half_key_mm, crossing_mm) = if limb.is_foot { (43, 0) } else { (23, reach / 4) }
    for i, earlier in plan.notes[..j] {
      rightward_mm = (half_keys(later.name) - half_keys(earlier.name)) * half_key_mm
      gap_ms = later.ms - earlier.ms
      if plan.chosen[i]?.limb == limb {
        expect gap_ms > 0 and (gap_ms - stroke) * speed >= rightward_mm.abs() * 1000
      }

      if plan.chosen[i]?.limb == limb.partner {
        apart_mm = if limb is :right_hand | :right_foot { rightward_mm } else { -rightward_mm }
        moved_mm = gap_ms * speed / 1000
        expect apart_mm <= reach + moved_mm
        expect -apart_mm <= crossing_mm + moved_mm
      }
    }
  }
}

// A sharp or a flat lies halfway between two naturals.
fn half_keys(name: Str) -> Int {
  letter = "CDEFGAB".find(name[0]) else panic("that's a letter")
  2 * (7 * (name[name.size - 1] - '0') + letter) + name.count("#") - name.count("b")
}

test "no limb is in two places at once, or moves faster than she can" (drawn: List<Sample>) {
  expect_possible(
    make(close_notes.piece_of(drawn)),
    random_settings.her_hands,
    random_settings.her_feet,
  )
}

test "whatever her measurements, no limb goes too far, too fast or too far across" (
  seed: u64,
  width: Narrow,
) {
  drawn = random_settings.draw(seed)
  expect_possible(make(arrangement.read(drawn.text), width), drawn.hands, drawn.feet)
}

fn unplayable_markings(plan: Plan) -> List<Int> {
  List
    .filled_by(plan.notes.size, i => i)
    .filter(i => plan.notes[i].marking is not none and plan.chosen[i] is none)
}

test "no more marked notes are unplayable than with the unmarked ones taken out" (
  seed: u64,
  width: Narrow,
) {
  set_time_limit(120s)
  for piece in [passages.crowded_piece(seed), random_settings.piece(seed)] {
    alone = Arrangement { ..piece, notes: piece.notes.filter(note => note.marking is not none) }
    expect unplayable_markings(make(piece, width)).size
      <= unplayable_markings(make(alone, width)).size
  }
}

fn hard_pieces(seed: u64) -> List<Arrangement> {
  [
    passages.crowded_piece(seed),
    random_settings.piece(seed),
    arrangement.read(random_tunes.thick(seed).text()),
  ]
}

test "leaving out the unmarked notes wouldn't make room for a marked one that's unplayable" (
  seed: u64,
  width: Narrow,
) {
  set_time_limit(300s)
  for piece in hard_pieces(seed) { expect_no_room_for_marked(piece, width) }
}

fn expect_no_room_for_marked(piece: Arrangement, width: Width) {
  plan = make(piece, width)
  prices = old_module.prices_for(piece)
  unplayable = unplayable_markings(plan)
  for wanted in unplayable {
    limbs = List.filled_by(piece.notes.size, i => if i != wanted and unplayable.has(i) {
      none
    } else {
      piece.notes[i].marking
    })

    strokes = priced(prices, piece.tower, piece.notes, limbs)
    expect count_unplayable(strokes) > limbs.count(limb => limb is none)
  }
}

test "no limb is free for a note that's unplayable" (seed: u64, width: Narrow) {
  set_time_limit(300s)
  for piece in hard_pieces(seed) { expect_no_free_limb(piece, make(piece, width)) }
}

// Her module is asked about each limb for each unplayable note, with all the other limbs as they
// are.
fn expect_no_free_limb(piece: Arrangement, plan: Plan) {
  prices = old_module.prices_for(piece)
  for index, stroke in plan.chosen {
    if stroke is not none { continue }
    for limb in Limb.all {
      var limbs = plan.chosen.map(each => each?.limb)
      limbs[index] = limb
      expect count_unplayable(priced(prices, piece.tower, piece.notes, limbs))
        >= count_unplayable(plan.chosen)
    }
  }
}

// The indexes of each phrase's notes.
fn phrases(piece: Arrangement) -> List<List<Int>> {
  rest_ms = old_module.prices_for(piece).rest_ms()
  var found = List<List<Int>>()
  for index, note in piece.notes {
    if index == 0 or note.ms - piece.notes[index - 1].ms >= rest_ms { found.push([]) }
    found[found.size - 1].push(index)
  }

  found
}

test "naming the tune changes only a phrase with an unplayable note, and then for the better" (
  seed: u64,
  width: Narrow,
) {
  set_time_limit(300s)
  for drawn in [random_tunes.draw(seed), random_tunes.thick(seed)] {
    expect_tune_only_helps(drawn, width)
  }
}

fn expect_tune_only_helps(drawn: PieceWithTune, width: Width) {
  piece = arrangement.read(drawn.text())
  plan = make(piece, width)
  usual = make(arrangement.read(drawn.text_without_tune()), width)
  expect plan.split == usual.split and plan.split_limbs == usual.split_limbs
  for phrase in phrases(piece) {
    if phrase.all(i => plan.chosen[i] == usual.chosen[i]) { continue }
    expect phrase.any(i => usual.chosen[i] is none) and phrase.any(i => drawn.notes[i].is_tune)
    expect rank_of_phrase(phrase, plan.notes, plan.chosen, piece.spared)
      < rank_of_phrase(phrase, plan.notes, usual.chosen, piece.spared)
  }
}

fn unplayable_counts(text: Str, width: Width) -> Counts {
  plan = make(arrangement.read(text), width)
  rank(plan.notes, plan.chosen).unplayable
}

test "no more tune notes are unplayable than with the unmarked accompaniment taken out" (
  seed: u64,
  width: Narrow,
) {
  set_time_limit(300s)
  for drawn in [random_tunes.draw(seed), random_tunes.thick(seed)] {
    expect_tune_kept(drawn, width)
  }
}

fn expect_tune_kept(drawn: PieceWithTune, width: Width) {
  essentials = drawn.text_with(note => note.is_tune or note.written.marking is not none)
  (whole, alone) = (unplayable_counts(drawn.text(), width), unplayable_counts(essentials, width))
  expect whole.tune <= alone.tune or whole.marked < alone.marked
}

// With the unmarked notes taken out, the setting makes other notes the tune.
test "no marked note gives way to the tune" (seed: u64, width: Narrow) {
  set_time_limit(300s)
  for drawn in [random_tunes.draw(seed), random_tunes.thick(seed)] {
    expect_marked_kept(drawn, width)
  }
}

fn expect_marked_kept(drawn: PieceWithTune, width: Width) {
  marked = drawn.text_with(note => note.written.marking is not none)
  expect unplayable_counts(drawn.text(), width).marked <= unplayable_counts(marked, width).marked
}

test "leaving out the unmarked accompaniment wouldn't free a limb for an unplayable tune note" (
  seed: u64,
  width: Narrow,
) {
  set_time_limit(300s)
  for drawn in [random_tunes.draw(seed), random_tunes.thick(seed)] {
    expect_no_room_for_tune(drawn, width)
  }
}

fn expect_no_room_for_tune(drawn: PieceWithTune, width: Width) {
  piece = arrangement.read(drawn.text())
  plan = make(piece, width)
  prices = old_module.prices_for(piece)
  var limbs = plan.chosen.map(stroke => stroke?.limb)
  for index, note in drawn.notes {
    if not note.is_tune and note.written.marking is none { limbs[index] = none }
  }

  for index, note in drawn.notes {
    if not note.is_tune or limbs[index] is not none { continue }
    for limb in Limb.all {
      var tried = copy limbs
      tried[index] = limb
      expect count_unplayable(priced(prices, piece.tower, piece.notes, tried))
        >= limbs.count(it => it is none)
    }
  }
}

fn expect_sparing_costs_nothing(piece: Arrangement, spared: Limb, width: Width) {
  (usual, plan) = (make(piece, width), make(Arrangement { ..piece, spared }, width))
  expect plan.split == usual.split and plan.split_limbs == usual.split_limbs
  for phrase in phrases(piece) {
    sore = rank_of_phrase(phrase, plan.notes, plan.chosen, spared)
    split = rank_of_phrase(phrase, plan.notes, plan.split, spared)
    expect sore <= rank_of_phrase(phrase, plan.notes, usual.chosen, spared)
    expect sore < split or phrase.all(i => plan.chosen[i] == plan.split[i])
    if phrase.all(i => plan.split[i] is not none) {
      expect phrase.all(i => plan.chosen[i] is not none) and sore.effort <= split.effort
    }
  }
}

test "sparing a limb costs no note, and no more effort than a playable old split" (
  seed: u64,
  spared: Limb,
  width: Narrow,
) {
  set_time_limit(300s)
  for text in [
    random_tunes.draw(seed).text(),
    random_tunes.thick(seed).text(),
    passages.flowing_text(seed, 30),
  ] {
    expect_sparing_costs_nothing(arrangement.read(text), spared, width)
  }
}

// Tries every assignment of a piece that's one phrase, at her module's prices.
fn expect_best_sparing(piece: Arrangement, spared: Limb) {
  [phrase] = phrases(piece) else return
  plan = make(Arrangement { ..piece, spared })
  prices = old_module.prices_for(piece)
  (found, split) = (rank(plan.notes, plan.chosen, spared), rank(plan.notes, plan.split, spared))
  for code in 0..5.pow(phrase.size) {
    limbs = phrase.map(i => Limb.all.get(code / 5.pow(i) % 5))
    if phrase.any(i => limbs[i] is some(limb) and not piece.tower.allows(limb, piece.notes[i])) {
      continue
    }

    other = rank(plan.notes, priced(prices, piece.tower, piece.notes, limbs), spared)
    if split.unplayable.all == 0 and other.effort > split.effort { continue }
    expect found <= other
  }
}

test "no assignment of a short phrase that keeps the rules spares a limb better" (
  seed: u64,
  spared: Limb,
) {
  set_time_limit(300s)
  expect_best_sparing(arrangement.read(passages.flowing_text(seed, chords: 3)), spared)
  expect_best_sparing(arrangement.read(random_tunes.thick(seed, most_notes: 5).text()), spared)
}

fn sore_pieces(seed: u64, spared: Limb) -> List<PieceWithTune> {
  [
    random_tunes.draw(seed, most_notes: 25).sparing(spared),
    random_tunes.thick(seed, most_notes: 25).sparing(spared),
  ]
}

test "with a limb spared, marked notes and the tune still give way to nothing less" (
  seed: u64,
  spared: Limb,
  width: Narrow,
) {
  set_time_limit(300s)
  for drawn in sore_pieces(seed, spared) {
    expect_marked_kept(drawn, width)
    expect_tune_kept(drawn, width)
  }
}

test "with a limb spared, no note is unplayable that there's room for" (
  seed: u64,
  spared: Limb,
  width: Narrow,
) {
  set_time_limit(300s)
  for drawn in sore_pieces(seed, spared) {
    piece = arrangement.read(drawn.text())
    expect_no_free_limb(piece, make(piece, width))
    expect_no_room_for_marked(piece, width)
    expect_no_room_for_tune(drawn, width)
  }
}

test "with a limb spared, naming the tune still only helps a phrase that had an unplayable note" (
  seed: u64,
  spared: Limb,
  width: Narrow,
) {
  set_time_limit(300s)
  for drawn in sore_pieces(seed, spared) { expect_tune_only_helps(drawn, width) }
}

test "a spared limb's partners don't go too far, too fast or too far across" (
  seed: u64,
  spared: Limb,
  width: Narrow,
) {
  set_time_limit(120s)
  drawn = random_settings.draw(seed)
  piece = arrangement.read("spare {spared.label}\n{drawn.text}")
  expect_possible(make(piece, width), drawn.hands, drawn.feet)
}

// The right foot has to stay off the first chord for the sake of the last, which is too many notes
// ahead for the search to foresee. So it loses a note, unless she names the tune or spares the
// foot.
test "a limb plays no more for being spared where that and the tune each save the last note" {
  between = List.filled_by(70, i => "{2 + i / 4} {1 + i % 4} C6")
  notes = "feet speed 1\n1 1 E4* C6* E6*\n{between.join("\n")}\n20 1 G4* C5* E5*"
  (piece, plain) = (arrangement.read(notes), arrangement.read(notes.replace("*", "")))
  expect count_unplayable(make(plain, width: 2).chosen) > 0
  expect count_unplayable(make(piece, width: 2).chosen) == 0
  expect_sparing_costs_nothing(piece, :right_foot, width: 2)
  expect make(Arrangement { ..piece, spared: :right_foot }, width: 2).chosen
    == make(Arrangement { ..plain, spared: :right_foot }, width: 2).chosen
}

// The best counts of any assignment, if they're better than `bound`. It goes through them all, and
// only merges those whose limbs last struck the same notes.
fn counts_below(piece: Arrangement, bound: Counts) -> Counts? {
  prices = old_module.prices_for(piece)
  var reached = Map<[Int; 4], Counts>()
  reached[[-1; 4]] = Counts {}
  for index, note in piece.notes {
    links = Limb.all.map(
      limb => piece.notes[..index].map(
        earlier => prices.link(limb, earlier.pitch, note.pitch, note.ms - earlier.ms)
      )
    )

    limbs = Limb.all.filter(
      limb => piece.tower.allows(limb, note) and prices.strike(limb, note.pitch) is not none
    )
    var next = Map<[Int; 4], Counts>()
    for latest, counts in reached {
      if counts >= bound { continue }
      next[latest] = counts.with_note(note)
      for limb in limbs {
        (own, other) = (Int(limb), Int(limb.partner))
        if links[own].get(latest[own]) is some(link) and link.move is none { continue }
        if links[other].get(latest[other]) is some(link) and link.stance is none { continue }
        var moved = copy latest
        moved[own] = index
        edit least = next.get_or_insert(moved, counts)
        least = min(least, counts)
      }
    }

    reached = next
  }

  reached.values().filter(counts => counts < bound).min()
}

fn expect_fewest_unplayable(text: Str, width: Width) {
  expect counts_below(arrangement.read(text), unplayable_counts(text, width)) == none
}

test "no assignment of sixteen notes for slow limbs does better in the four counts" (seed: u64) {
  set_time_limit(300s)
  expect_fewest_unplayable(passages.leading_text(seed, notes: 16), search.usual_width)
}

test "however narrow the search, no assignment of sixteen notes does better in the four counts" (
  seed: u64,
  spared: Limb?,
  width: Narrow,
) {
  set_time_limit(300s)
  for drawn in [random_tunes.draw(seed, most_notes: 16), random_tunes.thick(seed, most_notes: 16)] {
    expect_fewest_unplayable(
      (if spared is some(limb) { drawn.sparing(limb) } else { drawn }).text(),
      width,
    )
  }
}

test "a longer line that leads to a chord loses no note, if all can be played" (seed: u64) {
  set_time_limit(300s)
  piece = arrangement.read(passages.leading_text(seed, notes: 22))
  if count_unplayable(make(piece).chosen) > 0 {
    expect counts_below(piece, Counts { all: 1 }) == none
  }
}

fn ruled_piece(seed: u64, spared: Limb?) -> Arrangement {
  drawn = if seed % 2 == 0 {
    random_tunes.draw(seed, most_notes: 20)
  } else {
    random_tunes.thick(seed, most_notes: 20)
  }

  Arrangement { ..arrangement.read(drawn.text()), spared }
}

test "with any rules in her three prices, she gets an answer that leaves no limb free" (
  seed: u64,
  spared: Limb?,
  width: Narrow,
) {
  set_time_limit(300s)
  with OldModule =
      added_rules.draw(seed, [:stroke, :move, :stance, :stance], may_outlast_rest: false) {
    piece = ruled_piece(seed, spared)
    expect_no_free_limb(piece, make(piece, width))
    expect_fewest_unplayable(random_tunes.thick(seed, most_notes: 8).text(), width)
  }
}

test "with rules anywhere, she gets no answer, or one in her three prices that leaves no limb free" (
  seed: u64,
  spared: Limb?,
  width: Narrow,
) {
  set_time_limit(300s)
  piece = ruled_piece(seed, spared)
  hers = added_rules.draw(seed, Place.all, may_outlast_rest: true)
  plan = with OldModule = hers {
    make(piece, width) catch checks.Contradiction(_) { return }
  }

  with OldModule = hers { expect_no_free_limb(piece, plan) }
  with OldModule = ModuleWithRules { rules: hers.rules.filter(rule => rule.place != :whole) } {
    limbs = plan.chosen.map(stroke => stroke?.limb)
    expect priced(old_module.prices_for(piece), piece.tower, piece.notes, limbs) == plan.chosen
  }
}
