import ./arrangement { Arrangement }
import ./assignment
import ./free_limbs
import ./testing/close_notes { Sample }
import ./testing/passages
import ./testing/random_settings
import ./testing/random_tunes
import ./testing/ranking { Rank }

fn searched(piece: Arrangement, width: Width = usual_width) -> List<Limb?> {
  prices = old_module.prices_for(piece)
  var searcher = Searcher(prices, piece, width)
  searcher.limbs_for(piece.notes, spared: piece.spared)
}

fn labels(text: Str, width: Width = usual_width) -> Text {
  searched(arrangement.read(text), width).map(limb => limb?.label else "-").join(" ")
}

expect labels("") == ""
expect labels("1 1 C3 G3 E4 C5") == "LF RF LH RH"
expect labels("1 1 C#3 C6:LF") == "- -"
expect labels("1 1 C5:LH E5:LH") == "LH -"

test "the hands alternate in a run that's too fast for one" {
  expect labels("tempo 120\n1 1 C5\n1 1.25 D5\n1 1.5 E5\n1 1.75 F5") == "LH RH LH RH"
}

test "a foot takes a note when both fists are busy, if it has a pedal" {
  expect labels("1 1 G4 C5 E5") == "RF LH RH"
  expect labels("1 1 A4 C5 E5").count("-") == 1
}

test "a note's limb depends on what comes later" {
  expect labels("1 1 C6") == "RH"
  expect labels("1 1 C6\n1 1.2 C7") == "LH RH"
}

test "even the narrowest search keeps a limb free for a marked note" {
  expect labels("1 1 C6\n1 1.1 D6:RH", width: 1) == "LH RH"
  expect labels("1 1 C6\n1 1.1 A4:LH C6:RH", width: 1) == "- LH RH"
  expect labels("1 1 A4 C6:LH", width: 1) == "- LH"
}

test "a marked note that can't be played anyway doesn't hold a limb" {
  expect labels("1 1 E6 C7\n1 1.2 A4:LH E6:LH") == "LH RH - LH"
}

// The rank of the limbs, as her module prices them.
fn priced_rank(piece: Arrangement, prices: Prices, limbs: [Limb?]) -> Rank {
  strokes = assignment.priced(prices, piece.tower, piece.notes, limbs)
  ranking.rank(piece.notes, strokes, piece.spared)
}

fn expect_best_of_all(piece: Arrangement) {
  prices = old_module.prices_for(piece)
  found = priced_rank(piece, prices, searched(piece))
  var best = found
  for code in 0..5.pow(piece.notes.size) {
    limbs = List.filled_by(piece.notes.size, i => Limb.all.get(code / 5.pow(i) % 5))
    best = min(best, priced_rank(piece, prices, limbs))
  }

  expect found == best
}

test "no assignment of a short phrase is better than the search's" (drawn: [Sample; 5]) {
  set_time_limit(300s)
  expect_best_of_all(close_notes.piece_of(drawn))
}

test "no assignment of a short, varied piece is better than the search's" (seed: u64) {
  set_time_limit(300s)
  expect_best_of_all(random_settings.piece(seed, most_notes: 4))
}

test "no assignment of a short piece with a tune is better than the search's" (seed: u64) {
  set_time_limit(300s)
  expect_best_of_all(arrangement.read(random_tunes.draw(seed, most_notes: 4).text()))
  expect_best_of_all(arrangement.read(random_tunes.thick(seed, most_notes: 5).text()))
}

fn expect_all_playable(piece: Arrangement) {
  limbs = searched(piece, width: 20)
  strokes = assignment.priced(old_module.prices_for(piece), piece.tower, piece.notes, limbs)
  expect strokes.map(stroke => stroke?.limb) == limbs
}

test "her module can play every limb that the search gives" (drawn: List<Sample>) {
  expect_all_playable(close_notes.piece_of(drawn))
}

test "her module can play every limb that the search gives in a varied piece" (seed: u64) {
  expect_all_playable(random_settings.piece(seed))
}

test "unmarked notes never cost a marked one its place" (drawn: List<Sample>) {
  piece = close_notes.piece_of(drawn)
  prices = old_module.prices_for(piece)
  alone = Arrangement { ..piece, notes: piece.notes.filter(note => note.marking is not none) }
  expect priced_rank(piece, prices, searched(piece)).unplayable.marked
    == priced_rank(alone, prices, searched(alone)).unplayable.marked
}

test "even the narrowest search plays as many marked notes as are kept" (seed: u64) {
  set_time_limit(120s)
  expect_kept_played(passages.crowded_piece(seed))
  expect_kept_played(random_settings.piece(seed))
}

fn expect_kept_played(piece: Arrangement) {
  prices = old_module.prices_for(piece)
  markings = piece.notes.map(note => note.marking)
  var kept = Map<Size, Limb>()
  for index, stroke in assignment.priced(prices, piece.tower, piece.notes, markings) {
    if stroke is some(it) { kept[index] = it.limb }
  }

  for width in 1..=3 {
    var searcher = Searcher(prices, piece, width)
    expect priced_rank(piece, prices, searcher.limbs_for(piece.notes, kept)).unplayable.marked
      <= priced_rank(piece, prices, markings).unplayable.marked
  }
}

test "a kept note may give way to a marked one that clashes with it, if that saves other notes" {
  piece = arrangement.read("1 1 E6 C7\n1 1.2 A4:LH E6:LH")
  prices = old_module.prices_for(piece)
  var searcher = Searcher(prices, piece)
  expect searcher.limbs_for(piece.notes, kept: Map.of_pairs<Size, Limb>([(2, :left_hand)]))
    == searched(piece)
}

// Fourteen notes have fewer positions than the widest search follows, so it finds the best answer.
// The usual width can't promise that of every passage, so these are always the same ones.
test "a short passage whose markings clash loses no more notes than it has to" {
  set_time_limit(300s)
  piece = passages.clashing_piece(u64(each(0..100)))
  prices = old_module.prices_for(piece)
  found = priced_rank(piece, prices, searched(piece)).unplayable
  best = priced_rank(piece, prices, searched(piece, width: 65_536)).unplayable
  expect found.marked == best.marked and found.all == best.all
}

test "where every note is marked, all the room goes to the ways that lose the fewest" {
  passage = """
    tempo 1000
    bells A#1-A#5
    pedals A#1-C3
    hands reach 999999
    hands speed 3434
    hands stroke 203
    feet reach 1
    feet speed 1200
    feet stroke 492
    0 1+6/12 C2:RF E2:LF
    0 1+11/12 A3:RH
    1 1+7/12 C2:RF
    1 1+10/12 A#1:LH
    1 1+11/12 B2:LF G5:LH
    1 2+2/12 E3:LH G3:RH
    1 2+6/12 D2:RH
    1 2+9/12 F4:RH
    1 3+1/12 C3:RH A#5:LH
    1 3+2/12 F2:LH F#3:LH
    2 1+1/12 C3:LF G4:LH F#5:LH
    2 1+4/12 A#1:LF G#2:LH
    2 1+8/12 E4:RH
    2 1+11/12 D3:RH A#3:RH
    2 2+3/12 C3:RF
    2 2+7/12 D2:LF
    2 3+1/12 A#5:RH
    2 4+9/12 D#2:RF
    """
  expect labels(passage).count("-") == labels(passage, width: 65_536).count("-")
}

test "even the narrowest search does as well for the markings and the tune as what's kept" (
  seed: u64,
) {
  set_time_limit(120s)
  for drawn in [random_tunes.draw(seed), random_tunes.thick(seed)] {
    piece = arrangement.read(drawn.text())
    prices = old_module.prices_for(piece)
    var searcher = Searcher(prices, piece, width: 1), kept = Map<Size, Limb>()
    nothing = List.filled<Limb?>(piece.notes.size, none)
    limbs =
      free_limbs.filled_in(edit searcher.pricer, piece.notes, nothing, note => note.is_essential())
    for index, limb in limbs {
      if limb is some(it) { kept[index] = it }
    }

    found = priced_rank(piece, prices, searcher.limbs_for(piece.notes, kept)).unplayable
    just_kept = priced_rank(piece, prices, limbs).unplayable
    expect (found.marked, found.tune) <= (just_kept.marked, just_kept.tune)
  }
}

expect labels("spare RH\n1 1 C6") == "LH"
expect labels("spare RH\n1 1 C5 C6") == "LH RH"
expect labels("spare RH\n1 1 C6:RH") == "RH"
expect labels("spare LH\n1 1 G4 C6") == "RF RH"

test "no assignment of a short piece spares a limb better than the search's" (
  seed: u64,
  spared: Limb,
) {
  set_time_limit(300s)
  for drawn in [random_tunes.draw(seed, most_notes: 4), random_tunes.thick(seed, most_notes: 4)] {
    expect_best_of_all(Arrangement { ..arrangement.read(drawn.text()), spared })
  }
}

test "even the narrowest search does as well as its guide" (seed: u64, spared: Limb) {
  set_time_limit(120s)
  for drawn in [random_tunes.draw(seed), random_tunes.thick(seed)] {
    piece = arrangement.read(drawn.text())
    sore = Arrangement { ..piece, spared }
    prices = old_module.prices_for(piece)
    guide = searched(piece, width: 30)
    for width in 1..=3 {
      var searcher = Searcher(prices, piece, width)
      found = searcher.limbs_for(piece.notes, spared: spared, guide: guide[..])
      expect priced_rank(sore, prices, found) <= priced_rank(sore, prices, guide)
    }
  }
}

fn route_of(piece: Arrangement, prices: Prices, limbs: [Limb?]) -> Route? {
  Rank { unplayable, by_spared, effort } = priced_rank(piece, prices, limbs)
  if unplayable.all > 0 { none } else { Route { limbs, by_spared, effort } }
}

// The least effort of playing every note, for each count of notes that the spared limb may have. It
// goes through every assignment, and only merges those whose limbs last struck the same notes.
fn least_efforts(piece: Arrangement, prices: Prices) -> Map<Int, Int> {
  rest_ms = prices.rest_ms()
  var reached = Map<([Int; 4], Int), Int>()
  reached[([-1; 4], 0)] = 0
  for index, note in piece.notes {
    var next = Map<([Int; 4], Int), Int>()
    for limb in Limb.all {
      if not piece.tower.allows(limb, note) { continue }
      var efforts = Map<(Int, Int), Int?>()
      for (latest, count), effort in reached {
        pair = (latest[Int(limb)], latest[Int(limb.partner)])
        if not efforts.has(pair) {
          efforts[pair] = effort_after(piece, prices, index, limb, pair)
        }

        total = effort + (efforts[pair] else continue)
        var moved = latest
        moved[Int(limb)] = index
        for edit at in moved {
          if at >= 0 and note.ms - piece.notes[at].ms >= rest_ms { at = -1 }
        }

        edit least =
          next.get_or_insert((moved, count + if limb == piece.spared { 1 } else { 0 }), total)
        least = min(least, total)
      }
    }

    reached = next
  }

  var by_count = Map<Int, Int>()
  for (_, count), effort in reached {
    by_count[count] = min(by_count.get(count) else effort, effort)
  }

  by_count
}

// `latest` has the index of the limb's latest note and of its partner's, or -1.
fn effort_after(
  piece: Arrangement,
  prices: Prices,
  index: Int,
  limb: Limb,
  latest: (Int, Int),
) -> Int? {
  note = piece.notes[index]
  var effort = Int(try prices.strike(limb, note.pitch))
  if piece.notes.get(latest.0) is some(own) {
    effort += try prices.link(limb, own.pitch, note.pitch, note.ms - own.ms).move
  }

  if piece.notes.get(latest.1) is some(other) {
    effort += try prices.link(limb.partner, other.pitch, note.pitch, note.ms - other.ms).stance
  }

  effort
}

// Tries budgets from the least effort there is to that of sparing the limb most.
fn expect_best_for_each_budget(text: Str, spared: Limb) {
  piece = arrangement.read("spare {spared.label}\n{text}")
  prices = old_module.prices_for(piece)
  known = route_of(piece, prices, searched(arrangement.read(text))) else return
  choices = least_efforts(piece, prices).map((count, effort) => (count, effort)).sorted()
  var searcher = Searcher(prices, piece)
  unlimited = searcher.most_sparing(piece.notes, spared, known, budget: none)
  expect (unlimited.by_spared, unlimited.effort) == choices[0]
  for sixth in 0..=6 {
    budget = known.effort + (choices[0].1 - known.effort) * sixth / 6
    found = searcher.most_sparing(piece.notes, spared, known, budget)
    expect route_of(piece, prices, found.limbs) == found
    expect (found.by_spared, found.effort) == choices.filter(it => it.1 <= budget).first()
  }
}

test "no assignment of a short phrase spares a limb more within a budget" (
  seed: u64,
  spared: Limb,
) {
  set_time_limit(300s)
  expect_best_for_each_budget(passages.flowing_text(seed, chords: 8), spared)
  expect_best_for_each_budget(random_settings.draw(seed, most_notes: 5).text, spared)
}

// The search can't promise this of every long phrase, so these are always the same ones.
test "a budget is spent where it spares the most, in a long phrase" {
  set_time_limit(300s)
  expect_best_for_each_budget(passages.flowing_text(u64(each(0..2)), chords: 80), each(Limb.all))
}

test "a budget is spent in full where every bar is as good a bargain" {
  set_time_limit(120s)
  bars = List.filled_by(100, bar => "{bar} 1 C6\n{bar} 2 G5\n{bar} 3 E5\n{bar} 4 D5")
  expect_best_for_each_budget("tempo 70\n{bars.join("\n")}", :right_hand)
}
