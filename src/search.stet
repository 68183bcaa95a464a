// Searches for the easiest way through a phrase, a note at a time.
//
// All that the past does to later prices is through where each limb last struck, and when. So of
// the ways that leave the limbs in the same position, only the easiest is followed further.
part foresight, sparing

import ./arrangement { Arrangement }
import ./cost { Cost, Unplayable }
import ./music { Limb, Note }
import ./old_module { Effort, Prices }
import ./pricer { Pricer, free }

// How many positions are followed from one note to the next.
pub type Width = Int where 1 <= it <= most_width
pub const usual_width = 1000
const most_width = 65_536  // as many as a Step can point back to

// A search that's wider than usual follows at most this many positions, over all the notes of the
// piece. That takes a few seconds, and tens of megabytes.
const most_positions = 8_000_000

// For each limb, the index of its latest note, or none if it has had time to rest. The indexes are
// narrow, since the search spends its time moving ways.
type Position = [u32?; 4]

// What a way did with one note, and which of the ways before that note it continues.
data Step { previous: u16, limb: Limb? }

// `spoiled` is the index of a marked note ahead that this way can no longer get to. A safe way
// can get to all the kept notes ahead, and so far has done as well for the marked notes, and then
// for the tune, as playing just the kept notes would. The guided way is in the position that the
// guide's limbs lead to, and costs no more than they do.
data Way {
  position: Position,
  cost: Cost,
  step: Step,
  spoiled: u32? = none,
  is_safe: Bool = true,
  is_guided: Bool,
}

// A limb that may have a note, the price of the stroke itself, and a marked note that it spoils.
// It's safe if it spoils no kept note.
data Option { limb: Limb, strike: Effort, spoils: u32?, is_safe: Bool }

// What a search is to do with the note at `index`.
data Turn { index: Size, options: [Option], is_kept: Bool, spared: Limb?, guide_limb: Limb? }

pub type Searcher { pub pricer: Pricer, width: Width, piece_size: Size }
  where width <= usual_width or piece_size <= most_positions / width

pub fn Searcher.new(prices: Prices, piece: Arrangement, width: Width = usual_width) -> Searcher {
  Searcher { pricer: Pricer(prices, piece.tower), width, piece_size: piece.notes.size }
}

// Another for the same piece, which follows as many positions as it may.
pub fn Searcher.widest(self) -> Searcher {
  width = (most_positions / max(@piece_size, 1)).clamp(usual_width, most_width)
  Searcher { pricer: Pricer(@pricer.prices, @pricer.tower), width, piece_size: @piece_size }
}

// Returns a limb for each note, or none where it's unplayable. The notes are in order of time.
//
// `kept` has a limb, by index, for marked notes and tune notes that can all be played together.
// However narrow the search is, it plays more marked notes than that, or as many and at least as
// many tune notes, though they may be other ones.
//
// In place of `kept`, there may be a `guide`: limbs for the whole phrase that can be played as they
// are. The search never loses sight of those, so a note that it can't save in one place doesn't
// cost what it has gained in the others.
pub fn Searcher.limbs_for(
  edit self,
  notes: [Note],
  kept: Map<Size, Limb> = Map(),
  spared: Limb? = none,
  guide: [Limb?]? = none,
) -> List<Limb?> {
  var ways: List<Way> = [start(is_guided: guide is not none)], steps = List<List<Step>>()
  for index, options in @options(notes, kept) {
    guide_limb = if guide is some(limbs) { limbs[index] } else { none }
    turn = Turn { index, options, is_kept: kept.has(index), spared, guide_limb }
    ways = @extended(ways, notes, turn)
    steps.push(ways.map(way => way.step))
  }

  traced_back(steps, last: 0)
}

fn start(is_guided: Bool) -> Way {
  Way { position: [none; 4], cost: Cost {}, step: Step { previous: 0, limb: none }, is_guided }
}

// The limbs of the way that's at `last` among the last note's steps.
fn traced_back(steps: [List<Step>], last: Size) -> List<Limb?> {
  var limbs = List.filled<Limb?>(steps.size, none), at = last
  for index, choices in reverse steps {
    limbs[index] = choices[at].limb
    at = choices[at].previous
  }

  limbs
}

// Returns the marking of each note that wouldn't spoil a kept note after it, and none for the rest.
pub fn Searcher.safe_markings(edit self, notes: [Note], kept: Map<Size, Limb>) -> List<Limb?> {
  options = @options(notes, kept)
  List.filled_by(notes.size, i => if options[i].any(it => it.is_safe) {
    notes[i].marking
  } else {
    none
  })
}

// Offers each way that continues one of `ways` with the turn's note, played or not.
fn Searcher.continue_each(edit self, ways: [Way], notes: [Note], turn: Turn, offer: fn(Way)) {
  index = turn.index
  note = notes[index]
  next_ms = notes.get(index + 1)?.ms else note.ms
  for previous, way in ways {
    var links = [free; 4], position = way.position
    for limb in Limb.all {
      latest = way.position[Int(limb)] else continue
      links[Int(limb)] = @pricer.link_free_after_rest(limb, notes[latest], note)
      if next_ms - notes[latest].ms >= @pricer.rest_ms { position[Int(limb)] = none }
    }

    spoiled = if way.spoiled == u32(index) { none } else { way.spoiled }
    unplayed = Way {
      position,
      cost: way.cost.with_unplayable(note),
      step: Step { previous: u16(previous), limb: none },
      spoiled,
      is_safe: way.is_safe and not turn.is_kept,
      is_guided: way.is_guided and turn.guide_limb is none,
    }

    for Option { limb, strike, spoils, is_safe } in turn.options {
      move = links[Int(limb)].move else continue
      stance = links[Int(limb.partner)].stance else continue
      var played = copy unplayed
      played.position[Int(limb)] = u32(index)
      played.cost = Cost { ..way.cost, effort: way.cost.effort + strike + move + stance }
      if limb == turn.spared { played.cost.by_spared += 1 }
      played.step.limb = limb
      played.spoiled = spoiled else spoils
      played.is_safe = way.is_safe and is_safe
      played.is_guided = way.is_guided and limb == turn.guide_limb
      offer(played)
    }

    offer(unplayed)
  }
}

// The best ways through the notes up to and including the turn's. The first has the best outlook.
fn Searcher.extended(edit self, ways: [Way], notes: [Note], turn: Turn) -> List<Way> {
  var best = Map<Position, Way>()
  @continue_each(ways, notes, turn, way => keep_if_best(edit best, way.position, way, is_cheaper))
  var extended = ranked(best.values(), notes)

  // A safe way leads on to another, so it's enough to save half the room for them. Only an odd rule
  // in her module can leave none.
  if extended.any(way => way.is_safe) {
    var risky = 0
    extended.retain(way => {
      if not way.is_safe { risky += 1 }
      way.is_safe or risky <= @width / 2
    })
  }

  narrow(edit extended, @width)
  extended
}

// Keeps the first ways, and the guided one among them wherever it came.
fn narrow(edit ways: List<Way>, width: Width) {
  if ways.find_where(way => way.is_guided) is some(at) and at >= width { ways.swap(at, width - 1) }
  ways.truncate(width)
}

// The ways that seem to lose the fewest marked notes may yet lose another, where two markings
// clash, so they don't get all the room. For every four of them, one is followed of those that lose
// the next fewest, and so on.
fn ranked(take ways: List<Way>, notes: [Note]) -> List<Way> {
  ways.sort_by(way => way.outlook(notes).order())

  // The sharing is for the sake of unmarked notes, so marked notes by themselves never pay for it.
  if ways.all(way => way.cost.unplayable.all == way.cost.unplayable.marked) { return ways }

  var queue = List<(Int, Way)>()
  for tier, alike in ways.chunks_by(way => way.outlook(notes).unplayable.marked) {
    for place, way in alike { queue.push(((place + 1) * (tier + 1).pow(2), way)) }
  }

  queue.sort_by_int(((turn, _)) => turn)
  queue.map(((_, way)) => way)
}

// Counts a spoiled note as unplayable already. Otherwise, by the time that it came, the ways that
// had kept its limb free might all have been dropped as too costly.
fn Way.outlook(self, notes: [Note]) -> Cost {
  if @spoiled is some(index) { @cost.with_unplayable(notes[index]) } else { @cost }
}

// Of the ways that have one key, and so the same future, only the best is kept.
fn keep_if_best<K: Key + Plain>(
  edit best: Map<K, Way>,
  key: K,
  way: Way,
  is_better: fn(Way, Way) -> Bool,
) {
  edit rival = best.get_or_insert(key, way)

  // The better way is no worse for the marked notes and then the tune, so it's safe if either is.
  // The same goes for being guided.
  (is_safe, is_guided) = (way.is_safe or rival.is_safe, way.is_guided or rival.is_guided)
  if is_better(way, rival) { rival = way }
  rival.is_safe = is_safe
  rival.is_guided = is_guided
}

fn is_cheaper(way: Way, rival: Way) -> Bool { way.cost.order() < rival.cost.order() }

// The limbs that may have each note.
fn Searcher.options(edit self, notes: [Note], kept: Map<Size, Limb>) -> List<List<Option>> {
  var options = List.filled(notes.size, List<Option>())
  var next_marked: [Size?; 4] = [none; 4], next_kept: [Size?; 4] = [none; 4]
  for index, note in reverse notes {
    for limb in Limb.all {
      strike = @pricer.strike(limb, note) else continue
      options[index].push(Option {
        limb,
        strike,
        spoils: @spoiled(limb, note, notes, next_marked).map(at => u32(at)),
        is_safe: @spoiled(limb, note, notes, next_kept) is none,
      })

      if note.marking is not none { next_marked[Int(limb)] = index }
      if kept.get(index) == limb { next_kept[Int(limb)] = index }
    }
  }

  options
}

// `next` has the index of a later note for each limb. Returns one that can't be played after this.
fn Searcher.spoiled(edit self, limb: Limb, note: Note, notes: [Note], next: [Size?; 4]) -> Size? {
  (own, partners) = (next[Int(limb)], next[Int(limb.partner)])
  if partners is some(at) and @pricer.link_free_after_rest(limb, note, notes[at]).stance is none {
    return at
  }

  if own is some(at) and @pricer.link_free_after_rest(limb, note, notes[at]).move is none {
    return at
  }

  none
}
