// Searches for the easiest way through a phrase, a note at a time.
//
// All that the past does to later prices is through where each limb last struck, and when. So of
// the ways that leave the limbs in the same position, only the easiest is followed further.
import ./music { Limb, Note, Pitch, Tower }
import ./old_module { Effort, Link, Prices }

// How many positions are followed from one note to the next.
pub type Width = Int where 1 <= it <= 65_536
pub const usual_width = 1000

// Compared in this order, so no effort is saved by leaving a note out, and a marked note goes last.
pub data Cost { marked_left_out: Int = 0, left_out: Int = 0, effort: Int = 0 }
pub Cost is Ordered

pub fn Cost.with_note(self, note: Note, effort: Int?) -> Cost {
  if effort is some(points) { return Cost { ..self, effort: @effort + points } }
  Cost {
    ..self,
    marked_left_out: @marked_left_out + (if note.marking is none { 0 } else { 1 }),
    left_out: @left_out + 1,
  }
}

// For each limb, the index of its latest note, or none if it has had time to rest.
type Position = [u32?; 4]

// What a way did with one note, and which of the ways before that note it continues.
data Step { previous: u16, limb: Limb? }

// `spoiled` is the index of a marked note ahead that this way can no longer get to.
data Way { position: Position, cost: Cost, step: Step, spoiled: Size? = none }

// A limb that may have a note, the price of the stroke itself, and a marked note that it spoils.
data Option { limb: Limb, strike: Effort, spoils: Size? }

pub type Searcher {
  prices: read Prices,
  tower: read Tower,
  width: Width,
  rest_ms: Int,
  // so that Python is asked for each just once
  links: Map<(Limb, Pitch, Pitch, Int), Link> = Map(),
}

pub fn Searcher.new(prices: Prices, tower: Tower, width: Width = usual_width) -> Searcher {
  Searcher { prices, tower, width, rest_ms: prices.rest_ms() }
}

// Returns a limb for each note, or none to leave it out. The notes are in order of time.
pub fn Searcher.limbs_for(edit self, notes: [Note]) -> List<Limb?> {
  start = Way { position: [none; 4], cost: Cost {}, step: Step { previous: 0, limb: none } }
  var ways: List<Way> = [start], steps = List<List<Step>>()
  for index, options in @options(notes) {
    ways = @extended(ways, notes, index, options)
    steps.push(ways.map(way => way.step))
  }

  var limbs = List.filled<Limb?>(notes.size, none), at = 0
  for index, choices in reverse steps {
    limbs[index] = choices[at].limb
    at = choices[at].previous
  }

  limbs
}

// The best ways through the notes up to and including `index`, easiest first.
fn Searcher.extended(
  edit self,
  ways: [Way],
  notes: [Note],
  index: Size,
  options: [Option],
) -> List<Way> {
  note = notes[index]
  next_ms = notes.get(index + 1)?.ms else note.ms
  var best = Map<Position, Way>()
  for previous, way in ways {
    var links = [free; 4], position = way.position
    for limb in Limb.all {
      latest = way.position[Int(limb)] else continue
      links[Int(limb)] = @link(limb, notes[latest], note)
      if next_ms - notes[latest].ms >= @rest_ms { position[Int(limb)] = none }
    }

    spoiled = if way.spoiled == index { none } else { way.spoiled }
    left_out = Way {
      position,
      cost: way.cost.with_note(note, none),
      step: Step { previous: u16(previous), limb: none },
      spoiled,
    }

    for Option { limb, strike, spoils } in options {
      move = links[Int(limb)].move else continue
      stance = links[Int(limb.partner)].stance else continue
      var played = copy left_out
      played.position[Int(limb)] = u32(index)
      played.cost = way.cost.with_note(note, Int(strike) + move + stance)
      played.step.limb = limb
      played.spoiled = spoiled else spoils
      keep_if_best(edit best, played)
    }

    keep_if_best(edit best, left_out)
  }

  var extended = best.values()
  extended.sort_by(way => way.outlook(notes))
  extended.truncate(@width)
  extended
}

// Counts a spoiled note as left out already. Otherwise, by the time that it came, the ways that had
// kept its limb free might all have been dropped as too costly.
fn Way.outlook(self, notes: [Note]) -> Cost {
  if @spoiled is some(index) { @cost.with_note(notes[index], none) } else { @cost }
}

fn keep_if_best(edit best: Map<Position, Way>, way: Way) {
  edit rival = best.get_or_insert(way.position, way)
  if way.cost < rival.cost { rival = way }
}

// The limbs that may have each note.
fn Searcher.options(edit self, notes: [Note]) -> List<List<Option>> {
  var options = List.filled(notes.size, List<Option>()), next_marked: [Size?; 4] = [none; 4]
  for index, note in reverse notes {
    for limb in Limb.all {
      if not @tower.allows(limb, note) { continue }
      (own, partners) = (next_marked[Int(limb)], next_marked[Int(limb.partner)])
      var spoils: Size? = none
      if own is some(at) and @link(limb, note, notes[at]).move is none { spoils = at }
      if partners is some(at) and @link(limb, note, notes[at]).stance is none { spoils = at }
      options[index].push(Option { limb, strike: @prices.strike(limb, note.pitch), spoils })
      if note.marking is not none { next_marked[Int(limb)] = index }
    }
  }

  options
}

const free = Link { move: 0, stance: 0 }

fn Searcher.link(edit self, limb: Limb, earlier: Note, later: Note) -> Link {
  gap_ms = later.ms - earlier.ms
  if gap_ms >= @rest_ms { return free }
  key = (limb, earlier.pitch, later.pitch, gap_ms)
  if @links.get(key) is some(known) { return known }
  link = @prices.link(limb, earlier.pitch, later.pitch, gap_ms)
  @links[key] = link
  link
}
