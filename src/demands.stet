// Finds the bars that remain too demanding.
import ./arrangement { Arrangement }
import ./plan { Plan }
import ./timing { Bar }

// What a bar asks of her: its unplayable notes, how many of those are in the tune, and its effort
// in points a second, rounded up.
pub data Demand { bar: Bar, unplayable: Int, in_tune: Int, rate: Int }

data Load { unplayable: Int = 0, in_tune: Int = 0, effort: Int = 0 }

// How many of the bar's notes are unplayable, among the first `end` of the piece.
spec fn unplayable_in(made: Plan, bar: Bar, end: Int) -> Int {
  range_list(0, min(end, min(made.notes.size, made.chosen.size)))
    .count(i => made.notes[i].bar == bar and made.chosen[i] is none)
}

spec fn unplayable_tune_in(made: Plan, bar: Bar, end: Int) -> Int {
  range_list(0, min(end, min(made.notes.size, made.chosen.size)))
    .count(i => made.notes[i].bar == bar and made.notes[i].role == :tune and made.chosen[i] is none)
}

spec fn effort_in(made: Plan, bar: Bar, end: Int) -> Int {
  range_list(0, min(end, min(made.notes.size, made.chosen.size)))
    .sum(i => if made.notes[i].bar == bar { Int(made.chosen[i]?.effort else 0) } else { 0 })
}

// A bar lasts 60 * meter / tempo seconds.
spec fn is_over(piece: Arrangement, made: Plan, bar: Bar, points_a_second: Int) -> Bool {
  effort_in(made, bar, made.notes.size) * piece.timeline.tempo(bar)
    > points_a_second * 60 * piece.timeline.meter(bar)
}

spec fn is_too_demanding(piece: Arrangement, made: Plan, bar: Bar) -> Bool {
  unplayable_in(made, bar, made.notes.size) > 0 or is_over(piece, made, bar, piece.limit)
}

spec fn is_right(piece: Arrangement, made: Plan, demand: Demand) -> Bool {
  demand.unplayable == unplayable_in(made, demand.bar, made.notes.size)
    and demand.in_tune == unplayable_tune_in(made, demand.bar, made.notes.size)
    and is_over(piece, made, demand.bar, demand.rate - 1)
    and not is_over(piece, made, demand.bar, demand.rate)
}

pub fn too_demanding(piece: Arrangement, made: Plan) -> List<Demand> {
  require made.chosen.size == made.notes.size

  // Every bar that's too demanding is listed once, with its own figures, and no other is.
  claim every bar: Bar {
    result.count(it => it.bar == bar) == if is_too_demanding(piece, made, bar) { 1 } else { 0 }
  }

  claim every demand in result { is_right(piece, made, demand) }

  var demands = List<Demand>()
  bars = loads(made)
  for bar, load in bars {
    // The claim holds of the bars that are done.
    invariant every each: Bar {
      demands.count(it => it.bar == each)
        == if not _rest.has(each) and is_too_demanding(piece, made, each) { 1 } else { 0 }
    }

    // Rounding up makes the whole number exceed her limit just when the exact rate does.
    rate = (load.effort * piece.timeline.tempo(bar)).ceil_div(60 * piece.timeline.meter(bar))
    if load.unplayable > 0 or rate > piece.limit {
      demands.push(Demand { bar, unplayable: load.unplayable, in_tune: load.in_tune, rate })
    }
  }

  demands
}

// She's never left to come upon an unplayable note in a bar that isn't listed.
pub proof fn unplayable_note_is_listed(piece: Arrangement, made: Plan, index: Size) {
  require made.chosen.size == made.notes.size, index < made.notes.size, made.chosen[index] is none
  claim too_demanding(piece, made).any(it => it.bar == made.notes[index].bar)

  prove unplayable_in(made, made.notes[index].bar, made.notes.size) > 0
}

spec fn adds_up(bars: Map<Bar, Load>, made: Plan, end: Int) -> Bool {
  every bar: Bar {
    load = bars.get(bar) else Load {}
    load.unplayable == unplayable_in(made, bar, end)
      and load.in_tune == unplayable_tune_in(made, bar, end)
      and load.effort == effort_in(made, bar, end)
  }
}

fn loads(made: Plan) -> Map<Bar, Load> {
  require made.chosen.size == made.notes.size
  claim adds_up(result, made, made.notes.size)

  var bars = Map<Bar, Load>()
  for index, note in made.notes {
    invariant adds_up(bars, made, index)

    edit load = bars.get_or_insert(note.bar, Load {})
    if made.chosen[index] is some(stroke) {
      load.effort += stroke.effort
    } else {
      load.unplayable += 1
      if note.role == :tune { load.in_tune += 1 }
    }
  }

  bars
}
