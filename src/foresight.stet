// Searches a phrase that loses notes, knowing what each position will cost in notes later on.
//
// Slow limbs and wide keyboards make for more positions than a search can follow, and the easiest
// ones may all tie up a limb that a later chord needs. But most of them differ only in effort. So
// this first goes backward, ignoring effort, to find the few ways to end the phrase that matter.
// Then it goes forward, and follows just the ways that can still lose the fewest notes.
part of search

// In a phrase of up to this many notes, no ending is passed over, so the four counts are the best.
const short_phrase = 16

// In a longer one, about this many are kept for each note.
const most_endings = 128

// For each limb, a set of the notes before some note. The lowest bit is for the nearest.
type Earlier = [u64; 4]

// An ending doesn't know that it's barred by a note that's further back than this.
const furthest_back = 64

// A way from some note to the end of the phrase, and its four counts. It can follow any position
// in which no limb's latest note is barred.
data Ending { unplayable: Unplayable, barred: Earlier }

// Returns a limb for each note, or none where it's unplayable, as `limbs_for` does.
pub fn Searcher.with_foresight(edit self, notes: [Note], spared: Limb?) -> List<Limb?> {
  options = @options(notes, kept: Map())
  var endings = @endings(notes, options)
  var ways: List<Way> = [start(is_guided: false)], steps = List<List<Step>>()
  while endings.pop() is some(ahead) {
    index = steps.size
    turn = Turn { index, options: options[index], is_kept: false, spared, guide_limb: none }
    var best = Map<Position, Way>(), least: Unplayable? = none
    @continue_each(ways, notes, turn, way => {
      counts = way.unplayable_in_all(index, ahead)
      if least is some(it) and it < counts { return }
      if least != counts { best.clear() }
      least = counts
      keep_if_best(edit best, way.position, way, is_cheaper)
    })

    ways = best.values().sorted_by(way => (way.cost.by_spared, way.cost.effort))
    ways.truncate(@width)
    steps.push(ways.map(way => way.step))
  }

  traced_back(steps, last: 0)
}

// The four counts of the whole phrase, for a way through the note at `index` and its best ending.
fn Way.unplayable_in_all(self, index: Size, endings: [Ending]) -> Unplayable {
  var latest: Earlier = [0; 4]
  for limb, note in @position {
    if note is some(at) and index - at < furthest_back { latest[limb] = u64(1) << (index - at) }
  }

  ending = endings.first_where(it => not overlap(it.barred, latest))
    else panic("the last ending bars nothing")
  @cost.unplayable.plus(ending.unplayable)
}

// The endings that may follow each note, from the last note back to the first.
fn Searcher.endings(edit self, notes: [Note], options: [List<Option>]) -> List<List<Ending>> {
  room = if notes.size <= short_phrase { none } else { some(min(@width, most_endings)) }
  var all = List<List<Ending>>()
  var ahead: List<Ending> = [Ending { unplayable: Unplayable {}, barred: [0; 4] }]
  for index, note in reverse notes {
    var longer = List<Ending>()
    for Option { limb, .. } in options[index] {
      (own, partner) = (Int(limb), Int(limb.partner))
      in_the_way = @in_the_way(limb, notes[..=index], options)
      for ending in ahead {
        if ending.barred[own] & 1 != 0 { continue }

        // This note takes the place of the limb's earlier ones, but not of its partner's.
        var barred = a_note_back(ending.barred)
        barred[own] = in_the_way[own]
        barred[partner] |= in_the_way[partner]
        longer.push(Ending { unplayable: ending.unplayable, barred })
      }
    }

    for Ending { unplayable, barred } in ahead {
      longer.push(Ending { unplayable: unplayable.with_note(note), barred: a_note_back(barred) })
    }

    all.push(replace(edit ahead, worth_keeping(longer, room)))
  }

  all
}

// The earlier notes that keep the limb from the last of `notes`, as its own latest or its
// partner's.
fn Searcher.in_the_way(edit self, limb: Limb, notes: [Note], options: [List<Option>]) -> Earlier {
  var barred: Earlier = [0; 4]
  last = notes.size - 1
  for back in 0..min(last, furthest_back) {
    at = last - 1 - back
    if notes[last].ms - notes[at].ms >= @pricer.rest_ms { break }
    for Option { limb: other, .. } in options[at] {
      if other != limb and other != limb.partner { continue }
      link = @pricer.link_free_after_rest(other, notes[at], notes[last])
      price = if other == limb { link.move } else { link.stance }
      if price is none { barred[Int(other)] |= u64(1) << back }
    }
  }

  barred
}

// Best first, without the endings that lose no fewer notes than another and bar all that it bars.
// If `room` is none, there's no limit. The last bars nothing, whether there's room for it or
// not, so that every way has an ending.
fn worth_keeping(take endings: List<Ending>, room: Int?) -> List<Ending> {
  endings.sort_by(it => (it.unplayable, it.barred.sum(notes => notes.count_ones())))
  var kept = List<Ending>()
  for ending in endings {
    if room is some(most) and kept.size >= most and ending.barred != [0; 4] { continue }
    allowed = all_but(ending.barred)
    if kept.all(it => overlap(it.barred, allowed)) { kept.push(ending) }
  }

  kept
}

fn a_note_back(sets: Earlier) -> Earlier {
  [sets[0] >> 1, sets[1] >> 1, sets[2] >> 1, sets[3] >> 1]
}

fn all_but(sets: Earlier) -> Earlier { [~sets[0], ~sets[1], ~sets[2], ~sets[3]] }

fn overlap(a: Earlier, b: Earlier) -> Bool {
  (a[0] & b[0]) | (a[1] & b[1]) | (a[2] & b[2]) | (a[3] & b[3]) != 0
}
