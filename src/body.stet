// Checks an assignment against her reach and speed. It takes only measurements from her module, and
// no prices, so that a mistake in those can't ask the impossible of her.
import ./arrangement { Ability }
import ./assignment { Stroke }
import ./music { Limb, Note }
import ./old_module { Body, Pair }

// The measurements that the arrangement gives, and her module's for the rest.
pub fn adjusted(usual: Body, hands: Ability, feet: Ability) -> Body {
  claim is_adjusted(result.hands, usual.hands, hands) and is_adjusted(result.feet, usual.feet, feet)

  Body { hands: adjusted_pair(usual.hands, hands), feet: adjusted_pair(usual.feet, feet) }
}

spec fn is_adjusted(pair: Pair, usual: Pair, given: Ability) -> Bool {
  pair.key_mm == usual.key_mm
    and (if given.reach is some(mm) { pair.reach == mm } else { pair.reach == usual.reach })
    and (if given.speed is some(mm) { pair.speed == mm } else { pair.speed == usual.speed })
    and (if given.stroke is some(ms) { pair.stroke == ms } else { pair.stroke == usual.stroke })
}

fn adjusted_pair(usual: Pair, given: Ability) -> Pair {
  Pair {
    ..usual,
    reach: u32(given.reach else usual.reach),
    speed: u32(given.speed else usual.speed),
    stroke: u32(given.stroke else usual.stroke),
  }
}

spec fn is_foot(limb: Limb) -> Bool { limb is :left_foot | :right_foot }

// One limb needs the time for a stroke and for the way between two keys. Its partner can strike
// within her reach of it, and as much further as the first could have moved since.
spec fn can_follow(body: Body, earlier: Note, first: Limb, later: Note, second: Limb) -> Bool {
  if is_foot(first) != is_foot(second) { return true }
  pair = if is_foot(first) { body.feet } else { body.hands }
  mm = (Int(pair.key_mm[later.pitch]) - pair.key_mm[earlier.pitch]).abs()
  gap_ms = later.ms - earlier.ms
  if first == second {
    gap_ms > 0 and gap_ms >= pair.stroke and 1000 * mm <= pair.speed * (gap_ms - pair.stroke)
  } else {
    1000 * (mm - pair.reach) <= pair.speed * gap_ms
  }
}

spec fn fit(body: Body, notes: [Note], strokes: [Stroke?], i: Int, j: Int) -> Bool {
  (some(first), some(second)) = (strokes[i], strokes[j]) else return true
  can_follow(body, notes[i], first.limb, notes[j], second.limb)
}

// Every two notes that are played fit together, however many others come between them.
pub spec fn is_possible(body: Body, notes: [Note], strokes: [Stroke?]) -> Bool {
  strokes.size <= notes.size and every j in 0..strokes.size {
    every i in 0..j { fit(body, notes, strokes, i, j) }
  }
}

// Returns the index of a note that she couldn't get to, if there is one.
pub fn find_impossible(body: Body, notes: [Note], strokes: [Stroke?]) -> Size? {
  require strokes.size == notes.size
  claim (result is none) == is_possible(body, notes, strokes)
  claim if result is some(j) {
    j < notes.size and any i in 0..j { not fit(body, notes, strokes, i, j) }
  }

  var latest: [Size?; 4] = [none; 4]
  for index, note in notes {
    invariant every j in 0..index {
      every i in 0..j { fit(body, notes, strokes, i, j) }
    }

    invariant every each: Limb { is_latest(strokes, index, each, latest[Int(each)]) }

    limb = strokes[index]?.limb else continue
    pair = if limb.is_foot { body.feet } else { body.hands }
    if latest[Int(limb)] is some(at) and not can_move(pair, notes[at], note) { return index }

    if latest[Int(limb.partner)] is some(at) and not can_reach(pair, notes[at], note) {
      return index
    }

    // A limb's earlier notes fit too, since it got from each of them to its latest.
    prove every i in 0..index { fit(body, notes, strokes, i, index) } by {
      if strokes[i] is some(earlier) and latest[Int(earlier.limb)] is some(at) and i < at {
        prove fit(body, notes, strokes, i, at)
      }
    }

    latest[Int(limb)] = index
  }

  none
}

fn can_move(pair: Pair, earlier: Note, later: Note) -> Bool {
  gap_ms = later.ms - earlier.ms
  gap_ms >= max(pair.stroke, 1)
    and can_cover(pair, distance_mm(pair, earlier, later), gap_ms - pair.stroke)
}

fn can_reach(pair: Pair, earlier: Note, later: Note) -> Bool {
  can_cover(pair, distance_mm(pair, earlier, later) - pair.reach, later.ms - earlier.ms)
}

fn can_cover(pair: Pair, mm: Int, ms: Int) -> Bool { 1000 * i128(mm) <= i128(pair.speed) * ms }

fn distance_mm(pair: Pair, a: Note, b: Note) -> Int {
  (Int(pair.key_mm[a.pitch]) - pair.key_mm[b.pitch]).abs()
}

// `found` is the index of the limb's last note before `end`, or none if it has had none.
spec fn is_latest(strokes: [Stroke?], end: Int, limb: Limb, found: Size?) -> Bool {
  (if found is some(at) { at < end and strokes[at]?.limb == limb } else { true })
    and every i in 0..end {
      if strokes[i]?.limb == limb { found is some(at) and i <= at }
    }
}
