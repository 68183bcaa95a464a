// Counts what an assignment costs her, and so says which of two is the better.
import ./assignment { Stroke }
import ./music { Limb, Note }
import ./rules

// The four counts of the notes that have no limb, which compare in this order. They're narrow,
// since the search spends its time moving them.
pub data Unplayable {
  marked: u32 = 0,
  tune: u32 = 0,
  all: u32 = 0,
  undoubled: u32 = 0,  // those that aren't doubles
}

pub Unplayable is Ordered

pub fn Unplayable.with_note(self, note: Note) -> Unplayable {
  Unplayable {
    marked: @marked + (if note.marking is none { 0 } else { 1 }),
    tune: @tune + (if note.role == :tune { 1 } else { 0 }),
    all: @all + 1,
    undoubled: @undoubled + (if note.role == :double { 0 } else { 1 }),
  }
}

pub fn Unplayable.plus(self, other: Unplayable) -> Unplayable {
  Unplayable {
    marked: @marked + other.marked,
    tune: @tune + other.tune,
    all: @all + other.all,
    undoubled: @undoubled + other.undoubled,
  }
}

// The first two counts, for the marked notes and the tune.
pub fn Unplayable.essentials(self) -> (u32, u32) { (@marked, @tune) }

pub data Cost {
  unplayable: Unplayable = Unplayable {},
  by_spared: u32 = 0,  // the notes that the spared limb plays
  effort: Int = 0,
}

// Costs compare by this, so no saving in effort is worth an unplayable note. The search sorts one
// flat tuple a few percent faster than a record within a record.
pub fn Cost.order(self) -> (u32, u32, u32, u32, u32, Int) {
  Unplayable { marked, tune, all, undoubled } = @unplayable
  (marked, tune, all, undoubled, @by_spared, @effort)
}

pub fn Cost.with_unplayable(self, note: Note) -> Cost {
  Cost { ..self, unplayable: @unplayable.with_note(note) }
}

pub fn unplayable(notes: [Note], strokes: [Stroke?]) -> Unplayable {
  require strokes.size == notes.size
  claim result.marked == rules.unplayable_marked(notes, strokes)
  claim result.tune == rules.unplayable_tune(notes, strokes)
  claim result.all == rules.unplayable_notes(strokes)
  claim result.undoubled == rules.unplayable_undoubled(notes, strokes)
  claim if rules.is_playable(strokes) { result == Unplayable {} }

  var counts = Unplayable {}
  for index, stroke in strokes {
    if stroke is none { counts = counts.with_note(notes[index]) }
  }

  counts
}

pub fn plays_every_note(strokes: [Stroke?]) -> Bool { strokes.all(each => each is not none) }

// How many notes the limb plays, which is none at all if there's no limb.
pub fn played_by(limb: Limb?, strokes: [Stroke?]) -> Int {
  claim result == rules.struck_by(limb, strokes)

  strokes.count(each => each is some(it) and it.limb == limb)
}

// The effort of the notes that are played.
pub fn effort(strokes: [Stroke?]) -> Int { strokes.sum(each => Int(each?.effort else 0)) }

// A tie isn't better, so she doesn't relearn a phrase for nothing.
pub fn is_better(notes: [Note], strokes: [Stroke?], rival: [Stroke?], spared: Limb?) -> Bool {
  proved require strokes.size == notes.size and rival.size == notes.size
  claim result == rules.beats(notes, strokes, rival, spared)
  claim if result and spared is none { rules.is_no_harder(strokes, rival) }

  total(notes, strokes, spared).order() < total(notes, rival, spared).order()
}

fn total(notes: [Note], strokes: [Stroke?], spared: Limb?) -> Cost {
  Cost {
    unplayable: unplayable(notes, strokes),
    by_spared: u32(played_by(spared, strokes)),
    effort: effort(strokes),
  }
}
