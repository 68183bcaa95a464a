// How the tests rank an assignment. It shares no code with the program's own counting, so that one
// slip can't change both.
import ../assignment { Stroke }
import ../music { Limb, Note }

// The four counts: the unplayable notes that are marked, that are in the tune, all of them, and
// those that aren't doubles.
pub data Counts { marked: Int = 0, tune: Int = 0, all: Int = 0, undoubled: Int = 0 }

// The fields compare in this order, and the lower rank is the better.
pub data Rank { unplayable: Counts = Counts {}, by_spared: Int = 0, effort: Int = 0 }

pub Counts is Ordered
pub Rank is Ordered

pub fn Counts.with_note(self, note: Note) -> Counts {
  Counts {
    marked: @marked + if note.marking is none { 0 } else { 1 },
    tune: @tune + if note.role == :tune { 1 } else { 0 },
    all: @all + 1,
    undoubled: @undoubled + if note.role == :double { 0 } else { 1 },
  }
}

pub fn rank(notes: [Note], strokes: [Stroke?], spared: Limb? = none) -> Rank {
  var total = Rank {}
  for index, note in notes {
    if strokes[index] is some(stroke) {
      total.effort += stroke.effort
      if stroke.limb == spared { total.by_spared += 1 }
    } else {
      total.unplayable = total.unplayable.with_note(note)
    }
  }

  total
}

pub fn count_unplayable(strokes: [Stroke?]) -> Int { strokes.count(stroke => stroke is none) }
