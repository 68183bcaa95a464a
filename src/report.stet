// Writes a plan out: the annotated notes, both scores and the bars that remain too demanding.
import unicode
import ./arrangement { Arrangement }
import ./cost { effort, played_by, unplayable }
import ./demands { Demand }
import ./music { Limb, Note, Tower }
import ./plan { Plan }

pub fn text(piece: Arrangement, made: Plan) -> Text {
  [note_list(piece.tower, made), scores(made, piece.spared), demanding_bars(piece, made)].join("\n")
}

fn note_list(tower: Tower, made: Plan) -> Text {
  var rows: List<List<Text>> = [["bar", "beat", "note", "limb", "effort", "old", "remarks"]]
  for index, note in made.notes {
    (stroke, split_limb) = (made.chosen[index], made.split_limbs[index])
    (limb, points) = if stroke is some(it) { (it.limb.label, "{it.effort}") } else { ("-", "-") }
    flag = if made.split[index] is none { "!" } else { "" }
    rows.push([
      "{note.bar}",
      note.beat,
      note.name,
      limb,
      points,
      "{split_limb.label}{flag}",
      remarks(tower, note, stroke?.limb, split_limb, made.is_ruled_out[index]),
    ])
  }

  unicode.format_table(rows, [:right, :left, :left, :left, :right])
}

fn remarks(tower: Tower, note: Note, chosen: Limb?, split_limb: Limb, is_ruled_out: Bool) -> Text {
  var said = List<Text>()
  if note.role == :tune { said.push("tune") }
  if note.role == :double and chosen is none { said.push("double") }
  if note.marking is some(marked) { said.push("marked {marked.label}") }
  match chosen {
    none => said.push("UNPLAYABLE: {obstacle(tower, note, is_ruled_out)}")
    some(limb) if limb == split_limb => {}
    some(limb) => said.push(change(split_limb.is_foot, limb.is_foot))
  }

  said.join(", ")
}

table change(was_foot: Bool, is_foot: Bool) -> Str {
  false | false => "other hand"
  true  | true  => "other foot"
  false | true  => "pedal for baton"
  true  | false => "baton for pedal"
}

fn obstacle(tower: Tower, note: Note, is_ruled_out: Bool) -> Str {
  if not tower.bells.has(note.pitch) { return "no such bell" }
  marked = note.marking else return "no limb is free within reach"
  if not tower.has_key(marked, note.pitch) { return "no such pedal" }
  if is_ruled_out { "her module rules it out" } else { "clashes with another marking" }
}

fn scores(made: Plan, spared: Limb?) -> Text {
  (in_split, in_chosen) = (unplayable(made.notes, made.split), unplayable(made.notes, made.chosen))
  var rows: List<List<Text>> = [
    ["", "effort", "unplayable"],
    ["old split", "{effort(made.split)}", "{in_split.all}"],
    ["new assignment", "{effort(made.chosen)}", "{in_chosen.all}"],
  ]

  if made.notes.any(note => note.role == :tune) {
    rows[0].push("in the tune")
    rows[1].push("{in_split.tune}")
    rows[2].push("{in_chosen.tune}")
  }

  if spared is some(limb) {
    rows[0].push("by {limb.label}")
    rows[1].push("{played_by(limb, made.split)}")
    rows[2].push("{played_by(limb, made.chosen)}")
  }

  var lines = unicode.format_table(rows, [:left, :right, :right, :right, :right])
  if in_split.all > 0 {
    lines.add("Unplayable notes add no effort, so playing more of them can raise the score.\n")
  }

  lines
}

fn demanding_bars(piece: Arrangement, made: Plan) -> Text {
  var lines = ""
  for demand in demands.too_demanding(piece, made) {
    lines.add("  bar {demand.bar}: {reasons(demand, piece.limit).join(", and ")}\n")
  }

  if lines.is_empty() { "No bar is too demanding.\n" } else { "Too demanding:\n{lines}" }
}

fn reasons(demand: Demand, limit: Int) -> List<Text> {
  var said = List<Text>()
  if demand.unplayable > 0 {
    in_tune = if demand.in_tune > 0 { " ({demand.in_tune} in the tune)" } else { "" }
    said.push("{demand.unplayable.with_noun("unplayable note", "unplayable notes")}{in_tune}")
  }

  if demand.rate > limit {
    said.push("effort of {demand.rate} a second, over her limit of {limit}")
  }

  said
}
