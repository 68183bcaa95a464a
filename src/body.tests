import ./old_module { OldModule }

// The name of a note that she couldn't get to, with each given to the limb that it's marked for.
fn impossible(text: Str) -> Text {
  piece = arrangement.read(text)
  strokes = piece.notes.map(note => note.marking.map(limb => Stroke { limb, effort: 0 }))
  body = adjusted(OldModule.body(), piece.hands, piece.feet)
  if find_impossible(body, piece.notes, strokes) is some(at) { piece.notes[at].name } else { "" }
}

// An octave is 322 mm on the batons and 602 mm on the pedals. Here a beat is a second.
test impossible {
  "1 1 C5:RH D5:RH"                            => "D5"
  "1 1 C3:LF G3:RF C5:LH D5:RH E5"             => ""
  "1 1 C5:RH\n1 1.301 C6:RH"                   => ""
  "1 1 C5:RH\n1 1.1 B4:LH\n1 1.3 C6:RH"        => "C6"
  "1 1 C3:LF\n1 1.752 C4:LF"                   => ""
  "1 1 C3:LF\n1 1.751 C4:LF"                   => "C4"
  "1 1 F3:LH C7:RH"                            => ""
  "1 1 E3:LH C7:RH"                            => "C7"
  "1 1 E3:LH\n1 1.023 C7:RH"                   => ""
  "1 1 E3:LH\n1 1.022 C7:RH"                   => "C7"
  "1 1 C3:LF F4:RF"                            => "F4"
  "feet reach 860\n1 1 C3:LF F4:RF"            => ""
  "hands speed 1999\n1 1 C5:RH\n1 1.301 C6:RH" => "C6"
  "hands stroke 141\n1 1 C5:RH\n1 1.301 C6:RH" => "C6"
}
