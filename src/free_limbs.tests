import ./arrangement
import ./old_module { OldModule }
import ./testing/added_rules { ModuleWithRules, Rule }

fn filled(text: Str, given: [Limb?]) -> Text {
  piece = arrangement.read(text)
  prices = old_module.prices_for(piece)
  var pricer = Pricer(prices, piece.tower)
  limbs = filled_in(edit pricer, piece.notes, given, _ => true, piece.spared)
  limbs.map(limb => limb?.label else "-").join(" ")
}

test "a note with no limb gets the easiest limb that's free before and after it" {
  given: List<Limb?> = [none, none, :right_hand, none, none, :right_hand]
  expect filled("1 1 C6\n2 1 C6\n2 1.1 C6\n3 1 A4 C5 C6", given) == "RH LH RH LH - RH"
}

test "a note with no limb only gets the spared limb if no other is free" {
  expect filled("spare RH\n1 1 C6\n2 1 C5 C6", [none, :left_hand, none]) == "LH LH RH"
}

// The limbs that are filled in if the right fist can't strike C7 while the left is on C5.
fn filled_under_rule(text: Str, given: [Limb?]) -> Text {
  rule = Rule { place: :stance, limbs: [:right_hand], low: 96, high: 96, earlier: [72] }
  with OldModule = ModuleWithRules { rules: [rule] } { filled(text, given) }
}

test "a limb is free just if its partner can play every note until the limb's next" {
  expect filled_under_rule("1 1 C5:LH\n1 1.3 B6\n1 1.6 C7", [none, :right_hand, :right_hand])
    == "- RH RH"
  expect filled_under_rule("1 1 C5:LH\n1 1.3 D5\n1 1.6 C7", [none, :left_hand, :right_hand])
    == "LH LH RH"

  // Here the C5 is only freed once the D5 has been filled in.
  expect filled_under_rule("1 1 C5:LH\n1 1.3 D5:LH\n1 1.6 C7", [none, none, :right_hand])
    == "LH LH RH"
}
