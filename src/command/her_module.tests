// Rules that she adds to her module, and a module that fails or contradicts itself.
import glue
import server/scenarios { run_command }
import ../main { refusal, rows, with_tool }
import ../music { Limb }
import ../old_module { Body, OldModule, Pair, Prices }
import ../testing/added_rules { ModuleWithRules, Rule }

fn with_rule(rule: Rule) -> ModuleWithRules { ModuleWithRules { rules: [rule] } }

test "a limb never gets a bell for which her module says that it can't strike"
    with scenarios,
      OldModule = with_rule(Rule { place: :stroke, limbs: [:left_hand], low: 48, high: 48 }) {
  with_tool(() => {
    expect rows("1 1 C3") == ["1 1 C3 LF 22 LF"]
    expect rows("1 1 C3:LH") == ["1 1 C3 - - LH! marked LH, UNPLAYABLE: her module rules it out"]
    expect rows("pedals\n1 1 C3") == ["1 1 C3 RH 54 LF! baton for pedal"]
    expect rows("1 1 C3:LH D3:LH") == [
      "1 1 C3 - - LH! marked LH, UNPLAYABLE: her module rules it out",
      "1 1 D3 LH 35 LH marked LH",
    ]
  })
}

test "her module's rule is given as the reason only for a marked note whose limb has a key for it"
    with scenarios,
      OldModule = with_rule(Rule { place: :stroke, limbs: Limb.all, low: 48, high: 69 }) {
  with_tool(() => {
    expect rows("1 1 C#3:LH\n1 2 A4:LF\n1 3 G4:LF\n1 4 G4") == [
      "1 1 C#3 - - LH! marked LH, UNPLAYABLE: no such bell",
      "1 2 A4 - - LF! marked LF, UNPLAYABLE: no such pedal",
      "1 3 G4 - - LF! marked LF, UNPLAYABLE: her module rules it out",
      "1 4 G4 - - LH! UNPLAYABLE: no limb is free within reach",
    ]
  })
}

test "nothing is printed if her module has a rule where it adds up a note's whole price"
    with scenarios {
  rule = Rule {
    place: :whole,
    limbs: [:right_foot],
    low: 60,
    high: 127,
    points: each(none, some(50)),
  }

  with OldModule = with_rule(rule) {
    with_tool(() => {
      expect run_command("", input: "1 1 C4 E5 G5") == refusal(
        1,
        "the Python module failed: its whole price for C4 in bar 1 isn't the sum of its prices for "
          + "the stroke, the move and the stance, and a rule belongs in one of those three prices",
      )

      expect rows("1 1 C4:LF E5 G5")[0] == "1 1 C4 LF 24 LF marked LF"
    })
  }
}

test "nothing is printed if her module rules out a move that the search chose after a rest"
    with scenarios {
  rule = Rule { place: :move, limbs: [:right_foot], low: 60, high: 127, outlasts_rest: true }
  with OldModule = with_rule(rule) {
    with_tool(() => {
      expect run_command("", input: "1 1 G3:RF\n1 2 C6\n1 3 C4 E5 G5") == refusal(
        1,
        "the Python module failed: it rules out C4 in bar 1 for a move or a stance after a rest, "
          + "which should free every limb",
      )
    })
  }
}

test "nothing is printed if a rest doesn't free the limbs, as her module said it would"
    with scenarios {
  for _ in 0..2 { Prices.rest_ms.answer_next(100) }
  with_tool(() => {
    expect run_command("", input: "1 1 C5:RH\n1 1.1 C7:RH") == refusal(
      1,
      "the Python module failed: its prices for the whole piece aren't those for its phrases",
    )
  })
}

test "nothing is printed if her module allows what her measurements rule out" with scenarios {
  usual = OldModule.body()
  OldModule.body.answer_next(Body { ..usual, hands: Pair { ..usual.hands, reach: 100 } })
  with_tool(() => {
    expect run_command("", input: "2 1 C5 C6")
      == refusal(1, "the Python module failed: it allows C6 in bar 2, beyond her reach or speed")
  })
}

test "an exception in her module is reported" with scenarios {
  OldModule.split.answer_next(glue.LibraryError { message: "oops" })
  with_tool(() => {
    expect run_command("piece") == refusal(1, "the Python module failed: oops")
  })
}
