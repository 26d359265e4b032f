// Totals on banks that are small enough to work out by hand.

import variedforms { Bank, Blueprint, BlueprintError, Item, Total, draw }
import ./helpers { asking, exactly, measured }

// Items a to e are worth 1 to 5 points.
fn small_items() -> List<Item> {
  ids: [Str] = ["a", "b", "c", "d", "e"]
  List.filled_by(5, at => measured(ids[at], "maps", "points", at + 1))
}

fn two_with(totals: [Total]) -> Blueprint { Blueprint { ..asking([("maps", 2)]), totals } }

fn expect_refused(totals: [Total], expected: BlueprintError) {
  var in_section = two_with([])
  in_section.sections[0].totals = totals
  for blueprint in [two_with(totals), in_section] {
    for count in 0..2 {
      expect draw(Bank.new(small_items()), blueprint, count, seed: 1) fails BlueprintError(error)
        and error == expected
    }
  }
}

test "a mistake in a total is refused by its measure, even for no forms" {
  expect_refused([exactly("pionts", 6)], :unknown_measure("pionts"))
  expect_refused([Total { measure: "points", least: 7, most: 6 }], :least_above_most("points"))
  expect_refused([Total { measure: "points" }], :total_without_ends("points"))
  expect_refused([exactly("points", 6), exactly("points", 6)], :duplicate_total("points"))
}

test "a measure is known if any item has it, and the form and a section may both total it" {
  bank = Bank.new(small_items() + [measured("z", "other", "hard", 0)])
  var blueprint = two_with([exactly("hard", 0), exactly("points", 6)])
  blueprint.sections[0].totals = [exactly("points", 6)]
  expect draw(bank, blueprint, 1, seed: 1).size == 1
}
