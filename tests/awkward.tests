// Requests with plenty of room, where the least used items don't make a form together.

import variedforms { Bank, draw }
import ./helpers { asking, bundled_bank, items_on }

test "one odd item among pairs doesn't stop the later forms" {
  bank = bundled_bank([(2, 30), (1, 1)])
  forms = draw(bank, asking([("maps", 10)]), 30, seed: each(0..5))
  expect Set.of(forms.flat_map(form => form.items)).size == 60
}

test "nor does an item that's an enemy of two families, when a form needs one of each" {
  var families: List<List<Text>> =
    List.filled_by(10, family => { List.filled_by(5, at => "maps{5 * family + at}") })

  for edit family in families[..2] { family.push("maps50") }
  bank = Bank.new(items_on("maps", 51), never_together: families)
  expect draw(bank, asking([("maps", 10)]), 10, seed: each(0..5)).size == 10
}

// Ten questions are 3 + 3 + 4, so the longer passages fall behind in uses.
test "nor do bundles of a size that a form needs fewer of" {
  expect draw(bundled_bank([(3, 50), (4, 50)]), asking([("maps", 10)]), 1000, seed: 1).size == 1000
}
