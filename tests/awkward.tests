// Requests that have forms, but where the least used items don't make a form together.

import variedforms { Bank, Item, draw }
import ./helpers { asking, bundled_bank, items_on }

test "one odd item among pairs doesn't stop the later forms" {
  bank = bundled_bank([(2, 30), (1, 1)])
  forms = draw(bank, asking([("maps", 10)]), 30, seed: each(0..5))
  expect Set.of(forms.flat_map(form => form.items)).size == 60
}

test "nor does an item that's an enemy of two families, when a form needs one of each" {
  var families: List<List<Text>> =
    List.filled_by(10, family => { List.filled_by(5, at => "maps{5 * family + at}") })

  for edit family in families[..2] { family.push("maps50") }
  bank = Bank.new(items_on("maps", 51), never_together: families)
  expect draw(bank, asking([("maps", 10)]), 10, seed: each(0..5)).size == 10
}

// Ten questions are 3 + 3 + 4, so the longer passages fall behind in uses.
test "nor do bundles of a size that a form needs fewer of" {
  expect draw(bundled_bank([(3, 50), (4, 50)]), asking([("maps", 10)]), 1000, seed: 1).size == 1000
}

// The overlap is tight enough that the search has to change its strategy.
test "nor does an odd item in each topic, when the overlap has to be spread evenly" {
  set_time_limit(120s)
  topics: [Str] = ["a", "b", "c", "d", "e"]
  var items = List<Item>(), pairs = List<List<Text>>()
  for topic in topics {
    items.extend(items_on(topic, 121))
    for at in 0..120 by 2 { pairs.push(["{topic}{at}", "{topic}{at + 1}"]) }
  }

  blueprint = asking(topics.map(topic => (topic, 20)), max_uses: 2, max_shared: 12)
  expect draw(Bank.new(items, pairs), blueprint, 12, seed: 1).size == 12
}
