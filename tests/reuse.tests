// The limit on reuse (max_uses), and how evenly the bank is used. Totals have their own tests of
// that.

import variedforms { Bank, Item, Rule, draw }
import ./helpers { asking, blockage, bundled_bank, count_uses, expect_impossible, items_on }

test "even with no limits, the forms are spread evenly over the bank" {
  bank = Bank.new(items_on("maps", 20))
  expect count_uses(bank, draw(bank, asking([("maps", 6)]), 10, seed: 1)) == List.filled(20, 3)
}

test "one form more than the limit on reuse allows is impossible" {
  bank = Bank.new(items_on("maps", 60))
  expect blockage(bank, asking([("maps", 10)], max_uses: 2), 12) is none
  expect_impossible(bank, asking([("maps", 10)], max_uses: 2), 13, [(:max_uses, 60)])
}

test "a blueprint that allows no uses doesn't retire its items" {
  bank = Bank.new(items_on("maps", 5))
  expect_impossible(bank, asking([("maps", 3)], max_uses: 0), 1, [(:max_uses, 5)])
}

test "an item that may be reused is drawn early enough to make the others last" {
  var items = items_on("maps", 41)
  items[17].max_uses = 40
  blueprint = asking([("maps", 2)], max_uses: 1)
  expect blockage(Bank.new(items), blueprint, 40, max_backtracks: 0) is none
}

test "a bank is used up exactly, although many of its items are enemies" {
  groups: List<List<Text>> = List.filled_by(59, at => ["maps{at}", "maps{at + 1}"])
  bank = Bank.new(items_on("maps", 60), never_together: groups)
  expect draw(bank, asking([("maps", 10)], max_uses: 2), 12, seed: each(0..10)).size == 12
}

// If setbacks outlasted the forms that caused them, some items would be left over at the end.
test "a bank is used up exactly, although the search has to discard forms on the way" {
  bank = bundled_bank([(3, 10), (1, 70)])
  blueprint = asking([("maps", 10)], max_uses: 4, max_shared: 3)
  expect draw(bank, blueprint, 40, seed: each(0..20)).size == 40
}

// Aiming for even overlap would leave the bundles unused until the other items had run out.
test "a loose limit on overlap doesn't get in the way of a tight limit on reuse" {
  bundles: List<List<Text>> = List.filled_by(20, at => List.filled_by(3, i => "maps{3 * at + i}"))
  bank = Bank.new(items_on("maps", 300), bundles)
  forms =
    draw(bank, asking([("maps", 10)], max_uses: 21, max_shared: 5), 600, 1, max_backtracks: 500)
  expect forms.size == 600
}

// Adds ten bundles, each of an item on maps and one on a topic that isn't asked for.
fn bank_with_unasked_bundles(items: [Item]) -> Bank {
  others = items_on("other", 10)
  mates = others.map(other => Item { id: "mate of {other.id}", topic: "maps" })
  Bank.new(items + others + mates, List.filled_by(10, at => [others[at].id, mates[at].id]))
}

test "bundles that have an unasked topic aren't taken for spare uses" {
  var items = items_on("maps", 41)
  items[17].max_uses = 40
  blueprint = asking([("maps", 2)], max_uses: 1)
  expect blockage(bank_with_unasked_bundles(items), blueprint, 40) is none
}

test "bundles that have an unasked topic don't hide a shortage of uses" {
  bank = bank_with_unasked_bundles(items_on("maps", 60))
  blames: List<(Rule, Int)> = [(:max_uses, 60)]
  mates = List.filled_by(10, at => Rule.bundle(["other{at}", "mate of other{at}"]))
  expect_impossible(
    bank,
    asking([("maps", 10)], max_uses: 2),
    13,
    blames + mates.map(rule => (rule, 1)),
  )
}
