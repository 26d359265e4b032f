// Requests with little room to spare, which plain backtracking gives up on.

import variedforms { Bank, Item, draw }
import ./helpers { asking, blockage, bundled_bank, items_on }

test "a bank is used up exactly, although many of its items are enemies" {
  groups: List<List<Text>> = List.filled_by(59, at => ["maps{at}", "maps{at + 1}"])
  bank = Bank.new(items_on("maps", 60), never_together: groups)
  expect draw(bank, asking([("maps", 10)], max_uses: 2), 12, seed: each(0..10)).size == 12
}

test "a topic that's all in bundles is filled before the topic that it shares them with" {
  bundles: List<List<Text>> = List.filled_by(8, at => ["maps{at}", "coins{at}"])
  bank = Bank.new(items_on("maps", 200) + items_on("coins", 8), bundles)
  expect draw(bank, asking([("maps", 10), ("coins", 8)]), 3, seed: each(0..10)).size == 3
}

test "a small topic that can't be filled is found out, behind a large one that can" {
  bank =
    Bank.new(items_on("maps", 60) + items_on("coins", 2), never_together: [["coins0", "coins1"]])
  expect blockage(bank, asking([("maps", 10), ("coins", 2)]), 5) is some(blocked)
    and blocked.outcome == :impossible
    and blocked.rule == :never_together(["coins0", "coins1"])
}

test "every two of 7 forms share exactly one item, and so do every two of 13" {
  seed = each(0..5)
  expect draw(Bank.new(items_on("maps", 7)), asking([("maps", 3)], max_shared: 1), 7, seed).size
    == 7
  expect draw(Bank.new(items_on("maps", 13)), asking([("maps", 4)], max_shared: 1), 13, seed).size
    == 13
}

// Each pair shares 4.5 items on average. With two rounds of six separate forms, some would share 9.
test "overlap is spread over all pairs of forms" {
  topics: [Str] = ["a", "b", "c", "d", "e"]
  bank = Bank.new(topics.flat_map(topic => items_on(topic, 60)))
  counts: List<(Str, Size)> = topics.map(topic => (topic, 10))
  expect draw(bank, asking(counts, max_uses: 2, max_shared: 6), 12, seed: each(0..3)).size == 12
}

// Aiming for even overlap would leave the bundles unused until the other items had run out.
test "a loose limit on overlap doesn't get in the way of a tight limit on reuse" {
  bundles: List<List<Text>> = List.filled_by(20, at => List.filled_by(3, i => "maps{3 * at + i}"))
  bank = Bank.new(items_on("maps", 300), bundles)
  forms =
    draw(bank, asking([("maps", 10)], max_uses: 21, max_shared: 5), 600, 1, max_backtracks: 500)
  expect forms.size == 600
}

// If setbacks outlasted the forms that caused them, some items would be left over at the end.
test "a bank is used up exactly, although the search has to discard forms on the way" {
  bank = bundled_bank([(3, 10), (1, 70)])
  blueprint = asking([("maps", 10)], max_uses: 4, max_shared: 3)
  expect draw(bank, blueprint, 40, seed: each(0..20)).size == 40
}
