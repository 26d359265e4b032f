import variedforms { Bank, Blocked, draw }
import ./helpers { asking, blockage, count_uses, ids_of, items_on }

test "the same seed gives the same forms, and another gives others" {
  bank = Bank.new(items_on("maps", 20))
  blueprint = asking([("maps", 5)])
  expect draw(bank, blueprint, 3, seed: 1) == draw(bank, blueprint, 3, seed: 1)
  expect draw(bank, blueprint, 3, seed: 1) != draw(bank, blueprint, 3, seed: 2)
}

test "the seed decides which items are drawn, and favors no set of them" {
  bank = Bank.new(items_on("maps", 5))
  var seen = Map<List<Size>, Int>()
  for seed in 0..1000 {
    seen.increment(draw(bank, asking([("maps", 2)]), 1, seed)[0].items.sorted())
  }

  expect seen.size == 10 and seen.all((_, times) => 60 < times < 140)
}

test "even with no limits, the forms are spread evenly over the bank" {
  bank = Bank.new(items_on("maps", 20))
  expect count_uses(bank, draw(bank, asking([("maps", 6)]), 10, seed: 1)) == List.filled(20, 3)
}

test "asking for nothing succeeds" {
  expect draw(Bank.new([]), asking([("maps", 1)]), 0, seed: 1).is_empty()
  expect draw(Bank.new([]), asking([]), 2, seed: 1).map(form => form.items) == [[], []]
}

test "a bundle across topics is taken when it's the only way" {
  bank = Bank.new(items_on("maps", 4) + items_on("coins", 1), [["coins0", "maps3"]])
  forms = draw(bank, asking([("maps", 1), ("coins", 1)]), 1, seed: each(0..10))
  expect ids_of(forms[0]) == ["coins0", "maps3"]
}

test "a bundle with an item that isn't asked for is never drawn" {
  bank = Bank.new(items_on("maps", 2) + items_on("other", 1), [["maps0", "other0"]])
  expect draw(bank, asking([("maps", 1)]), 3, seed: 1).all(form => ids_of(form) == ["maps1"])
}

test "a topic with too few items is named" {
  bank = Bank.new(items_on("maps", 3))
  expect blockage(bank, asking([("maps", 4)]), 1)?.rule == :quota("maps")
  expect blockage(bank, asking([("maps", 1), ("typo", 1)]), 1)?.rule == :quota("typo")
}

test "a bundle that doesn't fit is named, unless its size alone leaves a count unmet" {
  mixed = Bank.new(items_on("maps", 2) + items_on("other", 1), [["maps0", "other0"]])
  expect blockage(mixed, asking([("maps", 2)]), 1)?.rule == :bundle(["maps0", "other0"])

  bank = Bank.new(items_on("maps", 4), [["maps0", "maps1", "maps2"]])
  expect blockage(bank, asking([("maps", 2)]), 1)?.rule == :quota("maps")
}

test "the group that keeps too many items apart is named" {
  bank = Bank.new(items_on("maps", 4), never_together: [["maps0", "maps1", "maps2"]])
  expect blockage(bank, asking([("maps", 3)]), 1)?.rule
    == :never_together(["maps0", "maps1", "maps2"])
}

test "a limit on reuse or overlap is named" {
  var items = items_on("maps", 4)
  expect blockage(Bank.new(items), asking([("maps", 2)], max_uses: 1), 3)?.rule == :max_uses
  expect blockage(Bank.new(items), asking([("maps", 3)], max_shared: 1), 2)?.rule == :max_shared

  items[2].max_uses = 1
  expect blockage(Bank.new(items), asking([("maps", 4)]), 2)?.rule == :item_max_uses("maps2")
}

test "running out of backtracks isn't reported as impossible" {
  bank = Bank.new(items_on("maps", 4), never_together: [["maps0", "maps1", "maps2"]])
  expect blockage(bank, asking([("maps", 3)]), 1, max_backtracks: 0)?.outcome == :gave_up
  expect blockage(bank, asking([("maps", 3)]), 1)?.outcome == :impossible
}
