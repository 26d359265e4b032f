// What holds of a draw whatever its rules are: the seed, and the smallest and largest requests.

import variedforms { Bank, Item, draw }
import ./helpers { asking, blockage, expect_impossible, items_on, spelled }

test "the same seed gives the same forms, and another gives others" {
  bank = Bank.new(items_on("maps", 20))
  blueprint = asking([("maps", 5)])
  expect draw(bank, blueprint, 3, seed: 1) == draw(bank, blueprint, 3, seed: 1)
  expect draw(bank, blueprint, 3, seed: 1) != draw(bank, blueprint, 3, seed: 2)
}

test "the seed decides which items are drawn, and favors no set of them" {
  bank = Bank.new(items_on("maps", 5))
  var seen = Map<List<Size>, Int>()
  for seed in 0..1000 {
    seen.increment(draw(bank, asking([("maps", 2)]), 1, seed)[0].items.sorted())
  }

  expect seen.size == 10 and seen.all((_, times) => 60 < times < 140)
}

test "asking for nothing succeeds" {
  expect draw(Bank.new([]), asking([("maps", 1)]), 0, seed: 1).is_empty()
  expect draw(Bank.new([]), asking([]), 2, seed: 1).map(form => form.items) == [[], []]
}

test "a bundle or a group that's empty, or has one item, bars nothing" {
  ids: [Str] = ["a", "b", "c"]
  bank = Bank.new(ids.map(id => Item { id, topic: "maps" }), [[], ["b"]], [[], ["c"]])
  expect spelled(draw(bank, asking([("maps", 2)]), 3, seed: each(0..10))) == ["ab", "ac", "bc"]
}

test "the largest counts and limits don't overflow" {
  huge: Size = 1 << 56
  bank = Bank.new(items_on("maps", 300))
  expect_impossible(bank, asking([("maps", huge)]), huge, [(:quota("maps"), 1)])
  expect_impossible(bank, asking([("maps", 300)], max_uses: huge - 1), huge, [(:max_uses, 300)])
  expect_impossible(bank, asking([("maps", 200)], max_shared: 100), huge, [(:max_shared, 1)])
  expect blockage(bank, asking([("maps", 200)], max_uses: huge, max_shared: huge), 3) is none
}
