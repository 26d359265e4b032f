// Requests that are too large to search through, and that counting settles.

import variedforms { Bank }
import ./helpers { asking, blockage, expect_impossible, items_on }

test "one form more than the limit on reuse allows is impossible" {
  bank = Bank.new(items_on("maps", 60))
  expect blockage(bank, asking([("maps", 10)], max_uses: 2), 12) is none
  expect_impossible(bank, asking([("maps", 10)], max_uses: 2), 13, [(:max_uses, 60)])
}

test "one form more than the limit on overlap allows is impossible" {
  bank = Bank.new(items_on("maps", 7))
  expect blockage(bank, asking([("maps", 3)], max_shared: 1), 7) is none
  expect_impossible(bank, asking([("maps", 3)], max_shared: 1), 8, [(:max_shared, 1)])
}

test "a short topic is named, however many ways there are to fill the others" {
  bank = Bank.new(items_on("maps", 60) + items_on("coins", 2))
  expect_impossible(bank, asking([("maps", 10), ("coins", 3)], max_uses: 1), 5, [
    (:quota("coins"), 1),
  ])
}

test "the largest numbers don't overflow" {
  huge: Size = 1 << 56
  bank = Bank.new(items_on("maps", 300))
  expect_impossible(bank, asking([("maps", huge)]), huge, [(:quota("maps"), 1)])
  expect_impossible(bank, asking([("maps", 300)], max_uses: huge - 1), huge, [(:max_uses, 300)])
  expect_impossible(bank, asking([("maps", 200)], max_shared: 100), huge, [(:max_shared, 1)])
  expect blockage(bank, asking([("maps", 200)], max_uses: huge, max_shared: huge), 3) is none
}

test "an item that may be reused is drawn early enough to make the others last" {
  var items = items_on("maps", 41)
  items[17].max_uses = 40
  blueprint = asking([("maps", 2)], max_uses: 1)
  expect blockage(Bank.new(items), blueprint, 40, max_backtracks: 0) is none
}
