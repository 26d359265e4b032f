// The limit on the items that two forms share (max_shared).

import variedforms { Bank, Blocked, Item, draw }
import ./helpers { asking, blockage, count_different, expect_impossible, items_on }

const topics: [Str] = ["a", "b", "c", "d", "e"]

test "one form more than the limit on overlap allows is impossible" {
  bank = Bank.new(items_on("maps", 7))
  expect blockage(bank, asking([("maps", 3)], max_shared: 1), 7) is none
  expect_impossible(bank, asking([("maps", 3)], max_shared: 1), 8, [(:max_shared, 1)])
}

test "a limit on overlap of one less than a form's length turns a repeat into a failure" {
  bank = Bank.new(items_on("maps", 4))
  seed = each(0..10)
  no_repeats = asking([("maps", 2)], max_shared: 1)
  expect count_different(draw(bank, no_repeats, 6, seed)) == 6
  expect draw(bank, no_repeats, 7, seed) fails Blocked { rule: :max_shared, .. }

  forms = draw(bank, asking([("maps", 2)], max_shared: 2), 7, seed)
  expect forms.size == 7 and count_different(forms) == 6
}

test "every two of 7 forms share exactly one item, and so do every two of 13" {
  seed = each(0..5)
  expect draw(Bank.new(items_on("maps", 7)), asking([("maps", 3)], max_shared: 1), 7, seed).size
    == 7
  expect draw(Bank.new(items_on("maps", 13)), asking([("maps", 4)], max_shared: 1), 13, seed).size
    == 13
}

// Each pair shares 4.5 items on average. With two rounds of six separate forms, some would share 9.
test "overlap is spread over all pairs of forms" {
  bank = Bank.new(topics.flat_map(topic => items_on(topic, 60)))
  counts: List<(Str, Size)> = topics.map(topic => (topic, 10))
  expect draw(bank, asking(counts, max_uses: 2, max_shared: 6), 12, seed: each(0..3)).size == 12
}

// The overlap is tight enough that the search has to change its strategy.
test "overlap is spread evenly although each topic has an odd item among pairs" {
  set_time_limit(120s)
  var items = List<Item>(), pairs = List<List<Text>>()
  for topic in topics {
    items.extend(items_on(topic, 121))
    for at in 0..120 by 2 { pairs.push(["{topic}{at}", "{topic}{at + 1}"]) }
  }

  blueprint = asking(topics.map(topic => (topic, 20)), max_uses: 2, max_shared: 12)
  expect draw(Bank.new(items, pairs), blueprint, 12, seed: 1).size == 12
}

// Each topic has 60 items, and 60 older ones that have this limit.
fn bank_with_older_items(max_uses: Size) -> Bank {
  items = topics.flat_map(topic => items_on(topic, 60))
  Bank.new(items + items.map(item => Item { ..item, id: "old {item.id}", max_uses }))
}

test "retired items don't hide forms that are found without them" {
  blueprint = asking(topics.map(topic => (topic, 10)), max_uses: 2, max_shared: 6)
  expect draw(bank_with_older_items(0), blueprint, 12, seed: each(0..3)).size == 12
}

test "items with few uses or none don't hide that the forms must overlap too much" {
  bank = bank_with_older_items(each(0, 1))
  blueprint = asking(topics.map(topic => (topic, 10)), max_shared: 5)
  expect_impossible(bank, blueprint, 60, [(:max_shared, 1)])
}
