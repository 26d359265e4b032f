// A bank often has items that a blueprint can't use, or can hardly use. They mustn't be taken for
// spare ones.

import variedforms { Bank, Item, Rule, draw }
import ./helpers { asking, blockage, expect_impossible, items_on }

const topics: [Str] = ["a", "b", "c", "d", "e"]

// Each topic has 60 items, and 60 older ones that have this limit.
fn bank_with_older_items(max_uses: Size) -> Bank {
  items = topics.flat_map(topic => items_on(topic, 60))
  Bank.new(items + items.map(item => Item { ..item, id: "old {item.id}", max_uses }))
}

// Adds ten bundles, each of an item on maps and one on a topic that isn't asked for.
fn bank_with_unasked_bundles(items: [Item]) -> Bank {
  others = items_on("other", 10)
  mates = others.map(other => Item { id: "mate of {other.id}", topic: "maps" })
  Bank.new(items + others + mates, List.filled_by(10, at => [others[at].id, mates[at].id]))
}

test "retired items don't hide forms that are found without them" {
  blueprint = asking(topics.map(topic => (topic, 10)), max_uses: 2, max_shared: 6)
  expect draw(bank_with_older_items(0), blueprint, 12, seed: each(0..3)).size == 12
}

test "nor do bundles that have a topic that isn't asked for" {
  var items = items_on("maps", 41)
  items[17].max_uses = 40
  blueprint = asking([("maps", 2)], max_uses: 1)
  expect blockage(bank_with_unasked_bundles(items), blueprint, 40) is none
}

test "such bundles don't hide a shortage of uses" {
  bank = bank_with_unasked_bundles(items_on("maps", 60))
  blames: List<(Rule, Int)> = [(:max_uses, 60)]
  mates = List.filled_by(10, at => Rule.bundle(["other{at}", "mate of other{at}"]))
  expect_impossible(
    bank,
    asking([("maps", 10)], max_uses: 2),
    13,
    blames + mates.map(rule => (rule, 1)),
  )
}

test "items with few uses or none don't hide that the forms must overlap too much" {
  bank = bank_with_older_items(each(0, 1))
  blueprint = asking(topics.map(topic => (topic, 10)), max_shared: 5)
  expect_impossible(bank, blueprint, 60, [(:max_shared, 1)])
}
