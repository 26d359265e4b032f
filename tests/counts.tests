// Each topic's count, and the failure when the items and bundles that aren't retired can't make it
// up.

import random
import variedforms { Bank, Item, Rule, draw }
import ./helpers { asking, blockage, count_different, expect_impossible, ids_of, items_on }
import ./requests { Request, lumpy_request, random_request }

fn thirty_pairs_and(singles: [Item]) -> Bank {
  pairs: List<List<Text>> = List.filled_by(30, at => ["maps{2 * at}", "maps{2 * at + 1}"])
  Bank.new(items_on("maps", 60) + singles, pairs)
}

fn retiring(take items: List<Item>, ids: [Text]) -> List<Item> {
  for edit item in items {
    if ids.has(item.id) { item.max_uses = 0 }
  }

  items
}

test "a topic with too few items is named" {
  bank = Bank.new(items_on("maps", 3))
  expect blockage(bank, asking([("maps", 4)]), 1)?.rule == :quota("maps")
  expect blockage(bank, asking([("maps", 1), ("typo", 1)]), 1)?.rule == :quota("typo")
}

test "a short topic is named, however many ways there are to fill the others" {
  bank = Bank.new(items_on("maps", 60) + items_on("coins", 2))
  expect_impossible(bank, asking([("maps", 10), ("coins", 3)], max_uses: 1), 5, [
    (:quota("coins"), 1),
  ])
}

test "pairs can't make up an odd count" {
  expect_impossible(thirty_pairs_and([]), asking([("maps", 11)]), 3, [(:quota("maps"), 1)])
}

test "pairs and one single item can make up an odd count, unless that item is retired" {
  single = Item { id: "single", topic: "maps" }
  forms = draw(thirty_pairs_and([single]), asking([("maps", 11)]), 3, seed: each(0..20))
  expect count_different(forms) == 3
  expect forms.all(form => ids_of(form).has("single"))

  bank = thirty_pairs_and([Item { ..single, max_uses: 0 }])
  expect_impossible(bank, asking([("maps", 11)]), 3, [
    (:quota("maps"), 1),
    (:item_max_uses("single"), 1),
  ])
}

test "a topic that retired items leave too small is named, and they follow it" {
  retired: List<Text> = List.filled_by(5, at => "maps{at}")
  bank = Bank.new(retiring(items_on("maps", 12), retired))
  var rules: List<Rule> = [:quota("maps")]
  for id in retired { rules.push(:item_max_uses(id)) }
  expect_impossible(bank, asking([("maps", 10)]), 5, rules.map(rule => (rule, 1)))
  expect draw(bank, asking([("maps", 10)]), 0, seed: 1).is_empty()
}

test "a topic whose bundles are all too large is named" {
  bank = Bank.new(items_on("maps", 3), [["maps0", "maps1", "maps2"]])
  expect_impossible(bank, asking([("maps", 2)]), 1, [(:quota("maps"), 1)])
}

test "each retired item of a bundle counts once, whichever topics it's in and keeps short" {
  items = items_on("maps", 1) + items_on("coins", 1) + items_on("other", 1) + items_on("flags", 2)
  bank = Bank.new(retiring(items, ["maps0", "other0", "flags0"]), [["maps0", "coins0", "other0"]])
  expect_impossible(bank, asking([("maps", 1), ("coins", 1), ("flags", 1)], max_uses: 1), 2, [
    (:quota("maps"), 1),
    (:quota("coins"), 1),
    (:item_max_uses("maps0"), 1),
    (:item_max_uses("other0"), 1),
  ])
}

// Works out the blame from the request alone. Returns whether any count can't be made up.
fn check_counts(request: Request) -> Bool {
  short = request.quotas().filter(quota => not request.can_make_up(quota)).map(quota => quota.topic)
  if short.is_empty() {
    if blockage(request.bank(), request.blueprint, request.count, 0) is some(blocked) {
      expect not blocked.blames.any(blame => blame.rule is :quota(_))
    }

    return false
  }

  var rules = short.map(topic => Rule.quota(topic))
  for item in request.items {
    is_missed = request.bundle_of(item.id).any(id => short.has(request.item(id).topic))
    if item.max_uses == 0 and is_missed { rules.push(:item_max_uses(item.id)) }
  }

  expect_impossible(request.bank(), request.blueprint, request.count, rules.map(rule => (rule, 1)))
  true
}

test "a count is blamed exactly when it can't be made up, and then only retired items are too" {
  set_time_limit(120s)
  is_lumpy = each(false, true)
  var rng = random.new(1), short = 0
  for _ in 0..2000 {
    request = if is_lumpy { lumpy_request(edit rng) } else { random_request(edit rng) }
    if check_counts(request) { short += 1 }
  }

  expect 400 < short < 1600
}
