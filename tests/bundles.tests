// Bundles are drawn whole, and counts are filled with them although taking whatever fits would
// leave a gap.

import random { Rng }
import variedforms { Bank, Blueprint, Item, default_max_backtracks, draw }
import ./helpers { asking, blockage, bundled_bank, ids_of, items_on }

test "a bundle across topics is taken when it's the only way" {
  bank = Bank.new(items_on("maps", 4) + items_on("coins", 1), [["coins0", "maps3"]])
  forms = draw(bank, asking([("maps", 1), ("coins", 1)]), 1, seed: each(0..10))
  expect ids_of(forms[0]) == ["coins0", "maps3"]
}

test "a bundle with an item that isn't asked for is never drawn" {
  bank = Bank.new(items_on("maps", 2) + items_on("other", 1), [["maps0", "other0"]])
  expect draw(bank, asking([("maps", 1)]), 3, seed: 1).all(form => ids_of(form) == ["maps1"])
}

test "one odd item among pairs doesn't stop the later forms" {
  bank = bundled_bank([(2, 30), (1, 1)])
  forms = draw(bank, asking([("maps", 10)]), 30, seed: each(0..5))
  expect Set.of(forms.flat_map(form => form.items)).size == 60
}

// Ten questions are 3 + 3 + 4, so the longer passages fall behind in uses.
test "bundles of a size that a form needs fewer of don't stop the later forms" {
  expect draw(bundled_bank([(3, 50), (4, 50)]), asking([("maps", 10)]), 1000, seed: 1).size == 1000
}

test "a topic that's all in bundles is filled before the topic that it shares them with" {
  bundles: List<List<Text>> = List.filled_by(8, at => ["maps{at}", "coins{at}"])
  bank = Bank.new(items_on("maps", 200) + items_on("coins", 8), bundles)
  expect draw(bank, asking([("maps", 10), ("coins", 8)]), 3, seed: each(0..10)).size == 3
}

type Parts { items: List<Item> = [], bundles: List<List<Text>> = [] }

// Adds a bundle with an item on each of these topics, and returns its first id.
fn Parts.add(edit self, topics: [Text]) -> Text {
  ids: List<Text> = List.filled_by(topics.size, at => "item{@items.size + at}")
  for at, id in ids { @items.push(Item { id, topic: topics[at] }) }
  if ids.size > 1 { @bundles.push(ids) }
  ids[0]
}

// The topics of a bundle's items, which are all the same unless it's mixed.
fn random_shape(topic_count: Int, is_mixed: Bool, edit rng: Rng) -> List<Text> {
  home = rng.below(topic_count)
  var topics = List<Text>()
  for _ in 0..rng.between(1, 6) {
    topics.push("topic{if is_mixed { rng.below(topic_count) } else { home }}")
  }

  topics
}

// A bank that's known to hold several forms with no item in common. It's made by copying one form's
// bundles, so it may have no single items to fill a gap, and then adding a few odd ones.
fn parallel_bank(copies: Size, edit rng: Rng) -> (Bank, Blueprint) {
  topic_count = rng.between(1, 3)
  is_mixed = rng.chance(0.5)
  var shapes = List<List<Text>>()
  for _ in 0..rng.between(2, 5) { shapes.push(random_shape(topic_count, is_mixed, edit rng)) }

  // A family is the copies of one of the form's bundles.
  var parts = Parts {}, families = List<List<Text>>(), counts = Map<Text, Int>()
  for _ in 0..rng.between(3, 10) {
    shape = shapes[rng.below(shapes.size)]
    for topic in shape { counts.increment(topic) }
    var family = List<Text>()
    for _ in 0..copies { family.push(parts.add(shape)) }
    families.push(family)
  }

  for _ in 0..rng.below(6) {
    odd = parts.add(random_shape(topic_count, is_mixed, edit rng))
    for edit family in families {
      if rng.chance(0.4) { family.push(odd) }
    }
  }

  if rng.chance(0.6) { families.clear() }
  bank = Bank.new(parts.items, parts.bundles, never_together: families)
  (bank, asking(counts.map((topic, count) => (topic[..], Size(count)))))
}

// Four forms for each copy use each of its items four times, so a limit of eight is a loose one.
test "with a loose limit on reuse or none, a bank that holds a form gives as many as are wanted" {
  set_time_limit(120s)
  var rng = random.new(1), refused = 0
  for _ in 0..150 {
    copies = Size(rng.between(5, 30))
    (bank, unlimited) = parallel_bank(copies, edit rng)
    blueprint = Blueprint { ..unlimited, max_uses: if rng.chance(0.5) { 8 } else { none } }
    if blockage(bank, blueprint, 4 * copies, default_max_backtracks) is not none { refused += 1 }
  }

  expect refused == 0
}

// A search that could only guess at each topic would seldom get all of them right at once.
test "however many topics there are, bundles that keep to one are fitted with no backtracking" {
  var rng = random.new(each(0..40)), parts = Parts {}, counts = List<(Str, Size)>()
  topics: List<Text> = List.filled_by(rng.between(1, 20), topic => "topic{topic}")
  for topic in topics {
    sizes: List<Size> = List.filled_by(rng.between(1, 30), _ => rng.between(1, 7))
    for size in sizes { _ = parts.add(List.filled(size, topic)) }
    counts.push((topic, sizes.first_items(rng.between(1, 4)).sum()))
  }

  bank = Bank.new(parts.items, parts.bundles)
  expect blockage(bank, asking(counts), 20, max_backtracks: 0) is none
}
