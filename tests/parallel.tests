// Banks that are known to hold several forms with no item in common. Each is made by copying one
// form's bundles, so it may have no single items to fill a gap, and then adding a few odd ones.

import random { Rng }
import variedforms { Bank, Blueprint, Item, default_max_backtracks }
import ./helpers { asking, blockage }

type Parts { items: List<Item> = [], bundles: List<List<Text>> = [] }

// Adds a bundle with an item on each of these topics, and returns its first id.
fn Parts.add(edit self, topics: [Text]) -> Text {
  ids: List<Text> = List.filled_by(topics.size, at => "item{@items.size + at}")
  for at, id in ids { @items.push(Item { id, topic: topics[at] }) }
  if ids.size > 1 { @bundles.push(ids) }
  ids[0]
}

// The topics of a bundle's items, which are all the same unless it's mixed.
fn random_shape(topic_count: Int, is_mixed: Bool, edit rng: Rng) -> List<Text> {
  home = rng.below(topic_count)
  var topics = List<Text>()
  for _ in 0..rng.between(1, 6) {
    topics.push("topic{if is_mixed { rng.below(topic_count) } else { home }}")
  }

  topics
}

fn parallel_bank(copies: Size, edit rng: Rng) -> (Bank, Blueprint) {
  topic_count = rng.between(1, 3)
  is_mixed = rng.chance(0.5)
  var shapes = List<List<Text>>()
  for _ in 0..rng.between(2, 5) { shapes.push(random_shape(topic_count, is_mixed, edit rng)) }

  // A family is the copies of one of the form's bundles.
  var parts = Parts {}, families = List<List<Text>>(), counts = Map<Text, Int>()
  for _ in 0..rng.between(3, 10) {
    shape = shapes[rng.below(shapes.size)]
    for topic in shape { counts.increment(topic) }
    var family = List<Text>()
    for _ in 0..copies { family.push(parts.add(shape)) }
    families.push(family)
  }

  for _ in 0..rng.below(6) {
    odd = parts.add(random_shape(topic_count, is_mixed, edit rng))
    for edit family in families {
      if rng.chance(0.4) { family.push(odd) }
    }
  }

  if rng.chance(0.6) { families.clear() }
  bank = Bank.new(parts.items, parts.bundles, never_together: families)
  (bank, asking(counts.map((topic, count) => (topic[..], Size(count)))))
}

// Four forms for each copy use each of its items four times, so a limit of eight is a loose one.
test "with a loose limit on reuse or none, a bank that holds a form gives as many as are wanted" {
  set_time_limit(120s)
  var rng = random.new(1), refused = 0
  for _ in 0..150 {
    copies = Size(rng.between(5, 30))
    (bank, unlimited) = parallel_bank(copies, edit rng)
    blueprint = Blueprint { ..unlimited, max_uses: if rng.chance(0.5) { 8 } else { none } }
    if blockage(bank, blueprint, 4 * copies, default_max_backtracks) is not none { refused += 1 }
  }

  expect refused == 0
}

// A search that could only guess at each topic would seldom get all of them right at once.
test "however many topics there are, bundles that keep to one are fitted with no backtracking" {
  var rng = random.new(each(0..40)), parts = Parts {}, counts = List<(Str, Size)>()
  topics: List<Text> = List.filled_by(rng.between(1, 20), topic => "topic{topic}")
  for topic in topics {
    sizes: List<Size> = List.filled_by(rng.between(1, 30), _ => rng.between(1, 7))
    for size in sizes { _ = parts.add(List.filled(size, topic)) }
    counts.push((topic, sizes.first_items(rng.between(1, 4)).sum()))
  }

  bank = Bank.new(parts.items, parts.bundles)
  expect blockage(bank, asking(counts), 20, max_backtracks: 0) is none
}
