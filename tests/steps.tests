// Measures that go up in steps, such as 2 and 4 points or 15, 45 and 75 seconds, can't make every
// total.

import random { Rng }
import variedforms { Bank, Blueprint, Item, Rule, Total }
import ./helpers { asking, blockage, expect_impossible, measured }
import ./requests { sum_of }

// Each topic has an offset of its own. The only items that are out of step can't be drawn.
fn stepped_items(topics: [Text], step: Int, edit rng: Rng) -> List<Item> {
  var items: List<Item> = [measured("unasked", "other", "points", 1)]
  for topic in topics {
    offset = rng.between(-50, 50)
    items.push(Item { ..measured("{topic}-retired", topic, "points", offset + 1), max_uses: 0 })
    for at in 0..40 {
      items.push(measured("{topic}-{at}", topic, "points", offset + step * rng.below(4)))
    }
  }

  items
}

fn with_total(take blueprint: Blueprint, total: Total, is_for_section: Bool) -> Blueprint {
  if is_for_section { blueprint.sections[0].totals = [total] } else { blueprint.totals = [total] }
  blueprint
}

test "a total between two steps is impossible without a search, and one that has a step isn't" {
  var rng = random.new(each(0..100))
  is_for_section = each(false, true)
  step = rng.between(2, 30)
  topics: List<Text> = List.filled_by(rng.between(1, 4), topic => "topic{topic}")
  items = stepped_items(topics, step, edit rng)
  counts: List<(Str, Size)> = topics.map(topic => (topic[..], Size(rng.between(1, 15))))
  var sum = 0
  for (topic, count) in counts {
    usable = items.filter(item => item.topic == topic and item.max_uses != 0)
    sum += sum_of(rng.sample(usable, count), "points")
  }

  bank = Bank.new(items)
  least = sum + rng.between(1, step - 1)
  between = Total { measure: "points", least, most: rng.between(least, sum + step - 1) }
  rule: Rule = if is_for_section { :section_total("All", "points") } else { :total("points") }
  expect_impossible(bank, with_total(asking(counts), between, is_for_section), 1, [(rule, 1)])

  for total in [
    Total { ..between, least: sum },
    Total { measure: "points", least: sum - 1, most: sum },
  ] {
    expect blockage(bank, with_total(asking(counts), total, is_for_section), 1, 0)?.outcome
      != :impossible
  }
}
