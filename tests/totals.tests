// Totals on banks that are small enough to work out by hand, and those that counting rules out.
// large_totals.tests has the ones that take swapping to meet.

import random { Rng }
import variedforms { Bank, Blueprint, Item, Quota, Rule, Section, Total, draw }
import ./helpers {
  asking, blockage, count_different, count_uses, exactly, expect_impossible, measured, spelled,
  ten_worth,
}
import ./requests { sum_of }

// Items a to e are worth 1 to 5 points.
fn small_items() -> List<Item> {
  ids: [Str] = ["a", "b", "c", "d", "e"]
  List.filled_by(5, at => measured(ids[at], "maps", "points", at + 1))
}

fn two_with(totals: [Total]) -> Blueprint { Blueprint { ..asking([("maps", 2)]), totals } }

fn at_least(measure: Str, least: Int) -> Total { Total { measure, least } }
fn at_most(measure: Str, most: Int) -> Total { Total { measure, most } }

// Each item takes as many minutes as its number.
fn timed_bank() -> Bank {
  topics: [Str] = ["x", "y"]
  Bank.new(
    topics.flat_map(topic => [1, 2, 3].map(n => measured("{topic}{n}", topic, "minutes", n)))
  )
}

fn timed_blueprint(least_in_one: Int) -> Blueprint {
  one = Section { name: "One", quotas: [Quota { topic: "x", count: 1 }] }
  two = Section { name: "Two", quotas: [Quota { topic: "y", count: 1 }] }
  Blueprint {
    sections: [Section { ..one, totals: [at_least("minutes", least_in_one)] }, two],
    totals: [exactly("minutes", 4)],
  }
}

fn signed_bank() -> Bank {
  Bank.new([
    measured("p", "maps", "difficulty", -2),
    Item { id: "q", topic: "maps" },
    measured("r", "maps", "difficulty", 2),
    measured("s", "maps", "difficulty", 3),
  ])
}

test "counting rules out a total that the best items can't reach, as often as they can be used" {
  var items = small_items()
  expect_impossible(Bank.new(items), two_with([at_least("points", 10)]), 1, [(:total("points"), 1)])
  expect_impossible(signed_bank(), two_with([at_most("difficulty", -3)]), 1, [
    (:total("difficulty"), 1),
  ])

  eight = two_with([at_least("points", 8)])
  expect_impossible(Bank.new(items), Blueprint { ..eight, max_uses: 1 }, 2, [(:total("points"), 1)])
  items[4].max_uses = 0
  expect_impossible(Bank.new(items), eight, 1, [(:total("points"), 1)])
}

test "a section's total is named with its section, even one that asks for nothing" {
  expect_impossible(timed_bank(), timed_blueprint(4), 2, [(:section_total("One", "minutes"), 1)])

  var blueprint = timed_blueprint(2)
  blueprint.sections.push(Section { name: "Three", quotas: [], totals: [at_least("minutes", 1)] })
  expect_impossible(timed_bank(), blueprint, 2, [(:section_total("Three", "minutes"), 1)])
}

test "no forms need no total, and a count that can't be made up is named ahead of one" {
  bank = Bank.new(small_items())
  expect draw(bank, two_with([at_least("points", 10)]), 0, seed: 1, max_backtracks: 0).is_empty()

  six = Blueprint { ..asking([("maps", 6)]), totals: [at_least("points", 100)] }
  expect_impossible(bank, six, 1, [(:quota("maps"), 1)])
}

test "the largest ends and counts are counted without overflow" {
  bank = Bank.new([-1, 1].map(sign => measured("{sign}", "maps", "points", sign * 1_000_000_000)))
  total = each(at_least("points", Int.max_value()), at_most("points", Int.min_value()))
  expect_impossible(bank, two_with([total]), 1 << 56, [(:total("points"), 1)])

  huge = Blueprint { ..asking([("maps", 1 << 56)]), totals: [total] }
  expect_impossible(bank, huge, 1 << 56, [(:quota("maps"), 1)])
  expect draw(bank, huge, 0, seed: 1).is_empty()
}

test "only two forms are worth exactly 6, so a third is one of them again" {
  bank = Bank.new(small_items())
  seed = each(0..50)
  expect spelled(draw(bank, two_with([exactly("points", 6)]), 2, seed)) == ["ae", "bd"]

  three = spelled(draw(bank, two_with([exactly("points", 6)]), 3, seed))
  expect three == ["ae", "ae", "bd"] or three == ["ae", "bd", "bd"]
}

test "a total is met along with bundles and enemies" {
  bank = Bank.new(small_items(), [["a", "b"]], [["c", "d"]])
  expect spelled(draw(bank, two_with([at_most("points", 8)]), 2, seed: each(0..50))) == ["ab", "ce"]
}

test "a section's total and the form's are both met" {
  expect spelled(draw(timed_bank(), timed_blueprint(2), 2, seed: each(0..50))) == ["x2y2", "x3y1"]
}

test "a measure may be negative, and counts as 0 for an item that lacks it" {
  seed = each(0..50)
  expect spelled(draw(signed_bank(), two_with([exactly("difficulty", 0)]), 2, seed)) == ["pr", "pr"]
  expect spelled(draw(signed_bank(), two_with([at_most("difficulty", -1)]), 2, seed))
    == ["pq", "pq"]
}

test "without totals, the measures make no difference to the forms" {
  plain = List.filled_by(12, at => Item { id: "{at}", topic: "{at % 2}" })
  var rated = copy plain
  for at, edit item in rated { item.measures["points"] = at }

  banks = [plain, rated].map(items => Bank.new(items, [["0", "2"]], [["1", "3"], ["4", "5"]]))
  blueprint = asking([("0", 2), ("1", 2)], max_uses: 2, max_shared: 2)
  seed = each(0..10)
  expect draw(banks[0], blueprint, 6, seed) == draw(banks[1], blueprint, 6, seed)
}

// Twenty items are worth 2 points, and twenty are worth 4.
fn even_bank() -> Bank {
  Bank.new(
    List.filled_by(40, at => measured("{at}", "maps", "points", if at < 20 { 2 } else { 4 }))
  )
}

test "even items can't make an odd total, and the failure names it" {
  expect_impossible(even_bank(), ten_worth(31), 1, [(:total("points"), 1)])
}

test "a total that's nearly the most there can be still gives different forms" {
  forms = draw(even_bank(), ten_worth(38), 5, seed: each(0..50))
  expect count_different(forms) == 5
  expect forms.all(form => form.items.count(item => item < 20) == 1)
}

test "of the items that are worth the same, the least used are taken" {
  uses = count_uses(even_bank(), draw(even_bank(), ten_worth(38), 20, seed: each(0..20)))
  expect uses == List.filled(20, 1) + List.filled(20, 9)
}

// Measures that go up in steps, such as 15, 45 and 75 seconds, can't make every total.
// Each topic has an offset of its own. The only items that are out of step can't be drawn.
fn stepped_items(topics: [Text], step: Int, edit rng: Rng) -> List<Item> {
  var items: List<Item> = [measured("unasked", "other", "points", 1)]
  for topic in topics {
    offset = rng.between(-50, 50)
    items.push(Item { ..measured("{topic}-retired", topic, "points", offset + 1), max_uses: 0 })
    for at in 0..40 {
      items.push(measured("{topic}-{at}", topic, "points", offset + step * rng.below(4)))
    }
  }

  items
}

fn with_total(take blueprint: Blueprint, total: Total, is_for_section: Bool) -> Blueprint {
  if is_for_section { blueprint.sections[0].totals = [total] } else { blueprint.totals = [total] }
  blueprint
}

test "a total between two steps is impossible without a search, and one that has a step isn't" {
  var rng = random.new(each(0..100))
  is_for_section = each(false, true)
  step = rng.between(2, 30)
  topics: List<Text> = List.filled_by(rng.between(1, 4), topic => "topic{topic}")
  items = stepped_items(topics, step, edit rng)
  counts: List<(Str, Size)> = topics.map(topic => (topic[..], Size(rng.between(1, 15))))
  var sum = 0
  for (topic, count) in counts {
    usable = items.filter(item => item.topic == topic and item.max_uses != 0)
    sum += sum_of(rng.sample(usable, count), "points")
  }

  bank = Bank.new(items)
  least = sum + rng.between(1, step - 1)
  between = Total { measure: "points", least, most: rng.between(least, sum + step - 1) }
  rule: Rule = if is_for_section { :section_total("All", "points") } else { :total("points") }
  expect_impossible(bank, with_total(asking(counts), between, is_for_section), 1, [(rule, 1)])

  for total in [
    Total { ..between, least: sum },
    Total { measure: "points", least: sum - 1, most: sum },
  ] {
    expect blockage(bank, with_total(asking(counts), total, is_for_section), 1, 0)?.outcome
      != :impossible
  }
}
