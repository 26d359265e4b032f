// Totals on banks that are small enough to work out by hand.

import variedforms { Bank, Blueprint, BlueprintError, Item, Quota, Section, Total, draw }
import ./helpers { asking, exactly, expect_impossible, measured, spelled }

// Items a to e are worth 1 to 5 points.
fn small_items() -> List<Item> {
  ids: [Str] = ["a", "b", "c", "d", "e"]
  List.filled_by(5, at => measured(ids[at], "maps", "points", at + 1))
}

fn two_with(totals: [Total]) -> Blueprint { Blueprint { ..asking([("maps", 2)]), totals } }

fn at_least(measure: Str, least: Int) -> Total { Total { measure, least } }
fn at_most(measure: Str, most: Int) -> Total { Total { measure, most } }

// Each item takes as many minutes as its number.
fn timed_bank() -> Bank {
  topics: [Str] = ["x", "y"]
  Bank.new(
    topics.flat_map(topic => [1, 2, 3].map(n => measured("{topic}{n}", topic, "minutes", n)))
  )
}

fn timed_blueprint(least_in_one: Int) -> Blueprint {
  one = Section { name: "One", quotas: [Quota { topic: "x", count: 1 }] }
  two = Section { name: "Two", quotas: [Quota { topic: "y", count: 1 }] }
  Blueprint {
    sections: [Section { ..one, totals: [at_least("minutes", least_in_one)] }, two],
    totals: [exactly("minutes", 4)],
  }
}

fn signed_bank() -> Bank {
  Bank.new([
    measured("p", "maps", "difficulty", -2),
    Item { id: "q", topic: "maps" },
    measured("r", "maps", "difficulty", 2),
    measured("s", "maps", "difficulty", 3),
  ])
}

fn expect_refused(totals: [Total], expected: BlueprintError) {
  var in_section = two_with([])
  in_section.sections[0].totals = totals
  for blueprint in [two_with(totals), in_section] {
    for count in 0..2 {
      expect draw(Bank.new(small_items()), blueprint, count, seed: 1) fails BlueprintError(error)
        and error == expected
    }
  }
}

test "a mistake in a total is refused by its measure, even for no forms" {
  expect_refused([exactly("pionts", 6)], :unknown_measure("pionts"))
  expect_refused([Total { measure: "points", least: 7, most: 6 }], :least_above_most("points"))
  expect_refused([Total { measure: "points" }], :total_without_ends("points"))
  expect_refused([exactly("points", 6), exactly("points", 6)], :duplicate_total("points"))
}

test "a measure is known if any item has it, and the form and a section may both total it" {
  bank = Bank.new(small_items() + [measured("z", "other", "hard", 0)])
  var blueprint = two_with([exactly("hard", 0), exactly("points", 6)])
  blueprint.sections[0].totals = [exactly("points", 6)]
  expect draw(bank, blueprint, 1, seed: 1).size == 1
}

test "counting rules out a total that the best items can't reach, as often as they can be used" {
  var items = small_items()
  expect_impossible(Bank.new(items), two_with([at_least("points", 10)]), 1, [(:total("points"), 1)])
  expect_impossible(signed_bank(), two_with([at_most("difficulty", -3)]), 1, [
    (:total("difficulty"), 1),
  ])

  eight = two_with([at_least("points", 8)])
  expect_impossible(Bank.new(items), Blueprint { ..eight, max_uses: 1 }, 2, [(:total("points"), 1)])
  items[4].max_uses = 0
  expect_impossible(Bank.new(items), eight, 1, [(:total("points"), 1)])
}

test "a section's total is named with its section, even one that asks for nothing" {
  expect_impossible(timed_bank(), timed_blueprint(4), 2, [(:section_total("One", "minutes"), 1)])

  var blueprint = timed_blueprint(2)
  blueprint.sections.push(Section { name: "Three", quotas: [], totals: [at_least("minutes", 1)] })
  expect_impossible(timed_bank(), blueprint, 2, [(:section_total("Three", "minutes"), 1)])
}

test "no forms need no total, and a count that can't be made up is named ahead of one" {
  bank = Bank.new(small_items())
  expect draw(bank, two_with([at_least("points", 10)]), 0, seed: 1, max_backtracks: 0).is_empty()

  six = Blueprint { ..asking([("maps", 6)]), totals: [at_least("points", 100)] }
  expect_impossible(bank, six, 1, [(:quota("maps"), 1)])
}

test "the largest ends and counts are counted without overflow" {
  bank = Bank.new([-1, 1].map(sign => measured("{sign}", "maps", "points", sign * 1_000_000_000)))
  total = each(at_least("points", Int.max_value()), at_most("points", Int.min_value()))
  expect_impossible(bank, two_with([total]), 1 << 56, [(:total("points"), 1)])

  huge = Blueprint { ..asking([("maps", 1 << 56)]), totals: [total] }
  expect_impossible(bank, huge, 1 << 56, [(:quota("maps"), 1)])
  expect draw(bank, huge, 0, seed: 1).is_empty()
}

test "only two forms are worth exactly 6, so a third is one of them again" {
  bank = Bank.new(small_items())
  seed = each(0..50)
  expect spelled(draw(bank, two_with([exactly("points", 6)]), 2, seed)) == ["ae", "bd"]

  three = spelled(draw(bank, two_with([exactly("points", 6)]), 3, seed))
  expect three == ["ae", "ae", "bd"] or three == ["ae", "bd", "bd"]
}

test "a total is met along with bundles and enemies" {
  bank = Bank.new(small_items(), [["a", "b"]], [["c", "d"]])
  expect spelled(draw(bank, two_with([at_most("points", 8)]), 2, seed: each(0..50))) == ["ab", "ce"]
}

test "a section's total and the form's are both met" {
  expect spelled(draw(timed_bank(), timed_blueprint(2), 2, seed: each(0..50))) == ["x2y2", "x3y1"]
}

test "a measure may be negative, and counts as 0 for an item that lacks it" {
  seed = each(0..50)
  expect spelled(draw(signed_bank(), two_with([exactly("difficulty", 0)]), 2, seed)) == ["pr", "pr"]
  expect spelled(draw(signed_bank(), two_with([at_most("difficulty", -1)]), 2, seed))
    == ["pq", "pq"]
}

test "without totals, the measures make no difference to the forms" {
  plain = List.filled_by(12, at => Item { id: "{at}", topic: "{at % 2}" })
  var rated = copy plain
  for at, edit item in rated { item.measures["points"] = at }

  banks = [plain, rated].map(items => Bank.new(items, [["0", "2"]], [["1", "3"], ["4", "5"]]))
  blueprint = asking([("0", 2), ("1", 2)], max_uses: 2, max_shared: 2)
  seed = each(0..10)
  expect draw(banks[0], blueprint, 6, seed) == draw(banks[1], blueprint, 6, seed)
}
