// Items that must never meet (never_together). In most of these requests, items that are taken at
// random would nearly always meet an enemy.

import variedforms { Bank, Blueprint, Form, Total, draw }
import ./helpers { asking, blockage, count_different, items_on }

// Two counts, with either one listed first.
fn in_either_order(one: (Str, Size), other: (Str, Size)) -> Blueprint {
  asking(if each(false, true) { [one, other] } else { [other, one] })
}

// Topics b and c have `size` items each, and their first few are enemies in pairs.
fn paired_bank(size: Size, pair_count: Size) -> Bank {
  pairs: List<List<Text>> = List.filled_by(pair_count, at => ["b{at}", "c{at}"])
  Bank.new(items_on("b", size) + items_on("c", size), never_together: pairs)
}

// There are 4,662 forms.
test "nine pairs of enemies don't keep a large class from getting its forms, or make any repeat" {
  set_time_limit(120s)
  count: Size = each(20, 100, 1000)
  blueprint = in_either_order(("b", 20), ("c", 20))
  forms = draw(paired_bank(25, 9), blueprint, count, seed: each(0..10))
  expect forms.size == count and count_different(forms) == count
}

test "a few enemies are weeded out of a long form that has nearly the whole bank" {
  set_time_limit(120s)
  blueprint = asking([("b", 590), ("c", 590)])
  expect draw(paired_bank(600, 20), blueprint, 1, seed: each(0..3), max_backtracks: 200).size == 1
}

test "the only form that there is can be had a hundred times" {
  set_time_limit(120s)
  bank = Bank.new(items_on("a", 20) + items_on("k", 10), never_together: [["a0", "k0"]])
  forms = draw(bank, in_either_order(("a", 19), ("k", 10)), 100, seed: each(0..10))
  expect forms.map(form => form.items.sorted())
    == List.filled(100, List<Size>.filled_by(29, at => at + 1))
}

// The first ten of 200 items are core, and those from there to `end` are each an enemy of one of
// them.
fn core_bank(end: Size) -> Bank {
  var items = items_on("a", 200)
  for edit item in items[..10] { item.measures["core"] = 1 }
  pairs: List<List<Text>> = List.filled_by(end - 10, at => ["a{at + 10}", "a{at % 10}"])
  Bank.new(items, never_together: pairs)
}

test "a total is met although the items that it needs have enemies" {
  set_time_limit(120s)
  (end, count): (Size, Size) = each((110, 1), (110, 30), (60, 10))
  blueprint = Blueprint { ..asking([("a", 50)]), totals: [Total { measure: "core", least: 10 }] }
  forms = draw(core_bank(end), blueprint, count, seed: each(0..10))
  expect count_different(forms) == count
  for form in forms {
    expect form.items.count(item => item < 10) == 10 and form.items.count(item => item >= end) == 40
  }
}

test "it's met too when those enemies are in bundles, which single items have to replace" {
  set_time_limit(120s)
  bundles: List<List<Text>> = List.filled_by(50, at => ["a{2 * at + 10}", "a{2 * at + 11}"])
  pairs: List<List<Text>> = List.filled_by(50, at => ["a{2 * at + 10}", "a{at % 10}"])
  bank = Bank.new(core_bank(10).items, bundles, never_together: pairs)
  blueprint = Blueprint { ..asking([("a", 50)]), totals: [Total { measure: "core", least: 10 }] }
  expect count_different(draw(bank, blueprint, 10, seed: each(0..3), max_backtracks: 2000)) == 10
}

// Topics a and b have 80 items each, in studies of this size. A study can be in only one topic.
fn study_bank(size: Size) -> Bank {
  var pairs = List<List<Text>>()
  for a in 0..80 {
    for at in 0..size { pairs.push(["a{a}", "b{a / size * size + at}"]) }
  }

  Bank.new(items_on("a", 80) + items_on("b", 80), never_together: pairs)
}

fn of_each(count: Size) -> Blueprint { asking([("a", count), ("b", count)]) }

// The studies that the form has in topic a, and then those in b.
fn studies_of(form: Form, size: Size) -> List<Set<Int>> {
  [0, 1].map(topic => {
    Set.of(form.items.filter(item => item / 80 == topic).map(item => item % 80 / size))
  })
}

test "each of two studies is kept to one topic, even if all of its items are needed" {
  set_time_limit(120s)
  forms = draw(study_bank(40), of_each(each(15, 20, 40)), 1, seed: each(0..10))
  studies = studies_of(forms[0], 40).map(numbers => numbers.keys())
  expect studies == [[0], [1]] or studies == [[1], [0]]
}

test "such forms differ" {
  set_time_limit(120s)
  expect count_different(draw(study_bank(40), of_each(20), 30, seed: each(0..10))) == 30
}

test "one item more than a study has fails, and names a pair" {
  set_time_limit(120s)
  expect blockage(study_bank(40), of_each(41), 1) is some(blocked)
    and blocked.rule is :never_together(_)
}

test "four studies are split evenly between two topics" {
  set_time_limit(120s)
  forms = draw(study_bank(20), of_each(30), 1, seed: each(0..10))
  studies = studies_of(forms[0], 20)
  expect studies[0].size == 2 and studies[1].size == 2 and not studies[0].has_any(studies[1])
}

test "an enemy of two families doesn't stop the later forms, when each needs one of every family" {
  var families: List<List<Text>> =
    List.filled_by(10, family => { List.filled_by(5, at => "maps{5 * family + at}") })

  for edit family in families[..2] { family.push("maps50") }
  bank = Bank.new(items_on("maps", 51), never_together: families)
  expect draw(bank, asking([("maps", 10)]), 10, seed: each(0..5)).size == 10
}

test "a small topic that enemies keep from being filled is found out, behind a large one" {
  bank =
    Bank.new(items_on("maps", 60) + items_on("coins", 2), never_together: [["coins0", "coins1"]])
  expect blockage(bank, asking([("maps", 10), ("coins", 2)]), 5) is some(blocked)
    and blocked.outcome == :impossible
    and blocked.rule == :never_together(["coins0", "coins1"])
}
