// Items that must never meet (never_together). In most of these requests, items that are taken at
// random would nearly always meet an enemy.

import random { Rng }
import variedforms { Bank, Blueprint, Form, Item, Total, draw }
import ./helpers { asking, blockage, count_different, items_on }
import ./requests { Request, sum_of }

// Two counts, with either one listed first.
fn in_either_order(one: (Str, Size), other: (Str, Size)) -> Blueprint {
  asking(if each(false, true) { [one, other] } else { [other, one] })
}

// Topics b and c have `size` items each, and their first few are enemies in pairs.
fn paired_bank(size: Size, pair_count: Size) -> Bank {
  pairs: List<List<Text>> = List.filled_by(pair_count, at => ["b{at}", "c{at}"])
  Bank.new(items_on("b", size) + items_on("c", size), never_together: pairs)
}

// There are 4,662 forms.
test "nine pairs of enemies don't keep a large class from getting its forms, or make any repeat" {
  set_time_limit(120s)
  count: Size = each(20, 100, 1000)
  blueprint = in_either_order(("b", 20), ("c", 20))
  forms = draw(paired_bank(25, 9), blueprint, count, seed: each(0..10))
  expect forms.size == count and count_different(forms) == count
}

test "a few enemies are weeded out of a long form that has nearly the whole bank" {
  set_time_limit(120s)
  blueprint = asking([("b", 590), ("c", 590)])
  expect draw(paired_bank(600, 20), blueprint, 1, seed: each(0..3), max_backtracks: 200).size == 1
}

test "the only form that a pair of enemies leaves can be had a hundred times" {
  set_time_limit(120s)
  bank = Bank.new(items_on("a", 20) + items_on("k", 10), never_together: [["a0", "k0"]])
  forms = draw(bank, in_either_order(("a", 19), ("k", 10)), 100, seed: each(0..10))
  expect forms.map(form => form.items.sorted())
    == List.filled(100, List<Size>.filled_by(29, at => at + 1))
}

// The first ten of 200 items are core, and those from there to `end` are each an enemy of one of
// them.
fn core_bank(end: Size) -> Bank {
  var items = items_on("a", 200)
  for edit item in items[..10] { item.measures["core"] = 1 }
  pairs: List<List<Text>> = List.filled_by(end - 10, at => ["a{at + 10}", "a{at % 10}"])
  Bank.new(items, never_together: pairs)
}

test "a total is met although the items that it needs have enemies" {
  set_time_limit(120s)
  (end, count): (Size, Size) = each((110, 1), (110, 30), (60, 10))
  blueprint = Blueprint { ..asking([("a", 50)]), totals: [Total { measure: "core", least: 10 }] }
  forms = draw(core_bank(end), blueprint, count, seed: each(0..10))
  expect count_different(forms) == count
  for form in forms {
    expect form.items.count(item => item < 10) == 10 and form.items.count(item => item >= end) == 40
  }
}

test "a total is met although its items' enemies are in bundles, which single items must replace" {
  set_time_limit(120s)
  bundles: List<List<Text>> = List.filled_by(50, at => ["a{2 * at + 10}", "a{2 * at + 11}"])
  pairs: List<List<Text>> = List.filled_by(50, at => ["a{2 * at + 10}", "a{at % 10}"])
  bank = Bank.new(core_bank(10).items, bundles, never_together: pairs)
  blueprint = Blueprint { ..asking([("a", 50)]), totals: [Total { measure: "core", least: 10 }] }
  expect count_different(draw(bank, blueprint, 10, seed: each(0..3), max_backtracks: 2000)) == 10
}

// Topics a and b have 80 items each, in studies of this size. A study can be in only one topic.
fn study_bank(size: Size) -> Bank {
  var pairs = List<List<Text>>()
  for a in 0..80 {
    for at in 0..size { pairs.push(["a{a}", "b{a / size * size + at}"]) }
  }

  Bank.new(items_on("a", 80) + items_on("b", 80), never_together: pairs)
}

fn of_each(count: Size) -> Blueprint { asking([("a", count), ("b", count)]) }

// The studies that the form has in topic a, and then those in b.
fn studies_of(form: Form, size: Size) -> List<Set<Int>> {
  [0, 1].map(topic => {
    Set.of(form.items.filter(item => item / 80 == topic).map(item => item % 80 / size))
  })
}

test "each of two studies is kept to one topic, even if all of its items are needed" {
  set_time_limit(120s)
  forms = draw(study_bank(40), of_each(each(15, 20, 40)), 1, seed: each(0..10))
  studies = studies_of(forms[0], 40).map(numbers => numbers.keys())
  expect studies == [[0], [1]] or studies == [[1], [0]]
}

test "forms that keep each study to one topic all differ" {
  set_time_limit(120s)
  expect count_different(draw(study_bank(40), of_each(20), 30, seed: each(0..10))) == 30
}

test "a count of one more than a study has fails, and names a pair of enemies" {
  set_time_limit(120s)
  expect blockage(study_bank(40), of_each(41), 1) is some(blocked)
    and blocked.rule is :never_together(_)
}

test "four studies are split evenly between two topics" {
  set_time_limit(120s)
  forms = draw(study_bank(20), of_each(30), 1, seed: each(0..10))
  studies = studies_of(forms[0], 20)
  expect studies[0].size == 2 and studies[1].size == 2 and not studies[0].has_any(studies[1])
}

test "an enemy of two families doesn't stop later forms that need one of every family" {
  var families: List<List<Text>> =
    List.filled_by(10, family => { List.filled_by(5, at => "maps{5 * family + at}") })

  for edit family in families[..2] { family.push("maps50") }
  bank = Bank.new(items_on("maps", 51), never_together: families)
  expect draw(bank, asking([("maps", 10)]), 10, seed: each(0..5)).size == 10
}

test "a small topic that enemies keep from being filled is found out, behind a large one" {
  bank =
    Bank.new(items_on("maps", 60) + items_on("coins", 2), never_together: [["coins0", "coins1"]])
  expect blockage(bank, asking([("maps", 10), ("coins", 2)]), 5) is some(blocked)
    and blocked.outcome == :impossible
    and blocked.rule == :never_together(["coins0", "coins1"])
}

// Where the enemies are. Each item that isn't safe is an enemy of:
// - `scattered`: a few items anywhere
// - `blocks`: the other topics' items on its case study
// - `core`: one of the few items that a total needs
type Feud = scattered | blocks | core

// Makes a roomy request with a great many enemies. The topic numbered n owns the nth case study,
// and its items on that study are safe: none is an enemy of another. There are more of those than a
// form needs, so many forms are known to exist.
fn feuding_request(feud: Feud, edit rng: Rng) -> Request {
  topics: List<Text> = List.filled_by(rng.between(2, 3), topic => "topic{topic}-")
  size = Size(rng.between(12, 24))
  var items = List<Item>(), counts = List<(Str, Size)>(), bundles = List<List<Text>>()
  var safe = List<Size>(), form = List<Size>()
  for number, topic in topics {
    start = items.size + number * size
    items.extend(items_on(topic, topics.size * size))
    count = Size(rng.between(size / 2, size - 3))
    counts.push((topic, count))
    for at in 0..size { safe.push(start + at) }
    for at in 0..count { form.push(start + at) }
    if rng.chance(0.3) { bundles.push([items[start].id, items[start + 1].id]) }
  }

  core = rng.sample(form, 8)
  var groups = List<List<Text>>()
  for at, item in items {
    if safe.has(at) { continue }
    all = List<Size>.filled_by(items.size, other => other).filter(other => other != at)
    enemies = match feud {
      :scattered => rng.sample(all, 6)
      :blocks => all.filter(other => {
        items[other].topic != item.topic and other / size % topics.size == at / size % topics.size
      })
      :core => rng.sample(core, 1)
    }

    for enemy in enemies { groups.push([item.id, items[enemy].id]) }
  }

  var blueprint = asking(counts)
  if feud == :core {
    for at in core { items[at].measures["core"] = 1 }
    blueprint.totals.push(Total { measure: "core", least: core.size })
  }

  if rng.chance(0.3) {
    for at, edit item in items { item.measures["points"] = at % 3 }
    points = sum_of(form.map(at => items[at]), "points")
    blueprint.totals.push(Total { measure: "points", least: points - 1, most: points + 1 })
  }

  Request { items, bundles, groups, blueprint, count: rng.between(1, 6) }
}

// Half have a limit on overlap that rules out only a repeat, so that no form can be had by copying.
test "however its enemies lie, a roomy request gets all of its forms, and they differ" {
  set_time_limit(120s)
  var rng = random.new(1)
  feud = each(Feud.all)
  for seed in 0..60 {
    var request = feuding_request(feud, edit rng)
    if seed % 2 == 0 { request.blueprint.max_shared = request.length() - 1 }
    forms = draw(request.bank(), request.blueprint, request.count, seed, max_backtracks: 5000)
    expect count_different(forms) == request.count
  }
}
