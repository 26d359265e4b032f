// How fairly sections, items and choices are shuffled. Every form here has the whole bank, so the
// search has no choice, and forms can differ only in their shuffle.

import variedforms { Bank, Blueprint, Key, Quota, Section, draw }
import ./helpers { items_on }

// Five pairs can each be either way round: the sections, the items in each section, and the choices
// of two items.
const ways = 32

fn shuffled(count: Size, seed: Int) -> List<Key> {
  var items = items_on("maps", 2) + items_on("coins", 2)
  items[0].choices = ["yes", "no"]
  items[2].choices = ["yes", "no"]
  topics: [Str] = ["maps", "coins"]
  sections = topics.map(topic => Section { name: topic, quotas: [Quota { topic, count: 2 }] })
  draw(Bank.new(items), Blueprint { sections }, count, seed).map(form => form.key)
}

// Each way should come up 100 times. The bounds are four standard deviations from that.
fn expect_every_way_evenly(keys: [Key]) {
  var seen = Map<Key, Int>()
  for key in keys { seen.increment(key) }
  expect seen.size == ways
  expect seen.all((_, times) => 60 < times < 140)
}

test "over the forms of one draw, every way to shuffle is about as likely as any other" {
  expect_every_way_evenly(shuffled(100 * ways, seed: 1))
}

test "over the seeds, every way to shuffle the first form or a later one is about as likely" {
  number = each(0, 2)
  expect_every_way_evenly(List.filled_by(100 * ways, seed => shuffled(3, seed)[number]))
}

test "a form is shuffled like the one before it only by chance" {
  keys = shuffled(100 * ways, seed: 1)
  var repeats = 0
  for at in 1..keys.size {
    if keys[at] == keys[at - 1] { repeats += 1 }
  }

  expect 60 < repeats < 140
}

// If neither form says anything about the other, 3,200 pairs show about 980 of the 1,024 that there
// are. If even one of the five pairs followed from the other form, they would show at most half.
fn expect_unrelated(pairs: [(Key, Key)]) { expect Set.of(pairs).size > 950 }

test "nothing about a form's shuffle follows from the form before it" {
  keys = shuffled(100 * ways + 1, seed: 1)
  expect_unrelated(List.filled_by(100 * ways, at => (keys[at], keys[at + 1])))
}

test "nothing about a form's shuffle follows from any form of the seed before it" {
  one = each(0, 1)
  other = each(0, 1)
  draws = List.filled_by(100 * ways + 1, seed => shuffled(2, seed))
  expect_unrelated(List.filled_by(100 * ways, seed => (draws[seed][one], draws[seed + 1][other])))
}

test "every bit of the seed matters, and so does its sign" {
  expect shuffled(8, seed: 1 << each(0..63)) != shuffled(8, seed: 0)
  expect shuffled(8, seed: -1) != shuffled(8, seed: 1)
}
