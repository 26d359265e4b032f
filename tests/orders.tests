// Sections that are asked in order of a measure.

import json
import variedforms { Bank, Blueprint, Form, Item, Order, Quota, Response, Section, draw }
import ./helpers { asking, ids_of, in_order, measured }

const easy_first = Order.lowest_first("difficulty")
const hard_first = Order.highest_first("difficulty")

// Makes an item on maps for each value, with the ids a, b, c and so on.
fn rated(difficulties: [Int]) -> List<Item> {
  List.filled_by(difficulties.size, at => {
    measured("abcdefgh"[at..at + 1], "maps", "difficulty", difficulties[at])
  })
}

fn five_items() -> Bank { Bank.new(rated([3, 1, 5, 2, 4])) }

fn as_asked(form: Form) -> Text { ids_of(form).join("") }

// Every order in which 200 forms ask their items, given alphabetically.
fn orders_seen(bank: Bank, blueprint: Blueprint, seed: Int) -> List<Text> {
  Set.of(draw(bank, blueprint, 200, seed).map(as_asked)).keys().sorted()
}

test "a section runs from its lowest value to its highest, or the other way" (seed: Int) {
  expect draw(five_items(), in_order(easy_first, 5), 3, seed).map(as_asked) == ["bdaec"; 3]
  expect draw(five_items(), in_order(hard_first, 5), 3, seed).map(as_asked) == ["ceadb"; 3]
  expect draw(five_items(), in_order(easy_first, 2), 10, seed).map(as_asked).sorted()
    == ["ac", "ae", "ba", "bc", "bd", "be", "da", "dc", "de", "ec"]
}

test "the order runs across a section's topics" (seed: Int) {
  bank = Bank.new([
    measured("x1", "x", "seconds", 10),
    measured("x2", "x", "seconds", 30),
    measured("y1", "y", "seconds", 20),
    measured("y2", "y", "seconds", 40),
  ])

  var blueprint = asking([("x", 2), ("y", 2)])
  blueprint.sections[0].order = :lowest_first("seconds")
  expect draw(bank, blueprint, 3, seed).map(as_asked) == ["x1y1x2y2"; 3]
}

test "a missing value counts as 0, and equal values are shuffled for each form" {
  bank = Bank.new([
    measured("p", "maps", "difficulty", -2),
    Item { id: "q", topic: "maps" },
    measured("r", "maps", "difficulty", 0),
    measured("s", "maps", "difficulty", 3),
  ])

  (order, q_second, r_second) = each((easy_first, "pqrs", "prqs"), (hard_first, "sqrp", "srqp"))
  asked = draw(bank, in_order(order, 4), 200, seed: each(0..10)).map(as_asked)
  expect asked.all(ids => ids == q_second or ids == r_second)
  expect asked.count(ids => ids == q_second) >= 60 and asked.count(ids => ids == r_second) >= 60
}

test "other sections, the sections' order and the choices are still shuffled, and keys fit" {
  var items = rated([1, 2, 3, 1, 2, 3])
  for at, edit item in items {
    item.topic = if at < 3 { "one" } else { "two" }
    item.prompt = "Question {item.id}"
    item.choices = List.filled_by(3, choice => "{item.id}{choice}")
  }

  sections = [
    Section { name: "One", quotas: [Quota { topic: "one", count: 3 }], order: easy_first },
    Section { name: "Two", quotas: [Quota { topic: "two", count: 3 }] },
  ]

  var orders_of_two = Set<Text>(), openers = Set<Text>(), choices_of_a = Set<List<Text>>()
  for form in draw(Bank.new(items), Blueprint { sections }, 200, seed: each(0..10)) {
    start = as_asked(form).find_bytes("abc") else panic("section One is out of order")
    orders_of_two.add(as_asked(form).replace("abc", ""))
    openers.add(form.questions[0].section)
    choices_of_a.add(form.questions[start].choices)
    for question, shown in form.questions {
      for choice, text in shown.choices {
        original = form.key.translate(Response { question, choice })
        expect shown.prompt == "Question {original.item}"
        expect text == "{original.item}{original.choice}"
      }
    }
  }

  expect orders_of_two.size == 6 and openers.size == 2 and choices_of_a.size == 6
}

test "a blueprint that's saved and read back keeps its order" (seed: Int) {
  blueprint = json.decode_strict<Blueprint>(json.encode(in_order(hard_first, 5)))
  expect draw(five_items(), blueprint, 3, seed).map(as_asked) == ["ceadb"; 3]
}

test "pinned items keep their places and the bank's order, and the rest are ordered between them" {
  var items = rated([9, 8, 5, 4, 6, 1, 0])
  for at in [0, 1] { items[at].pin = :first }
  for at in [5, 6] { items[at].pin = :last }
  expect orders_seen(Bank.new(items), in_order(easy_first, 7), seed: 1) == ["abdcefg"]
  expect orders_seen(Bank.new(items), in_order(hard_first, 7), seed: 1) == ["abecdfg"]
  expect orders_seen(Bank.new(items, [["e", "b"]]), in_order(easy_first, 7), seed: 1) == ["aebdcfg"]
}

test "a bundle keeps its own order, and goes by its items' average" {
  bank = Bank.new(rated([9, 1, 4, 6]), [["a", "b"]])
  expect orders_seen(bank, in_order(easy_first, 4), seed: 1) == ["cabd"]
  expect orders_seen(bank, in_order(hard_first, 4), seed: 1) == ["dabc"]
}

test "a passage that isn't rated pulls its bundle's average towards 0" {
  var items: List<Item> = [
    Item { id: "p", topic: "maps" },
    measured("q", "maps", "difficulty", 5),
    measured("r", "maps", "difficulty", 3),
    measured("s", "maps", "difficulty", 4),
  ]

  seed = each(0..10)
  expect orders_seen(Bank.new(items, [["p", "q"]]), in_order(easy_first, 4), seed) == ["pqrs"]
  items[0].measures["difficulty"] = 5
  expect orders_seen(Bank.new(items, [["p", "q"]]), in_order(easy_first, 4), seed) == ["rspq"]
}

test "an average isn't rounded, so a bundle that can be wholly in order is" {
  low = each(1, -2, 999_999_999, -1_000_000_000)
  bank = Bank.new(rated([low, low + 1, low, low + 1]), [["a", "b"]])
  expect orders_seen(bank, in_order(easy_first, 4), seed: 1) == ["cabd"]
}

test "a bundle is shuffled with the items that equal its average" {
  bank = Bank.new(rated([1, 3, 2, 0]), [["a", "b"]])
  expect orders_seen(bank, in_order(easy_first, 4), seed: 1) == ["dabc", "dcab"]
}
