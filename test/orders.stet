// Draws 1,000 forms of 100 questions from a bank of 10,000 items, with and without an order.

import variedforms { Bank, Blueprint, Form, Item, Order, Quota, Section, draw }

fn difficulty_of(item: Size) -> Int { 37 * item % 1009 }

fn large_bank(topics: Size) -> Bank {
  Bank.new(List.filled_by(10_000, at => Item {
    id: "{at}",
    topic: "{at % topics}",
    choices: ["a", "b", "c", "d"],
    measures: Map.of_pairs([("points", 1), ("difficulty", difficulty_of(at))]),
  }))
}

// Each topic has a section of its own.
fn timed_draw(bank: Bank, topics: Size, order: Order?) -> (List<Form>, Duration) {
  sections = List.filled_by(topics, topic => Section {
    name: "Part {topic}",
    quotas: [Quota { topic: "{topic}", count: 100 / topics }],
    order,
  })

  start = Clock.monotonic()
  forms = draw(bank, Blueprint { sections }, 1000, seed: 1)
  (forms, Clock.monotonic() - start)
}

// A busy machine can spoil one comparison of times, so it has three tries.
fn check(topics: Size) {
  bank = large_bank(topics)
  for _ in 0..3 {
    (shuffled, plain_time) = timed_draw(bank, topics, none)
    (ordered, time) = timed_draw(bank, topics, :lowest_first("difficulty"))
    for number, form in ordered {
      if form.items.sorted() != shuffled[number].items.sorted() { panic("a form has other items") }
      for section in form.items.chunks(100 / topics) {
        if not section.map(difficulty_of).is_sorted() { panic("a section is out of order") }
      }
    }

    Console.print("{topics.with_noun("section", "sections")}: {time} ordered, {plain_time} not")
    if time <= plain_time * 2 + 100ms { return }
  }

  panic("ordering should add no noticeable time")
}

fn main() {
  for topics in [1, 10, 100] { check(topics) }
}
