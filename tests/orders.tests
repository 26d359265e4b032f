// Sections that are asked in order of a measure.

import variedforms { Bank, Blueprint, Item, Order, Section, draw }
import ./helpers { asking, measured }

const easy_first = Order.lowest_first("difficulty")

// Makes an item on maps for each value, with the ids a, b, c and so on.
fn rated(difficulties: [Int]) -> List<Item> {
  List.filled_by(difficulties.size, at => {
    measured("abcdefgh"[at..at + 1], "maps", "difficulty", difficulties[at])
  })
}

fn five_items() -> Bank { Bank.new(rated([3, 1, 5, 2, 4])) }

fn in_order(order: Order, count: Size) -> Blueprint {
  var blueprint = asking([("maps", count)])
  blueprint.sections[0].order = order
  blueprint
}

test "a measure that no item has is refused by name, even if nothing would be ordered by it" {
  typo = each(Order.lowest_first("dificulty"), Order.highest_first("dificulty"))
  var on_empty = in_order(easy_first, 5)
  on_empty.sections.push(Section { name: "Empty", quotas: [], order: typo })
  blueprint = each(in_order(typo, 5), on_empty)
  expect draw(five_items(), blueprint, each(0, 1), seed: 1) fails :unknown_measure("dificulty")
}

test "a measure is known if any item has it, even one that isn't asked for" {
  bank = Bank.new([Item { id: "a", topic: "maps" }, measured("b", "other", "difficulty", 0)])
  expect draw(bank, in_order(easy_first, 1), 1, seed: 1)[0].items == [0]
}
