// Mistakes in a blueprint, which are refused with a BlueprintError before any search.

import variedforms { Bank, Blueprint, BlueprintError, Item, Order, Quota, Section, Total, draw }
import ./helpers { asking, exactly, in_order, items_on, measured, section }

fn rated_bank(measure: Text) -> Bank {
  Bank.new(List.filled_by(5, at => measured("{at}", "maps", measure, at + 1)))
}

// A mistake is refused whatever the seed, and whether one form is asked for or none.
fn expect_refused(bank: Bank, blueprint: Blueprint, expected: BlueprintError) {
  for count in 0..2 {
    for seed in 0..10 {
      expect draw(bank, blueprint, count, seed) fails BlueprintError(error) and error == expected
    }
  }
}

fn expect_totals_refused(totals: [Total], expected: BlueprintError) {
  var in_section = asking([("maps", 2)])
  in_section.sections[0].totals = totals
  expect_refused(rated_bank("points"), in_section, expected)
  expect_refused(rated_bank("points"), Blueprint { ..asking([("maps", 2)]), totals }, expected)
}

test "a mistake in a total is refused by its measure, even for no forms" {
  expect_totals_refused([exactly("pionts", 6)], :unknown_measure("pionts"))
  expect_totals_refused(
    [Total { measure: "points", least: 7, most: 6 }],
    :least_above_most("points"),
  )
  expect_totals_refused([Total { measure: "points" }], :total_without_ends("points"))
  expect_totals_refused([exactly("points", 6), exactly("points", 6)], :duplicate_total("points"))
}

test "a total's measure is known if any item has it, and the form and a section may both total it" {
  bank = Bank.new(rated_bank("points").items + [measured("z", "other", "hard", 0)])
  var blueprint = asking([("maps", 2)])
  blueprint.totals = [exactly("hard", 0), exactly("points", 6)]
  blueprint.sections[0].totals = [exactly("points", 6)]
  expect draw(bank, blueprint, 1, seed: 1).size == 1
}

test "an order by a measure that no item has is refused, even if nothing would be ordered by it" {
  typo = each(Order.lowest_first("dificulty"), Order.highest_first("dificulty"))
  var on_empty = in_order(:lowest_first("difficulty"), 5)
  on_empty.sections.push(Section { name: "Empty", quotas: [], order: typo })
  blueprint = each(in_order(typo, 5), on_empty)
  expect_refused(rated_bank("difficulty"), blueprint, :unknown_measure("dificulty"))
}

test "an order's measure is known if any item has it, even one that isn't asked for" {
  bank = Bank.new([Item { id: "a", topic: "maps" }, measured("b", "other", "difficulty", 0)])
  expect draw(bank, in_order(:lowest_first("difficulty"), 1), 1, seed: 1)[0].items == [0]
}

test "a topic is counted twice even if one of the counts is 0" {
  sections = [section("a", 2), Section { name: "Other", quotas: [Quota { topic: "a", count: 0 }] }]
  expect_refused(Bank.new(items_on("a", 2)), Blueprint { sections }, :duplicate_topic("a"))
}

test "of several mistakes, a section's name is refused first, then a bundle, a total and an order" {
  items = items_on("a", 1) + items_on("b", 1)
  bundled = Bank.new(items, [["a0", "b0"]])
  var blueprint = Blueprint {
    sections: [
      Section { ..section("a", 1), name: "S", order: :lowest_first("typo") },
      Section { ..section("b", 1), name: "S" },
    ],
    totals: [Total { measure: "points" }],
  }

  expect_refused(bundled, blueprint, :duplicate_section("S"))
  blueprint.sections[1].name = "T"
  expect_refused(bundled, blueprint, :bundle_spans_sections(["a0", "b0"]))
  expect_refused(Bank.new(items), blueprint, :total_without_ends("points"))
  blueprint.totals.clear()
  expect_refused(Bank.new(items), blueprint, :unknown_measure("typo"))
}
