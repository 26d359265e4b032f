// Banks, blueprints and expectations that several files of tests share.

import variedforms {
  Bank, Blocked, Blueprint, Form, Item, Order, Quota, Rule, Section, Total, draw,
}

// Makes items with ids such as "maps0" and "maps1".
pub fn items_on(topic: Str, count: Size) -> List<Item> {
  List.filled_by(count, at => Item { id: "{topic}{at}", topic })
}

pub fn measured(id: Str, topic: Str, measure: Text, value: Int) -> Item {
  Item { id, topic, measures: Map.of_pairs([(measure, value)]) }
}

// Makes a bank on maps that has so many bundles of each size. A bundle of one is a single item.
pub fn bundled_bank(sizes_and_counts: [(Size, Size)]) -> Bank {
  var items = List<Item>(), bundles = List<List<Text>>()
  for (size, count) in sizes_and_counts {
    for _ in 0..count {
      ids: List<Text> = List.filled_by(size, at => "maps{items.size + at}")
      items.extend(ids.map(id => Item { id, topic: "maps" }))
      if size > 1 { bundles.push(ids) }
    }
  }

  Bank.new(items, bundles)
}

// Makes a blueprint with one section.
pub fn asking(
  counts: [(Str, Size)],
  max_uses: Size? = none,
  max_shared: Size? = none,
) -> Blueprint {
  quotas = counts.map(((topic, count)) => Quota { topic, count })
  Blueprint { sections: [Section { name: "All", quotas }], max_uses, max_shared }
}

pub fn exactly(measure: Str, value: Int) -> Total { Total { measure, least: value, most: value } }

// Asks for ten items on maps that are worth exactly this much.
pub fn ten_worth(points: Int) -> Blueprint {
  Blueprint { ..asking([("maps", 10)]), totals: [exactly("points", points)] }
}

// Asks for so many items on maps, in this order.
pub fn in_order(order: Order, count: Size) -> Blueprint {
  var blueprint = asking([("maps", count)])
  blueprint.sections[0].order = order
  blueprint
}

// Makes a section that counts the topic of the same name.
pub fn section(name: Str, count: Size, is_pinned: Bool = false) -> Section {
  Section { name, quotas: [Quota { topic: name, count }], is_pinned }
}

pub fn ids_of(form: Form) -> List<Text> { form.key.entries.map(entry => entry.item) }

// Each form's ids, in order and run together.
pub fn spelled(forms: [Form]) -> List<Text> {
  forms.map(form => ids_of(form).sorted().join("")).sorted()
}

// Two forms are the same if they have the same items, in whatever order.
pub fn count_different(forms: [Form]) -> Size {
  Set.of(forms.map(form => form.items.sorted())).size
}

// For each item of the bank, how many of the forms have it.
pub fn count_uses(bank: Bank, forms: [Form]) -> List<Int> {
  List.filled_by(bank.items.size, item => forms.count(form => form.items.has(item)))
}

// Returns why a draw failed, or none if it didn't.
pub fn blockage(
  bank: Bank,
  blueprint: Blueprint,
  count: Size,
  max_backtracks: Size = 2000,
  seed: Int = 1,
) -> Blocked? {
  _ = draw(bank, blueprint, count, seed, max_backtracks) catch Blocked(blocked) { return blocked }

  none
}

// Expects `:impossible`, with just these rules blamed so many times each, and the first one named.
// Unless it's given some backtracks, the request has to be ruled out with none.
pub fn expect_impossible(
  bank: Bank,
  blueprint: Blueprint,
  count: Size,
  blames: [(Rule, Int)],
  max_backtracks: Size = 0,
  seed: Int = 1,
) {
  blocked = blockage(bank, blueprint, count, max_backtracks, seed) else panic("it found forms")
  expect blocked.outcome == :impossible and blocked.rule == blames[0].0
  expect blocked.blames.map(blame => (blame.rule, blame.times)) == blames
}
