// The item bank: the items, and which of them belong together or apart.

import json { Json }

// Where an item goes in its section. Items with the same pin keep the bank's order.
pub type Pin = free | first | last

pub data Item {
  id: Text,
  topic: Text,
  prompt: Text = "",
  choices: List<Text> = [],
  // The positions of the choices that aren't shuffled, such as a final "None of these".
  pinned_choices: List<Size> = [],
  pin: Pin = :free,
  // The most forms that may have this item. It replaces the blueprint's limit.
  max_uses: Size? = none,
  // Numbers such as points or seconds, for a total to add up or a section to be ordered by. One
  // that's left out counts as 0.
  measures: Map<Text, Int> = Map(),
}

const max_measure = 1_000_000_000

pub Item is Json

// Each case holds the id of the item that's at fault.
pub type BankError =
  | duplicate_id(Text)
  | unknown_id(Text)
  | no_such_pinned_choice(Text)
  | measure_out_of_range(Text)
  | listed_twice(Text)
  | in_two_bundles(Text)
  | bundled_with_enemy(Text)
  | opposite_pins(Text)

BankError is Shown {
  fn text(self) -> Text {
    match self {
      :duplicate_id(id) => "two items have the id {id}"
      :unknown_id(id) => "no item has the id {id}"
      :no_such_pinned_choice(id) => "item {id} pins a choice that it doesn't have"
      :measure_out_of_range(id) => "item {id} has a measure beyond a billion either way"
      :listed_twice(id) => "item {id} is listed twice in one bundle or group"
      :in_two_bundles(id) => "item {id} is in two bundles"
      :bundled_with_enemy(id) => "item {id} is bundled with an item that it must never meet"
      :opposite_pins(id) => "the bundle of item {id} is pinned both first and last"
    }
  }
}

// Bundles and groups are kept as positions in `items`.
pub type Bank {
  pub readonly items: List<Item>,
  pub readonly bundles: List<List<Size>>,
  pub readonly never_together: List<List<Size>>,
}
  // A key names an item by its id, so an id can only mean one item.
  claim has_unique_ids(@items)

// A form has all of a bundle or none of it, and at most one item of each never_together group.
// Both are given as lists of ids.
pub fn Bank.new(
  items: [Item],
  bundles: [List<Text>] = [],
  never_together: [List<Text>] = [],
) -> Bank fails BankError {
  claim if succeeds { result.items == items }
  claim if succeeds { has_unique_ids(items) }
  claim if succeeds { all_refer_to(items, result.bundles, bundles) }
  claim if succeeds { all_refer_to(items, result.never_together, never_together) }

  positions = positions_by_id(items)
  for item in items {
    if item.pinned_choices.any(choice => choice >= item.choices.size) {
      fail :no_such_pinned_choice(item.id)
    }

    if item.measures.any((_, value) => value < -max_measure or value > max_measure) {
      fail :measure_out_of_range(item.id)
    }
  }

  bank = Bank {
    items,
    bundles: look_up_all(positions, bundles),
    never_together: look_up_all(positions, never_together),
  }

  bank.check_bundles()
  bank
}

fn positions_by_id(items: [Item]) -> Map<Text, Size> fails BankError {
  claim if succeeds { has_unique_ids(items) }
  claim if succeeds {
    every id, at in result { at < items.size and items[at].id == id }
  }

  var positions = Map<Text, Size>()
  for at, item in items {
    invariant every id, found in positions { found < at and items[found].id == id }

    if positions.has(item.id) { fail :duplicate_id(item.id) }
    positions[item.id] = at
  }

  positions
}

fn look_up_all(positions: Map<Text, Size>, lists: [List<Text>]) -> List<List<Size>>
    fails BankError {
  var found = List<List<Size>>()
  for ids in lists { found.push(look_up(positions, ids)) }
  found
}

fn look_up(positions: Map<Text, Size>, ids: [Text]) -> List<Size> fails BankError {
  var found = List<Size>(), seen = Set<Size>()
  for id in ids {
    at = positions.get(id) else fail :unknown_id(id)
    if seen.has(at) { fail :listed_twice(id) }
    seen.add(at)
    found.push(at)
  }

  found
}

// Refuses bundles that no form could show as they were given.
fn Bank.check_bundles(self) fails BankError {
  var bundle_of = Map<Size, Size>()
  for number, bundle in @bundles {
    pin = @pin_of(bundle)
    for at in bundle {
      item = @items[at]
      if bundle_of.has(at) { fail :in_two_bundles(item.id) }
      if item.pin != :free and item.pin != pin { fail :opposite_pins(item.id) }
      bundle_of[at] = number
    }
  }

  for group in @never_together {
    var bundles_met = Set<Size>()
    for at in group {
      bundle = bundle_of.get(at) else continue
      if bundles_met.has(bundle) { fail :bundled_with_enemy(@items[at].id) }
      bundles_met.add(bundle)
    }
  }
}

internal fn Bank.has_measure(self, measure: Str) -> Bool {
  @items.any(item => item.measures.has(measure))
}

internal fn Bank.ids_of(self, items: [Size]) -> List<Text> { items.map(item => @items[item].id) }

// Pinning one item of a bundle pins all of it.
pub fn Bank.pin_of(self, bundle: [Size]) -> Pin {
  pinned = bundle.first_where(at => @items[at].pin != :free) else return :free
  @items[pinned].pin
}

spec fn has_unique_ids(items: [Item]) -> Bool {
  every i in 0..items.size {
    every j in 0..i { items[i].id != items[j].id }
  }
}

spec fn all_refer_to(items: [Item], found: [List<Size>], lists: [List<Text>]) -> Bool {
  found.size == lists.size and every i, ids in lists { refers_to(items, found[i], ids) }
}

spec fn refers_to(items: [Item], found: [Size], ids: [Text]) -> Bool {
  found.size == ids.size and every i, at in found { at < items.size and items[at].id == ids[i] }
}
