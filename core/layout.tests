import random
import ./banks { Item, Pin }
import ./blueprints { Quota, Section }
import /tests/helpers { section }

// Returns every order that comes up when the whole bank is arranged many times.
fn orders(bank: Bank, sections: [Section]) -> Set<Text> {
  blueprint = Blueprint { sections }
  plan = Plan.new(bank, blueprint)
  var rng = random.new(1), seen = Set<Text>()
  for _ in 0..200 {
    units = List<Size>.filled_by(plan.units.size, unit => unit).reversed()
    slots = arrange(bank, blueprint, plan, units, edit rng)
    seen.add(slots.map(slot => "{slot.section}{bank.items[slot.item].id}").join(" "))
  }

  seen
}

test "sections are shuffled around a pinned one, and each stays in one piece" {
  topics = ["A", "B", "C", "C"]
  bank = Bank.new(List.filled_by(4, at => Item { id: "{at}", topic: topics[at] }))
  expect orders(bank, [section("A", 1), section("B", 1, is_pinned: true), section("C", 2)])
    == Set<Text>.of(["A0 B1 C2 C3", "A0 B1 C3 C2", "C2 C3 B1 A0", "C3 C2 B1 A0"])
}

test "items are shuffled between the pinned ones, and a bundle moves as a whole" {
  var items = List.filled_by(7, at => Item { id: "{at}", topic: "A" })
  items[0].pin = :last
  items[4].pin = :first
  items[6].pin = :first
  bank = Bank.new(items, [["3", "1"], ["5", "6"]])
  expect orders(bank, [section("A", 7)])
    == Set<Text>.of(["A4 A5 A6 A2 A3 A1 A0", "A4 A5 A6 A3 A1 A2 A0"])
}

test "a section that asks for nothing doesn't move a pinned one" {
  topics = ["A", "B", "C"]
  bank = Bank.new(List.filled_by(3, at => Item { id: "{at}", topic: topics[at] }))
  var sections: List<Section> = [section("A", 1), section("B", 1, is_pinned: true), section("C", 1)]
  empty = each(section("D", 0), Section { name: "D", quotas: [] })
  sections.insert(each(0..4), Section { ..empty, is_pinned: each(false, true) })
  expect orders(bank, sections) == Set<Text>.of(["A0 B1 C2", "C2 B1 A0"])
}

test "a section with a count of 0 beside its others is still shuffled" {
  bank = Bank.new([Item { id: "0", topic: "A" }, Item { id: "1", topic: "B" }])
  var sections = [section("A", 1), section("B", 1)]
  sections[0].quotas.push(Quota { topic: "C", count: 0 })
  expect orders(bank, sections) == Set<Text>.of(["A0 B1", "B1 A0"])
}

test "items with the same pin keep the bank's order, even if one is late in its bundle" {
  var items = List.filled_by(3, at => Item { id: "{at}", topic: "A" })
  pin = each(Pin.first, Pin.last)
  items[1].pin = pin
  items[2].pin = pin
  expect orders(Bank.new(items, [["0", "2"]]), [section("A", 3)]) == Set<Text>.of(["A1 A0 A2"])
}
