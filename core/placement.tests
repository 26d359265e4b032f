import ./banks { Item }
import ./keys { Key }
import /tests/helpers { section }

// Reads a form such as "A0 B1", which asks item 0 in section A and then item 1 in section B.
fn form_of(layout: Str) -> Form {
  words = layout.words().list()
  Form {
    questions: words.map(word => Question { section: word[..1], prompt: "", choices: [] }),
    items: words.map(word => Size(word[1..].to_int() else panic("not a number"))),
    key: Key { entries: [] },
  }
}

// Section B is pinned, and is the second of those that ask for anything.
fn accepts_sections(layout: Str) -> Bool {
  topics = ["A", "B", "C", "C"]
  bank = Bank.new(List.filled_by(4, at => Item { id: "{at}", topic: topics[at] }))
  sections = [section("D", 0), section("A", 1), section("B", 1, is_pinned: true), section("C", 2)]
  check_placement(bank, Blueprint { sections }, [form_of("A0 B1 C2 C3"), form_of(layout)])
}

test "sections may be in any order around a pinned one" {
  expect accepts_sections(each("A0 B1 C2 C3", "C3 C2 B1 A0"))
}

test "a pinned section that has moved is caught" {
  expect not accepts_sections(each("B1 A0 C2 C3", "A0 C2 C3 B1"))
}

test "a section that's split or missing is caught" {
  expect not accepts_sections(each("C2 B1 A0 C3", "C2 B1 C3", "A0 B1", ""))
}

test "a question in the wrong section is caught" {
  expect not accepts_sections(each("A2 B1 C0 C3", "A0 B1 B2 C3", "D0 B1 C2 C3", "Z0 B1 C2 C3"))
}

// Item 0 is pinned first, and so is 1 by its bundle with 2. Item 6 is pinned last by its bundle.
fn accepts_items(layout: Str) -> Bool {
  var items = List.filled_by(8, at => Item { id: "{at}", topic: if at < 7 { "A" } else { "B" } })
  items[0].pin = :first
  items[2].pin = :first
  items[5].pin = :last
  blueprint = Blueprint { sections: [section("A", 7), section("B", 1)] }
  check_placement(Bank.new(items, [["1", "2"], ["5", "6"]]), blueprint, [form_of(layout)])
}

test "an item's pin is about its own section, and not the form" {
  expect accepts_items(each("A0 A1 A2 A3 A4 A5 A6 B7", "B7 A0 A1 A2 A4 A3 A5 A6"))
}

test "a pinned item or bundle that's out of place is caught" {
  expect not accepts_items("A3 A0 A1 A2 A4 A5 A6 B7")
  expect not accepts_items("A0 A3 A1 A2 A4 A5 A6 B7")
  expect not accepts_items("B7 A0 A1 A2 A3 A5 A6 A4")
  expect not accepts_items("A5 A6 A0 A1 A2 A3 A4 B7")
}

// Items 0 to 5 are in section A, which is ordered, and 6 and 7 are in B, which isn't. Item 0 is
// pinned first and 5 last. Items 3 and 4 are a bundle, whose average is between those of 1 and 2.
fn accepts_order(order: Order, layout: Str) -> Bool {
  values = [9, 0, 1, 3, -2, -9, 2, 1]
  var items = List.filled_by(8, at => Item { id: "{at}", topic: if at < 6 { "A" } else { "B" } })
  for at, value in values {
    if value != 0 { items[at].measures["hard"] = value }
  }

  items[0].pin = :first
  items[5].pin = :last
  blueprint = Blueprint { sections: [Section { ..section("A", 6), order }, section("B", 2)] }
  check_placement(Bank.new(items, [["3", "4"]]), blueprint, [form_of(layout)])
}

test "an order leaves out pinned items, other sections and the inside of a bundle" {
  expect accepts_order(:lowest_first("hard"), "A0 A1 A3 A4 A2 A5 B6 B7")
  expect accepts_order(:highest_first("hard"), "B7 B6 A0 A2 A3 A4 A1 A5")
}

test "an item or a bundle that's out of order is caught" {
  expect not accepts_order(:highest_first("hard"), "A0 A1 A3 A4 A2 A5 B6 B7")
  order = each(Order.lowest_first("hard"), Order.highest_first("hard"))
  middle = each("A3 A4 A1 A2", "A1 A2 A3 A4", "A3 A4 A2 A1", "A2 A1 A3 A4")
  expect not accepts_order(order, "B6 B7 A0 {middle} A5")
}
