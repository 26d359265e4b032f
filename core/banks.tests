fn plain(ids: [Str]) -> List<Item> { ids.map(id => Item { id, topic: "any" }) }

test "bundles and groups are found by their ids, in the order given" {
  bank = Bank.new(plain(["a", "b", "c"]), [["c", "a"]], [["a", "b"]])
  expect bank.bundles == [[2, 0]] and bank.never_together == [[0, 1]]
}

test "a bank may be empty, and so may a bundle or a group" {
  expect Bank.new([]).items.is_empty()
  expect Bank.new(plain(["a"]), [[]], [[], ["a"]]).items.size == 1
}

test "a mistake in an id is refused" {
  items = plain(["a", "b", "c"])
  expect Bank.new(plain(["a", "b", "a"])) fails :duplicate_id("a")
  expect Bank.new(items, [["a", "z"]]) fails :unknown_id("z")
  expect Bank.new(items, never_together: [["z", "a"]]) fails :unknown_id("z")
  expect Bank.new(items, [["a", "a"]]) fails :listed_twice("a")
  expect Bank.new(items, never_together: [["b", "b"]]) fails :listed_twice("b")
}

test "only a choice that exists can be pinned" {
  item = Item { id: "a", topic: "any", choices: ["yes", "no"], pinned_choices: [1] }
  expect Bank.new([item]).items == [item]
  expect Bank.new([Item { ..item, pinned_choices: [2] }]) fails :no_such_pinned_choice("a")
}

fn worth(points: Int) -> Item {
  Item { id: "a", topic: "any", measures: Map.of_pairs([("hard", 1), ("points", points)]) }
}

test "a measure may be up to a billion either way" {
  item = worth(each(1_000_000_000, -1_000_000_000))
  expect Bank.new([item]).items == [item]

  beyond = each(1_000_000_001, -1_000_000_001, Int.max_value(), Int.min_value())
  expect Bank.new([worth(beyond)]) fails :measure_out_of_range("a")
}

test "a bundle that no form could show is refused" {
  var items = plain(["a", "b", "c"])
  expect Bank.new(items, [["a", "b"], ["b", "c"]]) fails :in_two_bundles("b")
  expect Bank.new(items, [["a", "b"]], [["a", "c", "b"]]) fails :bundled_with_enemy("b")

  items[0].pin = :first
  items[2].pin = :last
  expect Bank.new(items, [["a", "b", "c"]]) fails :opposite_pins("c")
}

test "a bundle takes the pin of any of its items" {
  var items = plain(["a", "b", "c"])
  items[1].pin = :last
  bank = Bank.new(items, [["a", "b"]])
  expect bank.pin_of([0, 1]) == :last and bank.pin_of([2]) == :free
}
