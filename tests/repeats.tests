// Forms differ whenever the rules let them.

import variedforms { Bank, Item, draw }
import ./helpers { asking, count_different, count_uses, items_on, spelled }

const letters: [Str] = ["a", "b", "c", "d", "e"]

test "30 of 243 possible forms all differ" {
  bank = Bank.new(letters.flat_map(topic => items_on(topic, 3)))
  forms = draw(bank, asking(letters.map(topic => (topic, 1))), 30, seed: each(0..100))
  expect count_different(forms) == 30
}

test "every possible form is drawn before any is repeated" {
  count: Size = each(10, 20, 30)
  bank = Bank.new(items_on("maps", 6))
  forms = draw(bank, asking([("maps", 3)]), count, seed: each(0..50))
  expect forms.size == count and count_different(forms) == min(count, 20)
  expect count_uses(bank, forms) == List.filled(6, count / 2)
}

test "forms differ although they have to use the bank up exactly" {
  bank = Bank.new(items_on("maps", 6))
  forms = draw(bank, asking([("maps", 3)], max_uses: 5), 10, seed: each(0..100))
  expect count_different(forms) == 10
  expect count_uses(bank, forms) == List.filled(6, 5)
}

test "a form is repeated only when a bundle and enemies leave no other" {
  bank = Bank.new(letters.map(id => Item { id, topic: "maps" }), [["a", "b"]], [["c", "d"]])
  seed = each(0..50)
  expect spelled(draw(bank, asking([("maps", 2)]), 3, seed)) == ["ab", "ce", "de"]

  four = spelled(draw(bank, asking([("maps", 2)]), 4, seed))
  expect four.size == 4 and Set.of(four) == Set<Text>.of(["ab", "ce", "de"])
}

test "a limit on reuse isn't broken to avoid a repeat" {
  var items = letters[..3].map(id => Item { id, topic: "maps" })
  items[0].max_uses = 1
  forms = spelled(draw(Bank.new(items), asking([("maps", 2)]), 3, seed: each(0..50)))
  expect forms == ["ab", "bc", "bc"] or forms == ["ac", "bc", "bc"]
}

test "with no backtracks to spend on different forms, every form is still returned" {
  set_time_limit(120s)
  bank = Bank.new(items_on("maps", 4))
  expect draw(bank, asking([("maps", 2)]), 100_000, seed: 1, max_backtracks: 0).size == 100_000
}

test "avoiding repeats leaves the reuse nearly even" {
  bank = Bank.new(letters.flat_map(topic => items_on(topic, 3)))
  forms = draw(bank, asking(letters.map(topic => (topic, 1))), 30, seed: each(0..100))
  expect count_uses(bank, forms).all(times => 9 <= times <= 11)
}

test "hundreds of forms differ when that takes nearly all that there are, and every use" {
  bank = Bank.new(letters.flat_map(topic => items_on(topic, 3)))
  blueprint = asking(letters.map(topic => (topic, 1)), max_uses: 80)
  expect count_different(draw(bank, blueprint, 240, seed: each(0..5))) == 240
}

// There are 56 forms without the four scarce items, and 12 with them if no two ever meet.
test "items with few uses are kept apart, if that's what it takes for the forms to differ" {
  var items = items_on("maps", 12)
  for edit item in items[..4] { item.max_uses = 3 }
  expect count_different(draw(Bank.new(items), asking([("maps", 3)]), 68, seed: each(0..5))) == 68
}

// The last item is an enemy of two families, and a form needs one of each.
test "an item that can't be placed, and so is always the least used, doesn't cause repeats" {
  var families: List<List<Text>> =
    List.filled_by(5, family => { List.filled_by(4, at => "maps{4 * family + at}") })

  for edit family in families[..2] { family.push("maps20") }
  bank = Bank.new(items_on("maps", 21), never_together: families)
  expect count_different(draw(bank, asking([("maps", 5)]), 500, seed: each(0..3))) == 500
}

test "a limit on overlap that allows repeats doesn't cause them" {
  blueprint = asking([("maps", 3)], max_shared: 3)
  forms = draw(Bank.new(items_on("maps", 6)), blueprint, 20, seed: each(0..10))
  expect count_different(forms) == 20
}

test "when the backtracks run out, the different forms that they have found are kept" {
  bank = Bank.new(items_on("maps", 12))
  bounds: [Size] = [0, 100, 10_000]
  seed = each(0..3)
  counts = bounds.map(bound => count_different(draw(bank, asking([("maps", 6)]), 924, seed, bound)))
  expect counts[0] < counts[1] < counts[2] and counts[2] == 924
}

test "the search for different forms stops once there are no more, however long it may go on" {
  forever: Size = 1 << 56
  var items = items_on("maps", 6)
  expect count_different(draw(Bank.new(items), asking([("maps", 3)]), 30, 1, forever)) == 20

  items[0].max_uses = 1
  expect count_different(draw(Bank.new(items[..3]), asking([("maps", 2)]), 5, 1, forever)) == 2
}
