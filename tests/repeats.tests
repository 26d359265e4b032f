// Forms differ whenever the rules let them.

import variedforms { Bank, Form, Item, draw }
import ./helpers { asking, count_different, ids_of, items_on }

const letters: [Str] = ["a", "b", "c", "d", "e"]

// Each form's ids, in order and run together.
fn spelled(forms: [Form]) -> List<Text> {
  forms.map(form => ids_of(form).sorted().join("")).sorted()
}

fn uses_of(item: Size, forms: [Form]) -> Int { forms.count(form => form.items.has(item)) }

test "30 of 243 possible forms all differ" {
  bank = Bank.new(letters.flat_map(topic => items_on(topic, 3)))
  forms = draw(bank, asking(letters.map(topic => (topic, 1))), 30, seed: each(0..100))
  expect count_different(forms) == 30
}

test "every possible form is drawn before any is repeated" {
  count: Size = each(10, 20, 30)
  forms = draw(Bank.new(items_on("maps", 6)), asking([("maps", 3)]), count, seed: each(0..50))
  expect forms.size == count and count_different(forms) == min(count, 20)
  for item in 0..6 { expect uses_of(item, forms) == count / 2 }
}

test "forms differ although they have to use the bank up exactly" {
  blueprint = asking([("maps", 3)], max_uses: 5)
  forms = draw(Bank.new(items_on("maps", 6)), blueprint, 10, seed: each(0..100))
  expect count_different(forms) == 10
  for item in 0..6 { expect uses_of(item, forms) == 5 }
}

test "a form is repeated only when a bundle and enemies leave no other" {
  bank = Bank.new(letters.map(id => Item { id, topic: "maps" }), [["a", "b"]], [["c", "d"]])
  seed = each(0..50)
  expect spelled(draw(bank, asking([("maps", 2)]), 3, seed)) == ["ab", "ce", "de"]

  four = spelled(draw(bank, asking([("maps", 2)]), 4, seed))
  expect four.size == 4 and Set.of(four) == Set<Text>.of(["ab", "ce", "de"])
}

test "a limit on reuse isn't broken to avoid a repeat" {
  var items = letters[..3].map(id => Item { id, topic: "maps" })
  items[0].max_uses = 1
  forms = spelled(draw(Bank.new(items), asking([("maps", 2)]), 3, seed: each(0..50)))
  expect forms == ["ab", "bc", "bc"] or forms == ["ac", "bc", "bc"]
}

test "with no backtracks to spend on different forms, every form is still returned" {
  set_time_limit(120s)
  bank = Bank.new(items_on("maps", 4))
  expect draw(bank, asking([("maps", 2)]), 100_000, seed: 1, max_backtracks: 0).size == 100_000
}
