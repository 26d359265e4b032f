// Requests with many forms, although items that are taken at random would nearly always meet an
// enemy.

import variedforms { Bank, Blueprint, draw }
import ./helpers { asking, items_on }

// Two counts, with either one listed first.
fn in_either_order(one: (Str, Size), other: (Str, Size)) -> Blueprint {
  asking(if each(false, true) { [one, other] } else { [other, one] })
}

// With 20 of each topic, this has 4,662 forms.
fn paired_bank() -> Bank {
  pairs: List<List<Text>> = List.filled_by(9, at => ["b{at}", "c{at}"])
  Bank.new(items_on("b", 25) + items_on("c", 25), never_together: pairs)
}

test "nine pairs of enemies don't keep a large class from getting its forms" {
  set_time_limit(120s)
  blueprint = in_either_order(("b", 20), ("c", 20))
  expect draw(paired_bank(), blueprint, 1000, seed: each(0..10)).size == 1000
}

test "the only form that there is can be had a hundred times" {
  set_time_limit(120s)
  bank = Bank.new(items_on("a", 20) + items_on("k", 10), never_together: [["a0", "k0"]])
  forms = draw(bank, in_either_order(("a", 19), ("k", 10)), 100, seed: each(0..10))
  expect forms.map(form => form.items.sorted())
    == List.filled(100, List<Size>.filled_by(29, at => at + 1))
}
