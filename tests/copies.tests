// If no limit ties one form to another, a form that has been found can be had again and again.

import random { Rng }
import variedforms { Bank, Blocked, Response, draw }
import ./helpers { asking, ids_of, items_on }
import ./requests { Request, random_request, roomy_request, with_random_totals }

// Retired items stay so. Any other limit is removed, or is just loose enough to bar nothing.
fn without_limits(take request: Request, edit rng: Rng) -> Request {
  is_loose = rng.chance(0.3)
  request.blueprint.max_uses = if is_loose { request.count } else { none }
  request.blueprint.max_shared = if is_loose { request.length() } else { none }
  for edit item in request.items {
    if item.max_uses != 0 { item.max_uses = none }
  }

  request
}

// The bounds are small, so that the first form often takes all that there is.
test "a seed and a bound that give one form give any number, and otherwise fail in the same way" {
  set_time_limit(120s)
  var rng = random.new(1), found = 0, given_up = 0
  has_totals = each(false, true)
  for seed in 0..1500 {
    plain = if seed % 2 == 0 { random_request(edit rng) } else { roomy_request(edit rng) }
    limited = if has_totals { with_random_totals(plain, edit rng) } else { plain }
    request = without_limits(Request { ..limited, count: rng.between(2, 30) }, edit rng)
    bound = Size(rng.below(1 << rng.below(6)))
    bank = request.bank()
    _ = draw(bank, request.blueprint, 1, seed, bound) catch Blocked(blocked) {
      expect draw(bank, request.blueprint, request.count, seed, bound) fails Blocked(again)
        and again == blocked

      if blocked.outcome == :gave_up { given_up += 1 }
      continue
    }

    expect draw(bank, request.blueprint, request.count, seed, bound).size == request.count
    found += 1
  }

  expect found > 500 and given_up > 10
}

test "copies of a form are shuffled separately, and each has a key that fits it" {
  var items = items_on("a", 2) + items_on("k", 1)
  for edit item in items { item.choices = ["{item.id} 0", "{item.id} 1"] }
  bank = Bank.new(items, never_together: [["a0", "k0"]])
  forms = draw(bank, asking([("a", 1), ("k", 1)]), 200, seed: each(0..10), max_backtracks: 1)
  expect forms.size == 200
  expect Set.of(forms.map(form => ids_of(form).join(" "))) == Set<Text>.of(["a1 k0", "k0 a1"])

  var choices_of_k0 = Set<List<Text>>()
  for form in forms {
    for question, shown in form.questions {
      if form.key.item(question) == "k0" { choices_of_k0.add(shown.choices) }
      for choice, text in shown.choices {
        original = form.key.translate(Response { question, choice })
        expect text == "{original.item} {original.choice}"
      }
    }
  }

  expect choices_of_k0.size == 2
}
