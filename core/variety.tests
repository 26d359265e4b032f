import random
import variedforms { Blocked, draw }
import ./copies { allows_copies, find_forms }
import ./search { choose_units }
import /tests/helpers { asking, bundled_bank, count_different }
import /tests/requests { crowded_request, random_request, with_random_totals }

// `draw` checks every other rule itself, and panics if one is broken.
test "however few backtracks there are, looking for new forms loses none, and changes no failure" {
  set_time_limit(120s)
  var rng = random.new(1), improved = 0
  has_totals = each(false, true)

  // Totals leave fewer of the requests with any forms to choose among.
  for seed in 0..if has_totals { 4000 } else { 1500 } {
    plain = if seed % 3 == 0 { random_request(edit rng) } else { crowded_request(edit rng) }
    request = if has_totals { with_random_totals(plain, edit rng) } else { plain }
    bound = Size(rng.below(1 << rng.below(8)))
    plan = Plan.new(request.bank(), request.blueprint)
    var same_rng = random.new(seed)
    may_copy = allows_copies(request.bank(), request.blueprint, request.count)
    found = find_forms(plan, request.count, may_copy, bound, edit same_rng) catch expected {
      expect draw(request.bank(), request.blueprint, request.count, seed, bound) fails Blocked {
        outcome,
        blames,
        ..,
      }
        and outcome == expected.outcome
        and blames == expected.blames
      continue
    }

    forms = draw(request.bank(), request.blueprint, request.count, seed, bound)
    gain = count_different(forms) - Set.of(found.forms.map(form => form.sorted())).size
    expect forms.size == request.count and gain >= 0
    if found.backtracks_left == 0 { expect gain == 0 }
    if gain > 0 { improved += 1 }
  }

  expect improved > 50
}

test "trading stops once it has found the last form that there is" {
  plan = Plan.new(bundled_bank([(1, 6)]), asking([("maps", 3)]))
  var rng = random.new(each(0..100))
  var variety = Variety { batch: Batch.new(plan.units.size), backtracks_left: 100_000 }
  variety.batch.add_all(choose_units(plan, 30, 0, edit rng).forms)
  variety.trade(plan, edit rng)
  expect variety.batch.different.size == 20 and variety.backtracks_left > 90_000
}
