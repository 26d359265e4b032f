import /tests/requests { roomy_request }
import ./search { Search }
import ./shortages { find_shortage }

test "a swap takes out only what's on the form, and leaves each topic as full as it was" {
  var rng = random.new(1), uneven = 0
  has_unwanted = each(false, true)
  for _ in 0..300 {
    request = roomy_request(edit rng)
    plan = Plan.new(request.bank(), request.blueprint)
    if not find_shortage(plan, 1).is_empty() { continue }
    var search = Search.new(plan, 1)
    if not search.fill_form(plan, edit rng) { continue }

    form = search.draft.open_form()
    on_form = plan.topics.map(topic => topic.pool.filter(unit => form.has(unit)))
    for unit in 0..plan.units.size {
      if not search.draft.is_available(plan, unit) { continue }
      unwanted: Size? = if has_unwanted { rng.choice(form) } else { none }
      swap = random_swap(search.draft, plan, on_form, unit, edit rng, unwanted) else continue
      after = form.filter(each => not swap.leaving.has(each)) + swap.joining
      expect after.has(unit) and Set.of(after).size == after.size
      if unwanted is some(other) { expect not after.has(other) }
      expect after.size == form.size - swap.leaving.size + swap.joining.size
      for number, topic in plan.topics {
        expect after.sum(each => plan.units[each].amount_of(number)) == topic.count
      }

      if swap.leaving.size != swap.joining.size { uneven += 1 }
    }
  }

  expect uneven > 200
}
