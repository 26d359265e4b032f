// Swaps between bundles of different shapes, such as one of three for a pair and a single item.

import random { Rng }
import ./drafts { Draft }
import ./plans { Plan }

pub data Swap { leaving: List<Size>, joining: List<Size> }

// Looks at random for a swap that brings in this unit, takes out any that's `unwanted`, and leaves
// each topic with as many items as it had. `on_form` has the open form's units for each topic. No
// other rule is checked.
pub fn random_swap(
  draft: Draft,
  plan: Plan,
  on_form: [List<Size>],
  unit: Size,
  edit rng: Rng,
  unwanted: Size? = none,
) -> Swap? {
  var swap = Swap { leaving: [], joining: [unit] }, surplus = List<Surplus>()
  add_surplus(edit surplus, plan, unit, 1)

  // A large bundle may have to be exchanged for as many single items.
  var largest = plan.units[unit].items.size, tries = 0
  if unwanted is some(other) {
    swap.leaving.push(other)
    add_surplus(edit surplus, plan, other, -1)
    largest = max(largest, plan.units[other].items.size)
  }

  while surplus.first_where(each => each.count != 0) is some(uneven) {
    if tries == 8 + 2 * largest { return none }
    tries += 1

    has_too_many = uneven.count > 0
    other = try rng.choice(
      if has_too_many { on_form[uneven.topic] } else { plan.topics[uneven.topic].pool }
    )

    if has_too_many {
      if swap.leaving.has(other) { continue }
      swap.leaving.push(other)
    } else {
      if swap.joining.has(other) or not draft.is_available(plan, other) { continue }
      swap.joining.push(other)
    }

    add_surplus(edit surplus, plan, other, if has_too_many { -1 } else { 1 })
    largest = max(largest, plan.units[other].items.size)
  }

  swap
}

// How many more items a topic would have after the swap, which may be negative.
data Surplus { topic: Size, count: Int }

fn add_surplus(edit surplus: List<Surplus>, plan: Plan, unit: Size, sign: Int) {
  for amount in plan.units[unit].amounts {
    if edit surplus.first_where(each => each.topic == amount.topic) is some(found) {
      found.count += sign * amount.count
    } else {
      surplus.push(Surplus { topic: amount.topic, count: sign * amount.count })
    }
  }
}
