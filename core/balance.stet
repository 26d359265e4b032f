// Brings a full form within its totals, by swapping some of its units for others.
//
// Each unit has a price, which is how much it has been used, and each budget that's overspent has a
// penalty. A swap is made if it lowers their sum. The penalties start low and rise until the totals
// are met, so the swaps that do most for the least reuse come first.
//
// This only proposes a form. The draft refuses a swap that would break another rule, and then
// checks the totals exactly, so a failure here costs no more than a dead end.

import random { Rng }
import ./drafts { Draft }
import ./plans { Plan }
import ./swaps { random_swap }

// These were chosen by trying requests of many shapes.
const max_sweeps = 32
const penalty_growth = 4.0
const partners_to_try = 16

// Each sweep offers the candidates a place, from the cheapest. A large bank is dealt into parts,
// and a sweep takes just one, since that usually has all the choice that it needs.
const least_part = 500
const max_parts = 8

// After this many sweeps the prices hardly matter, so one that changes nothing is stuck.
const patient_sweeps = 8

// How far a budget is overspent, and how much that matters.
type Gauge { excess: F64, weight: F64 }

fn Gauge.penalty(self, change: F64) -> F64 {
  excess = @excess + change
  if excess > 0.0 { @weight * excess * excess } else { 0.0 }
}

type Balance {
  // For each unit, the price of each of its items.
  prices: List<Int>,
  // For each topic, the form's units that have an item of it.
  on_form: List<List<Size>>,
  // There's a gauge for each budget, and `penalty` is the sum of their penalties.
  gauges: List<Gauge>,
  penalty: F64 = 0.0,
  // Whether the latest sweep has made a swap.
  has_changed: Bool = false,
}

// The draft's open form has to be full and rough, and it stays so.
pub fn balance(edit draft: Draft, plan: Plan, take prices: List<Int>, edit rng: Rng) {
  if not draft.is_overspent() { return }

  var candidates = List<Size>.filled_by(plan.units.size, unit => unit)
  candidates.retain(unit => plan.units[unit].uses_left(draft.uses(unit), 1) > 0)
  rng.shuffle(edit candidates)
  candidates.sort_by_int(unit => prices[unit])
  price_range = prices[candidates[candidates.size - 1]] - prices[candidates[0]]

  draft.refill(plan)
  var state = Balance.new(draft, plan, prices, price_range)
  parts = (candidates.size / least_part).clamp(1, max_parts)
  for sweep in 0..max_sweeps {
    if state.penalty == 0.0 { break }
    if sweep > patient_sweeps and not state.has_changed {
      state.kick(edit draft, plan, candidates, edit rng)
    }

    state.has_changed = false
    for at in sweep % parts..candidates.size by parts {
      state.offer(edit draft, plan, candidates[at], edit rng)
    }

    state.raise_penalties()
  }

  // Now that the totals are met, this brings in any cheaper units that keep them so.
  if state.penalty == 0.0 {
    for unit in candidates { state.offer(edit draft, plan, unit, edit rng) }
  }
}

fn Balance.new(draft: Draft, plan: Plan, take prices: List<Int>, price_range: Int) -> Balance {
  form = draft.open_form()
  weight = F64(price_range + 1) / F64(4 * form.size)
  var state = Balance {
    prices,
    on_form: List.filled(plan.topics.size, List<Size>()),
    gauges: plan.budgets.map(budget => Gauge {
      excess: -F64(budget.limit),
      weight: weight / F64(budget.step).powi(2),
    }),
  }

  state.record(plan, [], form)
  state
}

// Swaps the unit in, if it finds a way that's an improvement.
fn Balance.offer(edit self, edit draft: Draft, plan: Plan, unit: Size, edit rng: Rng) {
  if draft.is_decided[unit] { return }

  amounts = plan.units[unit].amounts
  topic = amounts[0].topic
  count = @on_form[topic].size
  var at = rng.below(count)

  // A swap between different shapes takes longer to find, so only the first partner prompts one.
  if @penalty > 0.0
      and plan.units[@on_form[topic][at]].amounts != amounts
      and random_swap(draft, plan, @on_form, unit, edit rng) is some(swap)
      and @is_better(plan, swap.leaving, swap.joining)
      and @exchange(edit draft, plan, swap.leaving, swap.joining) {
    return
  }

  for _ in 0..min(count, partners_to_try) {
    at = if at + 1 < count { at + 1 } else { 0 }
    partner = @on_form[topic][at]
    if @is_better(plan, [partner], [unit])
        and plan.units[partner].amounts == amounts
        and @exchange(edit draft, plan, [partner], [unit]) {
      return
    }
  }
}

// Makes a swap at random, to get away from a form that no single swap improves.
fn Balance.kick(edit self, edit draft: Draft, plan: Plan, candidates: [Size], edit rng: Rng) {
  for _ in 0..partners_to_try {
    unit = candidates[rng.below(candidates.size)]
    swap = random_swap(draft, plan, @on_form, unit, edit rng) else continue
    if @exchange(edit draft, plan, swap.leaving, swap.joining) { return }
  }
}

// The units have to be of one section, which means that they list the same budgets.
fn Balance.is_better(self, plan: Plan, leaving: [Size], joining: [Size]) -> Bool {
  var change = F64(net(leaving, joining, unit => @prices[unit] * plan.units[unit].items.size))

  // Each gauge's present penalty is taken off as it's reached, so this is the least change
  // possible.
  var best_case = change - @penalty
  for at, cost in plan.units[joining[0]].costs {
    if best_case >= 0.0 { return false }

    gauge = @gauges[cost.budget]
    penalty = gauge.penalty(F64(net(leaving, joining, unit => plan.units[unit].costs[at].amount)))
    if penalty > 0.0 and @penalty == 0.0 { return false }
    best_case += penalty
    change += penalty - gauge.penalty(0.0)
  }

  change < 0.0
}

fn net(leaving: [Size], joining: [Size], value_of: fn(Size) -> Int) -> Int {
  joining.sum(value_of) - leaving.sum(value_of)
}

// Returns false, and changes nothing, if another rule forbids it.
fn Balance.exchange(
  edit self,
  edit draft: Draft,
  plan: Plan,
  leaving: [Size],
  joining: [Size],
) -> Bool {
  if not draft.exchange(plan, leaving, joining) { return false }
  @record(plan, leaving, joining)
  @has_changed = true
  true
}

fn Balance.record(edit self, plan: Plan, leaving: [Size], joining: [Size]) {
  for unit in leaving {
    for amount in plan.units[unit].amounts { @on_form[amount.topic].retain(each => each != unit) }
    for cost in plan.units[unit].costs { @gauges[cost.budget].excess -= F64(cost.amount) }
  }

  for unit in joining {
    for amount in plan.units[unit].amounts { @on_form[amount.topic].push(unit) }
    for cost in plan.units[unit].costs { @gauges[cost.budget].excess += F64(cost.amount) }
  }

  @add_up_penalties()
}

fn Balance.raise_penalties(edit self) {
  for edit gauge in @gauges {
    if gauge.excess > 0.0 { gauge.weight *= penalty_growth }
  }

  @add_up_penalties()
}

fn Balance.add_up_penalties(edit self) { @penalty = @gauges.sum(gauge => gauge.penalty(0.0)) }
