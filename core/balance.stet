// Brings a full form within its totals, and rids it of any enemies that the draft has put off, by
// swapping some of its units for others.
//
// Each unit has a price, which is how much it has been used, and each clash or overspent budget has
// a penalty. A swap is made if it lowers their sum. The penalties start low and rise until none is
// left, so the swaps that do most for the least reuse come first.
//
// This only proposes a form. The draft refuses a swap that would break another rule, and then
// checks these exactly, so a failure here costs no more than a dead end.

import random { Rng }
import ./drafts { Draft }
import ./penalties { Penalties, net }
import ./plans { Plan }
import ./swaps { random_swap }

// These were chosen by trying requests of many shapes.
const max_sweeps = 32
const penalty_growth = 4.0
const partners_to_try = 16

// Each sweep offers the candidates a place, from the cheapest. A large bank is dealt into parts,
// and a sweep takes just one, since that usually has all the choice that it needs.
const least_part = 500
const max_parts = 8

// After this many sweeps the prices hardly matter, so one that changes nothing is stuck.
const priced_sweeps = 8

// After this many, it's enough for the form to meet its own totals, whatever that leaves for
// others.
const rationed_sweeps = 20

type Balance {
  // For each unit, the price of all of its items, on the same scale as the penalties.
  prices: List<F64>,
  penalties: Penalties,
  // For each topic, the form's units that have an item of it.
  on_form: List<List<Size>>,
  // Whether the latest sweep has made a swap.
  has_changed: Bool = false,
}

// The draft's open form has to be full, with some rule put off. It stays so.
pub fn balance(edit draft: Draft, plan: Plan, prices: [Int], edit rng: Rng) {
  penalties = Penalties.new(draft, plan)
  if penalties.sum == 0.0 { return }

  var candidates = List<Size>.filled_by(plan.units.size, unit => unit)
  candidates.retain(unit => plan.units[unit].uses_left(draft.uses(unit), 1) > 0)
  rng.shuffle(edit candidates)
  candidates.sort_by_int(unit => prices[unit])

  // A penalty grows with the square of a miss, and that can be about a budget's spread for each
  // unit.
  form = draft.open_form()
  price_range = prices[candidates[candidates.size - 1]] - prices[candidates[0]]
  scale = F64(4 * form.size) / F64(price_range + 1)
  var state = Balance {
    prices: List.filled_by(
      prices.size,
      unit => F64(prices[unit] * plan.units[unit].items.size) * scale,
    ),
    penalties,
    on_form: List.filled(plan.topics.size, List<Size>()),
  }

  state.list_by_topic(plan, [], form)
  draft.refill(plan)
  state.sweep_until_met(edit draft, plan, candidates, edit rng)

  // Now that there's no penalty, this brings in any cheaper units that keep it so.
  if state.penalties.sum == 0.0 {
    for unit in candidates { state.offer(edit draft, plan, unit, edit rng) }
  }
}

fn Balance.sweep_until_met(
  edit self,
  edit draft: Draft,
  plan: Plan,
  candidates: [Size],
  edit rng: Rng,
) {
  parts = (candidates.size / least_part).clamp(1, max_parts)
  for sweep in 0..max_sweeps {
    if sweep == rationed_sweeps { @penalties.drop_rations(draft) }
    if @penalties.sum == 0.0 { return }
    if sweep > priced_sweeps and not @has_changed { @kick(edit draft, plan, candidates, edit rng) }

    @has_changed = false
    for at in sweep % parts..candidates.size by parts {
      @offer(edit draft, plan, candidates[at], edit rng)
    }

    @penalties.raise(draft, penalty_growth)
  }
}

// Swaps the unit in, if it finds a way that's an improvement.
fn Balance.offer(edit self, edit draft: Draft, plan: Plan, unit: Size, edit rng: Rng) {
  if draft.is_decided[unit] { return }

  amounts = plan.units[unit].amounts
  topic = amounts[0].topic
  count = @on_form[topic].size
  var at = rng.below(count)

  // On a long form, chance would seldom come upon the last few partners that have an enemy.
  var unwanted: Size? = none
  if draft.clashes > 0 and next_with_enemy(draft, plan, @on_form[topic], at) is some(found) {
    at = found
    unwanted = @on_form[topic][at]
  }

  // A swap between different shapes takes longer to find, so only the first partner prompts one.
  if @penalties.sum > 0.0
      and plan.units[@on_form[topic][at]].amounts != amounts
      and random_swap(draft, plan, @on_form, unit, edit rng, unwanted) is some(swap)
      and @is_better(draft, plan, swap.leaving, swap.joining)
      and @exchange(edit draft, plan, swap.leaving, swap.joining) {
    return
  }

  for _ in 0..min(count, partners_to_try) {
    partner = @on_form[topic][at]
    at = if at + 1 < count { at + 1 } else { 0 }
    if @is_better(draft, plan, [partner], [unit])
        and plan.units[partner].amounts == amounts
        and @exchange(edit draft, plan, [partner], [unit]) {
      return
    }
  }
}

// Looks from `start` to the end of the units, and then from their beginning.
fn next_with_enemy(draft: Draft, plan: Plan, units: [Size], start: Int) -> Int? {
  for step in 0..units.size {
    at = (start + step) % units.size
    if draft.has_enemy(plan, units[at]) { return at }
  }

  none
}

// Makes a swap at random, to get away from a form that no single swap improves.
fn Balance.kick(edit self, edit draft: Draft, plan: Plan, candidates: [Size], edit rng: Rng) {
  for _ in 0..partners_to_try {
    unit = candidates[rng.below(candidates.size)]
    swap = random_swap(draft, plan, @on_form, unit, edit rng) else continue
    if @exchange(edit draft, plan, swap.leaving, swap.joining) { return }
  }
}

fn Balance.is_better(self, draft: Draft, plan: Plan, leaving: [Size], joining: [Size]) -> Bool {
  @penalties.is_worth(draft, plan, leaving, joining, net(leaving, joining, unit => @prices[unit]))
}

// Returns false, and changes nothing, if another rule forbids it.
fn Balance.exchange(
  edit self,
  edit draft: Draft,
  plan: Plan,
  leaving: [Size],
  joining: [Size],
) -> Bool {
  if not draft.exchange(plan, leaving, joining) { return false }

  @penalties.record(draft, plan, leaving, joining)
  @list_by_topic(plan, leaving, joining)
  @has_changed = true
  true
}

fn Balance.list_by_topic(edit self, plan: Plan, leaving: [Size], joining: [Size]) {
  for unit in leaving {
    for amount in plan.units[unit].amounts { @on_form[amount.topic].retain(each => each != unit) }
  }

  for unit in joining {
    for amount in plan.units[unit].amounts { @on_form[amount.topic].push(unit) }
  }
}
