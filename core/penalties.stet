// How far a full form is from meeting its totals and from keeping enemies apart, as one number for
// balancing to bring down to 0.

import ./drafts { Draft }
import ./plans { Plan }
import ./rations { Ration, ration_for }

// How far a budget or a ration is overspent, and how much that matters.
type Gauge { excess: F64, weight: F64 }

fn Gauge.penalty(self, change: F64) -> F64 {
  excess = @excess + change
  if excess > 0.0 { @weight * excess * excess } else { 0.0 }
}

pub type Penalties {
  // Each of these lists has an entry for each budget.
  budgets: List<Gauge>,
  rations: List<(Ration, Gauge)?>,
  // What each of the draft's clashes counts for.
  clash_weight: F64 = 1.0,
  pub readonly sum: F64 = 0.0,
}

// A clash, or to be over by a budget's spread, starts with a penalty of 1.
pub fn Penalties.new(draft: Draft, plan: Plan) -> Penalties {
  var penalties = Penalties { budgets: [], rations: [] }
  for budget in plan.budgets {
    weight = 1.0 / F64(budget.spread).powi(2)
    ration = ration_for(draft, plan, budget)
    penalties.budgets.push(Gauge { excess: -F64(budget.limit), weight })
    penalties.rations.push(ration.map(each => (each, Gauge { excess: -each.limit, weight })))
  }

  penalties.record(draft, plan, [], draft.open_form())
  penalties
}

// Whether a swap would lower the sum by more than its price. Once the sum is 0, it has to stay so.
// The units have to be of one section, which means that they list the same budgets.
pub fn Penalties.is_worth(
  self,
  draft: Draft,
  plan: Plan,
  leaving: [Size],
  joining: [Size],
  price: F64,
) -> Bool {
  // Most swaps are turned down early, when even clearing the other penalties couldn't pay for them.
  if price >= @sum { return false }
  most = if @sum == 0.0 { 0.0 } else { @sum - price }

  var before = 0.0, after = 0.0
  costs = plan.costs[joining[0]]
  for at, cost in costs {
    gauge = @budgets[cost.budget]
    before += gauge.penalty(0.0)
    after += gauge.penalty(net(leaving, joining, unit => F64(plan.costs[unit][at].amount)))
    if after > most { return false }
  }

  for at, cost in costs {
    (ration, gauge) = @rations[cost.budget] else continue
    before += gauge.penalty(0.0)
    after += gauge.penalty(net(leaving, joining, unit => {
      ration.share_of(draft, plan, unit, plan.costs[unit][at].amount)
    }))

    if after > most { return false }
  }

  // At any other stage, the draft keeps enemies apart itself.
  if draft.stage == :enemies_put_off {
    before += @clash_weight * F64(draft.clashes)
    after += @clash_weight * F64(draft.clashes_after(plan, leaving, joining))
  }

  after <= most and after - before + price < 0.0
}

// How much more the units that join are worth than those that leave.
pub fn net(leaving: [Size], joining: [Size], value_of: fn(Size) -> F64) -> F64 {
  joining.sum(value_of) - leaving.sum(value_of)
}

// Call this once the draft has made the swap.
pub fn Penalties.record(edit self, draft: Draft, plan: Plan, leaving: [Size], joining: [Size]) {
  for unit in leaving { @count_unit(draft, plan, unit, -1.0) }
  for unit in joining { @count_unit(draft, plan, unit, 1.0) }
  @add_up(draft)
}

fn Penalties.count_unit(edit self, draft: Draft, plan: Plan, unit: Size, change: F64) {
  for cost in plan.costs[unit] {
    @budgets[cost.budget].excess += change * F64(cost.amount)
    if edit @rations[cost.budget] is some((ration, gauge)) {
      gauge.excess += change * ration.share_of(draft, plan, unit, cost.amount)
    }
  }
}

// Makes any clashes, and whatever is overspent, matter this many times as much.
pub fn Penalties.raise(edit self, draft: Draft, factor: F64) {
  for edit gauge in @budgets {
    if gauge.excess > 0.0 { gauge.weight *= factor }
  }

  for edit rationed in @rations {
    if edit rationed is some((_, gauge)) and gauge.excess > 0.0 { gauge.weight *= factor }
  }

  if draft.clashes > 0 { @clash_weight *= factor }
  @add_up(draft)
}

pub fn Penalties.drop_rations(edit self, draft: Draft) {
  @rations = List.filled(@rations.size, none)
  @add_up(draft)
}

fn Penalties.add_up(edit self, draft: Draft) {
  @sum = @budgets.sum(gauge => gauge.penalty(0.0)) + @clash_weight * F64(draft.clashes)
  for rationed in @rations {
    if rationed is some((_, gauge)) { @sum += gauge.penalty(0.0) }
  }
}
