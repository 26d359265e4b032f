// The forms that a search has made so far, and what they allow it to add.

import ./plans { Plan, max_shared_rule }
import ./shortages { spare_uses }

// A unit that was put on a form, or that was tried there and is now ruled out.
type Decision { unit: Size, is_taken: Bool }

// Which rules the open form puts off until it's full. Those bar nothing for now. A full form is
// balanced to meet them, and then `tighten` moves it on to a later stage.
pub type Stage =
  // It puts off never_together, and any totals too.
  | enemies_put_off
  | totals_put_off
  | strict

// Backtracking would seldom hit a total, so those are always put off at first.
fn usual_stage(plan: Plan) -> Stage {
  if plan.has_totals() { :totals_put_off } else { :strict }
}

// There are some finished forms, and one open form that's being filled.
pub type Draft {
  // The number of forms that are wanted.
  form_count: Size,
  // For each unit, how many finished forms have it, and any earlier ones that these will join. The
  // earlier ones count towards its limit on reuse, but not towards overlap.
  use_counts: List<Size>,
  finished: List<List<Decision>>,
  // For each unit, the finished forms that have it.
  holders: List<List<Size>>,
  // For each rule that's a total, how many forms have been outside it when they were first held to
  // it.
  misses: List<Size>,
  // The remaining fields describe the open form.
  decisions: List<Decision>,
  // For each topic, how many more items it needs.
  pub readonly needs: List<Size>,
  // For each unit, whether it's in `decisions`.
  pub readonly is_decided: List<Bool>,
  // For each never_together rule, how many of its items the form has.
  group_counts: List<Size>,
  // A group has a clash for each of those items beyond the first. There are none unless enemies are
  // put off.
  pub readonly clashes: Size = 0,
  // For each finished form, how many items the two have in common. That's only counted under a
  // limit on overlap, since it makes each form take longer than the last.
  shared: List<Size>,
  // For each topic, how many scarce items it can take and still leave enough for the later forms.
  spare: List<i128>,
  // For each budget, how much of it is left.
  funds: List<i128>,
  pub readonly stage: Stage,
}

pub fn Draft.new(plan: Plan, form_count: Size, take earlier_uses: List<Size>? = none) -> Draft {
  var draft = Draft {
    form_count,
    use_counts: earlier_uses else List.filled(plan.units.size, Size(0)),
    finished: [],
    holders: List.filled(plan.units.size, List<Size>()),
    misses: List.filled(plan.rules.size, 0),
    decisions: [],
    needs: plan.topics.map(topic => topic.count),
    is_decided: List.filled(plan.units.size, false),
    group_counts: List.filled(plan.rules.size, 0),
    shared: [],
    spare: [],
    funds: plan.budgets.map(budget => budget.limit),
    stage: usual_stage(plan),
  }

  draft.count_spare(plan)
  draft
}

pub fn Draft.is_complete(self) -> Bool { @finished.size == @form_count }

pub fn Draft.finished_count(self) -> Size { @finished.size }

// This counts the open form.
pub fn Draft.forms_left(self) -> Size { @form_count - @finished.size }

// The units of each finished form.
pub fn Draft.forms(self) -> List<List<Size>> { @finished.map(form => taken_units(form)) }

// The units that the open form has so far.
pub fn Draft.open_form(self) -> List<Size> { taken_units(@decisions) }

fn taken_units(decisions: [Decision]) -> List<Size> {
  decisions.filter(each => each.is_taken).map(each => each.unit)
}

// The number of earlier and finished forms that have the unit.
pub fn Draft.uses(self, unit: Size) -> Size { @use_counts[unit] }

// Returns a rule that bars an undecided unit from the open form, if any does. Of several, the one
// to blame is the first of these:
// 1. The unit doesn't fit what the form still needs.
// 2. A limit on reuse or overlap, unless the unit has an enemy on the form.
// 3. A total. A large group bars most units from any form, and mustn't get a hopeless total's
//    blame.
// 4. A never_together group.
pub fn Draft.obstacle(self, plan: Plan, number: Size) -> Size? {
  unit = plan.units[number]
  if unit.amounts.any(amount => amount.count > @needs[amount.topic]) { return unit.fit_rule }

  group = @barring_group(plan, number)
  if group is none and @barring_limit(plan, number) is some(limit) { return limit }
  @barring_total(plan, number) else group
}

fn Draft.barring_group(self, plan: Plan, unit: Size) -> Size? {
  if @stage == :enemies_put_off { return none }
  plan.units[unit].groups.first_where(group => @group_counts[group] > 0)
}

// A limit on reuse comes before the one on overlap.
fn Draft.barring_limit(self, plan: Plan, number: Size) -> Size? {
  unit = plan.units[number]
  if unit.limit is some(limit) and @is_scarce(plan, number) {
    starves_later_forms = unit.amounts.any(amount => amount.count > @spare[amount.topic])
    if @uses(number) >= limit.max_uses or starves_later_forms { return limit.rule }
  }

  max_shared = try plan.max_shared
  room = max_shared - unit.items.size
  if @holders[number].any(form => @shared[form] > room) { max_shared_rule } else { none }
}

// Returns a total that the unit would put out of reach. A form's last place is usually barred by
// every exact total, so of several, this picks the one that balancing has missed most often.
fn Draft.barring_total(self, plan: Plan, unit: Size) -> Size? {
  if @stage != :strict or not plan.has_totals() { return none }

  var found: Size? = none
  for cost in plan.costs[unit] {
    if cost.amount <= @funds[cost.budget] { continue }
    rule = plan.budgets[cost.budget].rule
    if not (found is some(other) and @misses[other] >= @misses[rule]) { found = rule }
  }

  found
}

// Scores a unit by how far the finished forms that have it are above the overlap that's expected by
// now, so lower is better. Being above counts for more, since those forms are nearest the limit.
pub fn Draft.crowding(self, plan: Plan, unit: Size, expected: F64) -> F64 {
  halfway = F64(plan.units[unit].items.size) / 2.0
  var total = 0.0
  for form in @holders[unit] {
    excess = F64(@shared[form]) + halfway - expected
    total += if excess > 1.0 { excess * excess } else { excess }
  }

  total
}

// Whether the unit has too few uses left to be on the open form and on every later one.
pub fn Draft.is_scarce(self, plan: Plan, unit: Size) -> Bool {
  plan.units[unit].limit is some(limit)
    and limit.max_uses - @uses(unit) < @form_count - @finished.size
}

// Sets `spare` for an open form that's empty.
fn Draft.count_spare(edit self, plan: Plan) {
  later_forms = Size.of(@form_count - @finished.size - 1) else return
  @spare = List.filled_by(plan.topics.size, topic => {
    spare_uses(plan, topic, later_forms, unit => @uses(unit))
  })
}

// Puts a unit that has no obstacle on the open form.
pub fn Draft.add(edit self, plan: Plan, unit: Size) {
  @decide(plan, Decision { unit, is_taken: true })
}

// Whether the unit is undecided, and isn't used up.
pub fn Draft.is_available(self, plan: Plan, unit: Size) -> Bool {
  not @is_decided[unit] and plan.units[unit].uses_left(@uses(unit), 1) > 0
}

// Swaps some of the open form's units for others, or returns false if a rule bars one of those. The
// form can't have anything ruled out, since that would depend on the units that it had.
pub fn Draft.exchange(edit self, plan: Plan, leaving: [Size], joining: [Size]) -> Bool {
  for unit in leaving { @count_unit(plan, unit, -1) }
  for added, unit in joining {
    if @is_decided[unit] or @obstacle(plan, unit) is not none {
      for _ in 0..added { _ = @undo(plan) }
      for staying in leaving { @count_unit(plan, staying, 1) }
      return false
    }

    @add(plan, unit)
  }

  @decisions.retain(decision => not leaving.has(decision.unit))
  for unit in leaving { @is_decided[unit] = false }
  true
}

// Whether a unit that's on the open form has an enemy there.
pub fn Draft.has_enemy(self, plan: Plan, unit: Size) -> Bool {
  plan.units[unit].groups.any(group => @group_counts[group] > 1)
}

// How many clashes the open form would have after an exchange. This counts as if the units left one
// at a time, and the others then joined.
pub fn Draft.clashes_after(self, plan: Plan, leaving: [Size], joining: [Size]) -> Size {
  var clashes = @clashes
  for at, unit in leaving {
    for group in plan.units[unit].groups {
      if @group_counts[group] - plan.count_in(group, leaving[..at]) > 1 { clashes -= 1 }
    }
  }

  for at, unit in joining {
    for group in plan.units[unit].groups {
      members = @group_counts[group] + plan.count_in(group, joining[..at])
      if members > 0 and members > plan.count_in(group, leaving) { clashes += 1 }
    }
  }

  clashes
}

// The open form has to be empty.
pub fn Draft.put_off_enemies(edit self) { @stage = :enemies_put_off }

// Moves a full form on to its next stage. It loses the units that are barred there, such as each
// one that's an enemy of one before it.
pub fn Draft.tighten(edit self, plan: Plan) {
  match @stage {
    :enemies_put_off => {
      @stage = usual_stage(plan)
      @refill(plan)
    }
    :totals_put_off => {
      @stage = :strict
      for budget, left in @funds {
        if left < 0 { @misses[plan.budgets[budget].rule] += 1 }
      }

      if @funds.any(left => left < 0) { @refill(plan) }
    }
    :strict => {}
  }
}

// Empties the open form, and puts back each of its units that has no obstacle. Nothing is ruled out
// afterwards, so this can't make the search overlook an answer.
pub fn Draft.refill(edit self, plan: Plan) {
  units = @open_form()
  @clear_form(plan)
  for unit in units {
    if @obstacle(plan, unit) is none { @add(plan, unit) }
  }
}

// Moves on from a form that needs nothing more to an empty one.
pub fn Draft.finish_form(edit self, plan: Plan) {
  decisions = copy @decisions
  @begin_form(plan)
  for decision in decisions {
    if decision.is_taken {
      @holders[decision.unit].push(@finished.size)
      @use_counts[decision.unit] += 1
    }
  }

  @finished.push(decisions)
  @shared.push(0)
  @count_spare(plan)
}

// Takes back the unit that was added last, even from a finished form, and rules it out there.
// Returns false if there's none, which means that everything has been tried.
pub fn Draft.backtrack(edit self, plan: Plan) -> Bool {
  loop {
    if @undo(plan) is some(decision) {
      if decision.is_taken {
        @decide(plan, Decision { unit: decision.unit, is_taken: false })
        return true
      }
    } else if not @reopen_form(plan) {
      return false
    }
  }
}

// Discards the open form and up to `count` finished ones. Unlike backtracking it rules nothing out,
// so a search that does this still can't overlook an answer.
pub fn Draft.discard_forms(edit self, plan: Plan, count: Size) {
  for _ in 0..min(count, @finished.size) { _ = @reopen_form(plan) }
  @begin_form(plan)
}

// Drops the open form, and opens the last finished one again. Returns false if there's none.
fn Draft.reopen_form(edit self, plan: Plan) -> Bool {
  @clear_form(plan)
  decisions = @finished.pop() else return false
  _ = @shared.pop()
  @stage = :strict
  for decision in decisions {
    if decision.is_taken {
      _ = @holders[decision.unit].pop()
      @use_counts[decision.unit] -= 1
    }
  }

  @count_spare(plan)
  for decision in decisions { @decide(plan, decision) }
  true
}

fn Draft.begin_form(edit self, plan: Plan) {
  @clear_form(plan)
  @stage = usual_stage(plan)
}

fn Draft.clear_form(edit self, plan: Plan) {
  while @undo(plan) is not none {}
}

fn Draft.decide(edit self, plan: Plan, decision: Decision) {
  @decisions.push(decision)
  @is_decided[decision.unit] = true
  if decision.is_taken { @count_unit(plan, decision.unit, 1) }
}

// Takes back the open form's last decision, and returns it.
fn Draft.undo(edit self, plan: Plan) -> Decision? {
  decision = try @decisions.pop()
  @is_decided[decision.unit] = false
  if decision.is_taken { @count_unit(plan, decision.unit, -1) }
  decision
}

// Updates the counts for a unit that joins the open form (1) or leaves it (-1).
fn Draft.count_unit(edit self, plan: Plan, number: Size, change: Int) {
  unit = plan.units[number]
  for amount in unit.amounts { @needs[amount.topic] -= change * amount.count }
  for group in unit.groups {
    others = @group_counts[group] + min(change, 0)
    if others > 0 { @clashes += change }
    @group_counts[group] += change
  }

  if plan.has_totals() {
    for cost in plan.costs[number] { @funds[cost.budget] -= change * cost.amount }
  }

  if plan.max_shared is not none {
    for form in @holders[number] { @shared[form] += change * unit.items.size }
  }

  if @is_scarce(plan, number) {
    for amount in unit.amounts { @spare[amount.topic] -= change * amount.count }
  }
}
