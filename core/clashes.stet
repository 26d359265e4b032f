// Counts the clashes on a form that may have enemies. A never_together group has one for each of
// its members there beyond the first.

import ./plans { Plan }

pub type Clashes {
  // For each never_together rule, how many of the form's units it names.
  members: List<Size>,
  pub readonly count: Size = 0,
}

// These are for an empty form.
pub fn Clashes.new(plan: Plan) -> Clashes { Clashes { members: List.filled(plan.rules.size, 0) } }

// What the count would be after a swap. This makes the swap, and then takes it back.
pub fn Clashes.count_after(edit self, plan: Plan, leaving: [Size], joining: [Size]) -> Size {
  @swap(plan, leaving, joining)
  count = @count
  @swap(plan, joining, leaving)
  count
}

pub fn Clashes.swap(edit self, plan: Plan, leaving: [Size], joining: [Size]) {
  for unit in leaving {
    for group in plan.units[unit].groups {
      @members[group] -= 1
      if @members[group] > 0 { @count -= 1 }
    }
  }

  for unit in joining {
    for group in plan.units[unit].groups {
      if @members[group] > 0 { @count += 1 }
      @members[group] += 1
    }
  }
}
