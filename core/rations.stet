// Keeps a form from taking more than its share of the items that later forms need for their totals.
//
// Say that the remaining forms were filled as cheaply as a budget could wish. The dearest item that
// they'd take in a topic is its margin, and a cheaper one saves the difference. If such items will
// run out, each form may use up an even share of those savings, and of half of what the budget has
// to spare. That's only a guide for balancing, and rules nothing out.

import ./budgets { Budget }
import ./drafts { Draft }
import ./plans { Plan }

// There's a margin for each topic.
pub data Ration { margins: List<F64>, limit: F64 }

// Returns none if the later forms could do without the savings.
pub fn ration_for(draft: Draft, plan: Plan, budget: Budget) -> Ration? {
  forms = draft.forms_left()
  if forms == 1 { return none }

  var margins = List.filled(plan.topics.size, 0.0)
  var spare = F64(budget.limit) * F64(forms), savings = 0.0
  for list in budget.price_lists {
    var places = F64(forms) * F64(plan.topics[list.topic].count), scarce = 0.0, margin = 0.0
    for lot in list.lots {
      if places == 0.0 { break }

      // Each scarce place so far saves that much more against the new margin.
      savings += scarce * (lot.cost - margin)
      margin = lot.cost

      uses = plan.units[lot.unit].uses_left(draft.uses(lot.unit), forms)
      taken = min(places, F64(uses) * F64(lot.count))
      places -= taken
      spare -= taken * lot.cost
      if uses < forms { scarce += taken }
    }

    margins[list.topic] = margin
  }

  if savings <= spare { return none }

  // The other half covers what's lost as the margins move.
  Ration { margins, limit: (savings + spare / 2.0) / F64(forms) }
}

// How much of the ration a unit uses up, given what it costs the budget.
pub fn Ration.share_of(self, draft: Draft, plan: Plan, unit: Size, cost: Int) -> F64 {
  if not draft.is_scarce(plan, unit) { return 0.0 }

  var saving = -F64(cost)
  for amount in plan.units[unit].amounts { saving += F64(amount.count) * @margins[amount.topic] }
  max(saving, 0.0)
}
