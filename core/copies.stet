// Finds the forms of a request, and makes sure of them all once it has one that may be copied.
//
// If no limit ties one form to another, the first is searched for as if it were the only one. The
// others are then drawn for as long as the backtracks last, and any that are still missing are
// copies.

import random { Rng }
import ./banks { Bank }
import ./blame { Blocked }
import ./blueprints { Blueprint }
import ./drafts { Draft }
import ./plans { Plan }
import ./search { Found, Search, choose_units }

// Whether a form that follows the rules could be every one of so many forms.
pub fn allows_copies(bank: Bank, blueprint: Blueprint, form_count: Size) -> Bool {
  if blueprint.max_shared is some(max_shared) {
    length = blueprint.sections.sum(section => section.quotas.sum(quota => i128(quota.count)))
    if max_shared < length { return false }
  }

  bank.items.all(item => {
    not ((item.max_uses else blueprint.max_uses) is some(limit) and 0 < limit < form_count)
  })
}

// Some of the forms may be the same. Making them differ is left to variety.stet.
pub fn find_forms(
  plan: Plan,
  form_count: Size,
  may_copy: Bool,
  max_backtracks: Size,
  edit rng: Rng,
) -> Found fails Blocked {
  if not may_copy or form_count == 0 {
    return choose_units(plan, form_count, max_backtracks, edit rng)
  }

  first = choose_units(plan, 1, max_backtracks, edit rng)
  add_forms(plan, first, form_count, edit rng)
}

// No form can stand in another's way, so only the open one is retried. And a form is known to
// exist, so this stops early only if the backtracks run out.
fn add_forms(plan: Plan, take first: Found, form_count: Size, edit rng: Rng) -> Found {
  require first.forms.size == 1 and form_count > 0
  claim result.forms.size == form_count and result.backtracks_left <= (old first).backtracks_left
  claim Draft.backtrack.calls.size == (old first).backtracks_left - result.backtracks_left

  var uses = List.filled(plan.units.size, Size(0))
  for unit in first.forms[0] { uses[unit] = 1 }
  var backtracks_left = first.backtracks_left
  var search = Search.new(plan, form_count - 1, uses, take first.setbacks)
  while not search.draft.is_complete() {
    if search.fill_form(plan, edit rng) {
      search.draft.finish_form(plan)
    } else if search.go_back(plan, :open_form, edit backtracks_left) is not none {
      break
    }
  }

  drawn = first.forms + search.draft.forms()
  forms = List.filled_by(form_count, at => drawn[at % drawn.size])
  Found { forms, backtracks_left, setbacks: search.setbacks.carried_over() }
}
