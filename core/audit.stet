// What a set of forms has to satisfy, and a check of it that knows nothing about the search.
// Each rule is stated as a spec function, and its check is proved to accept only what meets it.

import ./banks { Bank }
import ./blueprints { Blueprint, Quota, Section, Total }
import ./forms { Form }
import ./placement { check_placement, is_well_placed }

pub fn passes(bank: Bank, blueprint: Blueprint, forms: [Form]) -> Bool {
  claim if result { follow_rules(bank, blueprint, forms) }

  forms.all(form => check_form(bank, blueprint, form.items))
    and check_placement(bank, blueprint, forms)
    and check_reuse(bank, blueprint, forms)
    and check_overlap(bank, blueprint, forms)
}

pub spec fn follow_rules(bank: Bank, blueprint: Blueprint, forms: [Form]) -> Bool {
  (every form in forms { is_valid_form(bank, blueprint, form.items) })
    and (every form in forms { is_well_placed(bank, blueprint, form) })
    and limit_reuse(bank, blueprint, forms)
    and limit_overlap(blueprint, forms)
}

// The rules for one form, whose items are given as positions in the bank.

pub spec fn is_valid_form(bank: Bank, blueprint: Blueprint, items: [Size]) -> Bool {
  (every item in items { item < bank.items.size })
    and has_no_repeats(items)
    and meets_quotas(bank, blueprint, items)
    and meets_totals(bank, blueprint, items)
    and (every bundle in bank.bundles { is_whole_or_absent(bundle, items) })
    and every group in bank.never_together { group.count(item => items.has(item)) <= 1 }
}

pub spec fn has_no_repeats(items: [Size]) -> Bool {
  every i in 0..items.size {
    every j in 0..i { items[i] != items[j] }
  }
}

pub spec fn meets_quotas(bank: Bank, blueprint: Blueprint, items: [Size]) -> Bool {
  (every section in blueprint.sections {
    every quota in section.quotas {
      items.count(item => bank.items.get(item)?.topic == quota.topic) == quota.count
    }
  })
    and every item in items {
      any section in blueprint.sections {
        any quota in section.quotas { bank.items.get(item)?.topic == quota.topic }
      }
    }
}

// A section's questions are those whose topics it counts (placement.has_own_sections).
pub spec fn meets_totals(bank: Bank, blueprint: Blueprint, items: [Size]) -> Bool {
  (every total in blueprint.totals { is_within(total, bank, items) })
    and every section in blueprint.sections {
      every total in section.totals {
        is_within(total, bank, items.filter(item => is_in(bank, item, section)))
      }
    }
}

pub spec fn is_within(total: Total, bank: Bank, items: [Size]) -> Bool {
  sum = items.sum(item => bank.items.get(item)?.measures.get(total.measure) else 0)
  (if total.least is some(least) { least <= sum }) and if total.most is some(most) { sum <= most }
}

pub spec fn is_whole_or_absent(bundle: [Size], items: [Size]) -> Bool {
  (every item in bundle { not items.has(item) })
    or any start in 0..items.size { is_run_at(start, bundle, items) }
}

pub spec fn is_run_at(start: Int, bundle: [Size], items: [Size]) -> Bool {
  0 <= start <= items.size - bundle.size and items[start..start + bundle.size] == bundle
}

fn check_form(bank: Bank, blueprint: Blueprint, items: [Size]) -> Bool {
  claim if result { is_valid_form(bank, blueprint, items) }

  is_on_form = marks(bank, items) else return false
  check_quotas(bank, blueprint, items)
    and check_totals(bank, blueprint, items)
    and bank.bundles.all(bundle => check_bundle(bundle, items, is_on_form))
    and bank.never_together.all(group => count_marked(group, items, is_on_form) <= 1)
}

// Says for each item of the bank whether it's in `items`. Returns none if `items` repeats one, or
// has one that isn't in the bank.
fn marks(bank: Bank, items: [Size]) -> List<Bool>? {
  claim if result is some(marked) {
    (every item in items { item < bank.items.size })
      and has_no_repeats(items)
      and are_marks_of(items, marked)
  }

  var marked = List.filled(bank.items.size, false)
  for item in items {
    if item >= marked.size or marked[item] { return none }
    marked[item] = true
  }

  marked
}

spec fn are_marks_of(items: [Size], marked: [Bool]) -> Bool {
  every item in 0..marked.size { marked[item] == items.has(item) }
}

fn count_marked(candidates: [Size], items: [Size], is_on_form: [Bool]) -> Size {
  proved require are_marks_of(items, is_on_form)
  claim result == candidates.count(item => items.has(item))

  candidates.count(item => is_on_form[item])
}

fn check_quotas(bank: Bank, blueprint: Blueprint, items: [Size]) -> Bool {
  claim if result { meets_quotas(bank, blueprint, items) }

  is_met = blueprint.sections.all(section => {
    section.quotas.all(quota => items.count(item => is_for(bank, item, quota)) == quota.count)
  })

  is_met and items.all(item => {
    blueprint.sections.any(section => section.quotas.any(quota => is_for(bank, item, quota)))
  })
}

fn is_for(bank: Bank, item: Size, quota: Quota) -> Bool {
  bank.items.get(item)?.topic == quota.topic
}

fn check_totals(bank: Bank, blueprint: Blueprint, items: [Size]) -> Bool {
  claim if result { meets_totals(bank, blueprint, items) }

  blueprint.totals.all(total => check_total(total, bank, items))
    and blueprint.sections.all(section => {
      section.totals.all(total => {
        check_total(total, bank, items.filter(item => is_in(bank, item, section)))
      })
    })
}

fn is_in(bank: Bank, item: Size, section: Section) -> Bool {
  section.quotas.any(quota => is_for(bank, item, quota))
}

fn check_total(total: Total, bank: Bank, items: [Size]) -> Bool {
  claim result == is_within(total, bank, items)

  sum = items.sum(item => bank.items.get(item)?.measures.get(total.measure) else 0)
  (total.least else sum) <= sum <= (total.most else sum)
}

fn check_bundle(bundle: [Size], items: [Size], is_on_form: [Bool]) -> Bool {
  proved require are_marks_of(items, is_on_form)
  claim if result { is_whole_or_absent(bundle, items) }

  if count_marked(bundle, items, is_on_form) == 0 { return true }
  start = items.find(bundle[0]) else return false
  if start > items.size - bundle.size or items[start..start + bundle.size] != bundle {
    return false
  }

  true
}

// The rules across forms.

pub spec fn limit_reuse(bank: Bank, blueprint: Blueprint, forms: [Form]) -> Bool {
  every at, item in bank.items {
    if (item.max_uses else blueprint.max_uses) is some(limit) { uses_of(at, forms) <= limit }
  }
}

pub spec fn uses_of(item: Int, forms: [Form]) -> Int {
  forms.sum(form => form.items.count(each => each == item))
}

pub spec fn limit_overlap(blueprint: Blueprint, forms: [Form]) -> Bool {
  if blueprint.max_shared is some(limit) {
    every later in 0..forms.size {
      every earlier in 0..later { shared_by(forms[earlier], forms[later]) <= limit }
    }
  }
}

pub spec fn shared_by(one: Form, other: Form) -> Int {
  one.items.count(item => other.items.has(item))
}

fn check_reuse(bank: Bank, blueprint: Blueprint, forms: [Form]) -> Bool {
  claim if result { limit_reuse(bank, blueprint, forms) }

  var uses = List.filled(bank.items.size, 0)
  for done, form in forms {
    invariant every at in 0..uses.size { uses[at] == uses_of(at, forms[..done]) }

    add_uses(edit uses, form.items)
  }

  for at, item in bank.items {
    if (item.max_uses else blueprint.max_uses) is some(limit) and uses[at] > limit { return false }
  }

  true
}

fn add_uses(edit uses: [Int], items: [Size]) {
  claim every at in 0..uses.size { uses[at] == (old uses)[at] + items.count(each => each == at) }

  for item in items { uses[item] += 1 }
}

fn check_overlap(bank: Bank, blueprint: Blueprint, forms: [Form]) -> Bool {
  claim if result { limit_overlap(blueprint, forms) }

  limit = blueprint.max_shared else return true
  for later, form in forms {
    is_on_form = marks(bank, form.items) else return false
    for earlier in 0..later {
      if count_marked(forms[earlier].items, form.items, is_on_form) > limit { return false }
    }
  }

  true
}
