// Limits on what a form's measures add up to.

import ./banks { Bank }
import ./blueprints { Blueprint, BlueprintError, Total }

pub fn check_totals(bank: Bank, blueprint: Blueprint) fails BlueprintError {
  check_list(bank, blueprint.totals)
  for section in blueprint.sections { check_list(bank, section.totals) }
}

fn check_list(bank: Bank, totals: [Total]) fails BlueprintError {
  var seen = Set<Text>()
  for total in totals {
    measure = total.measure
    if total.least is none and total.most is none { fail :total_without_ends(measure) }
    if total.least is some(least) and total.most is some(most) and least > most {
      fail :least_above_most(measure)
    }

    if not bank.items.any(item => item.measures.has(measure)) { fail :unknown_measure(measure) }
    if not seen.put(measure) { fail :duplicate_total(measure) }
  }
}
