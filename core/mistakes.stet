// Finds the mistakes in a blueprint, so that the rest of the package can take it as sound.

import ./banks { Bank }
import ./blueprints { Blueprint, BlueprintError, Total }

// Fails with the first mistake that it finds, so the order of these checks shows to a caller.
pub fn check_blueprint(bank: Bank, blueprint: Blueprint) fails BlueprintError {
  check_names(blueprint)
  check_bundles(bank, blueprint)
  check_totals(bank, blueprint.totals)
  for section in blueprint.sections { check_totals(bank, section.totals) }
  check_orders(bank, blueprint)
}

fn check_names(blueprint: Blueprint) fails BlueprintError {
  var names = Set<Text>(), topics = Set<Text>()
  for section in blueprint.sections {
    if not names.put(section.name) { fail :duplicate_section(section.name) }
    for quota in section.quotas {
      if not topics.put(quota.topic) { fail :duplicate_topic(quota.topic) }
    }
  }
}

// A count of 0 is the same as not asking, so it puts no part of a bundle in its section.
fn check_bundles(bank: Bank, blueprint: Blueprint) fails BlueprintError {
  var section_of = Map<Text, Size>()
  for number, section in blueprint.sections {
    for quota in section.quotas {
      if quota.count > 0 { section_of[quota.topic] = number }
    }
  }

  for bundle in bank.bundles {
    sections = bundle.filter_map(item => section_of.get(bank.items[item].topic))
    if sections.any(section => section != sections[0]) {
      fail :bundle_spans_sections(bank.ids_of(bundle))
    }
  }
}

fn check_totals(bank: Bank, totals: [Total]) fails BlueprintError {
  var seen = Set<Text>()
  for total in totals {
    measure = total.measure
    if total.least is none and total.most is none { fail :total_without_ends(measure) }
    if total.least is some(least) and total.most is some(most) and least > most {
      fail :least_above_most(measure)
    }

    if not bank.has_measure(measure) { fail :unknown_measure(measure) }
    if not seen.put(measure) { fail :duplicate_total(measure) }
  }
}

fn check_orders(bank: Bank, blueprint: Blueprint) fails BlueprintError {
  for section in blueprint.sections {
    order = section.order else continue
    if not bank.has_measure(order.measure()) { fail :unknown_measure(order.measure()) }
  }
}
