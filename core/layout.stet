// Puts a form's items in the order in which they're asked.

import random { Rng }
import ./banks { Bank }
import ./blueprints { Blueprint, Order }
import ./forms { Slot }
import ./plans { Plan }
import ./shuffle { order_around }

// Shuffles the sections around the pinned ones, and shuffles or orders the units within each one.
pub fn arrange(
  bank: Bank,
  blueprint: Blueprint,
  plan: Plan,
  units: [Size],
  edit rng: Rng,
) -> List<Slot> {
  var by_section = List.filled(blueprint.sections.size, List<List<Size>>())
  for unit in units {
    by_section[plan.units[unit].section].push(plan.units[unit].items)
  }

  // If an empty section changed places with another, a pinned one between them would move.
  stays = blueprint.sections.map(section => section.is_pinned or section.is_empty())
  var slots = List<Slot>()
  for number in order_around(stays, edit rng) {
    section = blueprint.sections[number]
    for item in arrange_section(bank, by_section[number], section.order, edit rng) {
      slots.push(Slot { item, section: section.name })
    }
  }

  slots
}

// Each run is a bundle or a single item, and moves as a whole.
fn arrange_section(bank: Bank, runs: [List<Size>], order: Order?, edit rng: Rng) -> List<Size> {
  in_bank_order = runs.sorted_by(run => place_in_bank(bank, run))
  first = in_bank_order.filter(run => bank.pin_of(run) == :first)
  last = in_bank_order.filter(run => bank.pin_of(run) == :last)
  var free = in_bank_order.filter(run => bank.pin_of(run) == :free)
  rng.shuffle(edit free)
  if order is some(by_measure) { free = sorted_by_average(bank, free, by_measure) }
  (first + free + last).flat_map(run => run)
}

type SummedRun { items: List<Size>, sum: i128 }

// Going by averages leaves every item in order whenever the bundles allow that. The sort is stable,
// so runs that tie stay shuffled.
fn sorted_by_average(bank: Bank, runs: [List<Size>], order: Order) -> List<List<Size>> {
  sign = if order is :lowest_first(_) { 1 } else { -1 }
  var summed = runs.map(items => SummedRun {
    items,
    sum: sign * items.sum(item => bank.items[item].measures.get(order.measure()) else 0),
  })

  summed.sort_with((a, b) => a.sum * b.items.size < b.sum * a.items.size)
  summed.map(run => run.items)
}

// A bundle goes by the item that pins it, since that's the one whose place the user chose.
fn place_in_bank(bank: Bank, run: [Size]) -> Size {
  run.first_where(item => bank.items[item].pin != :free) else run[0]
}
