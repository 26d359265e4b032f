// Puts a form's items in the order in which they're asked.

import random { Rng }
import ./banks { Bank }
import ./blueprints { Blueprint }
import ./forms { Slot }
import ./plans { Plan }
import ./shuffle { order_around }

// Shuffles the sections around the pinned ones, and the units within each section.
pub fn arrange(
  bank: Bank,
  blueprint: Blueprint,
  plan: Plan,
  units: [Size],
  edit rng: Rng,
) -> List<Slot> {
  var by_section = List.filled(blueprint.sections.size, List<List<Size>>())
  for unit in units {
    by_section[plan.units[unit].section].push(plan.units[unit].items)
  }

  // If an empty section changed places with another, a pinned one between them would move.
  stays = blueprint.sections.map(section => section.is_pinned or section.is_empty())
  var slots = List<Slot>()
  for number in order_around(stays, edit rng) {
    for item in arrange_section(bank, by_section[number], edit rng) {
      slots.push(Slot { item, section: blueprint.sections[number].name })
    }
  }

  slots
}

// Each run is a bundle or a single item, and moves as a whole.
fn arrange_section(bank: Bank, runs: [List<Size>], edit rng: Rng) -> List<Size> {
  in_bank_order = runs.sorted_by(run => place_in_bank(bank, run))
  first = in_bank_order.filter(run => bank.pin_of(run) == :first)
  last = in_bank_order.filter(run => bank.pin_of(run) == :last)
  var free = in_bank_order.filter(run => bank.pin_of(run) == :free)
  rng.shuffle(edit free)
  (first + free + last).flat_map(run => run)
}

// A bundle goes by the item that pins it, since that's the one whose place the user chose.
fn place_in_bank(bank: Bank, run: [Size]) -> Size {
  run.first_where(item => bank.items[item].pin != :free) else run[0]
}
