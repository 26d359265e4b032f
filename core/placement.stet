// The part of the audit that's about where things are on a form: its sections, what's pinned and
// what's ordered. It shares no code with layout.stet, which it checks.

import ./banks { Bank, Pin }
import ./blueprints { Blueprint, Order, Section }
import ./forms { Form, Question }

pub fn check_placement(bank: Bank, blueprint: Blueprint, forms: [Form]) -> Bool {
  claim if result {
    every form in forms { is_well_placed(bank, blueprint, form) }
  }

  asked = blueprint.sections.filter(section => section.quotas.any(quota => quota.count > 0))
  is_first = mark_pinned(bank, :first)
  is_last = mark_pinned(bank, :last)
  bundle_of = find_bundles(bank)
  forms.all(form => {
    form.questions.size == form.items.size
      and check_own_sections(bank, blueprint, form)
      and check_section_order(asked, form.questions)
      and check_item_pins(bank, form, is_first, is_last)
      and blueprint.sections.all(section => {
        check_measure_order(bank, section, form, is_first, is_last, bundle_of)
      })
  })
}

// A section that asks for nothing isn't on the form, and so has no position.
pub spec fn is_well_placed(bank: Bank, blueprint: Blueprint, form: Form) -> Bool {
  asked = blueprint.sections.filter(section => section.quotas.any(quota => quota.count > 0))
  has_own_sections(bank, blueprint, form)
    and keeps_section_order(asked, headings(form.questions))
    and keeps_item_pins(bank, form)
    and every section in blueprint.sections { keeps_measure_order(bank, section, form) }
}

// Each question is in the section that counts its item's topic.
pub spec fn has_own_sections(bank: Bank, blueprint: Blueprint, form: Form) -> Bool {
  form.questions.size == form.items.size and every at, item in form.items {
    any section in blueprint.sections {
      section.name == form.questions[at].section
        and any quota in section.quotas { bank.items.get(item)?.topic == quota.topic }
    }
  }
}

fn check_own_sections(bank: Bank, blueprint: Blueprint, form: Form) -> Bool {
  proved require form.questions.size == form.items.size
  claim if result { has_own_sections(bank, blueprint, form) }

  for at, item in form.items {
    is_at_home = blueprint.sections.any(section => {
      section.name == form.questions[at].section
        and section.quotas.any(quota => bank.items.get(item)?.topic == quota.topic)
    })

    if not is_at_home { return false }
  }

  true
}

// The section names that a respondent sees, with a new one wherever the section changes.
pub spec fn headings(questions: [Question]) -> [Text] {
  question = questions.last() else return []
  earlier = headings(questions[..questions.size - 1])
  if earlier.last() == question.section { earlier } else { earlier + [question.section] }
}

// No section is in two pieces, and each pinned one is in its position.
pub spec fn keeps_section_order(asked: [Section], names: [Text]) -> Bool {
  names.size == asked.size and every at, name in names {
    not names[..at].has(name) and if asked[at].is_pinned { name == asked[at].name }
  }
}

fn check_section_order(asked: [Section], questions: [Question]) -> Bool {
  claim if result { keeps_section_order(asked, headings(questions)) }

  var names = List<Text>()
  for at, question in questions {
    invariant names == headings(questions[..at])

    if names.last() != question.section { names.push(question.section) }
  }

  if names.size != asked.size { return false }
  for at, name in names {
    if names[..at].has(name) or (asked[at].is_pinned and name != asked[at].name) { return false }
  }

  true
}

// Within a section, an item that's pinned first can only follow another that is, and one that's
// pinned last can only be followed by another that is.
pub spec fn keeps_item_pins(bank: Bank, form: Form) -> Bool {
  form.questions.size == form.items.size and every at in 1..form.items.size {
    if form.questions[at - 1].section == form.questions[at].section {
      may_precede(bank, form.items[at - 1], form.items[at])
    }
  }
}

pub spec fn may_precede(bank: Bank, item: Size, next: Size) -> Bool {
  (if is_pinned(bank, next, :first) { is_pinned(bank, item, :first) })
    and if is_pinned(bank, item, :last) { is_pinned(bank, next, :last) }
}

// An item is pinned by its own pin, or by that of any item in its bundle.
pub spec fn is_pinned(bank: Bank, item: Size, pin: Pin) -> Bool {
  bank.items.get(item)?.pin == pin or any bundle in bank.bundles {
    bundle.has(item) and any mate in bundle { bank.items.get(mate)?.pin == pin }
  }
}

fn check_item_pins(bank: Bank, form: Form, is_first: [Bool], is_last: [Bool]) -> Bool {
  proved require form.questions.size == form.items.size
  proved require are_pin_marks(bank, :first, is_first) and are_pin_marks(bank, :last, is_last)
  claim if result { keeps_item_pins(bank, form) }

  for at in 1..form.items.size {
    if form.questions[at - 1].section != form.questions[at].section { continue }
    item = form.items[at - 1]
    next = form.items[at]
    if (is_first[next] and not is_first[item]) or (is_last[item] and not is_last[next]) {
      return false
    }
  }

  true
}

// Says for each item of the bank whether it's pinned this way.
fn mark_pinned(bank: Bank, pin: Pin) -> List<Bool> {
  claim are_pin_marks(bank, pin, result)

  var marked = bank.items.map(item => item.pin == pin)
  for bundle in bank.bundles {
    if bundle.any(mate => bank.items.get(mate)?.pin == pin) { mark_all(edit marked, bundle) }
  }

  marked
}

fn mark_all(edit marked: [Bool], items: [Size]) {
  claim every item in 0..marked.size { marked[item] == ((old marked)[item] or items.has(item)) }

  for item in items { marked[item] = true }
}

spec fn are_pin_marks(bank: Bank, pin: Pin, marked: [Bool]) -> Bool {
  every item in 0..marked.size { marked[item] == is_pinned(bank, item, pin) }
}

// Between its pinned items, an ordered section never takes a step the wrong way.
pub spec fn keeps_measure_order(bank: Bank, section: Section, form: Form) -> Bool {
  form.questions.size == form.items.size
    and if section.order is some(order) {
      every at in 1..form.items.size {
        if is_free_in(bank, section, form, at - 1) and is_free_in(bank, section, form, at) {
          are_in_order(bank, order, run_of(bank, form.items[at - 1]), run_of(bank, form.items[at]))
        }
      }
    }
}

// Whether the question is in this section, and isn't pinned.
pub spec fn is_free_in(bank: Bank, section: Section, form: Form, at: Int) -> Bool {
  form.questions.get(at)?.section == section.name
    and form.items.get(at) is some(item)
    and not is_pinned(bank, item, :first)
    and not is_pinned(bank, item, :last)
}

// An item's bundle, or else the item alone.
pub spec fn run_of(bank: Bank, item: Size) -> [Size] {
  number = bank.bundles.find_where(bundle => bundle.has(item)) else return [item]
  bank.bundles[number]
}

// This compares averages, with both sides multiplied by both sizes.
pub spec fn are_in_order(bank: Bank, order: Order, run: [Size], next: [Size]) -> Bool {
  match order {
    :lowest_first(measure) =>
      sum_of(bank, measure, run) * next.size <= sum_of(bank, measure, next) * run.size
    :highest_first(measure) =>
      sum_of(bank, measure, run) * next.size >= sum_of(bank, measure, next) * run.size
  }
}

pub spec fn sum_of(bank: Bank, measure: Str, items: [Size]) -> Int {
  items.sum(item => bank.items.get(item)?.measures.get(measure) else 0)
}

fn check_measure_order(
  bank: Bank,
  section: Section,
  form: Form,
  is_first: [Bool],
  is_last: [Bool],
  bundle_of: [Size?],
) -> Bool {
  proved require form.questions.size == form.items.size
  proved require are_pin_marks(bank, :first, is_first) and are_pin_marks(bank, :last, is_last)
  proved require are_bundle_numbers(bank, bundle_of)
  claim if result { keeps_measure_order(bank, section, form) }

  order = section.order else return true
  for at in 1..form.items.size {
    if form.questions[at - 1].section != section.name { continue }
    if form.questions[at].section != section.name { continue }
    item = form.items[at - 1]
    next = form.items[at]
    if is_first[item] or is_last[item] or is_first[next] or is_last[next] { continue }
    if not check_step(bank, order, item, next, bundle_of) { return false }
  }

  true
}

fn check_step(bank: Bank, order: Order, item: Size, next: Size, bundle_of: [Size?]) -> Bool {
  proved require are_bundle_numbers(bank, bundle_of)
  claim result == are_in_order(bank, order, run_of(bank, item), run_of(bank, next))

  // Adding a bundle up at each of its items would make a long one slow.
  if bundle_of[item] is not none and bundle_of[item] == bundle_of[next] { return true }
  (sum, size) = add_up_run(bank, order.measure(), item, bundle_of)
  (next_sum, next_size) = add_up_run(bank, order.measure(), next, bundle_of)
  match order {
    :lowest_first(_) => sum * next_size <= next_sum * size
    :highest_first(_) => sum * next_size >= next_sum * size
  }
}

// Returns the sum and the size of the item's run.
fn add_up_run(bank: Bank, measure: Str, item: Size, bundle_of: [Size?]) -> (i128, Size) {
  proved require are_bundle_numbers(bank, bundle_of)
  claim result.0 == sum_of(bank, measure, run_of(bank, item))
  claim result.1 == run_of(bank, item).size

  number = bundle_of[item] else return (bank.items[item].measures.get(measure) else 0, 1)
  bundle = bank.bundles[number]
  (bundle.sum(mate => bank.items.get(mate)?.measures.get(measure) else 0), bundle.size)
}

// Gives for each item of the bank the position of its bundle, if it has one.
fn find_bundles(bank: Bank) -> List<Size?> {
  claim are_bundle_numbers(bank, result)

  var numbers = List<Size?>.filled(bank.items.size, none)
  for number, bundle in bank.bundles {
    for item in bundle { numbers[item] = numbers[item] else number }
  }

  numbers
}

spec fn are_bundle_numbers(bank: Bank, numbers: [Size?]) -> Bool {
  every item in 0..numbers.size {
    numbers[item] == bank.bundles.find_where(bundle => bundle.has(item))
  }
}
