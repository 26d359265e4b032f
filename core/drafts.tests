import random
import ./banks { Bank, Item }
import ./blame { Rule }
import ./blueprints { Blueprint, Quota, Section }

// Unit 0 is the bundle of items 0 and 1, and units 1 to 4 are items 2 to 5. A form has two items.
fn sample_plan(max_uses: Size? = none, max_shared: Size? = none) -> Plan {
  items = List.filled_by(6, at => Item { id: "{at}", topic: "any" })
  sections = [Section { name: "All", quotas: [Quota { topic: "any", count: 2 }] }]
  Plan.new(Bank.new(items, [["0", "1"]], [["2", "3"]]), Blueprint {
    sections,
    max_uses,
    max_shared,
  })
}

fn Draft.barred_by(self, plan: Plan, unit: Size) -> Rule? { plan.rules[try @obstacle(plan, unit)] }

fn Draft.add_form(edit self, plan: Plan, units: [Size]) {
  for unit in units { @add(plan, unit) }
  @finish_form(plan)
}

test "what's on a form bars its enemies, and bundles that no longer fit" {
  plan = sample_plan()
  var draft = Draft.new(plan, 4)
  draft.add(plan, 1)
  expect draft.barred_by(plan, 0) == :bundle(["0", "1"])
  expect draft.barred_by(plan, 2) == :never_together(["2", "3"])
  expect draft.barred_by(plan, 3) is none
}

test "finished forms bar too much reuse and overlap" {
  plan = sample_plan(max_uses: 2, max_shared: 1)
  var draft = Draft.new(plan, 4)
  draft.add_form(plan, [0])
  draft.add_form(plan, [1, 3])
  draft.add_form(plan, [1, 4])
  expect draft.barred_by(plan, 0) == :max_shared
  expect draft.barred_by(plan, 1) == :max_uses
  expect draft.barred_by(plan, 3) is none
  expect draft.forms() == [[0], [1, 3], [1, 4]]
}

test "backtracking reaches into finished forms, and ends when nothing is left to take back" {
  plan = sample_plan()
  var draft = Draft.new(plan, 4)
  draft.add_form(plan, [1, 3])
  expect draft.backtrack(plan)
  expect draft.finished_count() == 0 and draft.needs[1] == 1
  expect draft.is_decided == [false, true, false, true, false]

  expect draft.backtrack(plan)
  expect draft.is_decided == [false, true, false, false, false] and draft.needs[1] == 2
  expect not draft.backtrack(plan)
  expect draft == Draft.new(plan, 4)
}

test "an exchange that a rule forbids changes nothing" {
  plan = sample_plan()
  var draft = Draft.new(plan, 4)
  draft.add(plan, 0)
  before = copy draft
  expect not draft.exchange(plan, [0], [1, 2])
  expect draft == before

  expect draft.exchange(plan, [0], [1, 3])
  expect draft.open_form() == [1, 3] and draft.is_decided == [false, true, false, true, false]
}

test "a form that puts off its enemies keeps the first of them once it's tightened" {
  plan = sample_plan()
  var draft = Draft.new(plan, 4)
  draft.put_off_enemies()
  draft.add(plan, 2)
  expect draft.barred_by(plan, 1) is none and not draft.has_enemy(plan, 2)
  draft.add(plan, 1)
  expect draft.has_enemy(plan, 1) and draft.has_enemy(plan, 2)

  draft.tighten(plan)
  expect draft.open_form() == [2] and draft.barred_by(plan, 1) == :never_together(["2", "3"])
}

// Any three units may be in a group, so several on one side of an exchange often share one.
test "the clashes that an exchange would leave are those that it does leave" {
  var rng = random.new(each(0..200))
  items = List.filled_by(8, at => Item { id: "{at}", topic: "any" })
  var groups = List<List<Text>>(), units = List<Size>.filled_by(8, unit => unit)
  for _ in 0..6 { groups.push(rng.sample(items, 3).map(item => item.id)) }
  sections = [Section { name: "All", quotas: [Quota { topic: "any", count: 4 }] }]
  plan = Plan.new(Bank.new(items, [], groups), Blueprint { sections })

  var draft = Draft.new(plan, 1)
  draft.put_off_enemies()
  rng.shuffle(edit units)
  for unit in units[..4] { draft.add(plan, unit) }
  leaving = units[..rng.between(1, 4)]
  joining = units[4..4 + rng.between(1, leaving.size)]
  foreseen = draft.clashes_after(plan, leaving, joining)
  expect draft.exchange(plan, leaving, joining) and draft.clashes == foreseen

  ids = draft.open_form().map(unit => items[unit].id)
  expect foreseen == groups.sum(group => max(group.count(id => ids.has(id)) - 1, 0))
}
