// Which rule a failure names, and how often each is blamed. The counts are worked out by hand.
// Where two rules compete, the one that should be named is the one that would lose a tie.

import random
import variedforms { Bank, Blocked, Rule, Total, draw }
import ./helpers { asking, blockage, expect_impossible, items_on, measured, ten_worth }

test "a bundle that doesn't fit is named, unless its size alone leaves a count unmet" {
  mixed = Bank.new(items_on("maps", 2) + items_on("other", 1), [["maps0", "other0"]])
  expect blockage(mixed, asking([("maps", 2)]), 1)?.rule == :bundle(["maps0", "other0"])

  bank = Bank.new(items_on("maps", 4), [["maps0", "maps1", "maps2"]])
  expect blockage(bank, asking([("maps", 2)]), 1)?.rule == :quota("maps")
}

test "the group that keeps too many items apart is named" {
  bank = Bank.new(items_on("maps", 4), never_together: [["maps0", "maps1", "maps2"]])
  expect blockage(bank, asking([("maps", 3)]), 1)?.rule
    == :never_together(["maps0", "maps1", "maps2"])
}

test "a limit on reuse or overlap is named" {
  var items = items_on("maps", 4)
  expect blockage(Bank.new(items), asking([("maps", 2)], max_uses: 1), 3)?.rule == :max_uses
  expect blockage(Bank.new(items), asking([("maps", 3)], max_shared: 1), 2)?.rule == :max_shared

  items[2].max_uses = 1
  expect blockage(Bank.new(items), asking([("maps", 4)]), 2)?.rule == :item_max_uses("maps2")
}

test "a shortage counts against a limit once for each item that it holds back" {
  var items = items_on("maps", 5)
  items[0].max_uses = 2
  items[1].max_uses = 6
  expect_impossible(Bank.new(items), asking([("maps", 2)], max_uses: 1), 6, [
    (:max_uses, 3),
    (:item_max_uses("maps0"), 1),
  ])
}

test "a bundle that's held back counts in each topic that's short, and in no other" {
  var items = items_on("maps", 2) + items_on("coins", 1) + items_on("flags", 5)
  items[0].max_uses = 1
  bank = Bank.new(items, [["coins0", "maps0", "flags0"]])
  expect_impossible(bank, asking([("maps", 1), ("coins", 1), ("flags", 1)], max_uses: 2), 4, [
    (:item_max_uses("maps0"), 2),
    (:max_uses, 1),
  ])
}

test "each topic with too few items counts once" {
  bank = Bank.new(items_on("maps", 2) + items_on("coins", 2))
  expect_impossible(bank, asking([("maps", 3), ("coins", 2), ("flags", 5)]), 1, [
    (:quota("maps"), 1),
    (:quota("flags"), 1),
  ])
}

test "a shortage of uses is named ahead of too much overlap" {
  blueprint = asking([("maps", 2)], max_uses: 1, max_shared: 0)
  expect_impossible(Bank.new(items_on("maps", 4)), blueprint, 3, [(:max_uses, 4)])
}

// Taking one enemy bars the other two, and once that one is ruled out, the next bars one. The third
// is too few by itself, which makes three dead ends.
test "a search adds up the blame from all of its dead ends" {
  enemies: List<Text> = ["maps0", "maps1", "maps2"]
  bank = Bank.new(items_on("maps", 3), never_together: [enemies])
  expect_impossible(bank, asking([("maps", 2)]), 1, [(:never_together(enemies), 3)], 2000)
}

// The bundle is too large at both dead ends, and an enemy is barred only at the first.
test "the rule that blocked most is named, though another blocked as early" {
  bundle: List<Text> = ["maps0", "maps1", "maps2"]
  enemies: List<Text> = ["maps3", "maps4"]
  bank = Bank.new(items_on("maps", 5), [bundle], [enemies])
  blames: List<(Rule, Int)> = [(:bundle(bundle), 2), (:never_together(enemies), 1)]
  expect_impossible(bank, asking([("maps", 2)]), 1, blames, max_backtracks: 2000)
}

test "a rule isn't blamed for barring items from a topic that was filled anyway" {
  enemies: List<Text> = ["coins0", "coins1"]
  items = items_on("maps", 12) + items_on("coins", 2)
  bundles: List<List<Text>> = List.filled_by(5, at => ["maps{2 * at}", "maps{2 * at + 1}"])
  bank = Bank.new(items, bundles, [enemies])
  blocked = blockage(bank, asking([("maps", 1), ("coins", 2)]), 1, max_backtracks: 0)
    else panic("it found forms")

  expect blocked.blames.map(blame => blame.rule) == [:never_together(enemies)]
}

fn first_ids(count: Size) -> List<Text> { List.filled_by(count, at => "{at}") }

// The 300 items are worth these points in turn, and the first so many are in one group.
fn grouped_bank(points: [Int], group_size: Size) -> Bank {
  items = List.filled_by(300, at => measured("{at}", "maps", "points", points[at % points.size]))
  Bank.new(items, never_together: [first_ids(group_size)])
}

test "an odd total of even items is named, and not a large group" {
  bank = grouped_bank([2, 4], 200)
  seed = each(0..10)
  expect draw(bank, ten_worth(31), 1, seed) fails Blocked { rule: :total("points"), .. }
  expect draw(bank, ten_worth(30), 1, seed).size == 1
}

// test/blame.stet has the same request at the default bound.
test "a total that only the search finds out of reach is named, and not a large group" {
  bank = grouped_bank([0, 10, 11], 200)
  expect blockage(bank, ten_worth(15), 1)?.rule == :total("points")
  for seed in 0..10 { expect draw(bank, ten_worth(21), 1, seed).size == 1 }
}

test "a group that leaves too few items is named, and not a total" {
  set_time_limit(120s)
  expect draw(grouped_bank([2, 4], 295), ten_worth(30), 1, seed: each(0..10)) fails Blocked(blocked)
    and blocked.rule == :never_together(first_ids(295))
}

test "a group that leaves too few items is named ahead of a total, unless counting rules that out" {
  seed = each(0..10)
  expect blockage(grouped_bank([0, 10, 11], 295), ten_worth(15), 1, 200, seed)?.rule
    == :never_together(first_ids(295))

  expect_impossible(grouped_bank([2, 4], 295), ten_worth(31), 1, [(:total("points"), 1)], 200, seed)
}

// Items are worth nothing or a little over `low`, so no form is worth just under that. Each request
// has either such a total, or a group that leaves too few items.
test "of a total and a large group, the one that's named is the one whose removal gives a form" {
  set_time_limit(120s)
  var rng = random.new(each(0..30))
  count = Size(rng.between(3, 12))
  low = rng.between(5, 30)
  is_group_at_fault = each(false, true)
  outside = if is_group_at_fault { rng.below(count - 1) } else { rng.between(3 * count, 150) }
  bank = grouped_bank([0, low, low + 1], 300 - outside)
  points = if is_group_at_fault { 2 * low + 1 } else { low - 1 }
  total = Total { measure: "points", least: points - rng.below(3), most: points }
  no_total = asking([("maps", count)])
  var blueprint = copy no_total
  if rng.chance(0.5) { blueprint.totals = [total] } else { blueprint.sections[0].totals = [total] }

  blocked = blockage(bank, blueprint, 1, max_backtracks: 200) else panic("it found a form")
  if blocked.rule is :never_together(_) {
    expect blockage(Bank.new(bank.items), blueprint, 1) is none
  } else {
    expect blocked.rule is :total(_) | :section_total(_, _) and blockage(bank, no_total, 1) is none
  }
}
