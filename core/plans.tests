import ./banks { Item }
import ./blueprints { Quota, Section }

const items: List<Item> = [
  Item { id: "m1", topic: "maps" },
  Item { id: "m2", topic: "maps", max_uses: 1 },
  Item { id: "m3", topic: "maps", max_uses: 9 },
  Item { id: "c1", topic: "coins" },
  Item { id: "x1", topic: "other" },
]

const maps = Quota { topic: "maps", count: 2 }
const coins = Quota { topic: "coins", count: 1 }

test "a bundle is one unit, with all of its items' topics, groups and limits" {
  bank = Bank.new(items, [["m1", "c1", "m2"]], [["m2", "m3"]])
  sections = [Section { name: "All", quotas: [maps, coins] }]
  plan = Plan.new(bank, Blueprint { sections, max_uses: 4 })
  expect plan.units.map(unit => unit.items) == [[0, 3, 1], [2]]
  expect plan.topics.map(topic => topic.pool) == [[], [0, 1], [0]]

  bundle = plan.units[0]
  expect bundle.amount_of(1) == 2 and bundle.amount_of(2) == 1
  expect plan.rules[bundle.fit_rule] == :bundle(["m1", "c1", "m2"])
  expect bundle.groups.map(rule => plan.rules[rule]) == [:never_together(["m2", "m3"])]
  expect bundle.limit is some(limit) and plan.rules[limit.rule] == :item_max_uses("m2")
  expect plan.units[1].limit?.max_uses == 9
}

test "a bundle is still a unit if another section counts 0 of one of its topics" {
  sections = [
    Section { name: "A", quotas: [maps] },
    Section { name: "B", quotas: [Quota { ..coins, count: 0 }] },
  ]

  expect Plan.new(Bank.new(items, [["m1", "c1"]]), Blueprint { sections }).units.size == 3
}
