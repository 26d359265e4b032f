// Ten items worth 0, 10 or 11 points can't be worth 15. That total should be named after a search
// at the default bound, although 200 of the 300 items are in one never_together group.

import variedforms { Bank, Blocked, Blueprint, Item, Quota, Section, Total, draw }

fn main() {
  points = [0, 10, 11]
  items = List.filled_by(300, at => Item {
    id: "{at}",
    topic: "any",
    measures: Map.of_pairs([("points", points[at % 3])]),
  })

  bank = Bank.new(items, never_together: [items[..200].map(item => item.id)])
  blueprint = Blueprint {
    sections: [Section { name: "All", quotas: [Quota { topic: "any", count: 10 }] }],
    totals: [Total { measure: "points", least: 15, most: 15 }],
  }

  _ = draw(bank, blueprint, 1, seed: 0) catch Blocked(blocked) {
    if blocked.rule != :total("points") { panic("the total should be named") }
    return
  }

  panic("it found a form")
}
