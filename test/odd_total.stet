// Asks for an odd total from 10,000 items that are worth 2 or 4 points, and then for an even one.

import variedforms { Bank, Blocked, Blueprint, Item, Quota, Section, Total, draw }

fn worth(points: Int) -> Blueprint {
  Blueprint {
    sections: [Section { name: "All", quotas: [Quota { topic: "any", count: 100 }] }],
    totals: [Total { measure: "points", least: points, most: points }],
  }
}

fn check_odd(bank: Bank, seed: Int) {
  start = Clock.monotonic()
  _ = draw(bank, worth(301), 1, seed) catch Blocked(blocked) {
    time = Clock.monotonic() - start
    if time > 10s { panic("an odd total took {time} to fail") }
    if blocked.rule != :total("points") { panic("the total should be named") }
    return
  }

  panic("it found an odd total")
}

fn main() {
  bank = Bank.new(List.filled_by(10_000, at => Item {
    id: "{at}",
    topic: "any",
    measures: Map.of_pairs([("points", 2 + at % 2 * 2)]),
  }))

  for seed in 0..10 {
    check_odd(bank, seed)
    _ = draw(bank, worth(300), 1, seed)
  }
}
