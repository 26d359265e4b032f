// Draws 1,000 forms of 100 questions from a bank of 10,000 items, with three totals on each.

import variedforms { Bank, Blueprint, Item, Quota, Section, Total, draw }

// A form averages 200 points, 25 hard items and about 7,500 seconds.
fn large_bank(topics: Size) -> Bank {
  Bank.new(List.filled_by(10_000, at => {
    n = at / topics
    var measures = Map<Text, Int>()
    measures["points"] = 1 + n % 3
    measures["seconds"] = 30 + 37 * at % 91
    if n % 4 == 0 { measures["hard"] = 1 }
    Item { id: "{at}", topic: "{at % topics}", measures }
  }))
}

fn check(topics: Size, points: Int, hard: Int, max_uses: Size?) {
  quotas = List.filled_by(topics, topic => Quota { topic: "{topic}", count: 100 / topics })
  totals: List<Total> = [
    Total { measure: "points", least: points, most: points },
    Total { measure: "hard", least: hard, most: hard },
    Total { measure: "seconds", least: 7440, most: 7560 },
  ]

  bank = large_bank(topics)
  blueprint = Blueprint { sections: [Section { name: "All", quotas }], max_uses, totals }
  start = Clock.monotonic()
  forms = draw(bank, blueprint, 1000, seed: 1)
  time = Clock.monotonic() - start
  Console.print("drew {forms.size} forms of {points} points from {topics} topics in {time}")
  if time > 50s { panic("that should take a few seconds") }
  if Set.of(forms.map(form => form.items.sorted())).size != 1000 { panic("some forms repeat") }
}

fn main() {
  check(topics: 10, points: 200, hard: 25, max_uses: none)
  check(topics: 1, points: 220, hard: 35, max_uses: 20)
}
