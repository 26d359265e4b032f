// Draws a form for each of 100,000 respondents from a small bank, with no limit on overlap.

import variedforms { Bank, Blueprint, Item, Quota, Section, draw }

fn main() {
  bank = Bank.new(List.filled_by(50, at => Item { id: "{at}", topic: "any" }))
  sections = [Section { name: "All", quotas: [Quota { topic: "any", count: 20 }] }]
  start = Clock.monotonic()
  forms = draw(bank, Blueprint { sections }, 100_000, seed: 1)
  time = Clock.monotonic() - start
  Console.print("drew {forms.size} forms in {time}")
  if time > 20s { panic("that should take about a second") }
}
