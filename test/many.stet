// Draws a form for each of 100,000 respondents from small banks, with no limit on overlap.

import variedforms { Bank, Blueprint, Item, Quota, Section, draw }

fn check(item_count: Size, count: Size, different: Size) {
  bank = Bank.new(List.filled_by(item_count, at => Item { id: "{at}", topic: "any" }))
  sections = [Section { name: "All", quotas: [Quota { topic: "any", count }] }]
  start = Clock.monotonic()
  forms = draw(bank, Blueprint { sections }, 100_000, seed: 1)
  time = Clock.monotonic() - start
  Console.print("drew {forms.size} forms of {count} from {item_count} in {time}")
  if time > 20s { panic("that should take about a second") }
  if Set.of(forms.map(form => form.items.sorted())).size != different {
    panic("there should be {different} different forms")
  }
}

fn main() {
  check(50, 20, different: 100_000)

  // These have 184,756 possible forms, 19,600 and 6.
  check(20, 10, different: 100_000)
  check(50, 3, different: 19_600)
  check(4, 2, different: 6)
}
