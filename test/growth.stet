// Only a limit on overlap has to compare forms. With any other rule, a form takes about as long to
// draw however many came before it. The bank is small, so that each item is on many forms.

import variedforms { Bank, Blueprint, Item, Quota, Section, Total, draw }

type Kind = no_rule | max_uses | item_max_uses | bundles | never_together | pins | totals

fn time_per_form(kind: Kind, count: Size) -> Duration {
  items = List.filled_by(40, at => Item {
    id: "{at}",
    topic: "{at % 2}",
    pin: if kind == :pins and at < 10 { :last } else { :free },
    max_uses: if kind == :item_max_uses and at < 10 { count / 3 } else { none },
    measures: Map.of_pairs([("points", at % 5)]),
  })

  pairs: List<List<Text>> = List.filled_by(4, at => ["{at}", "{at + 10}"])
  bundles: List<List<Text>> = if kind == :bundles { pairs } else { [] }
  groups: List<List<Text>> = if kind == :never_together { pairs } else { [] }
  blueprint = Blueprint {
    sections: List.filled_by(2, topic => Section {
      name: "{topic}",
      quotas: [Quota { topic: "{topic}", count: 10 }],
      is_pinned: kind == :pins,
    }),
    max_uses: if kind == :max_uses { count * 2 / 3 } else { none },
    totals: if kind == :totals { [Total { measure: "points", least: 45, most: 45 }] } else { [] },
  }

  bank = Bank.new(items, bundles, groups)
  start = Clock.monotonic()
  _ = draw(bank, blueprint, count, seed: 1)
  (Clock.monotonic() - start) / count
}

// A busy machine can spoil one comparison. Time that grows with the square spoils them all, as it
// makes each form take up to 32 times as long.
fn is_linear(kind: Kind) -> Bool {
  for _ in 0..3 {
    if time_per_form(kind, 16_000) <= time_per_form(kind, 500) * 4 { return true }
  }

  false
}

fn main() -> u8 {
  slow = Kind.all.filter(kind => not is_linear(kind))
  for kind in slow {
    Log.line("{kind.name}: each form takes longer than the last")
  }

  if slow.is_empty() { 0 } else { 1 }
}
