// Checks the times that README.md gives for slow requests, which is too slow for the gate. Run it
// with `stet build slow/times.stet -o tmp/times && tmp/times`. Add a case's name to run only that.

import variedforms { Bank, Blocked, Blueprint, Item, Quota, Section, Total, draw }

// Each case has a bank of 10,000 items, forms of 100 and the default bound.
table Case                  | forms: Size | topics: Size | finds_forms: Bool | limit: Duration {
  unmet_total               | 1           | 1            | false             | 5m
  one_unmet_total_of_three  | 1           | 5            | false             | 5m
  unmet_total_with_enemies  | 1           | 1            | false             | 5m
  too_many_enemies          | 1           | 1            | false             | 2m
  tight_overlap             | 1000        | 1            | false             | 5m
  tight_overlap_with_totals | 1000        | 1            | false             | 10m
  forced_repeats            | 300         | 5            | true              | 2m
  many_forced_repeats       | 1000        | 5            | true              | 2m
}

fn exactly(measure: Str, value: Int) -> Total { Total { measure, least: value, most: value } }

// Points are 2 or 4, but for one huge odd item that keeps counting from seeing that they're even.
// There are 102 core items, which allow 231 forms in five topics.
fn bank_for(case: Case) -> Bank {
  items = List.filled_by(10_000, at => {
    var measures = Map<Text, Int>()
    measures["points"] = if at == 9999 { 1001 } else { 2 + at / 5 % 2 * 2 }
    measures["seconds"] = 30 + 37 * at % 91
    if at % 4 == 0 { measures["hard"] = 1 }
    if at <= 100 or at == 105 { measures["core"] = 1 }
    Item { id: "{at}", topic: "{at % case.topics}", measures }
  })

  families: Size = match case {
    :unmet_total_with_enemies => 1000
    :too_many_enemies => 99
    else => 0
  }

  var groups = List.filled(families, List<Text>())
  if families > 0 {
    for at, item in items { groups[at % families].push(item.id) }
  }

  Bank.new(items, never_together: groups)
}

fn blueprint_for(case: Case) -> Blueprint {
  quotas = List.filled_by(case.topics, at => Quota { topic: "{at}", count: 100 / case.topics })
  odd = exactly("points", 301)
  totals: List<Total> = match case {
    :unmet_total | :unmet_total_with_enemies => [odd]
    :one_unmet_total_of_three => [odd, exactly("hard", 25), exactly("seconds", 7500)]
    :tight_overlap_with_totals => [exactly("points", 300), exactly("seconds", 7500)]
    :too_many_enemies | :tight_overlap => []
    :forced_repeats | :many_forced_repeats => [Total { measure: "core", least: 100 }]
  }

  max_shared: Size? = if case is :tight_overlap | :tight_overlap_with_totals { 1 } else { none }
  Blueprint { sections: [Section { name: "All", quotas }], max_shared, totals }
}

fn check(case: Case) {
  bank = bank_for(case)
  start = Clock.monotonic()
  forms = draw(bank, blueprint_for(case), case.forms, seed: 0) catch Blocked(_) { [] }
  time = Clock.monotonic() - start
  Console.print("{case.name}: {forms.size} forms in {time}")
  if forms.is_empty() == case.finds_forms { panic("that isn't how the draw should end") }
  if time > case.limit { panic("that's longer than README.md says") }
}

fn main() {
  for case in Case.all {
    if Env.args().all(name => "{name}" == case.name) { check(case) }
  }
}
