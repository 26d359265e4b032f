// Totals on banks that are too large for backtracking alone to meet them.

import variedforms { Bank, Blueprint, Form, Item, Quota, Section, Total, draw }
import ./helpers { asking, blockage, count_different, count_uses, exactly, expect_impossible }
import ./requests { sum_of }

fn exam_item(topic: Int, n: Int) -> Item {
  var measures = Map<Text, Int>()
  measures["points"] = 1 + n % 3
  measures["seconds"] = 30 + (37 * n + 11 * topic) % 91
  if n % 4 == 0 { measures["hard"] = 1 }
  Item { id: "{topic}-{n}", topic: "{topic}", measures }
}

// A form of 100 of these averages 200 points, 25 hard items and about 7,500 seconds.
fn exam_items() -> List<Item> { List.filled_by(600, at => exam_item(at / 120, at % 120)) }

fn exam(totals: [Total], max_uses: Size? = 3, max_shared: Size? = 25) -> Blueprint {
  sections = List.filled_by(5, topic => Section {
    name: "Part {topic}",
    quotas: [Quota { topic: "{topic}", count: 20 }],
  })

  Blueprint { sections, max_uses, max_shared, totals }
}

fn with_hard(hard: Total) -> List<Total> {
  [exactly("points", 200), hard, Total { measure: "seconds", least: 7440, most: 7560 }]
}

fn items_of(bank: Bank, form: Form) -> List<Item> { form.items.map(item => bank.items[item]) }

fn spread(uses: [Int]) -> Int { uses.sorted()[uses.size - 1] - uses.sorted()[0] }

fn expect_exams(bank: Bank, forms: [Form], hard: Int) {
  expect forms.size == 12 and count_different(forms) == 12
  for form in forms {
    items = items_of(bank, form)
    expect sum_of(items, "points") == 200 and sum_of(items, "hard") == hard
    expect 7440 <= sum_of(items, "seconds") <= 7560
  }
}

test "twelve exams are worth the same, as hard and as long, and so is one of their sections" {
  bank = Bank.new(exam_items())
  var blueprint = exam(with_hard(exactly("hard", 25)))
  blueprint.sections[0].totals = [exactly("points", 40)]
  forms = draw(bank, blueprint, 12, seed: each(0..20))
  expect_exams(bank, forms, hard: 25)
  for form in forms {
    expect sum_of(items_of(bank, form).filter(item => item.topic == "0"), "points") == 40
  }
}

test "exams can be much harder than the bank's average, until its hard items run out" {
  bank = Bank.new(exam_items())
  forms = draw(bank, exam(with_hard(exactly("hard", 35))), 12, seed: each(0..20))
  expect_exams(bank, forms, hard: 35)

  too_hard = exam(with_hard(Total { measure: "hard", least: 38 }))
  expect_impossible(bank, too_hard, 12, [(:total("hard"), 1)])
}

test "totals are met under a limit on overlap that's tight without them" {
  bank = Bank.new(exam_items())
  blueprint = exam(with_hard(exactly("hard", 25)), max_shared: 13)
  expect_exams(bank, draw(bank, blueprint, 12, seed: each(0..3)), hard: 25)
}

test "exams that run from short questions to long ones have the items that they would have had" {
  bank = Bank.new(exam_items())
  shuffled = exam([exactly("points", 200)])
  var ordered = copy shuffled
  for edit section in ordered.sections { section.order = :lowest_first("seconds") }
  seed = each(0..20)
  forms = draw(bank, ordered, 12, seed)
  expect forms.map(form => form.items.sorted())
    == draw(bank, shuffled, 12, seed).map(form => form.items.sorted())

  for form in forms {
    for section in items_of(bank, form).chunks(20) {
      expect section.map(item => sum_of([item], "seconds")).is_sorted()
    }
  }
}

test "totals at the bank's average leave the reuse nearly even" {
  bank = Bank.new(exam_items())
  blueprint = exam(with_hard(exactly("hard", 25)), max_uses: none, max_shared: none)
  expect spread(count_uses(bank, draw(bank, blueprint, 60, seed: each(0..3)))) <= 2
}

// Forms could reach it with no item worth 1, but then the others would be used more.
test "a high total still uses the low items, as far as it allows" {
  bank = Bank.new(exam_items())
  blueprint = exam([exactly("points", 240)], max_uses: none, max_shared: none)
  uses = count_uses(bank, draw(bank, blueprint, 60, seed: each(0..3)))
  expect uses.all(times => times > 0)
}

test "totals that every form would have met anyway change nothing" {
  bank = Bank.new(exam_items())
  loose: List<Total> = [
    Total { measure: "points", least: 120, most: 280 },
    Total { measure: "seconds", least: Int.min_value(), most: Int.max_value() },
  ]

  seed = each(0..5)
  expect draw(bank, exam(loose), 12, seed) == draw(bank, exam([]), 12, seed)
}

// The first 30 items of each topic are in bundles of three, and only they are hard.
fn passage_bank() -> Bank {
  var items = exam_items(), bundles = List<List<Text>>()
  for at, edit item in items {
    item.measures["hard"] = if at % 120 < 30 { 1 } else { 0 }
    if at % 120 < 30 and at % 3 == 0 {
      bundles.push(List.filled_by(3, next => "{at / 120}-{at % 120 + next}"))
    }
  }

  Bank.new(items, bundles)
}

test "bundles and single items are exchanged for each other, when a total calls for it" {
  hard = each(3, 60)
  blueprint = exam(with_hard(exactly("hard", hard)), max_uses: none, max_shared: none)
  forms = draw(passage_bank(), blueprint, 12, seed: each(0..5), max_backtracks: 100)
  expect_exams(passage_bank(), forms, hard)
}

// Forms that were each well inside the totals would leave the last one only long items worth
// little.
test "a bank is split up exactly, into forms that can't be much worse than its average" {
  totals: List<Total> = [
    Total { measure: "seconds", most: 7520 },
    Total { measure: "points", least: 199 },
  ]

  forms = draw(Bank.new(exam_items()), exam(totals, max_uses: 1), 6, seed: each(0..10), 100)
  expect forms.size == 6
}

// The most that's within reach is 250 points, or about 9,000 seconds.
test "the first forms leave the later ones enough of the items that they need" {
  total = each(exactly("points", 250), Total { measure: "seconds", least: 8800 })
  blueprint = exam([total], max_shared: none)
  expect draw(Bank.new(exam_items()), blueprint, 12, seed: each(0..5), 100).size == 12
}

// Most items would also spoil the exact time if they came last, but that can be put right.
test "the total that can't be met is named, ahead of exact ones that can" {
  var items = exam_items()
  for at, edit item in items { item.measures["marks"] = 2 + 2 * (at % 3) }

  // An odd item that's too large to use leaves it to the search, since counting then shows nothing.
  if each(false, true) { items[0].measures["marks"] = 1001 }
  var totals: List<Total> = [exactly("seconds", 7500), exactly("hard", 25)]
  totals.insert(each(0..3), exactly("marks", 401))
  expect blockage(Bank.new(items), exam(totals), 12, max_backtracks: 200)?.rule == :total("marks")
}

test "every form that meets two exact totals is drawn before any is repeated" {
  items = copy exam_items()[..16]
  var subsets: List<List<Item>> = [[]]
  for item in items {
    subsets = subsets + subsets.filter(some_items => some_items.size < 5).map(each => each + [item])
  }

  possible = subsets.count(form => {
    form.size == 5 and sum_of(form, "points") == 12 and sum_of(form, "hard") == 2
  })

  expect possible > 100
  blueprint = Blueprint {
    ..asking([("0", 5)]),
    totals: [exactly("points", 12), exactly("hard", 2)],
  }

  forms = draw(Bank.new(items), blueprint, possible + each(0, 50), seed: each(0..3))
  expect count_different(forms) == possible
}

test "totals are met when the measures are huge, or one item dwarfs the rest" {
  var items = exam_items()
  for at, edit item in items { item.measures["cents"] = (at % 3 - 1) * 1_000_000_000 }
  items[0].measures["seconds"] = 1_000_000_000
  blueprint = exam(with_hard(exactly("hard", 25)) + [exactly("cents", 0)])
  expect_exams(Bank.new(items), draw(Bank.new(items), blueprint, 12, seed: each(0..3)), hard: 25)
}
