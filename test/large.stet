// Draws 1,000 forms of 100 questions from a bank of 10,000 items, with bundles, enemies, pins and
// limits on reuse and overlap. totals.stet and orders.stet try the other rules at this size.

import variedforms { Bank, Blueprint, Item, Quota, Response, Section, draw }

fn large_bank() -> Bank {
  var items = List<Item>(), bundles = List<List<Text>>(), groups = List<List<Text>>()
  for topic in 0..10 {
    for number in 0..1000 {
      id = "{topic}-{number}"
      choices = List.filled_by(4, choice => "{id} choice {choice}")
      items.push(Item { id, topic: "{topic}", choices, pinned_choices: [3] })
      if number < 150 and number % 3 == 0 {
        bundles.push(List.filled_by(3, at => "{topic}-{number + at}"))
      }

      if number % 5 == 0 { groups.push([id, "{(topic + 1) % 10}-{999 - number}"]) }
    }
  }

  Bank.new(items, bundles, groups)
}

fn main() {
  sections = List.filled_by(10, topic => Section {
    name: "Part {topic}",
    quotas: [Quota { topic: "{topic}", count: 10 }],
    is_pinned: topic == 4,
  })

  forms = draw(large_bank(), Blueprint { sections, max_uses: 11, max_shared: 4 }, 1000, seed: 1)
  for form in forms {
    runs = form.questions.chunks_by(question => question.section)
    if runs.size != 10 or runs[4][0].section != "Part 4" { panic("a section is out of place") }
    for question, shown in form.questions {
      original = form.key.translate(Response { question, choice: 0 })
      if shown.choices[0] != "{original.item} choice {original.choice}" { panic("a key is wrong") }
      if not original.item.starts_with("{shown.section.trim_prefix("Part ")}-") {
        panic("an item is in the wrong section")
      }
    }
  }

  Console.print("drew {forms.size} forms")
}
