// A request that orders no section has to give the forms that it gave before sections could be
// ordered. These were recorded then.

import variedforms { Bank, Blueprint, Form, Item, Quota, Section, draw }
import ./helpers { exactly }

// Gives each question's id, and the order of its choices.
fn describe(form: Form) -> Text {
  words = form.key.entries.map(entry => "{entry.item}:" + entry.choices.map(at => "{at}").join(""))
  words.join(" ")
}

fn form_for(seed: Int, number: Size) -> Text {
  var items = List.filled_by(18, at => Item {
    id: "{at}",
    topic: "{at / 6}",
    choices: ["yes", "no", "maybe"],
    measures: Map.of_pairs([("points", at % 3)]),
  })

  items[5].pin = :first
  items[8].pin = :last
  items[12].pinned_choices = [2]
  bank = Bank.new(items, bundles: [["1", "0"], ["13", "14"]], never_together: [["2", "9"]])
  sections = List.filled_by(3, topic => Section {
    name: "Part {topic}",
    quotas: [Quota { topic: "{topic}", count: 3 }],
    is_pinned: topic == 1,
  })

  blueprint = Blueprint { sections, max_shared: 4, totals: [exactly("points", 9)] }
  describe(draw(bank, blueprint, 2, seed)[number])
}

test form_for {
  0, 0 => "5:102 3:021 2:201 7:120 6:102 8:012 15:120 12:102 17:120"
  0, 1 => "1:201 0:210 4:102 11:012 9:120 10:012 13:210 14:021 16:210"
  1, 0 => "5:021 1:210 0:021 7:201 9:210 8:021 12:102 13:012 14:210"
  1, 1 => "15:021 17:012 16:021 6:102 11:012 10:102 2:021 4:120 3:210"
  2, 0 => "5:210 2:120 4:120 6:012 10:210 7:021 12:012 17:102 15:102"
  2, 1 => "13:012 14:021 16:102 9:201 11:012 8:201 1:120 0:012 3:201"
}
