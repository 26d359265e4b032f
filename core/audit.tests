import ./banks { Item }
import ./blueprints { Section }
import ./forms { Question }
import ./keys { Key }

// Items 0 to 4 are on maps, 5 and 6 on coins, and 7 on a topic that isn't asked for. Each is worth
// as many points as its number.
fn sample_bank() -> Bank {
  topics = ["maps", "maps", "maps", "maps", "maps", "coins", "coins", "other"]
  var items = List.filled_by(topics.size, at => Item { id: "{at}", topic: topics[at] })
  items[5].max_uses = 3
  for item in 1..items.size { items[item].measures["points"] = item }
  Bank.new(items, bundles: [["1", "0"]], never_together: [["2", "3", "6"]])
}

const quotas: List<Quota> = [Quota { topic: "maps", count: 2 }, Quota { topic: "coins", count: 1 }]
const unlimited = Blueprint { sections: [Section { name: "All", quotas }] }

fn accepts(blueprint: Blueprint, lists: [List<Size>]) -> Bool {
  question = Question { section: "All", prompt: "", choices: [] }
  forms = lists.map(items => Form {
    questions: List.filled(items.size, question),
    items,
    key: Key { entries: [] },
  })

  passes(sample_bank(), blueprint, forms)
}

test "forms that follow the rules pass" {
  expect accepts(unlimited, [[1, 0, 6], [5, 1, 0], [2, 5, 4]])
  expect accepts(unlimited, [])
}

test "a form with a wrong count, a stray item or a repeat is caught" {
  expect not accepts(unlimited, [[4, 5]])
  expect not accepts(unlimited, [[4, 1, 0, 5]])
  expect not accepts(unlimited, [[2, 4, 5, 7]])
  expect not accepts(unlimited, [[2, 4, 5, 99]])
  expect not accepts(unlimited, [[4, 4, 5]])
}

test "a bundle that's partial, split or out of order is caught" {
  expect not accepts(unlimited, [[4, 5, 1]])
  expect not accepts(unlimited, [[0, 4, 5]])
  expect not accepts(unlimited, [[1, 5, 0]])
  expect not accepts(unlimited, [[0, 1, 5]])
}

test "items that must never meet are caught" {
  expect not accepts(unlimited, [[2, 3, 5]])
  expect not accepts(unlimited, [[4, 3, 6]])
}

test "an item is held to its own limit, or else to the blueprint's" {
  twice = Blueprint { ..unlimited, max_uses: 2 }
  expect accepts(twice, [[1, 0, 5], [1, 0, 5], [2, 4, 5]])
  expect not accepts(twice, [[1, 0, 5], [1, 0, 5], [1, 0, 6]])
  expect not accepts(unlimited, [[1, 0, 5], [1, 0, 5], [2, 4, 5], [2, 4, 5]])
}

test "too much overlap between any two forms is caught" {
  barely = Blueprint { ..unlimited, max_shared: 1 }
  expect accepts(barely, [[2, 4, 5], [1, 0, 5]])
  expect not accepts(barely, [[2, 4, 5], [1, 0, 6], [3, 4, 5]])
}

test "a form that's outside a total is caught, and one that's on either end isn't" {
  blueprint = Blueprint { ..unlimited, totals: [Total { measure: "points", least: 7, most: 11 }] }
  expect accepts(blueprint, [[1, 0, 6], [2, 4, 5]])
  expect not accepts(blueprint, [[1, 0, 6], [1, 0, 5]])
  expect not accepts(blueprint, [[3, 4, 5], [1, 0, 6]])
}

test "a section's total covers its own items, and no others" {
  totals: List<Total> = [Total { measure: "points", least: 6, most: 6 }]
  blueprint = Blueprint {
    sections: [
      Section { name: "Maps", quotas: [quotas[0]], totals },
      Section { name: "Coins", quotas: [quotas[1]] },
    ],
  }

  expect check_form(sample_bank(), blueprint, [2, 4, 5])
  expect not check_form(sample_bank(), blueprint, [1, 0, 5])
}
