// What can be saved as JSON and read back.

import json
import variedforms { Bank, Blueprint, Form, Item, Key, Original, Response, Total, draw }
import ./helpers { asking }

test "a bank and a blueprint can be read from JSON, and the forms can be saved" {
  items = [
    `{"id": "pet", "topic": "home", "choices": ["cat", "dog", "none"], "pinned_choices": [2]}`,
    `{"id": "bye", "topic": "home", "pin": "last", "max_uses": 2}`,
  ].map(line => json.decode_strict<Item>(line))

  blueprint = json.decode_strict<Blueprint>(
    `{"sections": [{"name": "Home", "quotas": [{"topic": "home", "count": 2}]}], "max_shared": 2}`
  )

  forms = draw(Bank.new(items), blueprint, 2, seed: 1)
  expect forms.all(form => form.items == [0, 1])
  expect json.decode<List<Form>>(json.encode(forms)) == forms
}

// Keys outlive the program that drew them, so this layout mustn't change.
test "a saved key still translates" {
  saved = `{"entries":[{"item":"pet","choices":[1,0,2]}]}`
  key = json.decode<Key>(saved)
  expect key.translate(Response { question: 0, choice: 0 }) == Original { item: "pet", choice: 1 }
  expect json.encode(key) == saved
}

test "an item's measures can be saved, and aren't on its form" {
  item = json.decode_strict<Item>(`{"id": "pet", "topic": "home", "measures": {"points": -2}}`)
  expect item.measures.get("points") == -2
  expect json.decode_strict<Item>(json.encode(item)) == item

  forms = draw(Bank.new([item]), asking([("home", 1)]), 1, seed: 1)
  expect not json.encode(forms).contains("points")
}

test "totals can be saved, for the form and for a section" {
  section = `{"name": "Home", "quotas": [], "totals": [{"measure": "hard", "most": 0}]}`
  totals = `[{"measure": "points", "least": -1, "most": 9}]`
  blueprint = json.decode_strict<Blueprint>("\{\"sections\": [{section}], \"totals\": {totals}}")
  expect blueprint.sections[0].totals == [Total { measure: "hard", most: 0 }]
  expect blueprint.totals == [Total { measure: "points", least: -1, most: 9 }]
  expect json.decode_strict<Blueprint>(json.encode(blueprint)) == blueprint
}

test "a section's order can be saved" {
  saved = `{"name": "Home", "quotas": [], "order": {"lowest_first": "difficulty"}}`
  blueprint = json.decode_strict<Blueprint>("\{\"sections\": [{saved}]}")
  expect blueprint.sections[0].order == :lowest_first("difficulty")
  expect json.decode_strict<Blueprint>(json.encode(blueprint)) == blueprint
}

test "a blueprint that was saved before sections had orders opens with none" {
  quotas = `[{"topic":"home","count":2}]`
  section = "\{\"name\":\"All\",\"quotas\":{quotas},\"is_pinned\":false,\"totals\":[]}"
  saved = "\{\"sections\":[{section}],\"totals\":[]}"
  blueprint = json.decode_strict<Blueprint>(saved)
  expect blueprint.sections[0].order is none and blueprint == asking([("home", 2)])
  expect json.encode(blueprint) == saved
}
