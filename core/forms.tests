import random
import ./keys { Response }

test "choices move around the pinned one, and the key follows them" {
  bank = Bank.new([
    Item { id: "why", topic: "any", prompt: "Why?" },
    Item { id: "pet", topic: "any", choices: ["cat", "dog", "eel", "none"], pinned_choices: [3] },
  ])

  var rng = random.new(1), orders = Set<List<Text>>()
  for _ in 0..100 {
    form = present(bank, [Slot { item: 1, section: "A" }, Slot { item: 0, section: "B" }], edit rng)
    expect form.questions[1] == Question { section: "B", prompt: "Why?", choices: [] }
    expect form.questions[0].choices[3] == "none"
    orders.add(form.questions[0].choices)

    for choice, text in form.questions[0].choices {
      original = form.key.translate(Response { question: 0, choice })
      expect original.item == "pet" and bank.items[1].choices[original.choice] == text
    }
  }

  expect orders.size == 6
}

test "choices with the same words are told apart" {
  bank = Bank.new([Item { id: "twins", topic: "any", choices: ["same", "same"] }])
  var rng = random.new(1)
  key = present(bank, [Slot { item: 0, section: "A" }], edit rng).key
  first = key.translate(Response { question: 0, choice: 0 })
  expect first != key.translate(Response { question: 0, choice: 1 })
}
