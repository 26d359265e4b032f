const key = Key {
  entries: [Entry { item: "essay", choices: [] }, Entry { item: "color", choices: [2, 0, 1] }],
}

test "a response is translated to the bank, and back" {
  response = Response { question: 1, choice: 0 }
  original = Original { item: "color", choice: 2 }
  expect key.translate(response) == original
  expect key.locate(original) == response
  expect key.item(0) == "essay"
}

test "a response that the form doesn't offer is refused" {
  expect key.item(2) fails :no_such_question(2)
  expect key.translate(Response { question: 2, choice: 0 }) fails :no_such_question(2)
  expect key.translate(Response { question: 1, choice: 3 }) fails :no_such_choice(_)
  expect key.translate(Response { question: 0, choice: 0 }) fails :no_such_choice(_)
}

test "a choice that isn't on the form has no place there" {
  expect key.locate(Original { item: "size", choice: 0 }) is none
  expect key.locate(Original { item: "color", choice: 3 }) is none
}
