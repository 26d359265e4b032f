// A form's key, which translates between that form and the bank. All positions count from 0.

import json { Json }

// A choice as the respondent saw it.
pub data Response { question: Size, choice: Size }

// A choice as the bank has it: the item's id, and a position in that item's choices.
pub data Original { item: Text, choice: Size }

// One question's item, and the position in the bank of each choice that it shows.
pub data Entry { item: Text, choices: List<Size> }

pub data Key { entries: List<Entry> }

pub Key is Json

// The form has no such question, or that question has no such choice.
pub type ResponseError = no_such_question(Size) | no_such_choice(Response)

ResponseError is Shown {
  fn text(self) -> Text {
    match self {
      :no_such_question(question) => "the form has no question at position {question}"
      :no_such_choice(response) =>
        "the question at position {response.question} has no choice at position {response.choice}"
    }
  }
}

// Returns the id of a question's item. It's all that a written answer needs.
pub fn Key.item(self, question: Size) -> Text fails ResponseError {
  claim fails == (question >= @entries.size)
  claim if succeeds { result == @entries[question].item }

  entry = @entries.get(question) else fail :no_such_question(question)
  entry.item
}

// Returns the item and choice in the bank that a response stands for.
pub fn Key.translate(self, response: Response) -> Original fails ResponseError {
  claim succeeds == @has(response)
  claim if succeeds { @stands_for(response, result) }

  entry = @entries.get(response.question) else fail :no_such_question(response.question)
  choice = entry.choices.get(response.choice) else fail :no_such_choice(response)
  Original { item: entry.item, choice }
}

// Returns where a choice of the bank is on this form, as an answer sheet needs, or none if it isn't
// on the form.
pub fn Key.locate(self, original: Original) -> Response? {
  claim if result is some(response) { @stands_for(response, original) }

  question = try @entries.find_where(entry => entry.item == original.item)
  Response { question, choice: try @entries[question].choices.find(original.choice) }
}

pub spec fn Key.has(self, response: Response) -> Bool {
  response.question < @entries.size and response.choice < @entries[response.question].choices.size
}

pub spec fn Key.stands_for(self, response: Response, original: Original) -> Bool {
  @has(response)
    and @entries[response.question].item == original.item
    and @entries[response.question].choices[response.choice] == original.choice
}
