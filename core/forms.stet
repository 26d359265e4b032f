// A form: the questions that a respondent sees, and the key to them.

import json { Json }
import random { Rng }
import ./banks { Bank, Item }
import ./keys { Entry, Key }
import ./shuffle { is_reordering, order_around }

// It says nothing of the bank's ids or order, so it's safe to show to a respondent.
pub data Question { section: Text, prompt: Text, choices: List<Text> }

// The questions, `items` and the key's entries are all in the order in which they're asked.
pub data Form {
  questions: List<Question>,
  // The position in the bank of each question's item.
  items: List<Size>,
  key: Key,
}

pub Form is Json
pub Question is Json

// An item's position in the bank, and the name of the section that asks it.
pub data Slot { item: Size, section: Text }

// Makes the form that asks these items in this order, with their choices shuffled.
pub fn present(bank: Bank, slots: [Slot], edit rng: Rng) -> Form {
  claim is_faithful(bank, result)
  claim result.items == slots.map(slot => slot.item)

  var questions = List<Question>(), entries = List<Entry>()
  for slot in slots {
    (question, entry) = ask(bank.items[slot.item], slot.section, edit rng)
    questions.push(question)
    entries.push(entry)
  }

  Form { questions, items: slots.map(slot => slot.item), key: Key { entries } }
}

fn ask(item: Item, section: Str, edit rng: Rng) -> (Question, Entry) {
  claim shows(item, result.0, result.1)

  is_pinned = List.filled_by(item.choices.size, choice => item.pinned_choices.has(choice))
  order = order_around(is_pinned, edit rng)
  choices = order.map(choice => item.choices[choice])
  (Question { section, prompt: item.prompt, choices }, Entry { item: item.id, choices: order })
}

// Whether each question shows its item, and the key says how.
pub spec fn is_faithful(bank: Bank, form: Form) -> Bool {
  form.questions.size == form.items.size
    and form.key.entries.size == form.items.size
    and every at, item in form.items {
      item < bank.items.size and shows(bank.items[item], form.questions[at], form.key.entries[at])
    }
}

pub spec fn shows(item: Item, question: Question, entry: Entry) -> Bool {
  entry.item == item.id
    and question.prompt == item.prompt
    and question.choices.size == item.choices.size
    and entry.choices.size == item.choices.size
    and is_reordering(entry.choices)
    and every at, original in entry.choices {
      question.choices[at] == item.choices[original]
        and (original == at or not item.pinned_choices.has(at))
    }
}
