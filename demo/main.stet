// Draws three versions of a short quiz, marks a response, and then asks for too much.

import variedforms { Bank, Blocked, Blueprint, Form, Item, Quota, Response, Section, draw }

// In this bank, each item's first choice is the right one.
fn item(id: Str, topic: Str, prompt: Str, choices: [Text]) -> Item {
  Item { id, topic, prompt, choices }
}

fn quiz_bank() -> Bank {
  items = [
    item("peru", "capitals", "What is the capital of Peru?", ["Lima", "Cusco", "Quito"]),
    item("kenya", "capitals", "What is the capital of Kenya?", ["Nairobi", "Mombasa", "Kampala"]),
    item("egypt", "capitals", "What is the capital of Egypt?", ["Cairo", "Luxor", "Tunis"]),
    item("nile", "rivers", "Which river runs through Cairo?", ["Nile", "Congo", "Niger"]),
    item("seine", "rivers", "Which river runs through Paris?", ["Seine", "Loire", "Rhine"]),
    item("tiber", "rivers", "Which river runs through Rome?", ["Tiber", "Po", "Arno"]),
    item("speed", "sums", "A train goes 120 km in 2 hours. At how many km/h?", ["60", "40", "240"]),
    item("further", "sums", "How many km does that train go in 5 hours?", ["300", "250", "600"]),
    item("half", "sums", "What is half of 38?", ["19", "18", "16"]),
    item("square", "sums", "What is 12 squared?", ["144", "124", "24"]),
    Item {
      ..item("prime", "sums", "Which is prime?", ["17", "21", "27", "None of these"]),
      pinned_choices: [3],
    },
  ]

  // "further" makes no sense without "speed", and "nile" hints at the answer to "egypt".
  Bank.new(items, bundles: [["speed", "further"]], never_together: [["egypt", "nile"]])
}

const blueprint = Blueprint {
  sections: [
    Section {
      name: "Geography",
      quotas: [Quota { topic: "capitals", count: 1 }, Quota { topic: "rivers", count: 1 }],
    },
    Section { name: "Arithmetic", quotas: [Quota { topic: "sums", count: 2 }] },
  ],
  max_uses: 2,
  max_shared: 1,
}

fn print_form(form: Form) {
  for at, question in form.questions {
    if at == 0 or question.section != form.questions[at - 1].section {
      Console.print("  {question.section}")
    }

    Console.print("    {at + 1}. {question.prompt}  [{question.choices.join(" | ")}]")
  }
}

fn main() {
  bank = quiz_bank()
  forms = draw(bank, blueprint, 3, seed: 7)
  for at, form in forms {
    Console.print("Form {at + 1}")
    print_form(form)
  }

  Console.print("\nSomeone ticks the second choice all the way down form 1:")
  for question, shown in forms[0].questions {
    original = forms[0].key.translate(Response { question, choice: 1 })
    mark = if original.choice == 0 { "right" } else { "wrong" }
    Console.print("  {shown.choices[1]} is choice {original.choice} of {original.item}: {mark}")
  }

  _ = draw(bank, blueprint, 6, seed: 7) catch Blocked(blocked) {
    Console.print("\nSix forms are too many: {blocked}")
    return
  }
}
