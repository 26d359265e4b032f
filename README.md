# variedforms
This Stet package draws many different versions of a quiz, survey or inspection from one bank of items.
You give it a blueprint of what each form has to cover, and how alike the forms may be. It returns
shuffled forms, each with a key that translates responses back to your bank. It reads no files,
clock or random source.

## A first draw
Add the package with `stet add DIR quiz/variedforms`, where DIR is this folder. This program draws two
forms that have no item in common, and then translates a response. All positions count from 0.

```stet
import quiz/variedforms { Bank, Blueprint, Item, Quota, Response, Section, draw }

fn main() {
  items = [
    Item { id: "peru", topic: "capitals", prompt: "Peru?", choices: ["Lima", "Cusco"] },
    Item { id: "egypt", topic: "capitals", prompt: "Egypt?", choices: ["Cairo", "Luxor"] },
    Item { id: "nile", topic: "rivers", prompt: "In Cairo?", choices: ["Nile", "Congo"] },
    Item { id: "seine", topic: "rivers", prompt: "In Paris?", choices: ["Seine", "Loire"] },
  ]

  // One of these two questions would give away the answer to the other.
  bank = Bank.new(items, never_together: [["egypt", "nile"]])
  quotas = [Quota { topic: "capitals", count: 1 }, Quota { topic: "rivers", count: 1 }]
  blueprint = Blueprint { sections: [Section { name: "World", quotas }], max_uses: 1 }

  forms = draw(bank, blueprint, 2, seed: 7)
  for number, form in forms {
    for question in form.questions {
      Console.print("Form {number}: {question.prompt} {question.choices.join(" or ")}")
    }
  }

  // Someone with form 1 picks the first choice that it shows, which is the second in the bank.
  original = forms[1].key.translate(Response { question: 0, choice: 0 })
  Console.print("They picked choice {original.choice} of {original.item}.")
}
```
It prints:
```
Form 0: In Cairo? Nile or Congo
Form 0: Peru? Lima or Cusco
Form 1: Egypt? Luxor or Cairo
Form 1: In Paris? Loire or Seine
They picked choice 1 of egypt.
```
The same arguments always give the same forms. demo/main.stet is a fuller example.

## Forms, keys and seeds
Show a respondent only `form.questions`, and keep the key.
- `form.key.translate(response)` gives the item's id and the choice's position in the bank. It fails if
  the form has no such choice.
- `form.key.item(question)` gives just the id, which is all that a written answer needs.
- `form.key.locate(original)` finds a choice of the bank on this form, as an answer sheet needs.

**Save the keys,** since a changed bank or a later version of this package may draw other forms from the
same seed. A key gives a choice by its position, so don't reorder an item's choices while its forms are
in use. The shuffle isn't cryptographic, so **use a seed that respondents can't guess.**

Items, blueprints, forms and keys can be saved as JSON. Read items and blueprints with
`json.decode_strict`, since `json.decode` skips a misspelled limit.

## What you can ask for
A limit that you leave out is no limit.

| To have | Give |
|-|-|
| An exact number of items on a topic | A `Quota` in one `Section` |
| Items that appear side by side and in order, or not at all | Their ids, in the bank's `bundles` |
| At most one of some items on a form, which makes them *enemies* | Their ids, in `never_together` |
| No item on more than so many forms | `Blueprint.max_uses`, unless the item has its own `max_uses` |
| No two forms with more than so many items in common | `Blueprint.max_shared` |
| Forms or sections that are equally hard or long | A `Total` in `Blueprint.totals` or `Section.totals` |
| A section that runs from easy to hard | `Section.order`, as `:lowest_first(measure)` or `:highest_first(measure)` |
| A section that keeps its position | `Section.is_pinned` |
| An item or its bundle at the start or end of its section | `Item.pin`, as `:first` or `:last` |
| Choices that keep their positions, such as "None of these" | `Item.pinned_choices` |

Totals and orders use an item's `measures`, which are named whole numbers such as
`Map.of_pairs([("points", 2), ("seconds", 90)])`. A measure that an item lacks counts as 0. A total has
a least, a most or both, as in `Total { measure: "seconds", least: 7440, most: 7560 }`, and both ends
are included. Give a measure such as seconds a range, since few choices of items may hit it exactly.

In an ordered section, pinned items keep their places, and a bundle goes by its items' average. So
**rate a bundle's passage** as well as its questions, or it will pull their average towards 0.

## When forms repeat
Two forms are the same if they have the same items. If your rules allow too few different forms, you
still get as many as you asked for, and some are repeats that are shuffled separately.

The search may take back `max_backtracks` choices in all, which is 100,000 unless you pass another number
to `draw`. It finds forms first, and spends the rest on making them differ. **If that runs out, you get
repeats and no failure.** This can happen if you ask for nearly all of many thousands of possible forms,
under a tight limit on reuse, or for thousands of forms with many enemies. To make any repeat a failure,
set `max_shared` to one less than a form's length.

## When it fails
A mistake, such as an unknown id or a topic that's counted twice, fails with a `BankError` or a
`BlueprintError`. A search that can't find all of your forms fails with `Blocked`.
- `blocked.outcome` is `:impossible` if no such forms exist, or `:gave_up` if the backtracks ran out.
  After `:gave_up`, try a looser rule, another seed or more backtracks.
- `blocked.rule` is the rule that blocked the search most, and `blocked.blames` ranks all that did.

Blame counts the items that each rule barred, and doesn't try loosening any rule. So if a total could be
met but for a group of enemies, either may be named. A group that leaves too few items may be named even
though a total couldn't be met either.

The search may give up on these requests although forms exist:
- The limit on reuse leaves almost nothing to spare, and there are bundles, many enemies or two totals
  that need the same items.
- `max_shared` is near the least that's possible.
- Very few choices of items meet the totals, or avoid all of the enemies.
- Many forms share the backtracks under a limit on reuse or overlap. Allow several for each form if
  there are bundles or a few enemies, and from ten to hundreds if there are many enemies.

## How long it takes
These times are for a bank of 10,000 items, forms of 100 questions and the default `max_backtracks`. They
can double on a busy machine. The last four use up every backtrack, so a lower bound shortens them.

| Request | Time |
|-|-|
| 1,000 forms with no totals | About 0.3 s |
| 10,000 such forms | About 8 s. With `max_shared`, it grows with the square of their number |
| 1,000 forms with three totals | 1 to 5 s |
| A failure that counting shows, such as an odd total of even items | Under 1 s |
| Giving up on enemies that leave too few items | 40 s, and at most 2 minutes |
| Giving up on a total or a tight `max_shared` | 2 to 3 minutes, and at most 5 |
| Giving up on a tight `max_shared` with totals | 4 to 5 minutes, and at most 10 |
| Succeeding with up to 1,000 forms, when a total forces repeats | 30 to 60 s, and at most 2 minutes |

## What's proved
Nothing proves that `draw` ends, or that it never panics.

**These things are proved:**
- A draw that succeeds returns as many forms as you asked for. Once forms have been found, looking for
  different ones can't make it fail.
- Each question shows its item's prompt and each of its choices once, with pinned choices in place.
- Translating any choice that a form offers gives the item and choice that were shown, and `locate` leads
  back to the same response.
- With no limit on reuse or overlap, a seed and a bound that give one form give any number of them.
- A draw goes on from at most `max_backtracks` dead ends, and doesn't give up any sooner.
- At a dead end, each item or bundle that was barred counts once against the rule that barred it, and
  `Blocked` names a rule with the highest count. Finding those items and rules is only tested.

**These rules are checked on every call,** by a check that's proved to let no breach through. If the
search ever broke one, `draw` would panic and return no forms.
- Each form meets every count exactly, has no other item and none twice, and is within every total.
- Bundles are whole and in order, and enemies never meet.
- No item is on more forms than allowed, and no two forms share more items than allowed.
- Each section is in one piece, and has its own topics' questions. Pinned sections and items are in
  place, and between its pins an ordered section is in order.

**These things are only tested:**
- The search finds forms when they exist, and says `:impossible` only when they don't. Thousands of small
  requests are compared with a model that tries every combination, and larger ones are built around
  forms that are known to exist. Three of the sums that rule a request out are proved, but their use
  isn't.
- Forms differ when they can, and the bank is used evenly.
- Blame goes to the right rules.
- The same arguments give the same forms, and ordering a section doesn't change which items are drawn.
- The shuffle is fair, even among an ordered section's equal values, and items with the same pin keep
  the bank's order.
- Mistakes are refused, failures are worded correctly, and JSON reads back as it was written.
- The times above hold. slow/times.stet checks the last four, and has to be run by hand.
