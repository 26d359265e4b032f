# variedforms
Draws many different questionnaires from one item bank to a common blueprint. It limits reuse,
overlap and totals such as points, shuffles sections, items and choices around what you pin, and gives
each form a key that translates responses back to the bank. A section can also run from easy to hard.
It reads no files, clock or random source.

Add it with `stet add DIR quiz/variedforms`, where DIR is this folder.

```stet
import quiz/variedforms { Bank, Blueprint, Item, Quota, Response, Section, draw }

fn main() {
  items = [
    Item { id: "peru", topic: "capitals", prompt: "Peru?", choices: ["Lima", "Cusco"] },
    Item { id: "egypt", topic: "capitals", prompt: "Egypt?", choices: ["Cairo", "Luxor"] },
    Item { id: "nile", topic: "rivers", prompt: "In Cairo?", choices: ["Nile", "Congo"] },
    Item { id: "seine", topic: "rivers", prompt: "In Paris?", choices: ["Seine", "Loire"] },
  ]

  bank = Bank.new(items, bundles: [], never_together: [["egypt", "nile"]])
  quotas = [Quota { topic: "capitals", count: 1 }, Quota { topic: "rivers", count: 1 }]
  blueprint = Blueprint { sections: [Section { name: "World", quotas }], max_uses: 1 }

  for form in draw(bank, blueprint, 2, seed: 7) {
    for question, shown in form.questions {
      original = form.key.translate(Response { question, choice: 0 })
      Console.print("{shown.prompt} {shown.choices[0]} is choice {original.choice} of {original.item}")
    }
  }
}
```
demo/main.stet is a fuller example. Build it with `stet build demo/main.stet -o tmp/demo`.

## What you can ask for
All positions count from 0, and a limit that's left out is no limit.

| To have | Give |
|-|-|
| An exact number of items on a topic | A `Quota` in one `Section` of the `Blueprint` |
| Items that appear side by side and in order, or not at all | Their ids, in `bundles` |
| At most one of some items on a form, which makes them *enemies* | Their ids, in `never_together` |
| No item on more than so many forms | `Blueprint.max_uses`. An item's own `max_uses` replaces it |
| No two forms with more than so many items in common | `Blueprint.max_shared` |
| Forms that are equally hard, equally long or worth the same | `Item.measures`, and a `Total` in `Blueprint.totals` |
| The same for one section's questions | A `Total` in `Section.totals` |
| A section that runs from easy to hard | `Section.order`, as `:lowest_first(measure)` or `:highest_first(measure)` |
| A section that keeps its position among those that ask for anything | `Section.is_pinned` |
| An item or its bundle at the start or end of its section | `Item.pin`, as `:first` or `:last` |
| Choices that keep their positions, such as "None of these" or a whole scale | `Item.pinned_choices` |

## Totals
An item's `measures` are named whole numbers, up to a billion either way, such as
`Map.of_pairs([("points", 2), ("seconds", 90), ("hard", 1)])`. One that's left out counts as 0, and
respondents aren't shown them. A `Total` names a measure, and gives its `least`, its `most` or both,
as in `Total { measure: "seconds", least: 7440, most: 7560 }`. Both ends are included, so give the same
number twice for an exact total.

Each form starts from the least used items, and some are then swapped until it meets its totals. A
total that's far from the bank's average has to use some items more than others.

Exact totals, several at once, and ones well away from the average usually take no backtracking.
Give a measure such as seconds a range, since very few choices of items may hit it exactly.

## From easy to hard
Give a section an `order` that names one of your items' measures. The measure needn't have a total.

```stet
Section { name: "World", quotas, order: :lowest_first("difficulty") }
Section { name: "World", quotas, order: :highest_first("percent_right") }
```
In JSON, that's `"order": {"lowest_first": "difficulty"}`. The section's questions are then asked in
that order, whatever their topics are, and the key fits them. An item that lacks the measure counts as
0, and equal values are shuffled afresh for each form. Each form has the same items that it would have
had with no order.

**Pins and bundles come before the order.** Pinned items stay at the start or end of the section, in
the bank's order, and the rest are ordered between them. A bundle stays side by side and in its own
order, and goes where its items' average puts it. An item that lacks the measure counts as 0 there too,
so **rate a bundle's passage** as well as its questions, or it will pull their average towards 0.

## What you get
`draw(bank, blueprint, count, seed)` returns `count` forms, and the same arguments give the same ones.
Show a respondent only `form.questions`, and keep the rest:

| | |
|-|-|
| `form.key.translate(response)` | The item's id and the choice's position in the bank. It fails if the form has no such choice |
| `form.key.item(question)` | Just the id, as for a written answer |
| `form.key.locate(original)` | Where a choice of the bank is on this form, as for an answer sheet |
| `form.items` | Each question's position in your list of items |

Items, blueprints, forms, questions and keys can all be written and read as JSON. Save the keys, since
a changed bank or a later version of this package may draw other forms from the same seed. The
shuffle isn't cryptographic, so use a seed that respondents can't guess.

A key gives a choice by its position, so don't reorder an item's choices while its forms are in use.
Read items and blueprints with `json.decode_strict`, since `json.decode` skips a misspelled limit.

## When forms repeat
Two forms are the same if they have the same items, in whatever order. If your rules allow as many
different forms as you asked for, they all differ. If not, you still get all of your forms, with as
many different ones as the search can find. **With no limit on reuse or overlap, a seed and a bound
that give one form give as many as you ask for.**

Looking for different forms comes out of the same `max_backtracks`, and has what's left once forms
that follow your rules have been found. **If that runs out, you get forms with repeats,** and no
failure. The default is enough for 100,000 of 184,756 possible forms, or for all of a few thousand,
but may not be for nearly all of many more, under a tight limit on reuse, or for thousands of forms
with many enemies. To make any repeat a failure, set `max_shared` to one less than a form's length.

When repeats can't be avoided, the search can't always be sure of that, above all under a limit on
reuse or with a total. It then uses all of `max_backtracks`, so even a draw that succeeds can be slow.

## When it fails
A mistake, such as an unknown id, a topic that's counted twice or a total or an order of a measure that
no item has, fails with a `BankError` or a `BlueprintError`. A search that finds no forms fails with
`Blocked`, and never returns just some.
- `blocked.rule` is the rule that blocked it most, and `blocked.blames` ranks all that did.
- **An item that both a total and a `never_together` group bar counts against the total.** The limit
  of that rule is that it counts items, and doesn't try loosening either. So if a total could be met
  but for a group, either may be named. And a group that leaves too few items to fill a form is named
  even if a total couldn't be met either, unless counting rules that total out.
- If no choice of a topic's items and bundles adds up to its count, the request is `:impossible`
  whatever `max_backtracks` is, and that count is named. Retired items, whose own `max_uses` is 0, are
  left out with their bundles, and their limits are listed after the counts.
- Each total is a rule of its own, `:total(measure)` or `:section_total(section, measure)`. If there's
  no other shortage, and even the best items couldn't reach a total, each used as often as it may be,
  the request is `:impossible` whatever `max_backtracks` is. So it is if the items' values go up in
  steps that skip the total, as with an odd total of even items. Just those totals are then named.
- `blocked.outcome` is `:impossible` if no such forms exist. It's `:gave_up` if the search took back
  `max_backtracks` choices (100,000 unless you pass another number) without settling that. A looser
  rule, another seed or more backtracks may get past it.

**These kinds of request may still be given up on,** although forms exist:
- A limit on reuse that leaves almost no uses to spare, along with bundles, many enemies or two totals
  that need the same items.
- A `max_shared` that's near the least that's possible.
- Totals that very few choices of items hit.
- Enemies that leave very few forms, or none but in a small corner of the bank that looks like the
  rest. Many enemies are otherwise no trouble, whether they're in pairs, in blocks or around the items
  that a total needs.
- Many forms under a limit on reuse or overlap, if each takes some backtracking, since they all share
  the bound. Allow several backtracks for each form with bundles or a few enemies. With many enemies,
  allow 100 for the first form and 10 or more for each other, or hundreds each if much of the bank
  can't be used at all. With no such limit, too small a bound gives repeats instead.

## How long it takes
These are for a bank of 10,000 items and forms of 100 questions, at the default bound. Each "up to"
allows for a slower or a busy machine, on which the other times can double.

| Request | Time |
|-|-|
| 1,000 forms, with every kind of rule but totals | About 0.3 s. Ordering every section adds 0.03 s |
| 10,000 such forms | About 8 s. With `max_shared`, it grows with the square of their number |
| 1,000 forms with three totals | 1 to 2 s, or about 5 s if those are far from the average |
| A failure that counting shows, such as an odd total of even items | Under 1 s |
| Giving up on enemies that leave too few items | 40 s, or up to 2 minutes |
| Giving up on a total that can't be met, for a reason that counting misses | 2 minutes, or up to 5 |
| Giving up on a tight `max_shared`, such as 1 for 1,000 forms from one topic | 2 to 3 minutes, or up to 5 |
| The same, with totals | 4 to 5 minutes, or up to 10 |
| **Succeeding** with up to 1,000 forms, when a total forces repeats | 30 to 60 s, or up to 2 minutes |

The last five go on until the backtracks run out, so a lower `max_backtracks` shortens them.

## What's proved
Nothing proves that `draw` ends or that it never panics.

**Proved for every form that's returned:**
- Each question shows its item's prompt and each of its choices once, with pinned choices in place.
- Translating any choice that a form offers succeeds, and gives the item and choice that were shown.
  `locate` leads from those back to the same response.

**Proved of the search:**
- A draw that succeeds returns as many forms as you asked for. Once forms have been found, looking for
  different ones can't make it fail.
- With no limit on reuse or overlap, a seed and a bound that give one form give any number of them.
  That holds with retired items too.
- It goes on from at most `max_backtracks` dead ends, and doesn't give up any sooner. A draw that
  succeeds stays within that bound even with its search for different forms. The bound doesn't limit
  its time, or the choices that it discards when it starts again.
- At a dead end, each item or bundle that was barred counts once against the rule that barred it.
  Nothing else counts, and no count is lost. `Blocked` ranks every rule that was counted, and names
  one with the highest count. Finding those items, and the rule that barred each, is only tested.

**That `:impossible` means no such forms exist isn't proved.** Only three sums behind it are, and
gathering their numbers from your bank and acting on their answers are only tested:
- If it finds that a topic's items and bundles can't add up to its count, no choice of them does.
- In judging whether a total is within reach, it never underrates the best that a topic's items can do.
- If it finds that the steps of some values skip a total, no choice of those values meets it.

**Checked on every call,** by a check that's proved to let no breach through. If the search or the
shuffle ever broke one of these rules, `draw` would panic and return no forms.
- Each form meets every topic's count exactly, with no other items and none twice.
- Each form is within every total, for the whole form and for each section.
- Each bundle is whole, side by side and in order, or absent. Items that must never meet don't.
- No item is on more forms than allowed, and no two forms share more items than allowed.
- Each question is in the section that counts its topic, and each section is in one piece.
- A pinned section keeps its position among those that ask for anything, and pinned items and their
  bundles are at the start or end of their section.
- Between its pinned items, an ordered section is in order of its measure, with each bundle counted as
  its items' average.

**Only tested:**
- That the search finds forms when they exist, and says `:impossible` only when they don't. Thousands
  of small requests, with sections, pins and totals, are compared with a model that tries every
  combination. Hundreds of larger ones are built around forms that are known to exist, and a few of
  the tightest are given up on. Roomy ones with a great many enemies all get their forms.
- The times above. slow/times.stet checks the last five, and has to be run by hand.
- That ordinary totals are met within the default bound, with the least used items that they allow.
- That forms differ when they can, and that the reuse stays even. For small requests, the model finds
  no set of forms with fewer repeats. Larger ones get as many different forms as are known to exist.
- That blame goes to the right rules. It's compared with a model at each dead end of small requests,
  and for a count that can't be made up or a total that's out of reach. Only examples test it for any
  other shortage, or when several totals bar one item. Where just one of a total and a large group is
  at fault, removing the one that's named gives a form.
- That items with the same pin keep the bank's order.
- That the same arguments give the same forms, and that ordering a section changes neither the items
  on each form nor a failure.
- That equal values are shuffled in an ordered section, and that its unpinned questions are wholly in
  order whenever their bundles allow that.
- That the shuffle is fair, and is unrelated from one form or seed to the next.
- That mistakes are refused, the words of each failure, and the JSON.
