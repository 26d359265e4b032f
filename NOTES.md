# Notes

## Open questions
None.

## Rules that must always hold
1. Every form has exactly the number of items that I asked for in each topic, and no item twice.
2. A bundle is never split: a form has all of it, side by side and in order, or none of it.
3. Items that must never meet are never on the same form.
4. No item is on more forms than I allowed, and no two forms share more items than I allowed.
5. Translating a response gives me the very item and choice that the respondent saw.
6. What I pinned stays where I pinned it.
7. A failed search names the rule that blocked it most, and says that my request is impossible only
   if it is.
8. I never get the same form twice when different ones are allowed and can be found within my bound on
   backtracking. Avoiding repeats never breaks another rule, never costs me my forms, and is never
   blamed. Two forms are the same if they have the same items, in whatever order.
9. Every form is within every total that I set, for the whole form and for each section, and meeting
   one never breaks another rule.
10. The same arguments give me the same forms. Ordering a section never changes which items each form
    has, or whether forms are found.
11. With no limit on reuse or overlap, if my seed and bound give me one form, they give me as many as I
    ask for.

## Other rules
### Sections and bundles
- Sections are shuffled, and so are the questions in each one that has no order. An order runs across
  the section's topics, its measure needn't have a total, and equal values are shuffled for each form.
- A bundle's average is exact, so the questions between the pins are wholly in order whenever their
  bundles allow that.
- Items with the same pin are asked in the bank's order, even in an ordered section. A bundle goes where
  its first pinned item would.
- A section that asks for nothing isn't on the form. It adds up to 0 in a total, and a pinned section's
  position is counted without it.
- An item whose topic isn't asked for, or has a count of 0, is never drawn, and nor is its bundle.
- A bundle counts for all of its items in a total, and is limited by the lowest `max_uses` among them.
- An item whose own `max_uses` is 0 is retired, and is never drawn. A blueprint's `max_uses` of 0 retires
  nothing, and is blamed itself.
- Asking for no forms returns an empty list, and a blueprint with no counts gives empty forms.
- Respondents aren't shown measures. `form.items` gives each question's position in the bank.

### Mistakes
- A bank is refused for a repeated or unknown id, a pinned choice that doesn't exist, a measure beyond a
  billion either way, an item in two bundles, or a bundle that has two enemies or is pinned both first
  and last. An item may be in any number of groups. A bundle or a group may be empty, or have one item.
- A blueprint is refused even if no forms are asked for, or the section at fault asks for nothing. Of
  several mistakes, the first of these is named:
  1. Two sections with one name, or a topic that's counted twice, even with a count of 0.
  2. A bundle whose topics are asked for in two sections.
  3. A total with neither end, with its least above its most, of a measure that no item in the bank has,
     or of the same measure as another in its list.
  4. An order by a measure that no item in the bank has.

### Reuse and repeats
- The least used items are taken first, as far as the other rules and avoiding repeats allow. So a total
  that's far from the bank's average uses some items more than others.
- A `max_backtracks` of 0 replaces no repeats. Repeats that remain go towards the end of the list.
- For rule 11, a retired item isn't a limit, and nor is a `max_uses` of at least the number of forms or a
  `max_shared` of at least a form's length. Such a request fails just as it would for one form.

### Blame
- Each time the search can't fill a topic, every item or bundle that's barred from it counts once. It
  counts against the first of these: a bundle that doesn't fit, a limit on reuse, the limit on overlap, a
  total, a `never_together` group. The two limits are passed over for an item that a group bars.
- A total bars an item if the form couldn't then meet it even with each topic's best item in every place
  that's left. Of several totals that bar an item, the one that has been missed most often is blamed.
- Of two rules that blocked a search equally often, the same one is always named.
- A request that counting alone rules out is `:impossible`, whatever `max_backtracks` is. Only the first
  of these kinds of shortage is blamed:
  1. A count that no choice of its topic's items and bundles adds up to, without the retired items and
     their bundles. A bundle counts for the items that it has in that topic. Each such count is blamed
     once. After them, so is each retired item that kept anything out of such a topic, whatever its own
     topic is and even if its bundle was too large anyway.
  2. A topic with too few uses. Each item or bundle that can't be on every form counts once, against the
     rule that allows it on the fewest. A bundle that doesn't fit the counts has no uses, and one larger
     than `max_shared` has one.
  3. Too much overlap among the forms in all.
  4. A total that all of the forms together would miss even with each topic's best items, each used as
     often as it can be. Or one that the drawable items skip, since within each topic they differ only by
     multiples of some step. Each such total is blamed once.
