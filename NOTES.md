# Notes

## Open questions
None.

## Rules that must always hold
1. Every form has exactly the number of items that I asked for in each topic, and no item twice.
2. A bundle is never split: a form has all of it, side by side and in order, or none of it.
3. Items that must never meet are never on the same form.
4. No item is on more forms than I allowed, and no two forms share more items than I allowed.
5. Translating a response gives me the very item and choice that the respondent saw.
6. What I pinned stays where I pinned it.
7. A failed search names the rule that blocked it most, and says that my request is impossible only
   if it is.
8. I never get the same form twice when different ones are allowed and can be found within my bound on
   backtracking. Avoiding repeats never breaks another rule, never costs me my forms, and is never
   blamed. Two forms are the same if they have the same items, in whatever order.
9. Every form is within every total that I set, for the whole form and for each section, and meeting
   one never breaks another rule.
10. The same arguments give me the same forms. Ordering a section never changes which items each form
    has, or whether forms are found.
11. With no limit on reuse or overlap, if my seed and bound give me one form, they give me as many as I
    ask for.

## Other rules
- A section is a named group of topics. The order of the sections is shuffled, and so is the order
  inside each one that names no measure to be ordered by.
- A section that names a measure is asked in order of it, lowest or highest first, whatever the topics
  are. The measure needn't have a total. Equal values are shuffled, afresh for each form.
- In an ordered section, pinned items and their bundles stay at the start or the end, whatever their
  values. Any other bundle goes by its items' exact average, and keeps its own order. So the questions
  between the pins are wholly in order whenever their bundles allow that.
- A section that asks for nothing isn't on the form, so a pinned section's position is counted among
  those that a respondent sees.
- A bundle is on a form in one run, so one whose topics are asked for in two sections is refused.
- An item whose topic the blueprint doesn't ask for is never drawn, and nor is a bundle that has one.
  A count of 0 is the same as not asking.
- A topic may be counted in only one section, and sections have different names.
- An item may be in any number of never_together groups, but in only one bundle. A bundle that has
  two items of one group, or is pinned both first and last, is refused.
- A bundle is limited by the lowest `max_uses` of its items. An item whose own `max_uses` is 0 is
  retired, and is never drawn. A blueprint's `max_uses` of 0 retires nothing, and is blamed itself.
- Items with the same pin are asked in the bank's order, even in an ordered section. A bundle, which
  keeps its own order, goes where its first pinned item would.
- A measure that an item lacks counts as 0, in a total and in an order. In a total, a bundle counts for
  all of its items, a section that asks for nothing adds up to 0, and both ends are included.
- These are refused even if no forms are asked for: an item's measure beyond a billion either way, a
  total with neither end or with its least above its most, a total or an order of a measure that no
  item in the bank has, even in a section that asks for nothing, and two totals of one measure in the
  same list.
- The least used items are taken first, unless that would make a repeat, miss a total, bar too many
  enemies or leave a gap that no bundle fills, or attempts that had them have failed.
- A form that misses a total has items swapped for others, aiming at the least reuse that meets it.
  Under a limit on reuse, so does one that has more than its share of the items that later forms need
  for their totals. A swap isn't a backtrack.
- A form that's still unfilled after 64 dead ends is now and then filled regardless of never_together,
  and has items swapped until no enemies meet and its totals are met. That starts after 8 dead ends if
  the form before it was found this way. So a smaller `max_backtracks` may not get past many enemies.
- Backtracks go first on finding the forms at all, and only those left over go on replacing repeats,
  so a `max_backtracks` of 0 replaces none. A repeat that's met on the way is a dead end. Repeats
  that remain are moved towards the end of the list.
- For rule 11, a retired item isn't a limit, and nor is a `max_uses` of at least the number of forms or
  a `max_shared` of at least a form's length. Such a request fails just as it would for one form. Forms
  that are still missing when the bound runs out are copies of those that were found, in turn.
- Asking for no forms returns an empty list, and a blueprint with no counts gives empty forms.
- Each time the search can't fill a topic, every item or bundle that's barred from it counts once
  against the first rule found to bar it. The rule with the highest count is named. In a topic with
  too few uses, each item or bundle that can't be on every form counts once, against the rule that
  allows it on the fewest.
- A total bars an item if the form couldn't then meet it even with each topic's best item in every
  place that's left. That's looked at only once swapping has had its turn. An item that a
  never_together group also bars counts against the total, but any other rule comes before a total. Of
  several totals that bar an item, the one that swapping has missed most often is blamed.
- A request that counting alone rules out is `:impossible` without a search. A count that can't be
  made up is then named ahead of a topic with too few uses, that ahead of too much overlap in all,
  and that ahead of a total that's out of reach. In counting uses, a bundle which doesn't fit the
  counts has none, and one larger than `max_shared` has one.
- A count can't be made up if no choice of items and bundles adds up to it, once retired items and
  their bundles are left out. That looks at each topic alone, and a bundle counts for the items that it
  has there. Each such count is blamed once. After those, each retired item that kept anything out of
  such a topic is blamed once, whatever its own topic is and even if its bundle was too large anyway.
  Nothing else is.
- A total is out of reach if all of the forms together would fall short of it with each topic's places
  given to its highest items, each as often as it can be used, or would exceed it with the lowest.
  It's also out of reach if the items that could be drawn differ within each topic only by multiples
  of some step, and those steps skip from below its least to above its most. Each such total is blamed
  once, and nothing else is.
- There's one `max_backtracks` for the whole draw, and not one for each form. Each dead end that the
  search goes on from uses one, even if it starts again from several forms back. A very tight request
  may be given up on although forms exist.
- Of two rules that blocked a search equally often, the same one is always named.
