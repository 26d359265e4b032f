# Notes

## Open questions
- **What is a section?** SPEC.md shuffles sections but doesn't define them. Here a section is a
  named group of topics. Both the order of the sections and the order inside each are shuffled.
- **Does "stay together" mean side by side?** Here it does: a bundle is on a form whole, in one run
  and in its given order, or not at all. So a bundle whose topics are asked for in two sections is
  refused as a mistake.
- **What is "blocked it most"?** Here, each time the search can't fill a topic, every item or bundle
  that is barred from the topic counts once against the first rule found to bar it. The rule with
  the highest count is named. In a topic with too few uses, each item or bundle that can't be on
  every form counts once, against the rule that allows it on the fewest.
- **What is a pinned section's position, if another section asks for nothing?** Here the empty one
  isn't on the form, so positions are counted among the sections that a respondent sees.
- **Is the bound on backtracking for the whole draw, or for each form?** Here it's for the whole draw,
  so an easy request for 100,000 forms can use up the default.

## Rules that must always hold
1. Every form has exactly the number of items that I asked for in each topic, and no item twice.
2. A bundle is never split: a form has all of it, side by side and in order, or none of it.
3. Items that must never meet are never on the same form.
4. No item is on more forms than I allowed, and no two forms share more items than I allowed.
5. Translating a response gives me the very item and choice that the respondent saw.
6. What I pinned stays where I pinned it.
7. A failed search names the rule that blocked it most, and says that my request is impossible only
   if it is.
8. I never get the same form twice when different ones are allowed and can be found within my bound on
   backtracking. Two forms are the same if they have the same items, in whatever order.
9. Avoiding repeats never breaks another rule, never costs me my forms, and is never blamed.

## Other rules
- An item whose topic the blueprint doesn't ask for is never drawn, and nor is a bundle that has one.
  A count of 0 is the same as not asking.
- A topic may be counted in only one section, and sections have different names.
- An item may be in any number of never_together groups, but in only one bundle. A bundle that has
  two items of one group, or is pinned both first and last, is refused.
- A bundle is limited by the lowest `max_uses` of its items. An item whose own `max_uses` is 0 is
  retired, and is never drawn. A blueprint's `max_uses` of 0 retires nothing, and is blamed itself.
- Items with the same pin are asked in the bank's order. A bundle, which keeps its own order, goes
  where its first pinned item would.
- The least used items are taken first, unless that would make a repeat or leave a gap that no bundle
  fills, or attempts that had them have failed.
- Backtracks go first on finding the forms at all, and only those left over go on replacing repeats,
  so a `max_backtracks` of 0 replaces none. A repeat that's met on the way is a dead end.
- Asking for no forms returns an empty list, and a blueprint with no counts gives empty forms.
- A request that counting alone rules out is `:impossible` without a search. A count that can't be
  made up is then named ahead of a topic with too few uses, and that ahead of too much overlap in all.
  In counting uses, a bundle which doesn't fit the counts has none, and one larger than `max_shared`
  has one.
- A count can't be made up if no choice of items and bundles adds up to it, once retired items and
  their bundles are left out. That looks at each topic alone, and a bundle counts for the items that it
  has there. Each such count is blamed once. After those, each retired item that kept anything out of
  such a topic is blamed once, whatever its own topic is, and nothing else is.
- Each dead end that the search goes on from uses one of `max_backtracks`, even if it starts again
  from several forms back.
- Of two rules that blocked a search equally often, the same one is always named.
