# Notes

## Open questions
- **What is a section?** SPEC.md shuffles sections but doesn't define them. Here a section is a
  named group of topics. Both the order of the sections and the order inside each are shuffled.
- **Does "stay together" mean side by side?** Here it does: a bundle is on a form whole, in one run
  and in its given order, or not at all. So a bundle whose topics are asked for in two sections is
  refused as a mistake.
- **What is "blocked it most"?** Here, each time the search can't fill a topic, every item or bundle
  that is barred from the topic counts once against the first rule found to bar it. The rule with
  the highest count is named.

## Rules that must always hold
1. Every form has exactly the number of items that I asked for in each topic, and no item twice.
2. A bundle is never split: a form has all of it, side by side and in order, or none of it.
3. Items that must never meet are never on the same form.
4. No item is on more forms than I allowed, and no two forms share more items than I allowed.
5. Translating a response gives me the very item and choice that the respondent saw.
6. What I pinned stays where I pinned it.
7. A failed search names the rule that blocked it most, and says that my request is impossible only
   if it is.
