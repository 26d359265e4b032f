# Reviews

## 2027-01-07, after sections could be ordered
Two bugs, both in the search. I found no wrong form, key or order, no false `:impossible` and no panic.

### What I tried
All of it went through a built caller that isn't committed.
- 80,000 small random requests with every kind of rule, against a brute-force model of my own: the
  rules, keys, pins, orders, `:impossible` and needless repeats. Each was also drawn with no order,
  and gave the same items or the same failure.
- 25,000 requests of up to 1,000 items, built around known forms. 131 were given up on, and those that
  I looked at had tight limits or many enemies. None of the others had fewer different forms than known.
- 559 unordered requests gave the same forms, keys and failures as the commit before the ticket.
- Passages across topics, families of variants, anchor items, rare flags, forms of nearly the whole
  bank, the largest counts and ends, odd JSON for measures and orders, and the fairness of ties.
  Ordering added 0.05 s to 1,000 forms of 100.

### Bugs
1. **One form is given up on, with plenty of room and no limits, when enemies come in blocks.**
   - Input: topics a and b have 80 items each, a0 to a79 and b0 to b79. Items 0 to 39 of each are
     about one case study, and 40 to 79 about another. Each a item is in a `never_together` pair with
     each b item of the same case study (3,200 pairs). Ask for one form with 20 of a and 20 of b.
   - Right answer: a form, such as a0 to a19 with b40 to b59. The bank could fill counts twice as
     large, and README.md warns of giving up only for a very tight request. With a40 to a79 retired,
     which only takes choices away, the program finds a form in 1 ms.
   - What it did: `:gave_up` for each of seeds 0 to 9, and also with counts of 15. Counts of 10 work.
     For seed 0 it still gave up with 10,000,000 backtracks, after 45 s. It names a single pair, such
     as a40 and b40, out of the 3,200.
2. **A total that can't be met takes over a minute to give up on in a large bank.**
   - Input: one topic of 10,000 items, worth 2 and 4 points in turn. Ask for one form of 100, worth
     exactly 301, at the default bound.
   - Right answer: a failure within the "15 to 45 s" that README.md gives for this very case, in its
     paragraph on a bank of 10,000.
   - What it did: `:gave_up` after 73 s, with nothing else running. It blames the right total. With 600
     items it takes 8 s, so the machine isn't slow. Five topics of 2,000 with two more totals took 88 s.

### For the owner to decide
- **An unrated item in a bundle makes the bundle look easy.** A passage with no difficulty, bundled
  with a question of 5, averages 2.5. With the lowest first, that question is then asked before one
  of 3. This follows NOTES.md, but can give a candidate the hard start that ordering is meant to avoid.
  Should an item that lacks the measure be left out of its bundle's average?
- **A draw that succeeds can be slow at the default bound,** if a total forces repeats. Take five
  topics of 2,000 items, of which 102 have a `core` of 1 (22 in one topic, and 20 in each other), and
  ask for 20 of each with a `core` of at least 100. Only 231 forms exist. 100 forms take 3 s, and 300
  take 39 s. README.md warns of this only for a huge bound.
- **Repeats come with no warning when the bound runs out.** Asking for all 184,756 forms of 10 from 20
  items gave 167,702 different ones. README.md says that this can happen, but a caller has to compare
  the forms to learn that it did.

## 2027-01-07, a second look at the same code
Two more bugs, both of them requests that are given up on although many forms exist. I saw no panic
and no false `:impossible`. The two bugs above are still open.

### What I tried
All of it went through a caller that isn't committed, which added the package with `stet add`.
- Rules that meet: enemies with totals, enemies with topics that have few items to spare, overlap with
  totals or anchor items, passages counted by a total, and up to 54 exact totals at once.
- Changing one argument. I made 3,000 random requests of up to 100 forms, and drew each that succeeded
  again with `max_shared`, and then `max_uses`, at or just above what its own forms had needed. None
  of those second draws failed, took over 5 s or had more repeats.
- README.md's way to make a repeat a failure (`max_shared` one below a form's length), and asking for
  every one of a few thousand possible forms. Both found all the different forms that I asked for.
- Whether the rule that's blamed is worth loosening, how long a tight `max_shared` takes, 1,000 topics
  (7 s for 1,000 forms), empty bundles and groups, and odd text and the largest numbers through JSON.

### Bugs
1. **Twenty forms are given up on, with no limit on reuse or overlap, though one form is easy.**
   - Input: topics b and c have 25 items each, b0 to b24 and c0 to c24. There are nine `never_together`
     pairs, b0 with c0, and so on to b8 with c8. Ask for 20 forms, with 20 of b and 20 of c.
   - Right answer: 20 different forms, of the 4,662 that exist. No rule ties one form to another, and
     NOTES.md's rule 9 says that avoiding repeats never costs the forms. Twenty calls for one form,
     with seeds 0 to 19, give 20 different ones in at most 2 ms each. README.md asks for a larger bound
     only for tens of thousands of forms, and then only several backtracks for each.
   - What it did: `:gave_up` for each of seeds 0 to 9, though 10 forms work for all of them. For seed 0,
     a million backtracks find the 20, but ten million don't find 100.
   - A single pair can do it. With 19 of 20 a items, then all 10 k items, and a0 kept from k0, 100 forms
     (which must all be the same) are given up on for six of those seeds. With k's count listed first,
     all ten succeed.
2. **One form is given up on when a total requires items that have enemies in their own topic.**
   - Input: one topic has 200 items, a0 to a199, and a0 to a9 have a `core` of 1. Each of a10 to a109 is
     in a `never_together` pair with the core item that has its last digit. Ask for one form of 50, with
     a `core` of at least 10, and no limits.
   - Right answer: a form, with a0 to a9 and any 40 of the 90 items from a110 on. This is none of the
     tight cases that README.md lists: there's one total, no bundle, and a vast number of choices meet it.
     With a10 to a109 retired, or the core items in a topic of their own, it takes under 1 ms.
   - What it did: `:gave_up` after 4 to 5 s for each of seeds 0 to 9, and for seed 0 with a million
     backtracks. It blames the total. With only a10 to a59 in pairs, 10 forms fail for all ten seeds too.

### For the owner to decide
- **A large `never_together` group can be named when loosening it wouldn't help.** Take 300 items worth
  2 and 4 points in turn, with the first 200 in one group, and ask for 10 worth exactly 31. The failure
  says that the main obstacle was the group, and prints its 200 ids. Without the group it still fails,
  and with 30 points it succeeds at once. This follows NOTES.md, where each barred item counts once.
  Should a rule's blame grow with the number of items that it covers?
- **A tight `max_shared` can take two minutes to give up on.** 1,000 forms of 100 from one topic of
  10,000 take 0.6 s with a `max_shared` of 2, and give up after 122 s with 1, on an idle machine. In
  ten topics of 1,000 it's 11 s. README.md warns of a slow failure only for totals.
