# Reviews

## 2027-01-07, after sections could be ordered
Two bugs, both in the search. I found no wrong form, key or order, no false `:impossible` and no panic.

### What I tried
All of it went through a built caller that isn't committed.
- 80,000 small random requests with every kind of rule, against a brute-force model of my own: the
  rules, keys, pins, orders, `:impossible` and needless repeats. Each was also drawn with no order,
  and gave the same items or the same failure.
- 25,000 requests of up to 1,000 items, built around known forms. 131 were given up on, and those that
  I looked at had tight limits or many enemies. None of the others had fewer different forms than known.
- 559 unordered requests gave the same forms, keys and failures as the commit before the ticket.
- Passages across topics, families of variants, anchor items, rare flags, forms of nearly the whole
  bank, the largest counts and ends, odd JSON for measures and orders, and the fairness of ties.
  Ordering added 0.05 s to 1,000 forms of 100.

### Bugs
1. **One form is given up on, with plenty of room and no limits, when enemies come in blocks.**
   - Input: topics a and b have 80 items each, a0 to a79 and b0 to b79. Items 0 to 39 of each are
     about one case study, and 40 to 79 about another. Each a item is in a `never_together` pair with
     each b item of the same case study (3,200 pairs). Ask for one form with 20 of a and 20 of b.
   - Right answer: a form, such as a0 to a19 with b40 to b59. The bank could fill counts twice as
     large, and README.md warns of giving up only for a very tight request. With a40 to a79 retired,
     which only takes choices away, the program finds a form in 1 ms.
   - What it did: `:gave_up` for each of seeds 0 to 9, and also with counts of 15. Counts of 10 work.
     For seed 0 it still gave up with 10,000,000 backtracks, after 45 s. It names a single pair, such
     as a40 and b40, out of the 3,200.
2. **A total that can't be met takes over a minute to give up on in a large bank.**
   - Input: one topic of 10,000 items, worth 2 and 4 points in turn. Ask for one form of 100, worth
     exactly 301, at the default bound.
   - Right answer: a failure within the "15 to 45 s" that README.md gives for this very case, in its
     paragraph on a bank of 10,000.
   - What it did: `:gave_up` after 73 s, with nothing else running. It blames the right total. With 600
     items it takes 8 s, so the machine isn't slow. Five topics of 2,000 with two more totals took 88 s.

### For the owner to decide
- **An unrated item in a bundle makes the bundle look easy.** A passage with no difficulty, bundled
  with a question of 5, averages 2.5. With the lowest first, that question is then asked before one
  of 3. This follows NOTES.md, but can give a candidate the hard start that ordering is meant to avoid.
  Should an item that lacks the measure be left out of its bundle's average?
- **A draw that succeeds can be slow at the default bound,** if a total forces repeats. Take five
  topics of 2,000 items, of which 102 have a `core` of 1 (22 in one topic, and 20 in each other), and
  ask for 20 of each with a `core` of at least 100. Only 231 forms exist. 100 forms take 3 s, and 300
  take 39 s. README.md warns of this only for a huge bound.
- **Repeats come with no warning when the bound runs out.** Asking for all 184,756 forms of 10 from 20
  items gave 167,702 different ones. README.md says that this can happen, but a caller has to compare
  the forms to learn that it did.
