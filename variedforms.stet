// Draws many different questionnaires from one item bank to a common blueprint. It limits reuse and
// overlap, and gives each form a key that translates shuffled answers back to the bank.
//
// A draw goes through these steps, whose modules are in core/.
// 1. The blueprint is checked for mistakes (mistakes.stet), and restated in numbers (plans.stet).
// 2. Counting may show at once that the request is impossible (shortages.stet).
// 3. A search finds forms that follow every rule, though some may be the same (search.stet). This
//    is the last step that can fail. If no limit ties one form to another, it looks for just one.
// 4. In that case the other forms are drawn for as long as the backtracks last, and any that are
//    still missing are copies (copies.stet).
// 5. The backtracks that are left go on replacing repeats (variety.stet). Unless every possible
//    form has been drawn already, the repeats are first drawn again all together, and then traded
//    for new forms a few at a time. Any that remain go at the end of the list.
// 6. Each form's questions are put in order (layout.stet), and its choices are shuffled and its key
//    is made (forms.stet).
// 7. An audit that shares no code with the search checks the forms (audit.stet).

pub module

import random
import ./core/audit
import ./core/banks
import ./core/blame
import ./core/blueprints
import ./core/copies
import ./core/drafts
import ./core/forms
import ./core/keys
import ./core/layout
import ./core/plans { Plan }
import ./core/search
import ./core/variety

pub type Item = banks.Item
pub type Pin = banks.Pin
pub type Bank = banks.Bank
pub type BankError = banks.BankError

pub type Blueprint = blueprints.Blueprint
pub type Section = blueprints.Section
pub type Quota = blueprints.Quota
pub type Total = blueprints.Total
pub type Order = blueprints.Order
pub type BlueprintError = blueprints.BlueprintError

pub type Form = forms.Form
pub type Question = forms.Question
pub type Key = keys.Key
pub type KeyEntry = keys.Entry
pub type Response = keys.Response
pub type Original = keys.Original
pub type ResponseError = keys.ResponseError

pub type Blocked = blame.Blocked
pub type Outcome = blame.Outcome
pub type Rule = blame.Rule
pub type Blame = blame.Blame

pub const default_max_backtracks = 100_000

// Returns `count` forms that follow the blueprint. The same arguments give the same forms.
//
// It fails with BlueprintError if the blueprint has a mistake, even if `count` is 0. It fails with
// Blocked if there are no such forms, or if it hasn't found them after taking back `max_backtracks`
// choices. Once it has found them, any backtracks that are left go on making them all differ.
pub fn draw(
  bank: Bank,
  blueprint: Blueprint,
  count: Size,
  seed: Int,
  max_backtracks: Size = default_max_backtracks,
) -> List<Form> fails BlueprintError | Blocked {
  claim if succeeds {
    result.size == count and audit.follow_rules(bank, blueprint, result)
  }

  claim if succeeds {
    every form in result { forms.is_faithful(bank, form) }
  }

  // The search sets out once, and once more after each backtrack. It doesn't give up any sooner.
  claim search.Search.advance.calls.size <= max_backtracks + 1
  claim if fails Blocked { outcome: :gave_up, .. } {
    search.Search.advance.calls.size == max_backtracks + 1
  }

  // Looking for different forms shares that bound, and can't turn forms that were found into a
  // failure.
  claim if succeeds { drafts.Draft.backtrack.calls.size <= max_backtracks }
  claim if search.choose_units returned _ { succeeds }

  // If a form may be copied, only the search for the first one can fail.
  claim if count > 0 and copies.allows_copies(bank, blueprint, count) {
    succeeds == finds_one_form(bank, blueprint, seed, max_backtracks)
  }

  plan = Plan.new(bank, blueprint)
  var rng = random.new(seed), drawn = List<Form>()
  may_copy = copies.allows_copies(bank, blueprint, count)
  found = copies.find_forms(plan, count, may_copy, max_backtracks, edit rng)
  chosen = variety.vary(plan, found, max_backtracks, edit rng)
  for number in 0..count {
    slots = layout.arrange(bank, blueprint, plan, chosen[number], edit rng)
    drawn.push(forms.present(bank, slots, edit rng))
  }

  if not audit.passes(bank, blueprint, drawn) { panic("the search made forms that break a rule") }
  drawn
}

// This is only here for the claim above, which proved.stet turns into a law.
fn finds_one_form(bank: Bank, blueprint: Blueprint, seed: Int, max_backtracks: Size) -> Bool {
  plan = Plan.new(bank, blueprint) catch _ { return false }
  var rng = random.new(seed)
  _ = search.choose_units(plan, 1, max_backtracks, edit rng) catch _ { return false }
  true
}
