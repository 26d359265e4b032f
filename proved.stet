// Laws about several calls. This file is only here for its proofs, and users can't import it.

import ./variedforms { Bank, Blueprint, Response, draw }

// Draws forms, and translates a response to one of them. Whenever the form offers that choice, the
// result is the very item and choice whose words the respondent saw.
pub fn translation_recovers_what_was_shown(
  bank: Bank,
  blueprint: Blueprint,
  count: Size,
  seed: Int,
  max_backtracks: Size,
  number: Size,
  response: Response,
) -> Bool {
  claim result

  forms = draw(bank, blueprint, count, seed, max_backtracks) catch _ { return true }
  form = forms.get(number) else return true
  question = form.questions.get(response.question) else return true
  shown = question.choices.get(response.choice) else return true

  original = form.key.translate(response) catch _ { return false }
  item = bank.items.get(form.items[response.question]) else return false
  item.id == original.item
    and item.prompt == question.prompt
    and item.choices.get(original.choice) == shown
}

// An answer sheet agrees with the marking: `locate` leads back to the very response that was
// translated, and so no two responses to a form are ever taken for the same choice.
pub fn locating_undoes_translation(
  bank: Bank,
  blueprint: Blueprint,
  count: Size,
  seed: Int,
  max_backtracks: Size,
  number: Size,
  response: Response,
) -> Bool {
  claim result

  forms = draw(bank, blueprint, count, seed, max_backtracks) catch _ { return true }
  form = forms.get(number) else return true
  original = form.key.translate(response) catch _ { return true }
  form.key.locate(original) == response
}

// With no limit on reuse or overlap, a seed and a bound that give one form give any number of them.
// Items may be retired.
pub fn one_form_means_any_number(
  bank: Bank,
  blueprint: Blueprint,
  count: Size,
  seed: Int,
  max_backtracks: Size,
) -> Bool {
  require count > 0 and blueprint.max_uses is none and blueprint.max_shared is none
  require bank.items.all(item => item.max_uses is none or item.max_uses == 0)
  claim result

  _ = draw(bank, blueprint, 1, seed, max_backtracks) catch _ { return true }
  forms = draw(bank, blueprint, count, seed, max_backtracks) catch _ { return false }
  forms.size == count
}
