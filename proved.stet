// Laws about several calls. This file is only here for its proofs, and users can't import it.

import ./variedforms { Bank, Blueprint, Response, draw }

// Draws forms, and translates a response to one of them. Whenever the form offers that choice, the
// result is the very item and choice whose words the respondent saw.
pub fn translation_recovers_what_was_shown(
  bank: Bank,
  blueprint: Blueprint,
  count: Size,
  seed: Int,
  max_backtracks: Size,
  number: Size,
  response: Response,
) -> Bool {
  claim result

  forms = draw(bank, blueprint, count, seed, max_backtracks) catch _ { return true }
  form = forms.get(number) else return true
  question = form.questions.get(response.question) else return true
  shown = question.choices.get(response.choice) else return true

  original = form.key.translate(response) catch _ { return false }
  item = bank.items.get(form.items[response.question]) else return false
  item.id == original.item
    and item.prompt == question.prompt
    and item.choices.get(original.choice) == shown
}

// An answer sheet agrees with the marking: `locate` leads back to the very response that was
// translated, and so no two responses to a form are ever taken for the same choice.
pub fn locating_undoes_translation(
  bank: Bank,
  blueprint: Blueprint,
  count: Size,
  seed: Int,
  max_backtracks: Size,
  number: Size,
  response: Response,
) -> Bool {
  claim result

  forms = draw(bank, blueprint, count, seed, max_backtracks) catch _ { return true }
  form = forms.get(number) else return true
  original = form.key.translate(response) catch _ { return true }
  form.key.locate(original) == response
}
