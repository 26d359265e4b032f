// Decides when a search that keeps coming upon repeats empties its open form and draws it afresh.
//
// Each form is first tried with the least used units. But a few units can lag so far behind that
// every form which begins with them has been drawn, so later tries have as much jitter as it has
// lately taken.

import ./plans { Plan }
import ./retries { Attempts }
import ./search { Search }

// How many times a form that comes out as a repeat is drawn afresh at once, before backtracking
// takes over. Other units that are as little used often make a new one.
const quick_reshuffles = 2

// With this much jitter, how often a unit has been used hardly matters.
pub const max_jitter = 1 << 20

pub type Reshuffles {
  jitter: Size = 0,
  // These are for the open form.
  attempts: Attempts = Attempts.new(),
  repeats: Int = 0,
}

pub fn Reshuffles.new() -> Reshuffles { Reshuffles {} }

// Call this once the search has backtracked from a dead end, which may have been a repeat.
pub fn Reshuffles.after_dead_end(edit self, edit search: Search, plan: Plan, was_repeat: Bool) {
  if was_repeat { @repeats += 1 }
  is_attempt_over = @attempts.note_dead_end()
  if not is_attempt_over {
    if was_repeat and @repeats <= quick_reshuffles { search.reshuffle(plan, @jitter) }
  } else if @repeats == 0 {
    // The form is hard to fill at all, which jitter wouldn't help with.
    search.retry(plan, 0)
  } else {
    @jitter = min(2 * @jitter + 1, max_jitter)
    search.reshuffle(plan, @jitter)
  }
}

// A form that was new by its second try shows that less jitter would do.
pub fn Reshuffles.after_new_form(edit self) {
  self = Reshuffles { jitter: if @repeats <= 1 { @jitter / 2 } else { @jitter } }
}
