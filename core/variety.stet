// Replaces repeated forms with new ones, which are unlike any other.
//
// It starts from forms that follow every rule, has only the backtracks that finding them left over,
// and replaces some only once it has as many that are better. So it can't cost anyone their forms.
// The numbers here were chosen by trying crowded requests of many shapes.

import random { Rng }
import ./batches { Batch, Units }
import ./drafts { Draft }
import ./plans { Plan }
import ./reshuffles { Reshuffles, max_jitter }
import ./retries { Luby }
import ./search { Found, Search, Stop }
import ./setbacks { Setbacks }

// How many other forms are drawn again with the repeats. Without them, the least used items would
// be just those of a repeat, and avoiding it would leave the reuse uneven.
const elbow_room = 100

// The search for one new form gives up after this many dead ends, and so many more for each form
// that it has to differ from. Chance would have found even the last new form by then.
const dead_ends_for_new_form = 1000
const dead_ends_per_known_form = 8

type Variety { batch: Batch, backtracks_left: Size }

// Returns as many forms as were found, with as few repeats as the remaining backtracks can manage.
pub fn vary(given: Plan, take found: Found, max_backtracks: Size, edit rng: Rng) -> List<Units> {
  require found.backtracks_left <= max_backtracks
  claim if succeeds { is_paid_for((old found).backtracks_left, 0) }

  Found { forms, backtracks_left, setbacks } = take found
  var variety = Variety { batch: Batch.new(given.units.size), backtracks_left }
  variety.batch.add_all(forms)
  if variety.can_go_on() {
    // If a form can be repeated, the limit on overlap is too loose to bar anything.
    plan = Plan { ..given, max_shared: none }
    if not variety.has_every_form(plan, edit rng) {
      variety.redraw_repeats(plan, setbacks, max_backtracks - backtracks_left, edit rng)
      variety.trade(plan, edit rng)
    }
  }

  Variety { batch, .. } = take variety
  batch.into_forms()
}

// Whether the backtracks that have been spent cover each call that took back a choice, and each
// time that a search has set out.
spec fn is_paid_for(at_first: Int, left: Int) -> Bool {
  Draft.backtrack.calls.size <= at_first - left and Search.advance.calls.size <= at_first - left
}

// What would be left after so many backtracks. As a reserve, it holds a search to that many.
fn Variety.reserve_after(self, backtracks: Size) -> Size { max(@backtracks_left - backtracks, 0) }

fn Variety.can_go_on(self) -> Bool { not @batch.repeats.is_empty() and @backtracks_left > 0 }

// Enough backtracks to take back all of a form, and to try a few other things on the way.
fn short_search(plan: Plan) -> Int { 32 + 2 * plan.topics.sum(topic => topic.count) }

// Whether it's certain that no new form exists, even with all of the bank's uses to spare. This
// only saves time, so it gives up on a search that's stuck, and leaves at least half of the
// backtracks.
fn Variety.has_every_form(edit self, plan: Plan, edit rng: Rng) -> Bool {
  claim is_paid_for(old @backtracks_left, @backtracks_left)

  max_dead_ends = short_search(plan)
  reserve = @reserve_after(@backtracks_left / 2)
  var search = Search.new(plan, 1), since_repeat = 0
  while @backtracks_left > reserve {
    if search.fill_form(plan, edit rng) {
      if not @batch.different.has(open_units(search)) { return false }
      since_repeat = 0
    }

    since_repeat += 1
    if since_repeat > max_dead_ends { return false }
    if search.go_back(plan, :no_forms, edit @backtracks_left) == :exhausted { return true }
  }

  false
}

fn open_units(search: Search) -> Units { search.draft.open_form().sorted() }

// Adds the search's open form to its new forms, or returns false if it's a repeat.
fn Variety.note_if_new(self, search: Search, edit new_forms: Set<Units>) -> Bool {
  form = open_units(search)
  not @batch.different.has(form) and new_forms.put(form)
}

// Draws new forms in place of the repeats until it can't find another, and then the rest as they
// come. `setbacks` and `spent` are what it took to draw all of the forms that way.
fn Variety.redraw_repeats(
  edit self,
  plan: Plan,
  take setbacks: Setbacks,
  spent: Size,
  edit rng: Rng,
) {
  claim is_paid_for(old @backtracks_left, @backtracks_left)

  to_beat = @batch.different.size
  form_count = to_beat + @batch.repeats.size
  var taken = List<Units>()
  for at in reverse 0..@batch.repeats.size { taken.push(@batch.take_repeat(at)) }
  for at in reverse max(to_beat - elbow_room, 0)..to_beat { taken.push(@batch.take_different(at)) }

  // The new forms are no use unless there are backtracks left to draw the rest.
  likely_need = 2 * spent * taken.size / form_count + @backtracks_left / 16
  for_rest = 1 + min(likely_need, @backtracks_left / 2)
  var search = Search.new(plan, taken.size, @batch.uses, setbacks)
  @draw_new_forms(plan, edit search, for_rest, edit rng)
  if not search.draft.is_complete()
      and @batch.different.size + search.draft.finished_count() > to_beat {
    @draw_rest(plan, edit search, @reserve_after(for_rest), edit rng)
  }

  drawn = search.draft.forms()
  is_better = search.draft.is_complete() and @batch.different_with(drawn) > to_beat
  @batch.add_all(if is_better { drawn } else { taken.reversed() })
}

// Stops at the first form that it can't make new, or when only `reserve` backtracks are left. It
// never takes back a finished form.
fn Variety.draw_new_forms(
  edit self,
  plan: Plan,
  edit search: Search,
  reserve: Size,
  edit rng: Rng,
) {
  claim is_paid_for(old @backtracks_left, @backtracks_left)

  var new_forms = Set<Units>(), reshuffles = Reshuffles.new()
  while not search.draft.is_complete() {
    known_forms = @batch.different.size + new_forms.size
    max_dead_ends = dead_ends_for_new_form + dead_ends_per_known_form * known_forms
    var dead_ends = 0
    search.reshuffle(plan, jitter: 0)
    loop {
      is_filled = search.fill_form(plan, edit rng)
      if is_filled and @note_if_new(search, edit new_forms) { break }

      // With nothing on the open form, going back would reach into a finished one.
      if dead_ends > max_dead_ends or search.draft.open_form().is_empty() { return }
      if search.go_back(plan, :no_forms, edit @backtracks_left, reserve) is not none { return }
      dead_ends += 1
      reshuffles.after_dead_end(edit search, plan, was_repeat: is_filled)
    }

    search.draft.finish_form(plan)
    reshuffles.after_new_form()
  }
}

// Goes on from where draw_new_forms was stuck, and allows repeats.
fn Variety.draw_rest(edit self, plan: Plan, edit search: Search, reserve: Size, edit rng: Rng) {
  claim is_paid_for(old @backtracks_left, @backtracks_left)

  search.reshuffle(plan, jitter: 0)
  while @backtracks_left > reserve {
    if search.advance(plan, edit rng) {
      // The bound on a draw counts each call of advance, and go_back pays only for those that fail.
      @backtracks_left -= 1
      return
    }

    if search.go_back(plan, :any_forms, edit @backtracks_left) is not none { return }
  }
}

// Under a limit on reuse, a new form may need items that other forms have used up. So this takes
// out a few forms and repeats at random, and looks for as many with one more new one among them.
// Attempts vary in size and have no upper limit, so given enough backtracks, one tries everything.
fn Variety.trade(edit self, plan: Plan, edit rng: Rng) {
  claim is_paid_for(old @backtracks_left, @backtracks_left)

  var size = Luby.new(), checked_at = 0
  while @can_go_on() {
    if @batch.different.size > checked_at {
      if @has_every_form(plan, edit rng) { return }
      checked_at = @batch.different.size
    }

    var taken = List<Units>()
    for _ in 0..min(size.value - 1, @batch.different.size) {
      taken.push(@batch.take_different(rng.below(@batch.different.size)))
    }

    new_count = taken.size + 1
    for _ in 0..min(size.value, @batch.repeats.size) {
      taken.push(@batch.take_repeat(rng.below(@batch.repeats.size)))
    }

    // Items with few uses are the least used, but go further if they're on separate forms.
    var search = Search.new(plan, taken.size, @batch.uses)
    if rng.chance(0.5) { search.reshuffle(plan, max_jitter) }
    reserve = @reserve_after(size.value * short_search(plan))
    stop = @attempt(plan, edit search, new_count, reserve, edit rng)

    has_tried_everything =
      stop == :exhausted and @batch.different.is_empty() and @batch.repeats.is_empty()
    @batch.add_all(if stop is none { search.draft.forms() } else { taken })
    if has_tried_everything { return }
    size.advance()
  }
}

// Draws all of a search's forms by plain backtracking, or returns why it couldn't. The first
// `new_count` have to be new.
fn Variety.attempt(
  edit self,
  plan: Plan,
  edit search: Search,
  new_count: Size,
  reserve: Size,
  edit rng: Rng,
) -> Stop? {
  claim is_paid_for(old @backtracks_left, @backtracks_left)

  var new_forms = Set<Units>()
  while not search.draft.is_complete() {
    may_repeat = search.draft.finished_count() >= new_count
    if search.fill_form(plan, edit rng) and (may_repeat or @note_if_new(search, edit new_forms)) {
      search.draft.finish_form(plan)
      continue
    }

    if search.go_back(plan, :no_forms, edit @backtracks_left, reserve) is some(stop) { return stop }

    // A form that has been opened again is no longer one of the new ones.
    for at in reverse search.draft.finished_count()..new_forms.size {
      new_forms.swap_remove(copy new_forms.key_at(at))
    }
  }

  none
}
