// Chooses each form's units by backtracking. It fills one form at a time, a topic at a time.
//
// Backtracking alone spends its time on the latest choices, when the mistake is often an early one.
// So a search that's stuck discards its last few forms and draws them afresh (retries.stet).

import random { Rng }
import ./blame { Blocked, blocked_by }
import ./drafts { Draft }
import ./plans { Plan }
import ./retries { Retries }
import ./shortages { find_shortage }

type Search {
  draft: Draft,
  // For each rule, how often it has barred a unit from a topic that then couldn't be filled.
  blames: List<Int>,
  // For each topic, how often it couldn't be filled.
  dead_ends: List<Int>,
  // The order in which a form's topics are filled.
  topic_order: List<Size>,
  // The units of the topic that's being filled, with the most wanted first.
  candidates: List<Size> = [],
  // The form and the topic that `candidates` is for.
  turn: (Size, Size)? = none,
}

// Returns the units of each form.
pub fn choose_units(
  plan: Plan,
  form_count: Size,
  max_backtracks: Size,
  edit rng: Rng,
) -> List<List<Size>> fails Blocked {
  var search = Search {
    draft: Draft.new(plan, form_count),
    blames: List.filled(plan.rules.size, 0),
    dead_ends: List.filled(plan.topics.size, 0),
    topic_order: List<Size>.filled_by(plan.topics.size, topic => topic),
  }

  shortage = find_shortage(plan, form_count)
  for rule in shortage { search.blames[rule] += 1 }
  if not shortage.is_empty() { fail blocked_by(:impossible, plan.rules, search.blames) }

  var backtracks = 0, retries = Retries.new()
  while not search.advance(plan, edit rng) {
    finished = search.draft.finished_count()
    if not search.draft.backtrack(plan) { fail blocked_by(:impossible, plan.rules, search.blames) }
    if backtracks == max_backtracks { fail blocked_by(:gave_up, plan.rules, search.blames) }
    backtracks += 1
    if retries.after_dead_end(finished) is some(forms) { search.retry(plan, forms) }
  }

  search.draft.forms()
}

// Adds units until all of the forms are finished, or returns false at a dead end.
fn Search.advance(edit self, plan: Plan, edit rng: Rng) -> Bool {
  while not @draft.is_complete() {
    if @topic_order.first_where(each => @draft.needs[each] > 0) is some(topic) {
      @turn_to(plan, topic, edit rng)
      @draft.add(plan, @next_unit(plan, topic) else return false)
    } else {
      @draft.finish_form(plan)
    }
  }

  true
}

// Starts again from a few forms back, with the topics that have been hardest to fill going first.
fn Search.retry(edit self, plan: Plan, forms_to_discard: Size) {
  @draft.discard_forms(plan, forms_to_discard)
  @topic_order.sort_by_int(topic => -@dead_ends[topic])
  @turn = none
}

// Lists a topic's units with the least used first, which spreads the forms over the whole bank.
fn Search.turn_to(edit self, plan: Plan, topic: Size, edit rng: Rng) {
  turn = (@draft.finished_count(), topic)
  if @turn == turn { return }

  var candidates = copy plan.topics[topic].pool
  rng.shuffle(edit candidates)
  candidates.sort_by_int(unit => @draft.uses(unit))
  @candidates = candidates
  @turn = turn
}

// Returns the unit to try next. If those that are left couldn't fill the topic even together, it
// blames the rules that bar the others, and returns none.
fn Search.next_unit(edit self, plan: Plan, topic: Size) -> Size? {
  var best: Size? = none, supply = 0, obstacles = List<Size>()
  for unit in @candidates {
    if @draft.is_decided[unit] { continue }
    if @draft.obstacle(plan, unit) is some(rule) {
      obstacles.push(rule)
      continue
    }

    if best is none { best = unit }
    supply += plan.units[unit].amount_of(topic)
    if supply >= @draft.needs[topic] { return best }
  }

  @dead_ends[topic] += 1
  for rule in obstacles { @blames[rule] += 1 }
  none
}
