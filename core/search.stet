// Chooses each form's units by backtracking. It fills one form at a time, a topic at a time.
//
// It takes the least used units first, and at a dead end it takes back its latest choice. That
// alone would spend its time on the latest choices, when the mistake is often an early one. So a
// search that's stuck retries: it draws the open form afresh, and perhaps the last few too
// (retries.stet). Nor would it often hit a total, so those are put off until a form is full, and
// then met by swaps (balance.stet), which cost no backtracks. Some attempts put off enemies too
// (waits.stet).
//
// A draw runs up to six kinds of search, which share one count of the backtracks that are left.
// Each fills forms until a dead end, and then calls Search.go_back. They differ in these ways:
//
//   Search           Is a repeat a dead end?  Retries          May spend
//   choose_units     no                       any forms        all of the backtracks
//   add_forms        no                       the open form    all that are left
//   has_every_form   yes                      none             half of them
//   draw_new_forms   yes                      reshuffles.stet  all but draw_rest's share
//   draw_rest        no                       any forms        its share
//   attempt          in its first few forms   none             more for a larger trade
//
// The second is in copies.stet, and the last four are in variety.stet.

import random { Rng }
import ./balance { balance }
import ./blame { Blocked, blocked_by }
import ./drafts { Draft }
import ./fills { put_fill_first }
import ./plans { Plan }
import ./retries { Retries }
import ./setbacks { Setbacks }
import ./shortages { find_shortage, least_share_rate }
import ./waits { EnemyWait }

// Taking the least used units spreads the forms over the whole bank, which suits a limit on reuse.
// But it makes rounds of forms that share nothing, so forms in different rounds have to share more.
// Aiming for the same overlap in every pair suits a tight limit on that, but uses the bank
// unevenly.
type Strategy = least_used | even_overlap

// What a search may discard and draw afresh, when backtracking is getting nowhere.
pub type Retry =
  // It only backtracks, unless its caller starts it again.
  | no_forms
  | open_form
  // Finished forms too, since they may have used up what the open one needs.
  | any_forms

// Why a search can't go on from a dead end. It's `exhausted` if it has tried everything.
pub type Stop = out_of_backtracks | exhausted

pub type Search {
  pub draft: Draft,
  strategy: Strategy = :least_used,
  // Each unit is put in order as if it had up to this many more uses, chosen at random.
  jitter: Size = 0,
  // Under a limit on overlap, the search changes its strategy after this many dead ends with no
  // progress.
  change_strategy_after: Int = 1000,
  // For each rule, how often it has barred a unit from a topic that then couldn't be filled.
  blames: List<Int>,
  // For each topic, how often it couldn't be filled.
  dead_ends: List<Int>,
  retries: Retries = Retries.new(),
  enemy_wait: EnemyWait = EnemyWait.new(),
  pub readonly setbacks: Setbacks,
  // The order in which a form's topics are filled.
  topic_order: List<Size>,
  // For each topic, how much each of its items adds to the overlap of two forms, at best.
  share_rates: List<F64>,
  // The units of the topic that's being filled, in the order in which they're looked at.
  candidates: List<Size> = [],
  // The form and the topic that `candidates` is for.
  turn: (Size, Size)? = none,
}

// The units of each form, and what the next search starts with.
pub data Found { forms: List<List<Size>>, backtracks_left: Size, setbacks: Setbacks }

// Some of the forms may be the same. Making them differ is left to variety.stet.
pub fn choose_units(plan: Plan, form_count: Size, max_backtracks: Size, edit rng: Rng) -> Found
    fails Blocked {
  claim if succeeds { result.forms.size == form_count }

  // The search sets out once, and once more after each backtrack.
  claim Search.advance.calls.size <= max_backtracks + 1
  claim if fails Blocked { outcome: :gave_up, .. } {
    Search.advance.calls.size == max_backtracks + 1
  }

  claim if succeeds {
    result.backtracks_left <= max_backtracks
      and Draft.backtrack.calls.size == max_backtracks - result.backtracks_left
      and Search.advance.calls.size == max_backtracks - result.backtracks_left + 1
  }

  // It says impossible only if counting shows a shortage, or there's nothing left to take back.
  claim if fails Blocked { outcome: :impossible, .. } {
    (last find_shortage returned short and not short.is_empty())
      or last Draft.backtrack returned false
  }

  // No blame is lost between dead ends, as a retry might lose it, and all of it is reported.
  claim before Search.advance(next) {
    if Search.advance called {
      is_latest_tally(next.blames)
    } else {
      every times in next.blames { times == 0 }
    }
  }

  claim before blocked_by(_, rules, times) {
    rules == plan.rules
      and if Search.advance called {
        is_latest_tally(times)
      } else {
        last find_shortage returned short
          and every rule, count in times { count == short.count(each => each == rule) }
      }
  }

  shortage = find_shortage(plan, form_count)
  if not shortage.is_empty() {
    var blames = List.filled(plan.rules.size, 0)
    add_blame(edit blames, shortage)
    fail blocked_by(:impossible, plan.rules, blames)
  }

  var search = Search.new(plan, form_count), backtracks_left = max_backtracks
  while not search.advance(plan, edit rng) {
    invariant Search.advance.calls.size == max_backtracks - backtracks_left
    invariant Draft.backtrack.calls.size == max_backtracks - backtracks_left

    stop = search.go_back(plan, :any_forms, edit backtracks_left) else continue

    // It takes no backtrack to see that there's nothing left to take back.
    is_impossible = stop == :exhausted or not search.draft.backtrack(plan)
    fail blocked_by(if is_impossible { :impossible } else { :gave_up }, plan.rules, search.blames)
  }

  Found { forms: search.draft.forms(), backtracks_left, setbacks: search.setbacks.carried_over() }
}

// Whether these are the counts as the latest dead end left them.
spec fn is_latest_tally(blames: [Int]) -> Bool {
  last Search.advance(stuck) returned _ and stuck.blames == blames
}

// Counts once against a rule for each time that it's listed.
fn add_blame(edit blames: [Int], rules: [Size]) {
  claim every rule in 0..blames.size {
    blames[rule] == (old blames)[rule] + rules.count(each => each == rule)
  }

  for rule in rules { blames[rule] += 1 }
}

// A search whose forms will join earlier ones is given their uses, and may be given their setbacks.
pub fn Search.new(
  plan: Plan,
  form_count: Size,
  take earlier_uses: List<Size>? = none,
  take setbacks: Setbacks? = none,
) -> Search {
  topics = List<Size>.filled_by(plan.topics.size, topic => topic)
  Search {
    draft: Draft.new(plan, form_count, earlier_uses),
    blames: List.filled(plan.rules.size, 0),
    dead_ends: List.filled(topics.size, 0),
    setbacks: setbacks else Setbacks.new(plan.units.size),
    share_rates: topics.map(topic => least_share_rate(plan, topic, form_count)),
    topic_order: topics,
  }
}

// Adds units until all of the forms are finished, or returns false at a dead end.
pub fn Search.advance(edit self, plan: Plan, edit rng: Rng) -> Bool {
  claim if not result { has_blamed_barred(old @blames, self, plan) }

  while not @draft.is_complete() {
    invariant @blames == old @blames

    if not @fill_form(plan, edit rng) { return false }
    @draft.finish_form(plan)
  }

  true
}

// Adds units until the open form is full and meets every rule, or returns false at a dead end. Each
// stage can take some units off again, so the form is filled once for each.
pub fn Search.fill_form(edit self, plan: Plan, edit rng: Rng) -> Bool {
  claim if result { @blames == old @blames } else { has_blamed_barred(old @blames, self, plan) }

  had_put_off_enemies = @draft.stage == :enemies_put_off
  while @fill_topics(plan, edit rng) {
    if @draft.stage == :strict {
      @enemy_wait.note_filled(had_put_off_enemies)
      return true
    }

    @balance_form(plan, edit rng)
    @draft.tighten(plan)
  }

  false
}

fn Search.balance_form(edit self, plan: Plan, edit rng: Rng) {
  // Bringing in the least used units would undo an even overlap.
  prices = List.filled_by(plan.units.size, unit => {
    if @strategy == :least_used { @price(unit, edit rng) } else { 0 }
  })

  balance(edit @draft, plan, prices, edit rng)
}

fn Search.fill_topics(edit self, plan: Plan, edit rng: Rng) -> Bool {
  claim if result { @blames == old @blames } else { has_blamed_barred(old @blames, self, plan) }

  while @topic_order.first_where(each => @draft.needs[each] > 0) is some(topic) {
    invariant @blames == old @blames

    @turn_to(plan, topic, edit rng)
    @draft.add(plan, @next_unit(plan, topic) else return false)
  }

  true
}

// Spends a backtrack on taking back the latest choice, and then retries if that's due. It won't
// spend the last `reserve` of them. Returns why the search has to stop, or none if it can go on.
pub fn Search.go_back(
  edit self,
  plan: Plan,
  retry: Retry,
  edit backtracks_left: Size,
  reserve: Size = 0,
) -> Stop? {
  claim (result == :out_of_backtracks) == (old backtracks_left <= reserve)
  claim backtracks_left == old backtracks_left - if result == :out_of_backtracks { 0 } else { 1 }
  claim Draft.backtrack.calls.size == old backtracks_left - backtracks_left

  if backtracks_left <= reserve { return :out_of_backtracks }
  backtracks_left -= 1
  finished = @draft.finished_count()
  if not @draft.backtrack(plan) { return :exhausted }

  if retry != :no_forms and @retries.after_dead_end(finished) is some(forms) {
    @retry(plan, if retry == :any_forms { forms } else { 0 })
  }

  if retry == :any_forms
      and plan.max_shared is not none
      and @retries.since_record >= @change_strategy_after {
    @change_strategy(plan)
  }

  none
}

// Starts again from a few forms back, with the topics that have been hardest to fill going first.
pub fn Search.retry(edit self, plan: Plan, forms_to_discard: Size) {
  @setbacks.add(@draft.finished_count(), @draft.open_form())
  @draft.discard_forms(plan, forms_to_discard)

  // If the fault lay in the discarded forms, these setbacks would only make the reuse uneven.
  if forms_to_discard > 0 { @setbacks.forget_from(@draft.finished_count()) }
  @topic_order.sort_by_int(topic => -@dead_ends[topic])
  @begin_attempt(plan)
}

// Empties the open form, to draw it afresh with this much jitter. It isn't counted as a setback.
pub fn Search.reshuffle(edit self, plan: Plan, jitter: Size) {
  @draft.discard_forms(plan, 0)
  @jitter = jitter
  @begin_attempt(plan)
}

fn Search.begin_attempt(edit self, plan: Plan) {
  @turn = none
  if @enemy_wait.is_over() and plan.has_enemies() {
    @enemy_wait.renew()
    @draft.put_off_enemies()
  }
}

// Starts from nothing with the other strategy, and gives that one longer.
fn Search.change_strategy(edit self, plan: Plan) {
  @strategy = if @strategy == :least_used { :even_overlap } else { :least_used }
  @change_strategy_after *= 4
  @retries = Retries.new()
  @retry(plan, @draft.finished_count())
}

// Lists a topic's units, unless the last unit was chosen for this same topic and form.
fn Search.turn_to(edit self, plan: Plan, topic: Size, edit rng: Rng) {
  turn = (@draft.finished_count(), topic)
  if @turn == turn { return }

  var candidates = copy plan.topics[topic].pool
  rng.shuffle(edit candidates)
  if @strategy == :least_used {
    @sort_by_uses(edit candidates, edit rng)
    put_fill_first(edit candidates, @draft.needs[topic], unit => {
      is_open = not @draft.is_decided[unit] and @draft.obstacle(plan, unit) is none
      if is_open { plan.units[unit].amount_of(topic) } else { 0 }
    })
  }

  @candidates = candidates
  @turn = turn
}

fn Search.sort_by_uses(self, edit units: List<Size>, edit rng: Rng) {
  if @jitter == 0 {
    units.sort_by_int(unit => @draft.uses(unit) + @setbacks.of(unit))
  } else {
    var keyed = units.map(unit => (@price(unit, edit rng), unit))
    keyed.sort_by_int(each => each.0)
    units = keyed.map(each => each.1)
  }
}

// The number of uses that a unit is treated as having.
fn Search.price(self, unit: Size, edit rng: Rng) -> Int {
  @draft.uses(unit) + @setbacks.of(unit) + if @jitter == 0 { 0 } else { rng.below(@jitter + 1) }
}

// Returns the unit to try next. If those that are left couldn't fill the topic even together, it
// blames the rules that bar the others, and returns none.
fn Search.next_unit(edit self, plan: Plan, topic: Size) -> Size? {
  require 0 < @draft.needs[topic] <= plan.topics[topic].count
  claim if result is none {
    has_blamed_barred(old @blames, self, plan)
  } else {
    @blames == old @blames
  }

  need = @draft.needs[topic]

  // Comparing every unit of a large topic would cost far more than it gains.
  wanted = if @strategy == :least_used { need } else { 32 + 4 * plan.topics[topic].count }
  var open = List<Size>(), supply = 0, obstacles = List<Size>()
  for at, unit in @candidates {
    // This is why there's an `open[0]` to return.
    invariant supply == 0 or not open.is_empty()
    invariant every rule in 0..@blames.size {
      obstacles.count(each => each == rule) == count_barred(@draft, plan, @candidates[..at], rule)
    }

    if supply >= wanted { break }
    if @draft.is_decided[unit] { continue }
    if @draft.obstacle(plan, unit) is some(rule) {
      obstacles.push(rule)
    } else {
      open.push(unit)
      supply += plan.units[unit].amount_of(topic)
    }
  }

  if supply < need {
    @dead_ends[topic] += 1
    @enemy_wait.note_dead_end()
    add_blame(edit @blames, obstacles)
    return none
  }

  if @strategy == :least_used { return open[0] }
  expected = @expected_overlap(plan, topic)
  open.sort_by(unit => @draft.crowding(plan, unit, expected))
  put_fill_first(edit open, need, unit => plan.units[unit].amount_of(topic))
  open[0]
}

// Whether each barred candidate has been counted once against the rule that bars it, on top of the
// earlier counts, and nothing else has.
spec fn has_blamed_barred(earlier: [Int], search: Search, plan: Plan) -> Bool {
  search.blames.size == earlier.size and every rule, times in search.blames {
    times == earlier[rule] + count_barred(search.draft, plan, search.candidates, rule)
  }
}

spec fn count_barred(draft: Draft, plan: Plan, units: [Size], rule: Int) -> Int {
  units.count(unit => {
    draft.is_decided.get(unit) == false
      and draft.obstacle(plan, unit) is some(found)
      and found == rule
  })
}

// What the open form would share with each other form after one more item of this topic, if the
// overlap that can't be avoided were spread evenly over all pairs.
fn Search.expected_overlap(self, plan: Plan, next_topic: Size) -> F64 {
  var expected = @share_rates[next_topic]
  for number, topic in plan.topics {
    expected += F64(topic.count - @draft.needs[number]) * @share_rates[number]
  }

  expected
}
