// Steps a search from one dead end to the next, and works out each one's blame again from the
// request alone. So it checks the draft's running counts, and the rule that each number stands for.

import random
import ./blame { Rule }
import ./blueprints { Quota, Total }
import /tests/helpers { asking, bundled_bank }
import /tests/model { is_possible }
import /tests/requests { Request, random_request, sum_of, with_random_totals }

// A dead end in the user's terms, which are ids.
data Scene { finished: List<List<Text>>, open: List<Text>, allows_enemies: Bool }

fn Scene.uses(self, id: Text) -> Int { (@finished + [@open]).count(form => form.has(id)) }

// The rule that allows the bundle on the fewest forms, and how many that is.
fn Request.tightest(self, bundle: [Text]) -> (Rule, Size)? {
  var limits = List<(Rule, Size)>()
  if not @has_room_for(bundle) { limits.push((:bundle(bundle), 0)) }
  for id in bundle {
    rule: Rule = if @item(id).max_uses is none { :max_uses } else { :item_max_uses(id) }
    limits.push((rule, @item(id).max_uses else @blueprint.max_uses else continue))
  }

  if @blueprint.max_shared is some(most) and bundle.size > most { limits.push((:max_shared, 1)) }
  limits.min_by(each => each.1)
}

// How many places on the forms after the open one a topic's items could still fill.
fn Request.later_supply(self, scene: Scene, topic: Str) -> Int {
  later = @count - scene.finished.size - 1
  @items.filter(item => item.topic == topic).sum(item => {
    (_, limit) = @tightest(@bundle_of(item.id)) else return later
    min(limit - scene.uses(item.id), later)
  })
}

fn Request.starves_later_forms(self, scene: Scene, bundle: [Text]) -> Bool {
  taken = Scene { ..scene, open: scene.open + bundle }
  later = @count - scene.finished.size - 1
  bundle.any(id => {
    topic = @item(id).topic
    @later_supply(taken, topic) < min(later * @quota(topic), @later_supply(scene, topic))
  })
}

fn Request.barred_by(self, scene: Scene, bundle: [Text]) -> Rule? {
  for id in bundle {
    topic = @item(id).topic
    if (scene.open + bundle).count(each => @item(each).topic == topic) > @quota(topic) {
      return :bundle(bundle)
    }
  }

  for id in bundle.filter(_ => not scene.allows_enemies) {
    for group in @groups {
      if group.has(id) and group.any(enemy => scene.open.has(enemy)) {
        return :never_together(group)
      }
    }
  }

  if @tightest(bundle) is some((rule, limit)) {
    if scene.uses(bundle[0]) >= limit or @starves_later_forms(scene, bundle) { return rule }
  }

  max_shared = try @blueprint.max_shared
  for form in scene.finished {
    if (scene.open + bundle).count(id => form.has(id)) > max_shared { return :max_shared }
  }

  none
}

// Whether the total would be missed even if each place that's left had its topic's best item.
fn Request.puts_out_of_reach(self, total: Total, quotas: [Quota], ids: [Text]) -> Bool {
  var lowest = 0, highest = 0
  for quota in quotas.filter(quota => quota.count > 0) {
    items = @items.filter(item => item.topic == quota.topic)
    taken = items.filter(item => ids.has(item.id))
    values = items.map(item => sum_of([item], total.measure)).sorted()
    places = quota.count - taken.size
    lowest += sum_of(taken, total.measure) + places * values[0]
    highest += sum_of(taken, total.measure) + places * values[values.size - 1]
  }

  (total.least is some(least) and highest < least) or (total.most is some(most) and lowest > most)
}

fn Request.barring_totals(self, ids: [Text]) -> List<Rule> {
  var rules = List<Rule>()
  for total in @blueprint.totals {
    if @puts_out_of_reach(total, @quotas(), ids) { rules.push(:total(total.measure)) }
  }

  for section in @blueprint.sections {
    for total in section.totals {
      if @puts_out_of_reach(total, section.quotas, ids) {
        rules.push(:section_total(section.name, total.measure))
      }
    }
  }

  rules
}

fn Request.ids_in(self, plan: Plan, units: [Size]) -> List<Text> {
  units.flat_map(unit => plan.units[unit].items.map(item => @items[item].id))
}

fn Search.scene(self, request: Request, plan: Plan) -> Scene {
  finished = @draft.forms().map(units => request.ids_in(plan, units))
  open = request.ids_in(plan, @draft.open_form())
  Scene { finished, open, allows_enemies: @draft.stage == :enemies_put_off }
}

fn Search.expected_blame(self, request: Request, plan: Plan) -> List<Rule> {
  (_, stuck) = @turn else panic("a dead end has a topic")
  count_rule = plan.topics[stuck].rule else panic("a dead end's topic is asked for")
  :quota(topic) = plan.rules[count_rule] else panic("a topic's rule is its count")
  scene = @scene(request, plan)
  var rules = List<Rule>(), within_reach = copy scene.open
  for unit in 0..plan.units.size {
    bundle = request.ids_in(plan, [unit])
    if @draft.is_decided[unit] or bundle.all(id => request.item(id).topic != topic) { continue }
    totals = request.barring_totals(scene.open + bundle)
    is_barred_by_total = @draft.stage == :strict and not totals.is_empty()
    if request.barred_by(scene, bundle) is some(rule)
        and not (rule is :never_together(_) and is_barred_by_total) {
      rules.push(rule)
    } else if is_barred_by_total {
      // Which of several is blamed depends on how balancing has fared.
      rule = plan.rules[@draft.obstacle(plan, unit) else panic("a total bars it")]
      expect totals.has(rule)
      rules.push(rule)
    } else {
      within_reach.extend(bundle)
    }
  }

  expect within_reach.count(id => request.item(id).topic == topic) < request.quota(topic)
  rules
}

// A real search would wait much longer before it put off enemies.
fn Search.retry_either_way(edit self, plan: Plan, forms_to_discard: Size, edit rng: Rng) {
  @retry(plan, forms_to_discard)
  if rng.chance(0.5) { @draft.put_off_enemies() }
}

// Returns the blame for each rule. It starts again far more often than a real search would.
fn check_dead_ends(request: Request, edit rng: Rng) -> Map<Rule, Int> {
  plan = Plan.new(request.bank(), request.blueprint)
  var expected = Map<Rule, Int>()
  if not find_shortage(plan, request.count).is_empty() { return expected }

  var search = Search.new(plan, request.count)
  for _ in 0..20 {
    if search.advance(plan, edit rng) { break }
    for rule in search.expected_blame(request, plan) { expected.increment(rule) }
    blames = blocked_by(:gave_up, plan.rules, search.blames).blames
    expect blames.size == expected.size
    expect Map.of(blames, blame => (blame.rule, blame.times)) == expected

    if not search.draft.backtrack(plan) { break }
    if rng.chance(0.2) { search.retry_either_way(plan, rng.below(3), edit rng) }
    if rng.chance(0.1) { search.change_strategy(plan) }
  }

  expected
}

test "each dead end blames the first rule that bars each of the topic's items and bundles" {
  set_time_limit(120s)
  var rng = random.new(1), blamed = List<Rule>()
  for _ in 0..10_000 {
    request = random_request(edit rng)
    blamed.extend(check_dead_ends(request, edit rng).keys())
  }

  // Every kind of rule that a search can blame came up often.
  expect blamed.count(rule => rule is :bundle(_)) > 20
  expect blamed.count(rule => rule is :never_together(_)) > 20
  expect blamed.count(rule => rule is :item_max_uses(_)) > 20
  expect blamed.count(rule => rule is :max_uses) > 20
  expect blamed.count(rule => rule is :max_shared) > 20
}

test "a total is blamed for what it bars, ahead of a group but of no other rule" {
  set_time_limit(120s)
  var rng = random.new(1), blamed = List<Rule>()
  for _ in 0..10_000 {
    request = with_random_totals(random_request(edit rng), edit rng)
    blamed.extend(check_dead_ends(request, edit rng).keys())
  }

  expect blamed.count(rule => rule is :total(_)) > 20
  expect blamed.count(rule => rule is :section_total(_, _)) > 20
}

// A real search settles these small requests before it would discard a finished form.
test "starting again, from however far back, never loses an answer" {
  set_time_limit(120s)
  var rng = random.new(1), exhausted = 0
  has_totals = each(false, true)
  for _ in 0..10_000 {
    plain = random_request(edit rng)
    request = if has_totals { with_random_totals(plain, edit rng) } else { plain }
    plan = Plan.new(request.bank(), request.blueprint)
    if not find_shortage(plan, request.count).is_empty() { continue }

    var search = Search.new(plan, request.count)
    for _ in 0..30 {
      is_found = search.advance(plan, edit rng)
      if not is_found and not search.draft.backtrack(plan) {
        expect not is_possible(request)
        exhausted += 1
        break
      }

      if is_found or rng.chance(0.2) { search.retry_either_way(plan, rng.below(4), edit rng) }
      if rng.chance(0.1) { search.change_strategy(plan) }
    }
  }

  expect exhausted > 100
}

// Each bank is small enough that a strategy which looks at only some of a topic sees all of it.
test "no strategy leaves a gap that other bundles would have filled" {
  var rng = random.new(1)
  strategy = each(Strategy.all)
  for _ in 0..300 {
    sizes: List<Size> = List.filled_by(8, _ => rng.between(1, 4))
    count: Size = sizes[..rng.between(1, 5)].sum()
    plan = Plan.new(bundled_bank(sizes.map(size => (size, 1))), asking([("maps", count)]))
    var search = Search { ..Search.new(plan, 5), strategy }
    expect search.advance(plan, edit rng)
  }
}
