// Compares the counting with a model that hands out a topic's places one at a time. The model works
// from the request alone, and finds what an item can do by trying its bundle on form after form.

import random
import ./blame { Rule }
import ./blueprints { Quota, Total }
import /tests/requests { Request, random_request, with_random_totals }

// Whether a bundle could be on this many forms, whatever else they had.
fn Request.allows_uses(self, bundle: [Text], uses: Int) -> Bool {
  limits = bundle.filter_map(id => @item(id).max_uses else @blueprint.max_uses)
  overlaps_too_much = uses > 1 and @blueprint.max_shared is some(most) and bundle.size > most
  uses <= @count
    and @has_room_for(bundle)
    and limits.all(limit => uses <= limit)
    and not overlaps_too_much
}

// The fewest ordered pairs of forms that share an item of the topic, or none if it runs out.
fn Request.fewest_pairs(self, quota: Quota) -> Int? {
  bundles = @items.filter(item => item.topic == quota.topic).map(item => @bundle_of(item.id))
  var uses = List.filled(bundles.size, 0)
  for _ in 0..@count * quota.count {
    all = List<Size>.filled_by(bundles.size, at => at)
    open = all.filter(at => @allows_uses(bundles[at], uses[at] + 1))
    least_used: Size = try open.min_by(at => uses[at])
    uses[least_used] += 1
  }

  uses.sum(times => times * (times - 1))
}

// Returns whether there's a shortage.
fn check_counting(request: Request) -> Bool {
  plan = Plan.new(request.bank(), request.blueprint)
  quotas = request.quotas()
  pairs = quotas.filter_map(quota => request.fewest_pairs(quota))
  form_pairs = request.count * (request.count - 1)
  is_short = quotas.any(quota => not request.can_make_up(quota))
    or pairs.size < quotas.size
    or (request.blueprint.max_shared is some(most) and pairs.sum() > form_pairs * most)

  expect find_shortage(plan, request.count).is_empty() == not is_short
  if is_short { return true }

  // The plan's first topic stands for those that aren't asked for.
  for at, quota in quotas {
    chances = max(form_pairs * quota.count, 1)
    expect least_share_rate(plan, at + 1, request.count) == F64(pairs[at]) / F64(chances)
  }

  false
}

test "counting relies on each item for as many forms as it could be on, and no more" {
  set_time_limit(120s)
  var rng = random.new(1), short = 0
  for _ in 0..10_000 {
    if check_counting(random_request(edit rng)) { short += 1 }
  }

  expect 2000 < short < 8000
}

// Every use that the topic's items have, as a value of the measure, from the lowest to the highest.
fn Request.uses_by_value(self, topic: Str, measure: Str) -> List<Int> {
  var values = List<Int>()
  for item in @items.filter(item => item.topic == topic) {
    for uses in 1..=@count {
      if @allows_uses(@bundle_of(item.id), uses) { values.push(item.measures.get(measure) else 0) }
    }
  }

  values.sorted()
}

// Whether every form's sum leaves one remainder by this step, and nothing within the total does.
fn Request.steps_over(self, total: Total, quotas: [Quota], step: Int) -> Bool {
  var sum = 0
  for quota in quotas.filter(quota => quota.count > 0) {
    values = @uses_by_value(quota.topic, total.measure)
    if values.any(value => value.floor_mod(step) != values[0].floor_mod(step)) { return false }
    sum += quota.count * values[0]
  }

  for value in (total.least else return false)..=(total.most else return false) {
    if value.floor_mod(step) == sum.floor_mod(step) { return false }
  }

  true
}

fn Request.can_reach(self, total: Total, quotas: [Quota]) -> Bool {
  // No two values of a random measure are further apart.
  for step in 2..=6 {
    if @steps_over(total, quotas, step) { return false }
  }

  var lowest = 0, highest = 0
  for quota in quotas {
    values = @uses_by_value(quota.topic, total.measure)
    lowest += values.first_items(@count * quota.count).sum()
    highest += values.last_items(@count * quota.count).sum()
  }

  not (total.least is some(least) and highest < least * @count)
    and not (total.most is some(most) and lowest > most * @count)
}

fn Request.totals_out_of_reach(self) -> List<Rule> {
  var rules = List<Rule>()
  for total in @blueprint.totals {
    if not @can_reach(total, @quotas()) { rules.push(:total(total.measure)) }
  }

  for section in @blueprint.sections {
    for total in section.totals {
      if not @can_reach(total, section.quotas) {
        rules.push(:section_total(section.name, total.measure))
      }
    }
  }

  rules
}

fn Request.shortage(self) -> List<Rule> {
  plan = Plan.new(@bank(), @blueprint)
  find_shortage(plan, @count).map(rule => plan.rules[rule])
}

test "each total that's out of reach is blamed once, unless there's another shortage" {
  set_time_limit(120s)
  var rng = random.new(1), out_of_reach = 0
  for _ in 0..10_000 {
    plain = random_request(edit rng)
    request = with_random_totals(plain, edit rng)
    if plain.shortage().is_empty() {
      expect request.shortage() == request.totals_out_of_reach()
      if not request.shortage().is_empty() { out_of_reach += 1 }
    } else {
      expect request.shortage() == plain.shortage()
    }
  }

  expect out_of_reach > 500
}
