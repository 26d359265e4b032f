// Compares the counting with a model that hands out a topic's places one at a time. The model works
// from the request alone, and finds what an item can do by trying its bundle on form after form.

import random
import ./blueprints { Quota }
import /tests/requests { Request, random_request }

// Whether a bundle could be on this many forms, whatever else they had.
fn Request.allows_uses(self, bundle: [Text], uses: Int) -> Bool {
  limits = bundle.filter_map(id => @item(id).max_uses else @blueprint.max_uses)
  overlaps_too_much = uses > 1 and @blueprint.max_shared is some(most) and bundle.size > most
  uses <= @count
    and @has_room_for(bundle)
    and limits.all(limit => uses <= limit)
    and not overlaps_too_much
}

// The fewest ordered pairs of forms that share an item of the topic, or none if it runs out.
fn Request.fewest_pairs(self, quota: Quota) -> Int? {
  bundles = @items.filter(item => item.topic == quota.topic).map(item => @bundle_of(item.id))
  var uses = List.filled(bundles.size, 0)
  for _ in 0..@count * quota.count {
    all = List<Size>.filled_by(bundles.size, at => at)
    open = all.filter(at => @allows_uses(bundles[at], uses[at] + 1))
    least_used: Size = try open.min_by(at => uses[at])
    uses[least_used] += 1
  }

  uses.sum(times => times * (times - 1))
}

// Returns whether there's a shortage.
fn check_counting(request: Request) -> Bool {
  plan = Plan.new(request.bank(), request.blueprint)
  quotas = request.blueprint.sections.flat_map(section => section.quotas)
  pairs = quotas.filter_map(quota => request.fewest_pairs(quota))
  form_pairs = request.count * (request.count - 1)
  is_short = quotas.any(quota => not request.can_make_up(quota))
    or pairs.size < quotas.size
    or (request.blueprint.max_shared is some(most) and pairs.sum() > form_pairs * most)

  expect find_shortage(plan, request.count).is_empty() == not is_short
  if is_short { return true }

  // The plan's first topic stands for those that aren't asked for.
  for at, quota in quotas {
    chances = max(form_pairs * quota.count, 1)
    expect least_share_rate(plan, at + 1, request.count) == F64(pairs[at]) / F64(chances)
  }

  false
}

test "counting relies on each item for as many forms as it could be on, and no more" {
  set_time_limit(120s)
  var rng = random.new(1), short = 0
  for _ in 0..10_000 {
    if check_counting(random_request(edit rng)) { short += 1 }
  }

  expect 2000 < short < 8000
}
