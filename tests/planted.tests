// Requests that are too large for the model, but are known to be possible. The forms are made up
// first, and the rules are then drawn as tightly around them as they'll go.

import random { Rng }
import variedforms { Blocked, Blueprint, Item, Total, draw }
import ./helpers { asking, blockage, count_different, items_on }
import ./requests { Request, sum_of }

// Returns the request, and how many different forms it was made from.
fn planted_request(edit rng: Rng, measures: [Text] = []) -> (Request, Size) {
  var items = List<Item>(), counts = List<(Str, Size)>()
  var forms = List.filled(rng.between(2, if rng.chance(0.2) { 100 } else { 8 }), List<Text>())
  topics: [Str] = ["maps", "coins", "flags"]
  for topic in topics {
    pool = items_on(topic, rng.between(2, 9))
    count = Size(rng.between(1, pool.size))
    for edit form in forms { form.extend(rng.sample(pool, count).map(item => item.id)) }
    items.extend(pool)
    counts.push((topic, count))
  }

  for edit item in items {
    if rng.chance(0.7) { item.max_uses = forms.count(form => form.has(item.id)) }
  }

  ids = items.map(item => item.id)
  var bundles = List<List<Text>>(), groups = List<List<Text>>()
  for _, inseparable in ids.group_by(id => forms.map(form => form.has(id))) {
    if inseparable.size > 1 and rng.chance(0.5) { bundles.push(inseparable) }
  }

  used = ids.filter(id => forms.any(form => form.has(id)))
  for _ in 0..30 {
    group = rng.sample(used, rng.between(2, 3))
    if forms.all(form => group.count(id => form.has(id)) <= 1) { groups.push(group) }
  }

  max_uses = ids.map(id => forms.count(form => form.has(id))).max()
  var blueprint = asking(counts, max_uses, most_shared(forms))
  for measure in measures {
    most = 1 << rng.below(8)
    for edit item in items { item.measures[measure] = rng.between(0, most) }
    sums = forms.map(form => sum_of(items.filter(item => form.has(item.id)), measure))
    blueprint.totals.push(Total { measure, least: sums.min(), most: sums.max() })
  }

  different = Set.of(forms.map(form => form.sorted())).size
  (Request { items, bundles, groups, blueprint, count: forms.size }, different)
}

fn most_shared(forms: [List<Text>]) -> Size {
  var most: Size = 0
  for at, form in forms {
    for earlier in forms[..at] { most = max(most, form.count(id => earlier.has(id))) }
  }

  most
}

test "a request that has an answer is never called impossible, and is seldom given up on" {
  set_time_limit(120s)
  var rng = random.new(1), given_up = 0
  for _ in 0..300 {
    (request, _) = planted_request(edit rng)
    if blockage(request.bank(), request.blueprint, request.count) is some(blocked) {
      expect blocked.outcome == :gave_up
      given_up += 1
    }
  }

  expect given_up < 10
}

// The limit on overlap is dropped, since it would usually rule out a repeat by itself.
test "at least as many forms differ as are known to be able to" {
  set_time_limit(120s)
  var rng = random.new(2), found = 0
  for seed in 0..200 {
    (request, different) = planted_request(edit rng)
    blueprint = Blueprint { ..request.blueprint, max_shared: none }
    forms = draw(request.bank(), blueprint, request.count, seed, 20_000) catch Blocked(_) {
      continue
    }

    expect count_different(forms) >= different
    found += 1
  }

  expect found > 190
}

test "forms that are known to meet tight totals are found, and as many differ as are known to" {
  set_time_limit(120s)
  var rng = random.new(3)
  for seed in 0..200 {
    (request, different) = planted_request(edit rng, ["points", "seconds"])
    var blueprint = copy request.blueprint
    if seed % 2 == 0 { blueprint.max_shared = none }
    expect count_different(draw(request.bank(), blueprint, request.count, seed)) >= different
  }
}
