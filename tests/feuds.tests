// Roomy requests with a great many enemies. Some items of each topic are kept from being enemies of
// one another, and there are more of those than a form needs, so many forms are known to exist.

import random { Rng }
import variedforms { Item, Total, draw }
import ./helpers { asking, count_different, items_on }
import ./requests { Request, sum_of }

// Where the enemies are. Each item that isn't safe is an enemy of:
// - `scattered`: a few items anywhere
// - `blocks`: the other topics' items on its case study
// - `core`: one of the few items that a total needs
type Feud = scattered | blocks | core

// The topic numbered n owns the nth case study, and its items on that study are the safe ones.
fn feuding_request(feud: Feud, edit rng: Rng) -> Request {
  topics: List<Text> = List.filled_by(rng.between(2, 3), topic => "topic{topic}-")
  size = Size(rng.between(12, 24))
  var items = List<Item>(), counts = List<(Str, Size)>(), bundles = List<List<Text>>()
  var safe = List<Size>(), form = List<Size>()
  for number, topic in topics {
    start = items.size + number * size
    items.extend(items_on(topic, topics.size * size))
    count = Size(rng.between(size / 2, size - 3))
    counts.push((topic, count))
    for at in 0..size { safe.push(start + at) }
    for at in 0..count { form.push(start + at) }
    if rng.chance(0.3) { bundles.push([items[start].id, items[start + 1].id]) }
  }

  core = rng.sample(form, 8)
  var groups = List<List<Text>>()
  for at, item in items {
    if safe.has(at) { continue }
    all = List<Size>.filled_by(items.size, other => other).filter(other => other != at)
    enemies = match feud {
      :scattered => rng.sample(all, 6)
      :blocks => all.filter(other => {
        items[other].topic != item.topic and other / size % topics.size == at / size % topics.size
      })
      :core => rng.sample(core, 1)
    }

    for enemy in enemies { groups.push([item.id, items[enemy].id]) }
  }

  var blueprint = asking(counts)
  if feud == :core {
    for at in core { items[at].measures["core"] = 1 }
    blueprint.totals.push(Total { measure: "core", least: core.size })
  }

  if rng.chance(0.3) {
    for at, edit item in items { item.measures["points"] = at % 3 }
    points = sum_of(form.map(at => items[at]), "points")
    blueprint.totals.push(Total { measure: "points", least: points - 1, most: points + 1 })
  }

  Request { items, bundles, groups, blueprint, count: rng.between(1, 6) }
}

// Half have a limit on overlap that rules out only a repeat, so that no form can be had by copying.
test "however its enemies lie, a roomy request gets all of its forms, and they differ" {
  set_time_limit(120s)
  var rng = random.new(1)
  feud = each(Feud.all)
  for seed in 0..60 {
    var request = feuding_request(feud, edit rng)
    if seed % 2 == 0 { request.blueprint.max_shared = request.length() - 1 }
    forms = draw(request.bank(), request.blueprint, request.count, seed, max_backtracks: 5000)
    expect count_different(forms) == request.count
  }
}
