// Compares `draw` on small requests with a model that tries every combination. The model is written
// from the rules in NOTES.md, and calls none of the package's code.

import random { Rng }
import variedforms { Bank, Blocked, Blueprint, Form, Item, Response, draw }
import ./helpers { asking, ids_of }

data Request {
  items: List<Item>,
  bundles: List<List<Text>>,
  groups: List<List<Text>>,
  blueprint: Blueprint,
  count: Size,
}

fn maybe_below(limit: Int, edit rng: Rng) -> Size? {
  if rng.chance(0.5) { rng.below(limit) } else { none }
}

fn random_request(edit rng: Rng) -> Request {
  var items = List<Item>()
  for at in 0..rng.between(3, 8) {
    items.push(Item {
      id: "item{at}",
      topic: ["maps", "maps", "maps", "coins", "coins", "coins", "other"][rng.below(7)],
      prompt: "Question {at}",
      choices: List.filled_by(rng.below(5), choice => "Choice {choice} of {at}"),
      max_uses: if rng.chance(0.3) { maybe_below(4, edit rng) } else { none },
    })
  }

  // Bundles are cut from one shuffled list, and a group takes at most one item of each piece.
  var loose = items.map(item => item.id), pieces = List<List<Text>>()
  rng.shuffle(edit loose)
  while not loose.is_empty() {
    size = if rng.chance(0.75) { 1 } else { rng.between(2, 3) }
    pieces.push(loose.split_off(max(loose.size - size, 0)))
  }

  var groups = List<List<Text>>()
  for _ in 0..rng.below(3) {
    chosen = rng.sample(pieces, rng.between(2, 3))
    groups.push(chosen.map(piece => piece[rng.below(piece.size)]))
  }

  counts: [(Str, Size)] = [("maps", rng.between(1, 2)), ("coins", rng.below(3))]
  max_uses: Size? = maybe_below(3, edit rng).map(limit => limit + 1)
  blueprint = asking(counts, max_uses, maybe_below(3, edit rng))
  bundles = pieces.filter(piece => piece.size > 1)
  Request { items, bundles, groups, blueprint, count: rng.between(1, 4) }
}

fn Request.allows_form(self, ids: [Text]) -> Bool {
  quotas = @blueprint.sections[0].quotas
  chosen = @items.filter(item => ids.has(item.id))
  ids.size == quotas.sum(quota => quota.count)
    and quotas.all(quota => chosen.count(item => item.topic == quota.topic) == quota.count)
    and @bundles.all(bundle => bundle.all(id => ids.has(id)) or not bundle.any(id => ids.has(id)))
    and @groups.all(group => group.count(id => ids.has(id)) <= 1)
}

fn Request.allows_next(self, earlier: [List<Text>], ids: [Text]) -> Bool {
  for item in @items {
    limit = item.max_uses else @blueprint.max_uses else continue
    if ids.has(item.id) and earlier.count(form => form.has(item.id)) >= limit { return false }
  }

  max_shared = @blueprint.max_shared else return true
  earlier.all(form => form.count(id => ids.has(id)) <= max_shared)
}

fn Request.can_extend(self, earlier: [List<Text>], candidates: [List<Text>]) -> Bool {
  if earlier.size == @count { return true }
  for at, ids in candidates {
    if @allows_next(earlier, ids) and @can_extend(earlier + [ids], candidates[at..]) { return true }
  }

  false
}

fn Request.is_possible(self) -> Bool {
  var subsets: List<List<Text>> = [[]]
  for item in @items { subsets = subsets + subsets.map(ids => ids + [item.id]) }
  @can_extend([], subsets.filter(ids => @allows_form(ids)))
}

fn check_forms(request: Request, forms: [Form]) {
  expect forms.size == request.count
  drawn = forms.map(ids_of)
  for at, ids in drawn {
    expect request.allows_form(ids) and request.allows_next(drawn[..at], ids)
    for bundle in request.bundles {
      if ids.find(bundle[0]) is some(start) {
        expect ids[start..].first_items(bundle.size) == bundle
      }
    }
  }

  for form in forms {
    for question, shown in form.questions {
      for choice, text in shown.choices {
        original = form.key.translate(Response { question, choice })
        item = request.items.first_where(each => each.id == original.item) else panic("no such id")
        expect item.prompt == shown.prompt and item.choices[original.choice] == text
        expect form.key.locate(original) == Response { question, choice }
      }
    }
  }
}

// A rule that got no blame can't be what made the request impossible.
fn check_blocked(request: Request, blocked: Blocked) {
  expect blocked.outcome == :impossible and not request.is_possible()

  blamed = blocked.blames.map(blame => blame.rule)
  var looser = copy request
  looser.groups.retain(group => blamed.has(:never_together(group)))
  if not blamed.has(:max_shared) { looser.blueprint.max_shared = none }
  expect not looser.is_possible()
}

// Returns whether forms were found.
fn check(request: Request, seed: Int) -> Bool {
  bank = Bank.new(request.items, request.bundles, request.groups)
  forms = draw(bank, request.blueprint, request.count, seed) catch Blocked(blocked) {
    check_blocked(request, blocked)
    return false
  }

  check_forms(request, forms)
  true
}

test "forms are found exactly when they exist" (seed: Int) {
  var rng = random.new(seed)
  _ = check(random_request(edit rng), seed)
}

test "the same holds for a fixed run of requests, with plenty of each kind" {
  set_time_limit(120s)
  var rng = random.new(1), found = 0
  for seed in 0..3000 {
    if check(random_request(edit rng), seed) { found += 1 }
  }

  expect 500 < found < 2500
}
