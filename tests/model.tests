// Compares `draw` on small requests with a model that tries every combination. The model is written
// from the rules in NOTES.md and README.md, and calls none of the package's code.

import random { Rng }
import variedforms {
  Blocked, Form, Item, Order, Pin, Response, Total, default_max_backtracks, draw,
}
import ./helpers { blockage, count_different, ids_of }
import ./requests {
  Request, crowded_request, random_request, roomy_request, sum_of, with_random_orders,
  with_random_totals,
}

fn Request.allows_form(self, ids: [Text]) -> Bool {
  chosen = @items.filter(item => ids.has(item.id))
  ids.size == @length()
    and @quotas().all(quota => chosen.count(item => item.topic == quota.topic) == quota.count)
    and @bundles.all(bundle => bundle.all(id => ids.has(id)) or not bundle.any(id => ids.has(id)))
    and @groups.all(group => group.count(id => ids.has(id)) <= 1)
    and are_met(@blueprint.totals, chosen)
    and @blueprint.sections.all(section => {
      own = chosen.filter(item => section.quotas.any(quota => quota.topic == item.topic))
      are_met(section.totals, own)
    })
}

fn are_met(totals: [Total], items: [Item]) -> Bool {
  totals.all(total => {
    sum = sum_of(items, total.measure)
    not (total.least is some(least) and sum < least)
      and not (total.most is some(most) and sum > most)
  })
}

fn Request.allows_next(self, earlier: [List<Text>], ids: [Text]) -> Bool {
  for item in @items {
    limit = item.max_uses else @blueprint.max_uses else continue
    if ids.has(item.id) and earlier.count(form => form.has(item.id)) >= limit { return false }
  }

  max_shared = @blueprint.max_shared else return true
  earlier.all(form => form.count(id => ids.has(id)) <= max_shared)
}

// `lacking` is how many more of the forms have to differ from all those before them.
fn Request.can_extend(self, earlier: [List<Text>], candidates: [List<Text>], lacking: Int) -> Bool {
  if lacking > min(@count - earlier.size, candidates.size) { return false }
  if earlier.size == @count { return true }
  for at, ids in candidates {
    left = if earlier.has(ids) { lacking } else { lacking - 1 }
    if @allows_next(earlier, ids) and @can_extend(earlier + [ids], candidates[at..], left) {
      return true
    }
  }

  false
}

// Whether the rules allow all of the forms, with at least this many different ones among them.
pub fn is_possible(request: Request, different: Size = 0) -> Bool {
  var subsets: List<List<Text>> = [[]]
  for item in request.items { subsets = subsets + subsets.map(ids => ids + [item.id]) }
  request.can_extend([], subsets.filter(ids => request.allows_form(ids)), different)
}

fn check_forms(request: Request, forms: [Form]) {
  expect forms.size == request.count
  drawn = forms.map(ids_of)
  for at, ids in drawn {
    expect request.allows_form(ids) and request.allows_next(drawn[..at], ids)
    for bundle in request.bundles {
      if ids.find(bundle[0]) is some(start) {
        expect ids[start..].first_items(bundle.size) == bundle
      }
    }
  }

  for form in forms {
    check_choices(request, form)
    check_sections(request, form)
  }
}

fn check_choices(request: Request, form: Form) {
  for question, shown in form.questions {
    item = request.item(form.key.item(question))
    expect item.prompt == shown.prompt and item.choices.sorted() == shown.choices.sorted()
    expect item.pinned_choices.all(choice => shown.choices[choice] == item.choices[choice])
    for choice, text in shown.choices {
      original = form.key.translate(Response { question, choice })
      expect original.item == item.id and item.choices[original.choice] == text
      expect form.key.locate(original) == Response { question, choice }
    }
  }
}

// Reads the form as a respondent would, who only knows of a section by its questions.
fn check_sections(request: Request, form: Form) {
  asked = request.blueprint.sections.filter(section => section.quotas.sum(quota => quota.count) > 0)
  runs = form.questions.chunks_by(question => question.section)
  expect runs.map(run => run[0].section).sorted() == asked.map(section => section.name).sorted()

  var start = 0
  for place, run in runs {
    given =
      asked.find_where(section => section.name == run[0].section) else panic("no such section")
    expect place == given or not asked[given].is_pinned

    ids = copy ids_of(form)[start..start + run.size]
    expect ids.all(id => asked[given].quotas.any(quota => quota.topic == request.item(id).topic))
    check_item_pins(request, ids)
    if asked[given].order is some(order) { check_order(request, order, ids) }
    start += run.size
  }
}

fn check_item_pins(request: Request, section: [Text]) {
  first = request.pinned(section, :first)
  last = request.pinned(section, :last)
  expect section.first_items(first.size) == first and section.last_items(last.size) == last
}

fn check_order(request: Request, order: Order, section: [Text]) {
  free = section.filter(id => request.bundle_of(id).all(mate => request.item(mate).pin == :free))
  bundles = free.filter(id => request.bundle_of(id)[0] == id).map(id => request.bundle_of(id))
  runs = bundles.map(bundle => bundle.map(id => rank(request.item(id), order)))
  expect runs.map(run => F64(run.sum()) / F64(run.size)).is_sorted()

  // Bundles only excuse a question that's out of order if no arrangement of them would do.
  expect runs.flat_map(run => run).is_sorted() or not can_be_sorted(runs)
}

// An item with a lower rank should be asked earlier.
fn rank(item: Item, order: Order) -> Int {
  match order {
    :lowest_first(measure) => sum_of([item], measure)
    :highest_first(measure) => -sum_of([item], measure)
  }
}

fn can_be_sorted(runs: [List<Int>]) -> Bool {
  for at, run in runs {
    if not run.is_sorted() { return false }
    if runs[..at].any(other => not (run + other).is_sorted() and not (other + run).is_sorted()) {
      return false
    }
  }

  true
}

// Those of the items that have this pin, in the bank's order, each with the rest of its bundle.
fn Request.pinned(self, ids: [Text], pin: Pin) -> List<Text> {
  var in_order = List<Text>()
  for item in @items {
    run = @bundle_of(item.id)
    if ids.has(item.id) and run.first_where(id => @item(id).pin == pin) == item.id {
      in_order.extend(run)
    }
  }

  in_order
}

// A rule that got no blame can't be what made the request impossible.
fn check_blocked(request: Request, blocked: Blocked) {
  expect blocked.outcome == :impossible and not is_possible(request)

  blamed = blocked.blames.map(blame => blame.rule)
  var looser = copy request
  looser.groups.retain(group => blamed.has(:never_together(group)))
  if not blamed.has(:max_shared) and not has_total_out_of_reach(request) {
    looser.blueprint.max_shared = none
  }

  looser.blueprint.totals.retain(total => blamed.has(:total(total.measure)))
  for edit section in looser.blueprint.sections {
    name = copy section.name
    section.totals.retain(total => blamed.has(:section_total(name, total.measure)))
  }

  expect not is_possible(looser)
}

// Such a total is blamed alone, although the uses that were counted can depend on max_shared.
fn has_total_out_of_reach(request: Request) -> Bool {
  blockage(request.bank(), request.blueprint, request.count, max_backtracks: 0) is some(blocked)
    and blocked.outcome == :impossible
    and blocked.blames.all(blame => blame.rule is :total(_) | :section_total(_, _))
}

// Returns whether forms were found.
fn check(request: Request, seed: Int) -> Bool {
  forms = draw(request.bank(), request.blueprint, request.count, seed) catch Blocked(blocked) {
    check_blocked(request, blocked)
    return false
  }

  check_forms(request, forms)
  expect not is_possible(request, different: count_different(forms) + 1)
  true
}

test "forms are found exactly when they exist, and as many differ as can" (seed: Int) {
  var rng = random.new(seed)
  _ = check(random_request(edit rng), seed)
}

test "draw agrees with the model on a fixed run of requests, with plenty of each kind" {
  set_time_limit(120s)
  var rng = random.new(1), found = 0
  for seed in 0..3000 {
    if check(random_request(edit rng), seed) { found += 1 }
  }

  expect 500 < found < 2500
}

test "draw agrees with the model when there are about as many forms as the bank can give" {
  set_time_limit(120s)
  var rng = random.new(1), found = 0
  for seed in 0..300 {
    if check(crowded_request(edit rng), seed) { found += 1 }
  }

  expect found > 150
}

test "draw agrees with the model on totals, for the form and for its sections" (seed: Int) {
  var rng = random.new(seed)
  _ = check(with_random_totals(random_request(edit rng), edit rng), seed)
}

test "draw agrees with the model on totals for a fixed run of requests, some of them crowded" {
  set_time_limit(120s)
  var rng = random.new(1), found = 0
  for seed in 0..3000 {
    plain = if seed % 10 == 0 { crowded_request(edit rng) } else { random_request(edit rng) }
    if check(with_random_totals(plain, edit rng), seed) { found += 1 }
  }

  expect 400 < found < 2500
}

test "forms too long for the model to search follow its rules, with sections and pins in place" {
  set_time_limit(120s)
  var rng = random.new(1), found = 0
  has_totals = each(false, true)

  // Some random totals can't be met, and it would take long to give up on each of those.
  bound: Size = if has_totals { 2000 } else { default_max_backtracks }
  for seed in 0..if has_totals { 500 } else { 400 } {
    plain = roomy_request(edit rng)
    request = if has_totals { with_random_totals(plain, edit rng) } else { plain }
    forms = draw(request.bank(), request.blueprint, request.count, seed, bound) catch Blocked(_) {
      continue
    }

    check_forms(request, forms)
    found += 1
  }

  expect found > 300
}

// Returns whether forms were found. Either way, ordering mustn't change what the search comes to.
fn check_ordered(plain: Request, seed: Int, edit rng: Rng) -> Bool {
  ordered = with_random_orders(plain, edit rng)
  bank = plain.bank()
  shuffled = draw(bank, plain.blueprint, plain.count, seed, 200) catch Blocked(blocked) {
    expect draw(bank, ordered.blueprint, plain.count, seed, 200) fails Blocked(again)
      and again == blocked

    return false
  }

  forms = draw(bank, ordered.blueprint, plain.count, seed, 200)
  check_forms(ordered, forms)
  expect forms.map(form => form.items.sorted()) == shuffled.map(form => form.items.sorted())
  true
}

test "ordered sections follow the rules, and change neither the items drawn nor a failure" {
  set_time_limit(120s)
  var rng = random.new(1), found = 0
  for seed in 0..900 {
    plain = match seed % 3 {
      0 => random_request(edit rng)
      1 => crowded_request(edit rng)
      else => roomy_request(edit rng)
    }

    if check_ordered(with_random_totals(plain, edit rng), seed, edit rng) { found += 1 }
  }

  expect 300 < found < 800
}
