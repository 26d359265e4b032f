// Makes small random requests, with every kind of rule and pin.

import random { Rng }
import variedforms { Bank, Blueprint, Item, Pin, Quota, Section, Total }

pub data Request {
  items: List<Item>,
  bundles: List<List<Text>>,
  groups: List<List<Text>>,
  blueprint: Blueprint,
  count: Size,
}

pub fn Request.bank(self) -> Bank { Bank.new(@items, @bundles, @groups) }

pub fn Request.item(self, id: Str) -> read Item {
  @items.first_where(item => item.id == id) else panic("no such id")
}

// An item that's in no bundle is a bundle of one.
pub fn Request.bundle_of(self, id: Text) -> List<Text> {
  if @bundles.first_where(bundle => bundle.has(id)) is some(found) { copy found } else { [id] }
}

// The quotas of all of its sections.
pub fn Request.quotas(self) -> List<Quota> {
  @blueprint.sections.flat_map(section => section.quotas)
}

pub fn Request.quota(self, topic: Str) -> Int {
  @quotas().first_where(quota => quota.topic == topic)?.count else 0
}

// How many items a form has.
pub fn Request.length(self) -> Int { @quotas().sum(quota => quota.count) }

pub fn Request.has_room_for(self, bundle: [Text]) -> Bool {
  topics = bundle.map(id => @item(id).topic)
  topics.all(topic => topics.count(each => each == topic) <= @quota(topic))
}

pub fn Request.retired_in(self, bundle: [Text]) -> List<Text> {
  bundle.filter(id => @item(id).max_uses == 0)
}

// Whether some choice of the bundles that have no retired item adds up to the topic's count.
pub fn Request.can_make_up(self, quota: Quota) -> Bool {
  var totals = Set.of([0])
  for item in @items {
    bundle = @bundle_of(item.id)
    if bundle[0] != item.id or not @retired_in(bundle).is_empty() { continue }
    size = bundle.count(id => @item(id).topic == quota.topic)
    totals.extend(totals.map(total => total + size))
  }

  totals.has(quota.count)
}

// A request that's small enough to try every combination of. It's often impossible.
pub fn random_request(edit rng: Rng) -> Request {
  topics: [Str] = ["maps", "maps", "maps", "coins", "coins", "coins", "other"]
  items = random_items(rng.between(3, 8), topics, edit rng)
  var quotas: List<Quota> = [
    Quota { topic: "maps", count: rng.between(1, 2) },
    Quota { topic: "coins", count: rng.below(3) },
  ]

  if rng.chance(0.25) { quotas.push(Quota { topic: "other", count: rng.below(2) }) }
  blueprint = Blueprint {
    sections: random_sections(quotas, rng.between(1, 4), edit rng),
    max_uses: maybe_below(3, edit rng).map(limit => limit + 1),
    max_shared: maybe_below(3, edit rng),
  }

  with_random_rules(items, blueprint, rng.between(1, 4), edit rng)
}

// A request for several forms from so few items that they can't easily all differ.
pub fn crowded_request(edit rng: Rng) -> Request {
  items = random_items(rng.between(4, 6), ["maps"], edit rng)
  count = Size(rng.between(3, 7))
  blueprint = Blueprint {
    sections: [
      Section { name: "All", quotas: [Quota { topic: "maps", count: rng.between(2, 3) }] },
    ],
    max_uses: maybe_below(3, edit rng).map(slack => count / 2 + slack),
  }

  with_random_rules(items, blueprint, count, edit rng)
}

// A request for longer forms with more sections. It's usually possible.
pub fn roomy_request(edit rng: Rng) -> Request {
  topics: [Str] = ["maps", "coins", "flags", "kings", "seas"]
  items = random_items(50, topics, edit rng)
  var quotas = List<Quota>()
  for topic in topics { quotas.push(Quota { topic, count: rng.below(5) }) }
  blueprint = Blueprint { sections: random_sections(quotas, rng.between(2, 6), edit rng) }
  with_random_rules(items, blueprint, 3, edit rng)
}

// A request whose items are mostly in bundles, of any size and on any topics, and often retired.
pub fn lumpy_request(edit rng: Rng) -> Request {
  topics: [Str] = ["maps", "maps", "maps", "coins", "coins", "other"]
  var items = random_items(rng.between(10, 30), topics, edit rng)
  for edit item in items {
    if rng.chance(0.05) { item.max_uses = 0 }
  }

  var loose = items.map(item => item.id), bundles = List<List<Text>>()
  while loose.size > 1 {
    bundles.push(loose.split_off(max(loose.size - rng.between(2, 6), 0)))
  }

  quotas: List<Quota> = [
    Quota { topic: "maps", count: rng.below(9) },
    Quota { topic: "coins", count: rng.below(6) },
  ]

  sections = [Section { name: "All", quotas }]
  blueprint = Blueprint { sections, max_uses: maybe_below(3, edit rng) }
  Request { items, bundles, groups: [], blueprint, count: rng.between(1, 4) }
}

// Gives most items two measures, and sets totals near what some choice of the items adds up to.
pub fn with_random_totals(take request: Request, edit rng: Rng) -> Request {
  for at, edit item in request.items {
    if at == 0 or rng.chance(0.9) { item.measures["points"] = rng.between(-2, 4) }
    if at == 0 or rng.chance(0.4) { item.measures["hard"] = 1 }
  }

  var form = List<Item>()
  for edit section in request.blueprint.sections {
    var part = List<Item>()
    for quota in section.quotas {
      part.extend(rng.sample(request.items.filter(item => item.topic == quota.topic), quota.count))
    }

    section.totals = random_totals(part, 0.2, edit rng)
    form.extend(part)
  }

  request.blueprint.totals = random_totals(form, 0.6, edit rng)
  request
}

// Orders most of the sections. The request has to have the measures that with_random_totals gives.
pub fn with_random_orders(take request: Request, edit rng: Rng) -> Request {
  for edit section in request.blueprint.sections {
    measure: Text = if rng.chance(0.8) { "points" } else { "hard" }
    section.order = match rng.below(5) {
      0 | 1 => :lowest_first(measure)
      2 | 3 => :highest_first(measure)
      else => none
    }
  }

  request
}

fn random_totals(items: [Item], chance: F64, edit rng: Rng) -> List<Total> {
  var totals = List<Total>()
  measures: [Str] = ["points", "hard"]
  for measure in measures {
    if not rng.chance(chance) { continue }
    near = sum_of(items, measure) + if rng.chance(0.2) { rng.between(-2, 2) } else { 0 }
    totals.push(match rng.below(4) {
      0 => Total { measure, least: near }
      1 => Total { measure, most: near }
      2 => Total { measure, least: near, most: near }
      else => Total { measure, least: near - 1, most: near + 1 }
    })
  }

  totals
}

pub fn sum_of(items: [Item], measure: Str) -> Int {
  items.sum(item => item.measures.get(measure) else 0)
}

fn maybe_below(limit: Int, edit rng: Rng) -> Size? {
  if rng.chance(0.5) { rng.below(limit) } else { none }
}

fn random_items(count: Size, topics: [Str], edit rng: Rng) -> List<Item> {
  var items = List<Item>()
  for at in 0..count {
    places = List<Size>.filled_by(rng.below(5), choice => choice)
    items.push(Item {
      id: "item{at}",
      topic: topics[rng.below(topics.size)],
      prompt: "Question {at}",
      choices: places.map(choice => "Choice {choice} of {at}"),
      pinned_choices: rng.sample(places, rng.below(3)),
      max_uses: if rng.chance(0.3) { maybe_below(4, edit rng) } else { none },
    })
  }

  items
}

// A section may get no quota, or only quotas of 0.
fn random_sections(quotas: [Quota], count: Size, edit rng: Rng) -> List<Section> {
  var sections = List<Section>()
  for at in 0..count {
    sections.push(Section { name: "Part {at}", quotas: [], is_pinned: rng.chance(0.3) })
  }

  for quota in quotas { sections[rng.below(count)].quotas.push(quota) }
  sections
}

// Adds bundles, groups and pins that aren't mistakes: a bundle has one kind of pin, and a group
// takes at most one item of each.
fn with_random_rules(
  take items: List<Item>,
  blueprint: Blueprint,
  count: Size,
  edit rng: Rng,
) -> Request {
  pieces = random_pieces(items, blueprint.sections, edit rng)
  for piece in pieces {
    pin: Pin = if rng.chance(0.5) { :first } else { :last }
    for at in piece {
      if rng.chance(0.35) { items[at].pin = pin }
    }
  }

  var groups = List<List<Text>>()
  for _ in 0..rng.below(3) {
    chosen = rng.sample(pieces, rng.between(2, 3))
    groups.push(chosen.map(piece => items[piece[rng.below(piece.size)]].id))
  }

  bundles = pieces.filter(piece => piece.size > 1).map(piece => piece.map(at => items[at].id))
  Request { items, bundles, groups, blueprint, count }
}

// Cuts each section's items into bundles and single items. One that isn't asked for can join any.
fn random_pieces(items: [Item], sections: [Section], edit rng: Rng) -> List<List<Size>> {
  var by_section = List.filled(sections.size, List<Size>())
  for at, item in items {
    home = sections.find_where(section => {
      section.quotas.any(quota => quota.topic == item.topic and quota.count > 0)
    })

    by_section[home else rng.below(sections.size)].push(at)
  }

  var pieces = List<List<Size>>()
  for edit loose in by_section {
    rng.shuffle(edit loose)
    while not loose.is_empty() {
      size = if rng.chance(0.75) { 1 } else { rng.between(2, 3) }
      pieces.push(loose.split_off(max(loose.size - size, 0)))
    }
  }

  pieces
}
