// A bank and a blueprint, restated in the numbers that the search works with.

import ./banks { Bank }
import ./blame { Rule }
import ./blueprints { Blueprint, BlueprintError, Total }
import ./budgets { Budget, Cost, budgets_for }
import ./mistakes { check_blueprint }
import ./stocks { Stock, StockItem, is_between_steps }

// Topics, units, rules and budgets refer to each other by their positions in these lists.
pub data Plan {
  topics: List<Topic>,
  units: List<Unit>,
  rules: List<Rule>,
  max_shared: Size?,
  // For each never_together rule, the units that it names, in ascending order.
  group_units: List<List<Size>> = [],
  budgets: List<Budget> = [],
  // For each unit, what it takes from each budget that covers its section. It isn't part of
  // Unit, since a larger Unit would slow down requests that have no totals.
  costs: List<List<Cost>> = [],
  // The rules of the totals that no form can meet, since the steps of their measures skip them.
  skipped_totals: List<Size> = [],
}

// The positions of the two rules that every plan has.
const max_uses_rule = 0
pub const max_shared_rule = 1

// `pool` lists the units that have an item of this topic. `rule` is its count, and is none only for
// the unasked topic, since the user gave no count for that.
pub data Topic { count: Size, section: Size, rule: Size?, pool: List<Size> = [] }

// What the search takes or leaves as a whole: a bundle, or an item that isn't in one.
pub data Unit {
  items: List<Size>,
  section: Size,
  // How many of its items each topic has.
  amounts: List<Amount>,
  // The rule to blame when it's more than a form still needs.
  fit_rule: Size,
  // The never_together rules that name one of its items.
  groups: List<Size>,
  // The most forms that it can be on, and the rule that says so.
  limit: Limit?,
  // The limits of its retired items, which are those whose own max_uses is 0.
  retired: List<Size>,
}

pub data Amount { topic: Size, count: Size }
pub data Limit { max_uses: Size, rule: Size }

// The topic that stands for all those that the blueprint leaves out. Its count is 0.
const unasked = 0

// Nothing in a plan depends on the sections' orders, so they can't change which items are drawn.
pub fn Plan.new(bank: Bank, blueprint: Blueprint) -> Plan fails BlueprintError {
  check_blueprint(bank, blueprint)
  var plan = Plan {
    topics: [Topic { count: 0, section: 0, rule: none }],
    units: [],
    rules: [:max_uses, :max_shared],
    max_shared: blueprint.max_shared,
  }

  // A tie in blame goes to the earlier rule, so this puts a count ahead of a retired item's limit.
  topic_numbers = plan.add_topics(blueprint)
  var facts = List<ItemFacts>()
  for item in bank.items {
    limit: Limit? = if item.max_uses is some(max_uses) {
      Limit { max_uses, rule: plan.add_rule(:item_max_uses(item.id)) }
    } else {
      blueprint.max_uses.map(max_uses => Limit { max_uses, rule: max_uses_rule })
    }

    topic = topic_numbers.get(item.topic) else unasked
    facts.push(ItemFacts { topic, limit, is_retired: item.max_uses == 0 })
  }

  for group in bank.never_together {
    rule = plan.add_rule(:never_together(bank.ids_of(group)))
    for item in group { facts[item].groups.push(rule) }
  }

  plan.group_units.grow_to(plan.rules.size, [])
  for bundle in bank.bundles {
    plan.add_unit(facts, bundle, plan.add_rule(:bundle(bank.ids_of(bundle))))
    for item in bundle { facts[item].is_bundled = true }
  }

  for item, fact in facts {
    if not fact.is_bundled and plan.topics[fact.topic].rule is some(rule) {
      plan.add_unit(facts, [item], rule)
    }
  }

  plan.add_totals(bank, facts, blueprint)
  plan
}

type ItemFacts {
  topic: Size,
  limit: Limit?,
  is_retired: Bool,
  groups: List<Size> = [],
  is_bundled: Bool = false,
}

fn Plan.add_rule(edit self, take rule: Rule) -> Size {
  @rules.push(rule)
  @rules.size - 1
}

// Returns each topic's position, by its name.
fn Plan.add_topics(edit self, blueprint: Blueprint) -> Map<Text, Size> {
  var numbers = Map<Text, Size>()
  for number, section in blueprint.sections {
    for quota in section.quotas {
      numbers[quota.topic] = @topics.size
      rule = @add_rule(:quota(quota.topic))
      @topics.push(Topic { count: quota.count, section: number, rule })
    }
  }

  numbers
}

// Adds nothing if the blueprint asks for none of the items' topics. Those that it does ask for are
// all in one section.
fn Plan.add_unit(edit self, facts: [ItemFacts], items: [Size], fit_rule: Size) {
  var amounts = List<Amount>()
  for item in items {
    topic = facts[item].topic
    if edit amounts.first_where(amount => amount.topic == topic) is some(found) {
      found.count += 1
    } else {
      amounts.push(Amount { topic, count: 1 })
    }
  }

  asked = amounts.map(amount => amount.topic).filter(topic => @topics[topic].count > 0)
  section = @topics[asked.first() else return].section
  for topic in asked { @topics[topic].pool.push(@units.size) }
  groups = items.flat_map(item => facts[item].groups)
  for group in groups { @group_units[group].push(@units.size) }
  limit = @limit_on(facts, items, amounts, fit_rule)
  retired = items.filter(item => facts[item].is_retired).filter_map(item => facts[item].limit?.rule)
  @units.push(Unit { items, section, amounts, fit_rule, groups, limit, retired })
}

// A unit's size can limit it as well as its items do. The counting relies on each unit for all the
// uses that this allows.
fn Plan.limit_on(
  self,
  facts: [ItemFacts],
  items: [Size],
  amounts: [Amount],
  fit_rule: Size,
) -> Limit? {
  if amounts.any(amount => amount.count > @topics[amount.topic].count) {
    return Limit { max_uses: 0, rule: fit_rule }
  }

  var limits = items.filter_map(item => facts[item].limit)
  if @max_shared is some(max_shared) and items.size > max_shared {
    limits.push(Limit { max_uses: 1, rule: max_shared_rule })
  }

  limits.min_by(each => each.max_uses)
}

// The plan has to have its units already.
fn Plan.add_totals(edit self, bank: Bank, facts: [ItemFacts], blueprint: Blueprint) {
  @costs.grow_to(@units.size, [])
  topics = List<Size>.filled_by(@topics.size, topic => topic)
  asked = topics.filter(topic => not @topics[topic].pool.is_empty())
  for total in blueprint.totals { @add_total(bank, facts, total, :total(total.measure), asked) }
  for number, section in blueprint.sections {
    for total in section.totals {
      own = asked.filter(topic => @topics[topic].section == number)
      @add_total(bank, facts, total, :section_total(section.name, total.measure), own)
    }
  }
}

fn Plan.add_total(
  edit self,
  bank: Bank,
  facts: [ItemFacts],
  total: Total,
  take name: Rule,
  topics: [Size],
) {
  rule = @add_rule(name)
  stocks = topics.map(topic => @stock_of(bank, facts, topic, total.measure))
  if is_between_steps(total, stocks) { @skipped_totals.push(rule) }
  for budget in take budgets_for(total, rule, stocks) { @add_budget(budget) }
}

fn Plan.stock_of(self, bank: Bank, facts: [ItemFacts], topic: Size, measure: Str) -> Stock {
  var items = List<StockItem>()
  for unit in @topics[topic].pool {
    is_usable = @units[unit].uses_left(0, 1) > 0
    for item in @units[unit].items {
      value = bank.items[item].measures.get(measure) else 0
      if facts[item].topic == topic { items.push(StockItem { unit, value, is_usable }) }
    }
  }

  Stock { topic, count: @topics[topic].count, items }
}

fn Plan.add_budget(edit self, take budget: Budget) {
  number = @budgets.size
  for list in budget.price_lists {
    for offer in list.offers {
      edit costs = @costs[offer.unit]
      if costs.last()?.budget != number { costs.push(Cost { budget: number, amount: 0 }) }
      costs[costs.size - 1].amount += offer.cost
    }
  }

  @budgets.push(budget)
}

pub fn Plan.has_totals(self) -> Bool { not @budgets.is_empty() }

pub fn Plan.has_enemies(self) -> Bool { @units.any(unit => not unit.groups.is_empty()) }

// How many of these units a never_together rule names.
pub fn Plan.count_in(self, group: Size, units: [Size]) -> Size {
  members = @group_units[group]
  units.count(unit => members.get(members.partition_point(member => member < unit)) == unit)
}

// How many items of an asked topic the bank has.
pub fn Plan.supply_of(self, topic: Size) -> Int {
  @topics[topic].pool.sum(unit => @units[unit].amount_of(topic))
}

// How many of the unit's items the topic has.
pub fn Unit.amount_of(self, topic: Size) -> Size {
  @amounts.first_where(amount => amount.topic == topic)?.count else 0
}

// How many of so many more forms the unit can be on, if it has been on `used` already.
pub fn Unit.uses_left(self, used: Size, form_count: Size) -> Size {
  if @limit is some(limit) { min(limit.max_uses - used, form_count) } else { form_count }
}
