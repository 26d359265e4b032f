// Counting arguments that show a request to be impossible, where a search could take forever to.

import ./budgets { Budget }
import ./fills { can_fill }
import ./plans { Plan, max_shared_rule }
import ./reach { least_cost }

// Returns the rules that leave too few items, or an empty list if counting alone shows nothing
// wrong. A rule is listed once for each time that it's to be blamed.
pub fn find_shortage(plan: Plan, form_count: Size) -> List<Size> {
  if form_count == 0 { return [] }

  var rules = find_unmet_counts(plan)
  if not rules.is_empty() { return rules }
  for number, topic in plan.topics {
    if spare_uses(plan, number, form_count, _ => 0) < 0 {
      limits = topic.pool.filter_map(unit => plan.units[unit].limit)
      for limit in limits {
        if limit.max_uses < form_count { rules.push(limit.rule) }
      }
    }
  }

  if rules.is_empty() and must_overlap_too_much(plan, form_count) { rules.push(max_shared_rule) }
  if not rules.is_empty() { return rules }

  for budget in plan.budgets {
    if plan.skipped_totals.has(budget.rule) or is_out_of_reach(plan, budget, form_count) {
      rules.push_unique(budget.rule)
    }
  }

  rules
}

fn is_out_of_reach(plan: Plan, budget: Budget, form_count: Size) -> Bool {
  cost = budget.price_lists.sum(list => {
    places = i128(form_count) * plan.topics[list.topic].count
    uses = list.offers.map(offer => plan.units[offer.unit].uses_left(0, form_count))
    least_cost(list.offers, uses, places)
  })

  cost > budget.limit * form_count
}

// Returns each count that its topic's units can't add up to without the retired ones, and then the
// limit of each retired item that kept a unit out of such a topic. No rule is listed twice.
fn find_unmet_counts(plan: Plan) -> List<Size> {
  var counts = List<Size>(), retired = Set<Size>()
  for number, topic in plan.topics {
    rule = topic.rule else continue
    remaining = topic.pool.filter(unit => plan.units[unit].retired.is_empty())
    if not can_fill(remaining.map(unit => plan.units[unit].amount_of(number)), topic.count) {
      counts.push(rule)
      for unit in topic.pool { retired.extend(plan.units[unit].retired) }
    }
  }

  counts + retired.keys()
}

// How many more uses a topic's items have left than this many forms need.
pub fn spare_uses(plan: Plan, topic: Size, form_count: Size, uses_of: fn(Size) -> Size) -> i128 {
  var spare = -i128(form_count) * plan.topics[topic].count
  for number in plan.topics[topic].pool {
    unit = plan.units[number]
    spare += i128(unit.uses_left(uses_of(number), form_count)) * unit.amount_of(topic)
  }

  spare
}

fn must_overlap_too_much(plan: Plan, form_count: Size) -> Bool {
  max_shared = plan.max_shared else return false
  forms = forms_to_count(form_count)
  var total: i128 = 0
  for topic in 0..plan.topics.size { total += least_sharing(plan, topic, forms) }
  total > forms * (forms - 1) * max_shared
}

// The lowest that the average chance can be that one form's item of this topic is on another form.
pub fn least_share_rate(plan: Plan, topic: Size, form_count: Size) -> F64 {
  forms = forms_to_count(form_count)
  chances = forms * (forms - 1) * plan.topics[topic].count
  if chances == 0 { 0.0 } else { F64(least_sharing(plan, topic, forms)) / F64(chances) }
}

// If some of the forms can't exist then nor can all, and counting fewer keeps the sums in an i128.
fn forms_to_count(form_count: Size) -> i128 { min(form_count, 1 << 32) }

// An item that's on u forms is shared by u * (u - 1) ordered pairs of them. Returns the smallest
// total of that for a topic, which comes of using its items as evenly as their limits allow. They
// have to have enough uses between them.
fn least_sharing(plan: Plan, topic: Size, forms: i128) -> i128 {
  var places = forms * plan.topics[topic].count
  if places == 0 { return 0 }

  limited = plan.topics[topic].pool.filter_map(number => {
    unit = plan.units[number]
    (i128(try unit.limit?.max_uses), unit.amount_of(topic))
  })

  // An item whose limit is below an even share is used up, and the others share what's left.
  var supply = plan.supply_of(topic), total: i128 = 0
  for (max_uses, amount) in limited.sorted() {
    if max_uses * supply >= places { break }
    total += max_uses * (max_uses - 1) * amount
    places -= max_uses * amount
    supply -= amount
  }

  uses = places / supply
  items_used_once_more = places % supply
  total + supply * uses * (uses - 1) + items_used_once_more * 2 * uses
}
