// Restates each end of a total as a budget, so that a least and a most can be treated alike.
//
// A form has a fixed number of items in each topic. So it does best by an end if they're all as
// good as their topic's best, and an item's cost is how far it falls short of that. A form meets
// the end exactly when its costs, which are never negative, add up to no more than the budget's
// limit.

import ./banks { Bank }
import ./blame { Rule }
import ./blueprints { Blueprint, Total }
import ./plans { Plan }
import ./steps { Steps, steps_of }

pub data Budget {
  // Both ends of a total have the same rule.
  rule: Size,
  limit: i128,
  // Whether the total lies between two of the sums that forms can have, as 31 does for even items.
  is_between_steps: Bool,
  // There's one for each topic that it covers.
  price_lists: List<PriceList>,
  // How much costs typically differ, which lets a miss in seconds be weighed against one in points.
  step: Int = 1,
}

// There's an offer for each of the topic's items, and a lot for each of its units. Both run from
// the cheapest to the dearest.
pub data PriceList { topic: Size, offers: List<Offer>, lots: List<Lot> }
pub data Offer { unit: Size, cost: Int }

// So many items that can only be had together, and what they cost on average.
pub data Lot { unit: Size, count: Size, cost: F64 }

// What all of a unit's items cost one budget.
pub data Cost { budget: Size, amount: Int }

// The plan has to have its units already. `topic_of` gives each item's topic.
pub fn add_totals(edit plan: Plan, bank: Bank, blueprint: Blueprint, topic_of: [Size]) {
  plan.costs.grow_to(plan.units.size, [])
  topics = List<Size>.filled_by(plan.topics.size, topic => topic)
  asked = topics.filter(topic => not plan.topics[topic].pool.is_empty())
  for total in blueprint.totals {
    add_total(edit plan, bank, topic_of, total, :total(total.measure), asked)
  }

  for number, section in blueprint.sections {
    for total in section.totals {
      own = asked.filter(topic => plan.topics[topic].section == number)
      add_total(edit plan, bank, topic_of, total, :section_total(section.name, total.measure), own)
    }
  }
}

fn add_total(
  edit plan: Plan,
  bank: Bank,
  topic_of: [Size],
  total: Total,
  take name: Rule,
  topics: [Size],
) {
  rule = plan.add_rule(name)
  is_between_steps = total.least is some(least)
    and total.most is some(most)
    and possible_sums(plan, bank, topic_of, total.measure, topics).skip(least, most)

  // To be at least some value is to be at most its opposite, once every sign is changed.
  for (sign, end) in [(-1, total.least), (1, total.most)] {
    limit = i128(end else continue) * sign
    var budget = Budget { rule, limit, is_between_steps, price_lists: [] }
    for topic in topics {
      var offers = List<Offer>()
      for unit in plan.topics[topic].pool {
        for item in plan.units[unit].items {
          value = bank.items[item].measures.get(total.measure) else 0
          if topic_of[item] == topic { offers.push(Offer { unit, cost: sign * value }) }
        }
      }

      offers.sort_by_int(offer => offer.cost)
      best = offers[0].cost
      for edit offer in offers { offer.cost -= best }
      budget.limit -= i128(best) * plan.topics[topic].count
      budget.price_lists.push(PriceList { topic, offers, lots: into_lots(offers) })
    }

    budget.step = typical_step(budget.price_lists)
    add_budget(edit plan, budget)
  }
}

// Only the items that could be on a form count, so that a retired one doesn't hide the steps.
fn possible_sums(plan: Plan, bank: Bank, topic_of: [Size], measure: Str, topics: [Size]) -> Steps {
  var sums = Steps { start: 0, step: 0 }
  for topic in topics {
    usable = plan.topics[topic].pool.filter(unit => plan.units[unit].uses_left(0, 1) > 0)
    items = usable.flat_map(unit => plan.units[unit].items).filter(item => topic_of[item] == topic)
    values = items.map(item => bank.items[item].measures.get(measure) else 0)
    sums = sums.plus(steps_of(values, plan.topics[topic].count))
  }

  sums
}

fn into_lots(offers: [Offer]) -> List<Lot> {
  lots = offers.group_by(offer => offer.unit).map((unit, own) => Lot {
    unit,
    count: own.size,
    cost: F64(own.sum(offer => offer.cost)) / F64(own.size),
  })

  lots.sorted_by(lot => lot.cost)
}

// This takes medians, since an average would follow a single huge value.
fn typical_step(lists: [PriceList]) -> Int {
  var steps = lists.flat_map(list => {
    middle = list.offers[list.offers.size / 2].cost
    list.offers.map(offer => (offer.cost - middle).abs()).filter(step => step > 0)
  })

  steps.sort()
  steps.get(steps.size / 2) else 1
}

fn add_budget(edit plan: Plan, take budget: Budget) {
  number = plan.budgets.size
  for list in budget.price_lists {
    for offer in list.offers {
      edit costs = plan.costs[offer.unit]
      if costs.last()?.budget != number { costs.push(Cost { budget: number, amount: 0 }) }
      costs[costs.size - 1].amount += offer.cost
    }
  }

  plan.budgets.push(budget)
}

// The least that so many places can cost, if each offer fills no more of them than it has uses.
pub fn least_cost(offers: [Offer], uses: [Size], places: i128) -> i128 {
  require uses.size == offers.size and places >= 0
  require offers.all(offer => offer.cost >= 0)
  require every at in 1..offers.size { offers[at - 1].cost <= offers[at].cost }

  // A request is called impossible on the strength of this.
  claim every filled: [Int] {
    if is_allowed(filled, uses) and filled.sum() == places {
      result <= spent(offers, filled, offers.size)
    }
  }

  var total: i128 = 0, left = places
  spec var margin = 0
  for at, offer in offers {
    invariant left >= 0 and margin >= 0 and if at < offers.size { margin <= offers[at].cost }
    invariant every filled: [Int] {
      if is_allowed(filled, uses) {
        total <= spent(offers, filled, at) + (places - left - filled[..at].sum()) * margin
          and if left > 0 { filled[..at].sum() <= places - left }
      }
    }

    if left == 0 { continue }
    taken = min(left, i128(uses[at]))
    total += taken * offer.cost
    left -= taken
    spec margin = offer.cost
  }

  total
}

spec fn is_allowed(filled: [Int], uses: [Size]) -> Bool {
  filled.size == uses.size and every at, places in filled { 0 <= places <= uses[at] }
}

// What the first few offers cost, if each fills this many places.
spec fn spent(offers: [Offer], filled: [Int], count: Int) -> Int {
  if count <= 0 or count > offers.size or count > filled.size { return 0 }
  spent(offers, filled, count - 1) + filled[count - 1] * offers[count - 1].cost
}
