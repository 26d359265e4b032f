// Restates each end of a total as a budget, so that a least and a most can be treated alike.
//
// A form has a fixed number of items in each topic. So it does best by an end if they're all as
// good as their topic's best, and an item's cost is how far it falls short of that. A form meets
// the end exactly when its costs, which are never negative, add up to no more than the budget's
// limit.

import ./blueprints { Total }
import ./stocks { Stock }

pub data Budget {
  // Both ends of a total have the same rule.
  rule: Size,
  limit: i128,
  // There's one for each topic that it covers.
  price_lists: List<PriceList>,
  // How much costs typically differ, which lets a miss in seconds be weighed against one in points.
  spread: Int,
}

// There's an offer for each of the topic's items, and a lot for each of its units. Both run from
// the cheapest to the dearest.
pub data PriceList { topic: Size, offers: List<Offer>, lots: List<Lot> }
pub data Offer { unit: Size, cost: Int }

// So many items that can only be had together, and what they cost on average.
pub data Lot { unit: Size, count: Size, cost: F64 }

// What all of a unit's items cost one budget.
pub data Cost { budget: Size, amount: Int }

// There's a stock for each topic that the total covers, and none of them is empty.
pub fn budgets_for(total: Total, rule: Size, stocks: [Stock]) -> List<Budget> {
  var budgets = List<Budget>()

  // To be at least some value is to be at most its opposite, once every sign is changed.
  for (sign, end) in [(-1, total.least), (1, total.most)] {
    var limit = i128(end else continue) * sign, price_lists = List<PriceList>()
    for stock in stocks {
      var offers = stock.items.map(item => Offer { unit: item.unit, cost: sign * item.value })
      offers.sort_by_int(offer => offer.cost)
      best = offers[0].cost
      for edit offer in offers { offer.cost -= best }
      limit -= i128(best) * stock.count
      lots = into_lots(offers)
      price_lists.push(PriceList { topic: stock.topic, offers, lots })
    }

    spread = spread_of(price_lists)
    budgets.push(Budget { rule, limit, price_lists, spread })
  }

  budgets
}

fn into_lots(offers: [Offer]) -> List<Lot> {
  lots = offers.group_by(offer => offer.unit).map((unit, own) => Lot {
    unit,
    count: own.size,
    cost: F64(own.sum(offer => offer.cost)) / F64(own.size),
  })

  lots.sorted_by(lot => lot.cost)
}

// This takes medians, since an average would follow a single huge value.
fn spread_of(lists: [PriceList]) -> Int {
  var gaps = lists.flat_map(list => {
    middle = list.offers[list.offers.size / 2].cost
    list.offers.map(offer => (offer.cost - middle).abs()).filter(gap => gap > 0)
  })

  gaps.sort()
  gaps.get(gaps.size / 2) else 1
}
