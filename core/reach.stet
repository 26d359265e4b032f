// The best that a topic's items can do by a budget, which says whether a total is within reach.

import ./budgets { Offer }

// The least that so many places can cost, if each offer fills no more of them than it has uses.
pub fn least_cost(offers: [Offer], uses: [Size], places: i128) -> i128 {
  require uses.size == offers.size and places >= 0
  require offers.all(offer => offer.cost >= 0)
  require every at in 1..offers.size { offers[at - 1].cost <= offers[at].cost }

  // A request is called impossible on the strength of this.
  claim every filled: [Int] {
    if is_allowed(filled, uses) and filled.sum() == places {
      result <= spent(offers, filled, offers.size)
    }
  }

  var total: i128 = 0, left = places
  spec var margin = 0
  for at, offer in offers {
    invariant left >= 0 and margin >= 0 and if at < offers.size { margin <= offers[at].cost }
    invariant every filled: [Int] {
      if is_allowed(filled, uses) {
        total <= spent(offers, filled, at) + (places - left - filled[..at].sum()) * margin
          and if left > 0 { filled[..at].sum() <= places - left }
      }
    }

    if left == 0 { continue }
    taken = min(left, i128(uses[at]))
    total += taken * offer.cost
    left -= taken
    spec margin = offer.cost
  }

  total
}

spec fn is_allowed(filled: [Int], uses: [Size]) -> Bool {
  filled.size == uses.size and every at, places in filled { 0 <= places <= uses[at] }
}

// What the first few offers cost, if each fills this many places.
spec fn spent(offers: [Offer], filled: [Int], count: Int) -> Int {
  if count <= 0 or count > offers.size or count > filled.size { return 0 }
  spent(offers, filled, count - 1) + filled[count - 1] * offers[count - 1].cost
}
