// A topic's items as one total sees them.

import ./blueprints { Total }
import ./steps { Steps, steps_of }

// A form has `count` of these items.
pub data Stock { topic: Size, count: Size, items: List<StockItem> }

// The value is of the total's measure. An item isn't usable if its unit can be on no form.
pub data StockItem { unit: Size, value: Int, is_usable: Bool }

// Whether the total lies between two of the sums that forms can have, as 31 does for even items.
// Only the usable items count, so that a retired one doesn't hide the steps.
pub fn is_between_steps(total: Total, stocks: [Stock]) -> Bool {
  least = total.least else return false
  most = total.most else return false
  var sums = Steps { start: 0, step: 0 }
  for stock in stocks {
    values = stock.items.filter(item => item.is_usable).map(item => item.value)
    sums = sums.plus(steps_of(values, stock.count))
  }

  sums.skip(least, most)
}
