// Shuffling around pinned positions.

import random { Rng }

// Returns the numbers below `is_pinned.size` in a random order, with each pinned one in its own
// place. Every such order is equally likely.
pub fn order_around(is_pinned: [Bool], edit rng: Rng) -> List<Size> {
  claim result.size == is_pinned.size and is_reordering(result)
  claim every at in 0..result.size {
    if is_pinned[at] { result[at] == at }
  }

  var order = List<Size>.filled_by(is_pinned.size, at => at), free = List<Size>()
  for at, pinned in is_pinned {
    invariant every i in free { i < order.size and not is_pinned[i] }

    if pinned { continue }
    free.push(at)
    order.swap(at, free[rng.below(free.size)])
  }

  order
}

// Whether the list has only numbers below its size, and none of them twice.
pub spec fn is_reordering(order: [Size]) -> Bool {
  every i in 0..order.size {
    order[i] < order.size and every j in 0..i { order[i] != order[j] }
  }
}
