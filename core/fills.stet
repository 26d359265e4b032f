// Finds units that fill a topic exactly. Taking whatever fits can leave a gap that no bundle does,
// and backtracking would then try every other bundle of the same size before a different one.

// If taking the units in order would leave a gap, moves some whose amounts add up to `need` to the
// front, if any do. It doesn't otherwise change the order.
pub fn put_fill_first(edit units: List<Size>, need: Size, amount_of: fn(Size) -> Size) {
  if fills_in_order(units, need, amount_of) { return }
  for place, at in earliest_fill(units.map(amount_of), need) {
    units.insert(place, units.remove(at))
  }
}

// Whether some of the amounts add up to `need`.
pub fn can_fill(amounts: [Size], need: Size) -> Bool {
  claim if not result { not adds_up_to(amounts, need) }

  // A need can be far too large for the table that earliest_fill makes.
  if amounts.sum() < need { return false }
  need == 0
    or fills_in_order(amounts, need, amount => amount)
    or not earliest_fill(amounts, need).is_empty()
}

// Each amount is either left out or taken.
spec fn adds_up_to(amounts: [Size], total: Int) -> Bool {
  claim if result { 0 <= total <= amounts.sum() }

  last = amounts.last() else return total == 0
  others = amounts[..amounts.size - 1]
  adds_up_to(others, total) or adds_up_to(others, total - last)
}

fn fills_in_order(units: [Size], need: Size, amount_of: fn(Size) -> Size) -> Bool {
  var left = need
  for unit in units {
    amount = amount_of(unit)
    if amount <= left { left -= amount }
    if left == 0 { return true }
  }

  false
}

// Returns the positions of some amounts that add up to `need`, in order, or an empty list if none
// do. The last position is as low as it can be.
fn earliest_fill(amounts: [Size], need: Size) -> List<Size> {
  claim if need > 0 and adds_up_to(amounts, need) { not result.is_empty() }

  // For each total, the position of the amount that first made it possible.
  var completed_by = List<Size?>.filled(need + 1, none)
  for at, amount in amounts {
    invariant every total in 1..=need {
      if adds_up_to(amounts[..at], total) { completed_by[total] is not none }
    }

    if completed_by[need] is not none { break }
    if amount == 0 { continue }

    // Going down from the largest total keeps an amount from being counted twice.
    for total in reverse amount..=need {
      is_possible = total == amount or completed_by[total - amount] is not none
      if is_possible and completed_by[total] is none { completed_by[total] = at }
    }
  }

  var fill = List<Size>(), left = need
  while completed_by[left] is some(at) {
    fill.push(at)
    left -= amounts[at]
  }

  fill.reversed()
}
