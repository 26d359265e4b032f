// Each unit is a position in `amounts`.
fn reordered(amounts: [Size], need: Size) -> List<Size> {
  var units = List<Size>.filled_by(amounts.size, at => at)
  put_fill_first(edit units, need, unit => amounts[unit])
  units
}

test "a unit that would leave a gap goes behind those that don't" {
  expect reordered([1, 2, 2, 2], 4) == [1, 2, 0, 3]
  expect reordered([4, 4, 4, 3, 3, 3], 10) == [0, 3, 4, 1, 2, 5]
}

test "the order stays if it leaves no gap, or if every order does" {
  expect reordered([1, 2, 1], 2) == [0, 1, 2]
  expect reordered([2, 0, 2, 2], 5) == [0, 1, 2, 3]
}

fn has_fill(amounts: [Size], need: Int) -> Bool {
  if need == 0 { return true }
  amount = amounts.first() else return false
  has_fill(amounts[1..], need - amount) or has_fill(amounts[1..], need)
}

type Small = Int where 0 <= it <= 7

test "a fill is found whenever there is one, and no unit is lost" (given: List<Small>) {
  amounts: List<Size> = given.first_items(10).map(amount => Size(amount))
  need: Size = each(1..15)
  units = reordered(amounts, need)
  expect units.sorted() == List<Size>.filled_by(amounts.size, at => at)
  expect fills_in_order(units, need, unit => amounts[unit]) == has_fill(amounts, need)
  expect can_fill(amounts, need) == has_fill(amounts, need)

  fill = earliest_fill(amounts, need)
  last = fill.last() else return
  expect fill.sum(at => amounts[at]) == need and not has_fill(amounts[..last], need)
}
