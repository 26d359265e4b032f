fn Setbacks.all(self) -> List<Size> { List.filled_by(3, unit => @of(unit)) }

test "setbacks add up, and those of the earlier forms outlast those of the later ones" {
  var setbacks = Setbacks.new(3)
  setbacks.add(0, [0, 1])
  setbacks.add(4, [1, 2])
  setbacks.add(5, [1])
  expect setbacks.all() == [1, 3, 1]

  setbacks.forget_from(4)
  expect setbacks.all() == [1, 1, 0]
  setbacks.forget_from(0)
  expect setbacks == Setbacks.new(3)
}
