import random

test "every order of the free positions is about as likely as any other" {
  var rng = random.new(1), seen = Map<List<Size>, Int>()
  for _ in 0..6000 {
    seen.increment(order_around([false, true, false, false, true], edit rng))
  }

  expect seen.size == 6
  expect seen.all((order, times) => order[1] == 1 and order[4] == 4 and 900 < times < 1100)
}

test "with at most one free position, nothing moves" {
  var rng = random.new(1)
  expect order_around([], edit rng).is_empty()
  expect order_around([true, false, true], edit rng) == [0, 1, 2]
}
