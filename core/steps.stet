// The steps in which a sum of items can move. Ten items worth 2 or 4 make 20, 22 and so on.

// The numbers that are `start` plus or minus any multiple of `step`.
pub data Steps { start: i128, step: Int } where step >= 0

spec fn Steps.has(self, number: Int) -> Bool { divides(@step, number - @start) }

spec fn divides(step: Int, number: Int) -> Bool {
  if step == 0 { number == 0 } else { number % step == 0 }
}

// Returns steps that have every sum of `count` of the values, even if some are taken again.
pub fn steps_of(values: [Int], count: Size) -> Steps {
  claim every taken: [Int] {
    if taken.size == count and (every value in taken { values.has(value) }) {
      result.has(taken.sum())
    }
  }

  first = values.first() else return Steps { start: 0, step: 0 }
  var step = 0
  for at, value in values {
    spec before = step
    step = step.gcd(value - first)
    prove every earlier in values[..at] { divides(step, earlier - first) } by {
      divides_in_turn(step, before, earlier - first)
    }
  }

  prove every taken: [Int] {
    if every value in taken { divides(step, value - first) } {
      divides(step, taken.sum() - first * taken.size)
    }
  } by {
    divides_sum(step, first, taken)
  }

  Steps { start: i128(first) * count, step }
}

proof fn divides_in_turn(a: Int, b: Int, c: Int) {
  require a >= 0 and b >= 0
  claim if divides(a, b) and divides(b, c) { divides(a, c) }
}

proof fn divides_sum(step: Int, first: Int, taken: [Int]) {
  require step >= 0
  claim if every value in taken { divides(step, value - first) } {
    divides(step, taken.sum() - first * taken.size)
  }

  if not taken.is_empty() { divides_sum(step, first, taken[..taken.size - 1]) }
}

pub fn Steps.plus(self, other: Steps) -> Steps {
  claim every a: Int, b: Int {
    if @has(a) and other.has(b) { result.has(a + b) }
  }

  Steps { start: @start + other.start, step: @step.gcd(other.step) }
}

// Whether there's no step from `least` to `most`, with both included.
pub fn Steps.skip(self, least: Int, most: Int) -> Bool {
  claim if result {
    every number in least..=most { not @has(number) }
  }

  if @step == 0 { return not (least <= @start <= most) }
  least + (@start - least).floor_mod(@step) > most
}
