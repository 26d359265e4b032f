// Remembers the units that attempts at a form have failed with, so that a retry tries others.
//
// A unit that's hard to place stays the least used, and so every attempt would begin with it. Each
// setback counts as a use when the units are put in order.

pub type Setbacks {
  // For each unit, how many failed attempts it was part of.
  counts: List<Size>,
  // The failed attempts, from the oldest to the latest.
  attempts: List<Attempt> = [],
}

type Attempt { form: Size, units: List<Size> }

pub fn Setbacks.new(unit_count: Size) -> Setbacks {
  Setbacks { counts: List.filled(unit_count, 0) }
}

// The same counts, for a search of other forms. That search can't forget them.
pub fn Setbacks.carried_over(self) -> Setbacks { Setbacks { counts: @counts } }

pub fn Setbacks.of(self, unit: Size) -> Size { @counts[unit] }

// Counts an attempt at a form that was abandoned with these units on it.
pub fn Setbacks.add(edit self, form: Size, take units: List<Size>) {
  for unit in units { @counts[unit] += 1 }
  @attempts.push(Attempt { form, units })
}

// Forgets the latest attempts, as far back as they were at this form or at later ones.
pub fn Setbacks.forget_from(edit self, form: Size) {
  while @attempts.last() is some(attempt) and attempt.form >= form {
    for unit in attempt.units { @counts[unit] -= 1 }
    _ = @attempts.pop()
  }
}
