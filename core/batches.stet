// Forms that have been drawn, kept so that it's quick to tell a repeat and to take some out again.

// A form's units, in ascending order, so that two forms with the same items are equal.
pub type Units = List<Size>

pub type Batch {
  pub readonly different: Set<Units> = Set(),
  // The forms that were already in `different` when they were added.
  pub readonly repeats: List<Units> = [],
  // For each unit, how many of all these forms have it.
  pub readonly uses: List<Size>,
}

pub fn Batch.new(unit_count: Size) -> Batch { Batch { uses: List.filled(unit_count, Size(0)) } }

pub fn Batch.add_all(edit self, take forms: List<List<Size>>) {
  for edit form in forms {
    form.sort()
    for unit in form { @uses[unit] += 1 }
  }

  for form in take forms {
    if @different.has(form) { @repeats.push(form) } else { @different.put(form) }
  }
}

pub fn Batch.take_different(edit self, at: Int) -> Units {
  form = copy @different.key_at(at)
  @different.swap_remove(form)
  for unit in form { @uses[unit] -= 1 }
  form
}

pub fn Batch.take_repeat(edit self, at: Int) -> Units {
  form = @repeats.swap_remove(at)
  for unit in form { @uses[unit] -= 1 }
  form
}

// How many different forms the batch would have with these.
pub fn Batch.different_with(self, forms: [List<Size>]) -> Size {
  @different.size + Set.of(forms.map(form => form.sorted())).count(form => not @different.has(form))
}

pub fn Batch.into_forms(take self) -> List<Units> {
  Batch { different, repeats, .. } = take self
  different.into_list() + repeats
}
