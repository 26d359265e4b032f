test "the Luby sequence" {
  var luby = Luby {}
  for value in [1, 1, 2, 1, 1, 2, 4, 1, 1, 2, 1, 1, 2, 4, 8, 1] {
    expect luby.value == value
    luby.advance()
  }
}

// Returns how many forms each retry discards, in this many dead ends with no progress.
fn stuck(edit retries: Retries, finished_forms: Size, dead_ends: Size) -> List<Size> {
  var discards = List<Size>()
  for _ in 0..dead_ends {
    if retries.after_dead_end(finished_forms) is some(forms) { discards.push(forms) }
  }

  discards
}

test "finished forms are kept at first, and then more and more of them may go" {
  var retries = Retries.new()
  expect stuck(edit retries, 5, 32) == [0, 0, 0]
  expect stuck(edit retries, 5, 3000).filter(forms => forms > 0)[..7] == [1, 1, 2, 1, 1, 2, 4]
}

test "a form that was hard to find is kept for longer" {
  var retries = Retries.new()
  _ = stuck(edit retries, 5, 3000)
  expect stuck(edit retries, 6, 2999).all(forms => forms == 0)
  expect stuck(edit retries, 6, 1000).has(1)
}
