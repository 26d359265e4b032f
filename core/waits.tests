fn dead_ends_until_over(edit wait: EnemyWait) -> Int {
  var count = 0
  while not wait.is_over() {
    wait.note_dead_end()
    count += 1
  }

  count
}

test "the wait to put off enemies grows while a form is stuck, and is short once that has helped" {
  var wait = EnemyWait.new()
  for expected in [64, 16, 18] {
    expect dead_ends_until_over(edit wait) == expected
    wait.renew()
  }

  wait.note_filled(had_put_off_enemies: true)
  expect dead_ends_until_over(edit wait) == 8
  wait.note_filled(had_put_off_enemies: false)
  expect dead_ends_until_over(edit wait) == 64
}
