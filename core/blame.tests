test "the rule with the highest count is named, and rules that never blocked are left out" {
  blocked = blocked_by(:gave_up, [:max_uses, :quota("maps"), :max_shared], [2, 0, 7])
  expect blocked.rule == :max_shared
  expect blocked.blames
    == [Blame { rule: :max_shared, times: 7 }, Blame { rule: :max_uses, times: 2 }]
}

test "a tie goes to the earlier rule" {
  blocked = blocked_by(:impossible, [:bundle(["a", "b"]), :max_shared], [3, 3])
  expect "{blocked}" == "no such forms exist; the main obstacle is the bundle of a, b"
}
