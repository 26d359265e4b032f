// The bound on backtracking, as a caller sees it.

import variedforms { Bank, Blocked, draw }
import ./helpers { asking, blockage, items_on }

// Twelve pairs of enemies can't give a form 13 items, but counting doesn't show that, and there are
// too many ways to try. The bundle can never be drawn, so it's blamed once at every dead end.
fn hopeless_bank() -> Bank {
  pairs: List<List<Text>> = List.filled_by(12, at => ["maps{2 * at}", "maps{2 * at + 1}"])
  Bank.new(items_on("maps", 25) + items_on("other", 1), [["maps24", "other0"]], pairs)
}

fn dead_ends(blocked: Blocked) -> Int? {
  blocked.blames.first_where(blame => blame.rule == :bundle(["maps24", "other0"]))?.times
}

// With a limit on overlap, the longer searches also change their strategy, and change it back.
test "a search gives up at the first dead end after its last backtrack" {
  max_backtracks = each(0, 1, 2, 7, 8, 9, 150, 6000)
  blueprint = asking([("maps", 13)], max_shared: each(none, 13))
  blocked = blockage(hopeless_bank(), blueprint, 1, max_backtracks) else panic("it found a form")
  expect blocked.outcome == :gave_up
  expect dead_ends(blocked) == max_backtracks + 1
}

test "a search may backtrack 100,000 times unless it's told otherwise" {
  set_time_limit(120s)
  _ = draw(hopeless_bank(), asking([("maps", 13)]), 1, seed: 1) catch Blocked(blocked) {
    expect blocked.outcome == :gave_up and dead_ends(blocked) == 100_001
    return
  }

  panic("it found a form")
}

test "a search that has tried everything by its last backtrack says impossible" {
  bank = Bank.new(items_on("maps", 2), never_together: [["maps0", "maps1"]])
  expect blockage(bank, asking([("maps", 2)]), 1, max_backtracks: 0)?.outcome == :gave_up
  expect blockage(bank, asking([("maps", 2)]), 1, max_backtracks: 1)?.outcome == :impossible
}

test "running out of backtracks isn't reported as impossible" {
  bank = Bank.new(items_on("maps", 4), never_together: [["maps0", "maps1", "maps2"]])
  expect blockage(bank, asking([("maps", 3)]), 1, max_backtracks: 0)?.outcome == :gave_up
  expect blockage(bank, asking([("maps", 3)]), 1)?.outcome == :impossible
}
