// Decides when an attempt at a form puts off never_together until the form is full.
//
// Enemies can be so many that chance never avoids them, while swapping does. But such an attempt
// costs several plain ones, so a search waits until it has been stuck on the form for a while. A
// smaller `max_backtracks` than that may not get past many enemies.

// These are numbers of dead ends. The wait is short if the last form had to put off its enemies
// too.
const long_wait = 64
const short_wait = 8

pub type EnemyWait {
  // The dead ends since a form was last filled, and how many of them end the wait.
  dead_ends: Int = 0,
  ends_at: Int = long_wait,
}

pub fn EnemyWait.new() -> EnemyWait { EnemyWait {} }

pub fn EnemyWait.is_over(self) -> Bool { @dead_ends >= @ends_at }

pub fn EnemyWait.note_dead_end(edit self) { @dead_ends += 1 }

// Call this as an attempt puts off its enemies. Each one that fails makes the next wait longer.
pub fn EnemyWait.renew(edit self) { @ends_at = @dead_ends + short_wait + @dead_ends / 8 }

// Starts the wait for the next form.
pub fn EnemyWait.note_filled(edit self, had_put_off_enemies: Bool) {
  self = EnemyWait { ends_at: if had_put_off_enemies { short_wait } else { long_wait } }
}
