// Decides when a stuck search starts again, and how far back.
//
// Most retries only draw the open form afresh. When many of those have got no further, the fault is
// likely in the finished forms, so a retry discards some of them too. Attempts vary in length and
// have no upper limit, so given enough backtracks, one of them tries everything.

// These are numbers of dead ends, and were chosen by trying tight requests of many shapes.
const shortest_attempt = 8
const least_per_discard = 128

pub type Retries {
  // The most forms that have been finished at once.
  record: Size = 0,
  // How many dead ends it takes to give up on one finished form.
  per_discard: Int = least_per_discard,
  attempts: Attempts = Attempts {},
  discard: Luby = Luby {},
  // The dead ends since each of these things last happened.
  since_discard: Int = 0,
  pub readonly since_record: Int = 0,
}

pub fn Retries.new() -> Retries { Retries {} }

// Returns how many finished forms a retry should discard, or none if this attempt should go on.
pub fn Retries.after_dead_end(edit self, finished_forms: Size) -> Size? {
  if finished_forms > @record {
    // Forms that were hard to find aren't given up lightly.
    self = Retries { record: finished_forms, per_discard: max(least_per_discard, @since_record) }
  }

  @since_discard += 1
  @since_record += 1
  if not @attempts.note_dead_end() { return none }

  forms = @discard.value
  if @since_discard < forms * @per_discard { return 0 }

  @since_discard = 0
  @discard.advance()
  forms
}

// Divides a run of dead ends into attempts.
pub type Attempts { length: Luby = Luby {}, dead_ends: Int = 0 }

pub fn Attempts.new() -> Attempts { Attempts {} }

// Returns true if this dead end is the last of its attempt.
pub fn Attempts.note_dead_end(edit self) -> Bool {
  @dead_ends += 1
  if @dead_ends < @length.value * shortest_attempt { return false }

  @dead_ends = 0
  @length.advance()
  true
}

// The sequence 1 1 2 1 1 2 4 1 1 2 …, which gives each size about the same share of the effort.
// It's made of runs that double from 1.
pub type Luby { run: Int = 1, pub readonly value: Size = 1 }

pub fn Luby.new() -> Luby { Luby {} }

pub fn Luby.advance(edit self) {
  if @run % (2 * @value) == 0 { @value *= 2 } else { self = Luby { run: @run + 1 } }
}
