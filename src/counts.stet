// What became of the requests that the leader has finished.

pub module

// Skipped requests, by cause.
pub data Skipped {
  // The follower had fallen behind, so there was no room, or a newer request took its place.
  ring_full: Size = 0,
  // The record was larger than the whole ring, or a value nested too deeply to be written.
  too_large: Size = 0,
  // A recorded value didn't read back from its bytes.
  unreadable: Size = 0,
  // Reading the record, or finding out whether the rules cover a difference, would have passed the
  // follower's limits, or needed a rule that panics or a fetch that failed.
  undecided: Size = 0,
  // The ring was closed, or the follower was canceled before it got to the request.
  closed: Size = 0,
}

pub fn Skipped.total(self) -> Int { @ring_full + @too_large + @unreadable + @undecided + @closed }

// A finished request is `pending` until the follower has given its verdict.
pub data Counts {
  finished: Size = 0,
  matching: Size = 0,
  diverging: Size = 0,
  skipped: Skipped = Skipped {},
  pending: Size = 0,
}

pub Counts is Shown {
  fn text(self) -> LogLine {
    "{@finished} finished: {@matching} matching, {@diverging} diverging, {@skipped.total()} skipped, {@pending} pending"
  }
}

// Verdicts that the follower has yet to add to the counts.
internal data Tally {
  matching: Size = 0,
  diverging: Size = 0,
  unreadable: Size = 0,
  undecided: Size = 0,
}

internal fn Tally.total(self) -> Int { @matching + @diverging + @unreadable + @undecided }
