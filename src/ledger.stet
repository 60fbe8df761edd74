// Takes the follower's verdicts to the ring's counts. That needs the leaders' lock, so quick ones
// go together.

import tasks
import ./counts { Tally }
import ./ring { Ring }
import ./service { Service }

// Verdicts that have waited this long are counted before another request is judged.
const max_wait = 10ms

// Use this inside `with_stopwatch`.
internal type Ledger {
  pub waiting: Tally = Tally {},
  pub readonly settled: Size = 0,
  // What the stopwatch had left when nothing was last waiting.
  settled_at: Duration,
}

internal fn Ledger.new() -> Ledger {
  claim result.settled == 0 and result.waiting.total() == 0

  Ledger { settled_at: tasks.deadline_left() }
}

internal spec fn Ledger.total(self) -> Int { @settled + @waiting.total() }

internal fn Ledger.settle<S: Service>(edit self, ring: port Ring<S>) {
  claim @settled == (old self).total() and @waiting.total() == 0

  if @waiting.total() == 0 { return }
  ring.settle(@waiting)
  @settled += @waiting.total()
  @waiting = Tally {}
  @settled_at = tasks.deadline_left()
}

internal fn Ledger.settle_if_due<S: Service>(edit self, ring: port Ring<S>) {
  claim @total() == (old self).total()

  if @settled_at - tasks.deadline_left() >= max_wait { @settle(ring) }
}
