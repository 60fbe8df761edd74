// Runs the team's fetch so that it can't harm the follower, and times it.

import tasks
import ./fetches { Attempt }
import ./judge { Interrupted, Limits }
import ./service { Service }

// The runtime takes a much longer deadline for none at all.
const stopwatch_span = 30 * 365 * 24h

// The package may not read a clock, so it times fetches by what's left of a deadline that never
// comes. That's in whole milliseconds, and quick fetches only add up if they share one deadline.
internal fn with_stopwatch<R>(work: fn() -> R) -> R { tasks.limit_waits(stopwatch_span, work) }

// Call this inside `with_stopwatch`.
internal fn attempt_fetch<S: Service>(
  key: S.Key,
  time_left: Duration,
  limits: Limits,
  fetch: concurrent fn(S.Key) -> S.Value,
) -> Attempt<S> {
  if not tasks.yield_now() { fail Interrupted {} }

  start = tasks.deadline_left()
  contained = tasks.Limits { memory: limits.memory, stop_after_cancel: 0s }
  (ended, is_late) = tasks.limit_waits(
    time_left,
    () => (isolate_fetch<S>(key, contained, fetch), tasks.is_canceled()),
  )
  time = start - tasks.deadline_left()
  if not tasks.yield_now() or ended is :stopped(:shutdown) { fail Interrupted {} }

  // A fetch whose wait was cut short may return anything, or panic at that.
  if is_late { return :failed(:fetch_out_of_time, max(time, time_left)) }

  match take ended {
    :returned(value) => :got(value, time)
    :stopped(:memory) => :failed(:fetch_out_of_memory, time)
    :stopped(:cpu) => :failed(:fetch_out_of_time, time)
    // With no cancel, that's how a library that the fetch called gives up.
    :stopped(:panic | :canceled | :shutdown) => :failed(:fetch_panicked, time)
  }
}

type Ended<S: Service> = returned(S.Value) | stopped(tasks.StopReason)

fn isolate_fetch<S: Service>(
  key: S.Key,
  limits: tasks.Limits,
  fetch: concurrent fn(S.Key) -> S.Value,
) -> Ended<S> {
  :returned(tasks.isolated(limits: limits, () => fetch(key)) catch tasks.StopReport(stop) {
    return :stopped(stop.reason)
  })
}
