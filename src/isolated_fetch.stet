// Runs the team's fetch so that it can't harm the follower, and times it.

import tasks
import ./fetches { Attempt }
import ./limits { Interrupted, Limits, max_cpu_without_yielding }
import ./service { Service }

// A fetch whose wait was cut short gets this long to return, so that only a hung one is stopped.
const time_to_return = 50ms

// Call this inside `with_stopwatch`.
internal fn attempt_fetch<S: Service>(
  key: S.Key,
  time_left: Duration,
  limits: Limits,
  drain_time: Duration,
  is_ring_open: fn() -> Bool,
  fetch: concurrent fn(S.Key) -> S.Value,
) -> Attempt<S> {
  if not tasks.yield_now() { fail Interrupted {} }

  // The runtime can't make a fetch yield, since it may use the host's ports. So one that computes
  // without waiting holds up the timer for `drain_time`, and a limit has to stand in for that.
  longest_run = max(drain_time, max_cpu_without_yielding)
  contained = tasks.Limits {
    cpu: :per_slice(if longest_run < time_left { longest_run } else { forever }),
    memory: limits.memory,
    stop_after_cancel: time_to_return,
  }

  start = tasks.deadline_left()
  (ended, is_late) = tasks.limit_waits(
    time_left,
    () => (isolate_fetch<S>(key, contained, fetch), tasks.is_canceled()),
  )
  time = start - tasks.deadline_left()
  if not tasks.yield_now() or ended is :stopped(:shutdown) { fail Interrupted {} }

  // The ring may have closed at any point in such a run, with nothing to start that timer.
  outlasted_drain =
    ended is :stopped(:cpu) or (is_late and ended is :stopped(:canceled) and time >= drain_time)
  if outlasted_drain and not is_ring_open() { fail Interrupted {} }

  // A fetch whose wait was cut short may return anything, or panic at that.
  if is_late { return :failed(:fetch_out_of_time, max(time, time_left)) }

  match take ended {
    :returned(value) => :got(value, time)
    :stopped(:memory) => :failed(:fetch_out_of_memory, time)
    :stopped(:cpu) => :failed(:fetch_out_of_time, time)
    // With no cancel, that's how a library that the fetch called gives up.
    :stopped(:panic | :canceled | :shutdown) => :failed(:fetch_panicked, time)
  }
}

type Ended<S: Service> = returned(S.Value) | stopped(tasks.StopReason)

fn isolate_fetch<S: Service>(
  key: S.Key,
  limits: tasks.Limits,
  fetch: concurrent fn(S.Key) -> S.Value,
) -> Ended<S> {
  :returned(tasks.isolated(limits: limits, () => fetch(key)) catch tasks.StopReport(stop) {
    return :stopped(stop.reason)
  })
}
