// What the follower may spend on a request, and how work is run so that it keeps to that.

import tasks
import ./undecided { Reason }

// How long a replay may keep the thread from its other tasks, such as the timer for `drain_time`. A
// batch can't yield to them, so one that takes longer is stopped.
internal const max_cpu_without_yielding = 1s

// What the follower may spend on one request.
pub data Limits {
  // A replay that passes either of these is stopped. The request diverges if the candidate passes
  // one without the rules' help, and is otherwise undecided. CPU time is sampled, so allow at least
  // 50 ms.
  cpu: Duration = 1s,
  memory: Size = 64 << 20,
  // A request is skipped as undecided if it needs more replays than this, or if one replay compares
  // more steps than this.
  max_replays: Size where it >= 2 = 1000,
  max_comparisons: Size = 10_000_000,
  // So is one that needs more fetches than this, or more elapsed time for all of them. They use up
  // none of the limits above, though each fetch may take only as much `memory` as a replay.
  max_fetches: Size = 100,
  fetch_time: Duration = 1s,
}

internal fn Limits.with_more_memory(self, bytes: Int) -> Limits {
  Limits { ..self, memory: min(@memory + bytes, Size.max_items()) }
}

internal fn Limits.brief(self) -> Limits {
  Limits { ..self, cpu: min(@cpu, max_cpu_without_yielding) }
}

// Runs `work` so that a panic or a limit stops nothing else. Work that may be long yields, so
// that it can be canceled. For the rest, that would cost more than most replays.
internal fn Limits.isolate<R: Copy + Owned>(self, work: concurrent fn() -> R) -> R {
  if @cpu <= max_cpu_without_yielding { return @isolate_without_yielding(work) }

  tasks.isolated_yielding(@for_task(), forever, work)
}

// Work that uses the host's ports has to call this, since the runtime can't make it yield.
internal fn Limits.isolate_without_yielding<R: Copy + Owned>(
  self,
  work: concurrent fn() -> R,
) -> R {
  tasks.isolated(limits: @for_task(), work)
}

fn Limits.for_task(self) -> tasks.Limits {
  tasks.Limits { cpu: :total(@cpu), memory: @memory, stop_after_cancel: 0s }
}

// The follower was canceled, or the process is shutting down.
internal data Interrupted {}

// Why a request is undecided when the follower's own work on it is stopped. `culprit` is the
// reason if that was a panic.
internal fn reason_for_stop(stop: tasks.StopReport, culprit: Reason) -> Reason {
  match stop.reason {
    :panic => culprit
    :cpu => :out_of_time
    :memory => :out_of_memory
    :canceled | :shutdown => fail Interrupted {}
  }
}
