// Gives the verdict on one request, and keeps a broken candidate from harming the process.

import runtime
import tasks
import ./divergence { Difference }
import ./replay { Halted, Outcome, Replay, run_candidate }
import ./rules { Rules }
import ./service { Service }
import ./trace { Trace }

// What the follower may spend on one request.
pub data Limits {
  // A candidate that passes either of these in one replay is stopped, and diverges. CPU time is
  // sampled, so allow at least 50 ms.
  cpu: Duration = 1s,
  memory: Size = 64 << 20,
}

internal type Verdict<S: Service> = matching | diverging(Difference<S>)

// The follower was canceled, or the process is shutting down.
internal data Interrupted {}

internal fn judge_request<S: Service>(
  trace: Trace<S>,
  rules: Rules<S>,
  limits: Limits,
  candidate: pure fn(S.Request, edit Replay<S>) -> S.Answer fails Halted,
) -> Verdict<S> {
  match contain<S>(limits, () => run_candidate(trace, rules, candidate)) {
    :matched => :matching
    :parted(difference) => :diverging(difference)
  }
}

// Runs `work` so that a panic or a limit stops nothing else.
internal fn Limits.isolate<R: Copy + Owned>(self, work: concurrent fn() -> R) -> R {
  tasks.isolated(
    limits: tasks.Limits { cpu: :total(@cpu), memory: @memory, stop_after_cancel: 0s },
    work,
  )
}

fn contain<S: Service>(limits: Limits, run: concurrent fn() -> Outcome<S>) -> Outcome<S> {
  limits.isolate(run) catch tasks.StopReport(stop) {
    match stop.reason {
      :panic => :parted(:panicked(runtime.last_stop()))
      :cpu => :parted(:out_of_time)
      :memory => :parted(:out_of_memory)
      :canceled | :shutdown => fail Interrupted {}
    }
  }
}
