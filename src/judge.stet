// Gives the verdict on one request, and keeps a broken candidate from harming the process.

import tasks
import ./divergence { Difference }
import ./replay { Halted, Outcome, Plan, Replay, has_one_pairing, run_candidate }
import ./rules { Rules }
import ./service { Service }
import ./trace { Trace }

// What the follower may spend on one request.
pub data Limits {
  // A candidate that passes either of these in one replay is stopped, and diverges. CPU time is
  // sampled, so allow at least 50 ms.
  cpu: Duration = 1s,
  memory: Size = 64 << 20,
  // A request is skipped as undecided if it needs more replays than this, or if one replay compares
  // more steps than this. Those count toward `cpu` too, so lower the two together.
  max_replays: Size where it >= 2 = 1000,
  max_comparisons: Size = 10_000_000,
}

internal type Verdict<S: Service> = matching | diverging(Difference<S>) | undecided

// The follower was canceled, or the process is shutting down.
internal data Interrupted {}

// A request matches if any pairing that the rules allow gives the live answer. There can be several
// when the live version repeated a call and got different values, since the record can't say which
// of those the candidate skipped or moved. If none matches, the difference is that of the earliest.
internal fn judge_request<S: Service>(
  trace: Trace<S>,
  rules: Rules<S>,
  limits: Limits,
  candidate: pure fn(S.Request, edit Replay<S>) -> S.Answer fails Halted,
) -> Verdict<S> {
  earliest = Plan { choices: none, max_comparisons: limits.max_comparisons }
  difference = match contain<S>(limits, () => run_candidate(trace, rules, earliest, candidate)) {
    :matched => return :matching
    :gave_up => return :undecided
    :forked => panic("a replay forked with no choices to follow")
    :parted(found) => found
  }

  if has_one_pairing(trace.steps, limits.max_comparisons) { return :diverging(difference) }

  // A replay stops at each new fork, so that a panic down one side can't hide the other.
  var untried: List<List<Bool>> = [[]]
  for _ in 1..limits.max_replays {
    choices = untried.pop() else break
    plan = Plan { choices: choices[..], max_comparisons: limits.max_comparisons }
    match contain<S>(limits, () => run_candidate(trace, rules, plan, candidate)) {
      :matched => return :matching
      :gave_up => return :undecided
      :forked => untried.append([choices + [true], choices + [false]])
      // Each of the other pairings might take as long.
      :parted(:out_of_time) => break
      :parted(_) => {}
    }
  }

  if untried.is_empty() { :diverging(difference) } else { :undecided }
}

// Runs `work` so that a panic or a limit stops nothing else.
internal fn Limits.isolate<R: Copy + Owned>(self, work: concurrent fn() -> R) -> R {
  tasks.isolated(
    limits: tasks.Limits { cpu: :total(@cpu), memory: @memory, stop_after_cancel: 0s },
    work,
  )
}

fn contain<S: Service>(limits: Limits, run: concurrent fn() -> Outcome<S>) -> Outcome<S> {
  limits.isolate(run) catch tasks.StopReport(stop) {
    match stop.reason {
      :panic => :parted(:panicked)
      :cpu => :parted(:out_of_time)
      :memory => if stop.out_of_shared_memory { :gave_up } else { :parted(:out_of_memory) }
      :canceled | :shutdown => fail Interrupted {}
    }
  }
}
