// A request matches if any pairing that the rules allow gives the live answer. There can be several
// when the live version repeated a call and got different values, since the record can't say which
// of those the candidate skipped or moved. If none matches, the difference is that of the earliest.

import tasks
import ./limits { Interrupted, Limits, reason_for_stop }
import ./repeats { most_forks, uncounted_forks }
import ./replay { Halted, Replay }
import ./service { Service }
import ./trial { Trial, Tried }
import ./undecided { Reason }
import ./verdict { Verdict }

// `saw_panic` is whether the verdict may rest on a panic. That's taken for the candidate's or a
// type's here, though it may have been a rule's. A match rests on none.
internal data Searched<S: Service> { verdict: Verdict<S>, saw_panic: Bool = false }

internal fn search<S: Service>(
  edit trial: Trial<S>,
  candidate: pure fn(S.Request, edit Replay<S>) -> S.Answer fails Halted,
  try_pairing: fn(edit Trial<S>, [Bool]?) -> Tried<S> fails Interrupted,
) -> Searched<S> {
  earliest: Verdict<S> = match take try_pairing(edit trial, none) {
    :matched => return Searched { verdict: :matching }
    :cut_short(reason) => return Searched { verdict: :undecided(reason, none) }
    :forked => panic("a replay forked with no choices to follow")
    :unfetched(reason) => :undecided(reason, none)
    :parted(difference) => :diverging(difference)
  }

  saw_panic = earliest is :diverging(:panicked)
  forks = count_forks(trial) catch tasks.StopReport(stop) {
    return Searched {
      verdict: undecided_after(earliest, reason_for_stop(stop, :type_panicked)),
      saw_panic: saw_panic or stop.reason is :panic,
    }
  }

  if forks == 0 {
    return Searched { verdict: confirm_limit(trial, earliest, candidate), saw_panic }
  }

  limits = trial.limits
  try_others(earliest, forks, limits, choices => try_pairing(edit trial, choices))
}

fn count_forks<S: Service>(trial: Trial<S>) -> Int {
  steps = trial.trace.steps

  // The lenient rules let any step move, so only comparing every pair can rule out a repeat.
  all_pairs = if trial.is_relaxed() { steps.size * steps.size } else { 0 }
  comparisons = max(trial.limits.max_comparisons, all_pairs)
  trial.limits.isolate(() => most_forks(steps, trial.rules(), comparisons))
}

// Takes the verdict on the only pairing. If it passed a limit, that may have been the rules' doing.
fn confirm_limit<S: Service>(
  trial: Trial<S>,
  take only: Verdict<S>,
  candidate: pure fn(S.Request, edit Replay<S>) -> S.Answer fails Halted,
) -> Verdict<S> {
  passed: Reason = match only {
    :diverging(:out_of_time) => :out_of_time
    :diverging(:out_of_memory) => :out_of_memory
    else => return only
  }

  :diverging(trial.difference_without_rules(candidate) else return :undecided(passed, none))
}

// Tries each pairing that the rules allow. If none matches, the verdict is that of the earliest.
fn try_others<S: Service>(
  take earliest: Verdict<S>,
  forks: Int,
  limits: Limits,
  try_choices: fn([Bool]) -> Tried<S> fails Interrupted,
) -> Searched<S> {
  // A replay stops at each new fork, so that a panic down one side can't hide the other.
  var untried: List<List<Bool>> = [[]], gap: Reason? = none
  var saw_panic = earliest is :diverging(:panicked)
  for _ in 1..limits.max_replays {
    choices = untried.pop() else break
    tried = try_choices(choices)
    if tried is :parted(:panicked) { saw_panic = true }
    match tried {
      :matched => return Searched { verdict: :matching }
      :cut_short(reason) => return Searched {
        verdict: undecided_after(earliest, reason),
        saw_panic,
      }
      :forked => untried.append([choices + [true], choices + [false]])
      // Each of the other pairings might take as long.
      :parted(:out_of_time) | :unfetched(:out_of_time) => return Searched {
        verdict: undecided_after(earliest, :out_of_time),
        saw_panic,
      }
      // That may have been the rules' doing.
      :parted(:out_of_memory) => gap = :out_of_memory
      // Another pairing may do without that key.
      :unfetched(reason) => gap = reason
      // The candidate may have caught the halt at a fork, and then panicked. That looks like any
      // other panic, so both sides are tried as long as there could be a fork.
      :parted(:panicked) if choices.size < forks => if can_try_all(forks - choices.size, limits) {
        untried.append([choices + [true], choices + [false]])
      } else {
        gap = if forks == uncounted_forks { :too_many_comparisons } else { :too_many_replays }
      }
      :parted(_) => {}
    }
  }

  if not untried.is_empty() { gap = :too_many_replays }
  verdict = if gap is some(reason) { undecided_after(earliest, reason) } else { earliest }
  Searched { verdict, saw_panic }
}

// Whether there are replays enough for both sides of this many forks in a row.
fn can_try_all(forks: Int, limits: Limits) -> Bool {
  2.checked_pow(forks) is some(ways) and ways <= limits.max_replays / 2
}

// A limit that the earliest replay passed is left out, since the rules may have used it up. If that
// replay was undecided already, its reason stands.
fn undecided_after<S: Service>(earliest: Verdict<S>, reason: Reason) -> Verdict<S> {
  :diverging(found) = earliest else return earliest
  :undecided(reason, if found is :out_of_time | :out_of_memory { none } else { found })
}
