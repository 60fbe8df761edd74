// Gives the verdict on one request, and keeps a broken candidate from harming the process.

import tasks
import ./blame { panics_in_followers_turn, vet_rules }
import ./divergence { Difference }
import ./fetches { Attempt, Fetches }
import ./limits { Interrupted, Limits, reason_for_stop }
import ./repeats { most_forks, uncounted_forks }
import ./replay { Halted, Outcome, Plan, Replay, impossible_memory, run_candidate }
import ./rules { Rules }
import ./service { Service }
import ./trace { Trace }
import ./undecided { Reason }

// What a replay that allows extra lookups takes to list its used steps, as that list grows.
const history_bytes_per_step = 32

// A comparison takes nanoseconds, so one for each 10 µs is too few to use up a limit on CPU time.
const micros_per_spare_comparison = 10

// A difference is the one that was found when each call got its earliest allowed value.
internal type Verdict<S: Service> =
  | matching
  | diverging(Difference<S>)
  | undecided(Reason, Difference<S>?)

fn Verdict.difference(self) -> Difference<S>? {
  match self {
    :matching => none
    :diverging(difference) => difference
    :undecided(_, possible) => possible
  }
}

// A limit that the earliest replay passed is left out, since the rules may have used it up. If that
// replay was undecided already, its reason stands.
fn undecided_after<S: Service>(earliest: Verdict<S>, reason: Reason) -> Verdict<S> {
  :diverging(found) = earliest else return earliest
  :undecided(reason, if found is :out_of_time | :out_of_memory { none } else { found })
}

// A replay that panics is first taken for the candidate's fault. If a rule might have panicked, the
// request only diverges if it still does when that rule allows everything.
internal fn judge_request<S: Service>(
  trace: Trace<S>,
  rules: Rules<S>,
  limits: Limits,
  edit fetches: Fetches<S>,
  fetch: fn(S.Key, Duration) -> Attempt<S> fails Interrupted,
  candidate: pure fn(S.Request, edit Replay<S>) -> S.Answer fails Halted,
) -> Verdict<S> {
  var has_panicked = false
  verdict = try_pairings(
    trace,
    rules,
    limits,
    limits.max_comparisons,
    edit has_panicked,
    edit fetches,
    fetch,
    candidate,
  )
  if verdict is :matching or not has_panicked { return verdict }

  vetted = vet_rules(rules, trace.steps, limits)
  fault = vetted.fault else return verdict

  earliest_panicked = verdict.difference() is some(:panicked)
  if earliest_panicked
      and panics_in_followers_turn(
        trace,
        rules,
        limits,
        plan_for(none, limits, fetches),
        candidate,
      ) {
    return :undecided(:rule_panicked, none)
  }

  // Nothing is fetched for a call that the candidate only comes to under the lenient rules.
  fetches.stop(fault)

  // The lenient rules let any step move, so only comparing every pair can rule out a repeat.
  all_pairs = max(limits.max_comparisons, trace.steps.size * trace.steps.size)
  possible = if earliest_panicked { none } else { verdict.difference() }
  match try_pairings(
    trace,
    vetted.lenient,
    limits,
    all_pairs,
    edit has_panicked,
    edit fetches,
    fetch,
    candidate,
  ) {
    :diverging(:panicked) if earliest_panicked => :diverging(:panicked)
    :diverging(_) if not earliest_panicked and verdict is :diverging(_) => verdict
    :diverging(_) | :matching => :undecided(fault, possible)
    :undecided(reason, _) => :undecided(reason, possible)
  }
}

fn plan_for<S: Service>(choices: [Bool]?, limits: Limits, fetches: Fetches<S>) -> Plan<S> {
  Plan {
    choices,
    max_comparisons: limits.max_comparisons,
    fetched: fetches.values,
    at_new_key: if fetches.are_declared() { :asks } else { :parts },
  }
}

// A request matches if any pairing that the rules allow gives the live answer. There can be several
// when the live version repeated a call and got different values, since the record can't say which
// of those the candidate skipped or moved. If none matches, the difference is that of the earliest.
fn try_pairings<S: Service>(
  trace: Trace<S>,
  rules: Rules<S>,
  limits: Limits,
  comparisons_for_repeats: Size,
  edit has_panicked: Bool,
  edit fetches: Fetches<S>,
  fetch: fn(S.Key, Duration) -> Attempt<S> fails Interrupted,
  candidate: pure fn(S.Request, edit Replay<S>) -> S.Answer fails Halted,
) -> Verdict<S> {
  earliest: Verdict<S> = match try_choices(
    trace,
    rules,
    limits,
    none,
    edit fetches,
    fetch,
    candidate,
  ) {
    :matched => return :matching
    :gave_up => return :undecided(:too_many_comparisons, none)
    :crowded_out => return :undecided(:out_of_memory, none)
    :forked => panic("a replay forked with no choices to follow")
    :new_key(_, _) => panic("a new key was neither fetched nor refused")
    :unfetched(reason) => :undecided(reason, none)
    :parted(difference) => :diverging(difference)
  }

  if earliest is :diverging(:panicked) { has_panicked = true }
  forks = limits.isolate(
    () => most_forks(trace.steps, rules, comparisons_for_repeats)
  ) catch tasks.StopReport(stop) {
    // If it was a rule that panicked, `judge_request` finds that out.
    if stop.reason is :panic { has_panicked = true }
    return undecided_after(earliest, reason_for_stop(stop, :type_panicked))
  }

  if forks > 0 {
    return search(
      trace,
      rules,
      limits,
      forks,
      earliest,
      edit has_panicked,
      edit fetches,
      fetch,
      candidate,
    )
  }

  match earliest {
    :diverging(:out_of_time) =>
      retry_without_rules(trace, rules, limits, :out_of_time, fetches, candidate)
    :diverging(:out_of_memory) =>
      retry_without_rules(trace, rules, limits, :out_of_memory, fetches, candidate)
    else => earliest
  }
}

// Tries each pairing that the rules allow. If none matches, the verdict is that of the earliest.
fn search<S: Service>(
  trace: Trace<S>,
  rules: Rules<S>,
  limits: Limits,
  forks: Int,
  earliest: Verdict<S>,
  edit has_panicked: Bool,
  edit fetches: Fetches<S>,
  fetch: fn(S.Key, Duration) -> Attempt<S> fails Interrupted,
  candidate: pure fn(S.Request, edit Replay<S>) -> S.Answer fails Halted,
) -> Verdict<S> {
  // A replay stops at each new fork, so that a panic down one side can't hide the other.
  var untried: List<List<Bool>> = [[]], gap: Reason? = none
  for _ in 1..limits.max_replays {
    choices = untried.pop() else break
    outcome = try_choices(trace, rules, limits, choices[..], edit fetches, fetch, candidate)
    if outcome is :parted(:panicked) { has_panicked = true }
    match outcome {
      :matched => return :matching
      :gave_up => return undecided_after(earliest, :too_many_comparisons)
      :crowded_out => return undecided_after(earliest, :out_of_memory)
      :forked => untried.append([choices + [true], choices + [false]])
      // Each of the other pairings might take as long.
      :parted(:out_of_time) | :unfetched(:out_of_time) =>
        return undecided_after(earliest, :out_of_time)
      // That may have been the rules' doing.
      :parted(:out_of_memory) => gap = :out_of_memory
      // Another pairing may do without that key.
      :unfetched(reason) => gap = reason
      // The candidate may have caught the halt at a fork, and then panicked. That looks like any
      // other panic, so both sides are tried as long as there could be a fork.
      :parted(:panicked) if choices.size < forks => if can_try_all(forks - choices.size, limits) {
        untried.append([choices + [true], choices + [false]])
      } else {
        gap = if forks == uncounted_forks { :too_many_comparisons } else { :too_many_replays }
      }
      :parted(_) => {}
      :new_key(_, _) => panic("a new key was neither fetched nor refused")
    }
  }

  if not untried.is_empty() { gap = :too_many_replays }
  if gap is some(reason) { undecided_after(earliest, reason) } else { earliest }
}

// Whether there are replays enough for both sides of this many forks in a row.
fn can_try_all(forks: Int, limits: Limits) -> Bool {
  2.checked_pow(forks) is some(ways) and ways <= limits.max_replays / 2
}

// The rules and the comparing of steps use up the same limits as the candidate. So before it's
// blamed for passing one, it's replayed with next to none of that work. That gives it the same
// values, as long as the replay can't fork.
fn retry_without_rules<S: Service>(
  trace: Trace<S>,
  rules: Rules<S>,
  limits: Limits,
  passed: Reason,
  fetches: Fetches<S>,
  candidate: pure fn(S.Request, edit Replay<S>) -> S.Answer fails Halted,
) -> Verdict<S> {
  spare = (limits.cpu.micros() / micros_per_spare_comparison).clamp(0, limits.max_comparisons)
  plan = Plan<S> {
    ..plan_for(none, limits, fetches),
    max_comparisons: max(trace.steps.size, spare),
    panics_at_limit: true,
    at_new_key: if fetches.are_declared() { :panics } else { :parts },
  }

  history = if plan.allows_extras(rules) { trace.steps.size * history_bytes_per_step } else { 0 }
  roomy = limits.with_more_memory(history)
  match contain<S>(roomy, () => run_candidate(trace, rules.allowing_all(), plan, candidate)) {
    // A match says nothing here, since the rules weren't asked, and a panic may be the plan's.
    :matched
      | :parted(:panicked)
      | :forked
      | :new_key(_, _)
      | :unfetched(_)
      | :gave_up
      | :crowded_out => :undecided(passed, none)
    :parted(difference) => :diverging(difference)
  }
}

// Tries one pairing. The replay starts again after each key that's fetched, with all of its limits,
// and counts as one however often it does.
fn try_choices<S: Service>(
  trace: Trace<S>,
  rules: Rules<S>,
  limits: Limits,
  choices: [Bool]?,
  edit fetches: Fetches<S>,
  fetch: fn(S.Key, Duration) -> Attempt<S> fails Interrupted,
  candidate: pure fn(S.Request, edit Replay<S>) -> S.Answer fails Halted,
) -> Outcome<S> {
  loop {
    outcome = try_plan(trace, rules, limits, plan_for(choices, limits, fetches), candidate)
    :new_key(before, key) = outcome else return outcome
    match fetches.supply(key, limits, fetch) {
      :fetched => {}
      :refused => return :parted(:unrecorded(before, :lookup(key)))
      :failed(reason) => return :unfetched(reason)
    }
  }
}

// A candidate may catch the halt of a replay that gave up or asked for a fetch, and then panic. So
// where a replay could do either, a panic only counts if it also happens in one that can't.
fn try_plan<S: Service>(
  trace: Trace<S>,
  rules: Rules<S>,
  limits: Limits,
  plan: Plan<S>,
  candidate: pure fn(S.Request, edit Replay<S>) -> S.Answer fails Halted,
) -> Outcome<S> {
  outcome = contain<S>(limits, () => run_candidate(trace, rules, plan, candidate))
  if outcome is not :parted(:panicked) { return outcome }
  if not plan.may_give_up(trace.steps.size, rules) { return outcome }

  asks = plan.at_new_key is :asks
  unhalted = Plan {
    ..plan,
    max_comparisons: Size.max_items(),
    at_new_key: if asks { :runs_out_of_memory } else { :parts },
  }

  bounded = Limits { ..limits, memory: min(limits.memory, impossible_memory / 2) }
  match contain<S>(bounded, () => run_candidate(trace, rules, unhalted, candidate)) {
    :parted(:panicked) => :parted(:panicked)
    :parted(:out_of_memory) | :crowded_out if asks => :unfetched(:panicked_at_halt)
    else => :gave_up
  }
}

internal fn contain<S: Service>(limits: Limits, run: concurrent fn() -> Outcome<S>) -> Outcome<S> {
  limits.isolate(run) catch tasks.StopReport(stop) {
    match stop.reason {
      :panic => :parted(:panicked)
      :cpu => :parted(:out_of_time)
      :memory => if stop.out_of_shared_memory { :crowded_out } else { :parted(:out_of_memory) }
      :canceled | :shutdown => fail Interrupted {}
    }
  }
}
