// Gives the verdict on one request, and keeps a broken candidate from harming the process.

import tasks
import ./blame { panics_in_followers_turn, vet_rules }
import ./divergence { Difference }
import ./fetches { Attempt, Fetches }
import ./repeats { most_forks, uncounted_forks }
import ./replay { Halted, Outcome, Plan, Replay, impossible_memory, run_candidate }
import ./rules { Rules }
import ./service { Service }
import ./trace { Trace, next_record }
import ./undecided { Reason }

// This keeps slow requests from adding up to the limit on CPU time, or holding up a cancel.
const screening_time = 1ms

// How long a replay may keep the thread from its other tasks, such as the timer for `drain_time`. A
// batch can't yield to them, so one that takes longer is stopped.
internal const max_cpu_without_yielding = 1s

// A generous guess at what a record grows to. Screening leaves one alone if decoding it might use
// up the candidate's memory.
const decoded_bytes_per_byte = 64

// What a replay that allows extra lookups takes to list its used steps, as that list grows.
const history_bytes_per_step = 32

// A comparison takes nanoseconds, so one for each 10 µs is too few to use up a limit on CPU time.
const micros_per_spare_comparison = 10

// What the follower may spend on one request.
pub data Limits {
  // A replay that passes either of these is stopped. The request diverges if the candidate passes
  // one without the rules' help, and is otherwise undecided. CPU time is sampled, so allow at least
  // 50 ms.
  cpu: Duration = 1s,
  memory: Size = 64 << 20,
  // A request is skipped as undecided if it needs more replays than this, or if one replay compares
  // more steps than this.
  max_replays: Size where it >= 2 = 1000,
  max_comparisons: Size = 10_000_000,
  // So is one that needs more fetches than this, or more elapsed time for all of them. They use up
  // none of the limits above, though each fetch may take only as much `memory` as a replay.
  max_fetches: Size = 100,
  fetch_time: Duration = 1s,
}

// A difference is the one that was found when each call got its earliest allowed value.
internal type Verdict<S: Service> =
  | matching
  | diverging(Difference<S>)
  | undecided(Reason, Difference<S>?)

fn Verdict.difference(self) -> Difference<S>? {
  match self {
    :matching => none
    :diverging(difference) => difference
    :undecided(_, possible) => possible
  }
}

// A limit that the earliest replay passed is left out, since the rules may have used it up. If that
// replay was undecided already, its reason stands.
fn undecided_after<S: Service>(earliest: Verdict<S>, reason: Reason) -> Verdict<S> {
  :diverging(found) = earliest else return earliest
  :undecided(reason, if found is :out_of_time | :out_of_memory { none } else { found })
}

// The follower was canceled, or the process is shutting down.
internal data Interrupted {}

// Why a request is undecided when the follower's own work on it is stopped. `culprit` is the
// reason if that was a panic.
internal fn reason_for_stop(stop: tasks.StopReport, culprit: Reason) -> Reason {
  match stop.reason {
    :panic => culprit
    :cpu => :out_of_time
    :memory => :out_of_memory
    :canceled | :shutdown => fail Interrupted {}
  }
}

internal type Decoded<S: Service> = trace(Trace<S>) | unreadable | undecided

// A service's types may have code of their own for reading, so this is kept to the limits too. The
// memory that the trace takes isn't the candidate's, and is allowed on top.
internal fn read_trace<S: Service>(body: [u8], limits: Limits) -> Decoded<S> {
  recorded = limits.with_more_memory(body.size * decoded_bytes_per_byte)
      .isolate(() => Trace<S>.decode(body)) catch tasks.StopReport(stop) {
    match stop.reason {
      :panic => none
      :cpu | :memory => return :undecided
      :canceled | :shutdown => fail Interrupted {}
    }
  }

  :trace(recorded else return :unreadable)
}

// A replay that panics is first taken for the candidate's fault. If a rule might have panicked, the
// request only diverges if it still does when that rule allows everything.
internal fn judge_request<S: Service>(
  trace: Trace<S>,
  rules: Rules<S>,
  limits: Limits,
  edit fetches: Fetches<S>,
  fetch: fn(S.Key, Duration) -> Attempt<S> fails Interrupted,
  candidate: pure fn(S.Request, edit Replay<S>) -> S.Answer fails Halted,
) -> Verdict<S> {
  var has_panicked = false
  verdict = try_pairings(
    trace,
    rules,
    limits,
    limits.max_comparisons,
    edit has_panicked,
    edit fetches,
    fetch,
    candidate,
  )
  if verdict is :matching or not has_panicked { return verdict }

  vetted = vet_rules(rules, trace.steps, limits)
  fault = vetted.fault else return verdict

  earliest_panicked = verdict.difference() is some(:panicked)
  if earliest_panicked
      and panics_in_followers_turn(
        trace,
        rules,
        limits,
        plan_for(none, limits, fetches),
        candidate,
      ) {
    return :undecided(:rule_panicked, none)
  }

  // Nothing is fetched for a call that the candidate only comes to under the lenient rules.
  fetches.stop(fault)

  // The lenient rules let any step move, so only comparing every pair can rule out a repeat.
  all_pairs = max(limits.max_comparisons, trace.steps.size * trace.steps.size)
  possible = if earliest_panicked { none } else { verdict.difference() }
  match try_pairings(
    trace,
    vetted.lenient,
    limits,
    all_pairs,
    edit has_panicked,
    edit fetches,
    fetch,
    candidate,
  ) {
    :diverging(:panicked) if earliest_panicked => :diverging(:panicked)
    :diverging(_) if not earliest_panicked and verdict is :diverging(_) => verdict
    :diverging(_) | :matching => :undecided(fault, possible)
    :undecided(reason, _) => :undecided(reason, possible)
  }
}

fn plan_for<S: Service>(choices: [Bool]?, limits: Limits, fetches: Fetches<S>) -> Plan<S> {
  Plan {
    choices,
    max_comparisons: limits.max_comparisons,
    fetched: fetches.values,
    at_new_key: if fetches.are_declared() { :asks } else { :parts },
  }
}

// A request matches if any pairing that the rules allow gives the live answer. There can be several
// when the live version repeated a call and got different values, since the record can't say which
// of those the candidate skipped or moved. If none matches, the difference is that of the earliest.
fn try_pairings<S: Service>(
  trace: Trace<S>,
  rules: Rules<S>,
  limits: Limits,
  comparisons_for_repeats: Size,
  edit has_panicked: Bool,
  edit fetches: Fetches<S>,
  fetch: fn(S.Key, Duration) -> Attempt<S> fails Interrupted,
  candidate: pure fn(S.Request, edit Replay<S>) -> S.Answer fails Halted,
) -> Verdict<S> {
  earliest: Verdict<S> = match try_choices(
    trace,
    rules,
    limits,
    none,
    edit fetches,
    fetch,
    candidate,
  ) {
    :matched => return :matching
    :gave_up => return :undecided(:too_many_comparisons, none)
    :crowded_out => return :undecided(:out_of_memory, none)
    :forked => panic("a replay forked with no choices to follow")
    :new_key(_, _) => panic("a new key was neither fetched nor refused")
    :unfetched(reason) => :undecided(reason, none)
    :parted(difference) => :diverging(difference)
  }

  if earliest is :diverging(:panicked) { has_panicked = true }
  forks = limits.isolate(
    () => most_forks(trace.steps, rules, comparisons_for_repeats)
  ) catch tasks.StopReport(stop) {
    // If it was a rule that panicked, `judge_request` finds that out.
    if stop.reason is :panic { has_panicked = true }
    return undecided_after(earliest, reason_for_stop(stop, :type_panicked))
  }

  if forks > 0 {
    return search(
      trace,
      rules,
      limits,
      forks,
      earliest,
      edit has_panicked,
      edit fetches,
      fetch,
      candidate,
    )
  }

  match earliest {
    :diverging(:out_of_time) =>
      retry_without_rules(trace, rules, limits, :out_of_time, fetches, candidate)
    :diverging(:out_of_memory) =>
      retry_without_rules(trace, rules, limits, :out_of_memory, fetches, candidate)
    else => earliest
  }
}

// Tries each pairing that the rules allow. If none matches, the verdict is that of the earliest.
fn search<S: Service>(
  trace: Trace<S>,
  rules: Rules<S>,
  limits: Limits,
  forks: Int,
  earliest: Verdict<S>,
  edit has_panicked: Bool,
  edit fetches: Fetches<S>,
  fetch: fn(S.Key, Duration) -> Attempt<S> fails Interrupted,
  candidate: pure fn(S.Request, edit Replay<S>) -> S.Answer fails Halted,
) -> Verdict<S> {
  // A replay stops at each new fork, so that a panic down one side can't hide the other.
  var untried: List<List<Bool>> = [[]], gap: Reason? = none
  for _ in 1..limits.max_replays {
    choices = untried.pop() else break
    outcome = try_choices(trace, rules, limits, choices[..], edit fetches, fetch, candidate)
    if outcome is :parted(:panicked) { has_panicked = true }
    match outcome {
      :matched => return :matching
      :gave_up => return undecided_after(earliest, :too_many_comparisons)
      :crowded_out => return undecided_after(earliest, :out_of_memory)
      :forked => untried.append([choices + [true], choices + [false]])
      // Each of the other pairings might take as long.
      :parted(:out_of_time) | :unfetched(:out_of_time) =>
        return undecided_after(earliest, :out_of_time)
      // That may have been the rules' doing.
      :parted(:out_of_memory) => gap = :out_of_memory
      // Another pairing may do without that key.
      :unfetched(reason) => gap = reason
      // The candidate may have caught the halt at a fork, and then panicked. That looks like any
      // other panic, so both sides are tried as long as there could be a fork.
      :parted(:panicked) if choices.size < forks => if limits.can_try_all(forks - choices.size) {
        untried.append([choices + [true], choices + [false]])
      } else {
        gap = if forks == uncounted_forks { :too_many_comparisons } else { :too_many_replays }
      }
      :parted(_) => {}
      :new_key(_, _) => panic("a new key was neither fetched nor refused")
    }
  }

  if not untried.is_empty() { gap = :too_many_replays }
  if gap is some(reason) { undecided_after(earliest, reason) } else { earliest }
}

// Whether there are replays enough for both sides of this many forks in a row.
fn Limits.can_try_all(self, forks: Int) -> Bool {
  2.checked_pow(forks) is some(ways) and ways <= @max_replays / 2
}

// The rules and the comparing of steps use up the same limits as the candidate. So before it's
// blamed for passing one, it's replayed with next to none of that work. That gives it the same
// values, as long as the replay can't fork.
fn retry_without_rules<S: Service>(
  trace: Trace<S>,
  rules: Rules<S>,
  limits: Limits,
  passed: Reason,
  fetches: Fetches<S>,
  candidate: pure fn(S.Request, edit Replay<S>) -> S.Answer fails Halted,
) -> Verdict<S> {
  spare = (limits.cpu.micros() / micros_per_spare_comparison).clamp(0, limits.max_comparisons)
  plan = Plan<S> {
    ..plan_for(none, limits, fetches),
    max_comparisons: max(trace.steps.size, spare),
    panics_at_limit: true,
    at_new_key: if fetches.are_declared() { :panics } else { :parts },
  }

  history = if plan.allows_extras(rules) { trace.steps.size * history_bytes_per_step } else { 0 }
  roomy = limits.with_more_memory(history)
  match contain<S>(roomy, () => run_candidate(trace, rules.allowing_all(), plan, candidate)) {
    // A match says nothing here, since the rules weren't asked, and a panic may be the plan's.
    :matched
      | :parted(:panicked)
      | :forked
      | :new_key(_, _)
      | :unfetched(_)
      | :gave_up
      | :crowded_out => :undecided(passed, none)
    :parted(difference) => :diverging(difference)
  }
}

// Tries one pairing. The replay starts again after each key that's fetched, with all of its limits,
// and counts as one however often it does.
fn try_choices<S: Service>(
  trace: Trace<S>,
  rules: Rules<S>,
  limits: Limits,
  choices: [Bool]?,
  edit fetches: Fetches<S>,
  fetch: fn(S.Key, Duration) -> Attempt<S> fails Interrupted,
  candidate: pure fn(S.Request, edit Replay<S>) -> S.Answer fails Halted,
) -> Outcome<S> {
  loop {
    outcome = try_plan(trace, rules, limits, plan_for(choices, limits, fetches), candidate)
    :new_key(before, key) = outcome else return outcome
    match fetches.supply(key, limits, fetch) {
      :fetched => {}
      :refused => return :parted(:unrecorded(before, :lookup(key)))
      :failed(reason) => return :unfetched(reason)
    }
  }
}

// A candidate may catch the halt of a replay that gave up or asked for a fetch, and then panic. So
// where a replay could do either, a panic only counts if it also happens in one that can't.
fn try_plan<S: Service>(
  trace: Trace<S>,
  rules: Rules<S>,
  limits: Limits,
  plan: Plan<S>,
  candidate: pure fn(S.Request, edit Replay<S>) -> S.Answer fails Halted,
) -> Outcome<S> {
  outcome = contain<S>(limits, () => run_candidate(trace, rules, plan, candidate))
  if outcome is not :parted(:panicked) { return outcome }
  if not plan.may_give_up(trace.steps.size, rules) { return outcome }

  asks = plan.at_new_key is :asks
  unhalted = Plan {
    ..plan,
    max_comparisons: Size.max_items(),
    at_new_key: if asks { :runs_out_of_memory } else { :parts },
  }

  bounded = Limits { ..limits, memory: min(limits.memory, impossible_memory / 2) }
  match contain<S>(bounded, () => run_candidate(trace, rules, unhalted, candidate)) {
    :parted(:panicked) => :parted(:panicked)
    :parted(:out_of_memory) | :crowded_out if asks => :unfetched(:panicked_at_halt)
    else => :gave_up
  }
}

// The first `count` records of a stream, which all match but for those at these positions.
internal data Screened { count: Size = 0, doubtful: List<Size> = [] }

// Replays as many of the records in `stream` as `screening_time` allows, and at least one. They're
// isolated together, since that can cost more than a replay. Returns none if they were stopped,
// which says nothing about any one of them.
internal fn screen<S: Service>(
  stream: [u8],
  rules: Rules<S>,
  limits: Limits,
  candidate: pure fn(S.Request, edit Replay<S>) -> S.Answer fails Halted,
) -> Screened? {
  some(limits.brief().isolate_without_yielding(() => tasks.limit_waits(screening_time, () => {
    var inputs = Replay<S>.quick(rules, limits.max_comparisons), screened = Screened {}, at = 0
    while next_record(stream, edit at) is some(body) {
      if body.size > limits.memory / decoded_bytes_per_byte
          or not inputs.matches_quickly(body, candidate) {
        screened.doubtful.push(screened.count)
      }

      // To read the clock after every replay would slow the quick ones.
      screened.count += 1
      if screened.count.is_power_of_two() and tasks.deadline_left() == 0s { break }
    }

    screened
  }))) catch tasks.StopReport(_) {
    none
  }
}

fn Limits.with_more_memory(self, bytes: Int) -> Limits {
  Limits { ..self, memory: min(@memory + bytes, Size.max_items()) }
}

internal fn Limits.brief(self) -> Limits {
  Limits { ..self, cpu: min(@cpu, max_cpu_without_yielding) }
}

// Runs `work` so that a panic or a limit stops nothing else. Work that may be long yields, so
// that it can be canceled. For the rest, that would cost more than most replays.
internal fn Limits.isolate<R: Copy + Owned>(self, work: concurrent fn() -> R) -> R {
  if @cpu <= max_cpu_without_yielding { return @isolate_without_yielding(work) }

  tasks.isolated_yielding(@for_task(), forever, work)
}

// Work that uses the host's ports has to call this, since the runtime can't make it yield.
internal fn Limits.isolate_without_yielding<R: Copy + Owned>(
  self,
  work: concurrent fn() -> R,
) -> R {
  tasks.isolated(limits: @for_task(), work)
}

fn Limits.for_task(self) -> tasks.Limits {
  tasks.Limits { cpu: :total(@cpu), memory: @memory, stop_after_cancel: 0s }
}

internal fn contain<S: Service>(limits: Limits, run: concurrent fn() -> Outcome<S>) -> Outcome<S> {
  limits.isolate(run) catch tasks.StopReport(stop) {
    match stop.reason {
      :panic => :parted(:panicked)
      :cpu => :parted(:out_of_time)
      :memory => if stop.out_of_shared_memory { :crowded_out } else { :parted(:out_of_memory) }
      :canceled | :shutdown => fail Interrupted {}
    }
  }
}
