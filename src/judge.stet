// Gives the verdict on one request, and keeps a broken candidate from harming the process.

import tasks
import ./blame { panics_in_followers_turn, vet_rules }
import ./divergence { Difference }
import ./repeats { most_forks, uncounted_forks }
import ./replay { Halted, Outcome, Plan, Replay, run_candidate }
import ./rules { Rules }
import ./service { Service }
import ./trace { Trace, next_record }
import ./undecided { Reason }

// This keeps slow requests from adding up to the limit on CPU time, or holding up a cancel.
const screening_time = 1ms

// How long a replay may keep the thread from its other tasks, such as the timer for `drain_time`. A
// batch can't yield to them, so one that takes longer is stopped.
const max_cpu_without_yielding = 1s

// A generous guess at what a record grows to. Screening leaves one alone if decoding it might use
// up the candidate's memory.
const decoded_bytes_per_byte = 64

// What a replay that allows extra lookups takes to list its used steps, as that list grows.
const history_bytes_per_step = 32

// A comparison takes nanoseconds, so one for each 10 µs is too few to use up a limit on CPU time.
const micros_per_spare_comparison = 10

// What the follower may spend on one request.
pub data Limits {
  // A replay that passes either of these is stopped. The request diverges if the candidate passes
  // one without the rules' help, and is otherwise undecided. CPU time is sampled, so allow at least
  // 50 ms.
  cpu: Duration = 1s,
  memory: Size = 64 << 20,
  // A request is skipped as undecided if it needs more replays than this, or if one replay compares
  // more steps than this.
  max_replays: Size where it >= 2 = 1000,
  max_comparisons: Size = 10_000_000,
}

// A difference is the one that was found when each call got its earliest allowed value.
internal type Verdict<S: Service> =
  | matching
  | diverging(Difference<S>)
  | undecided(Reason, Difference<S>?)

fn Verdict.difference(self) -> Difference<S>? {
  match self {
    :matching => none
    :diverging(difference) => difference
    :undecided(_, possible) => possible
  }
}

// A limit that the earliest replay passed is left out, since the rules may have used it up.
fn undecided_after<S: Service>(earliest: Difference<S>, reason: Reason) -> Verdict<S> {
  :undecided(reason, if earliest is :out_of_time | :out_of_memory { none } else { earliest })
}

// The follower was canceled, or the process is shutting down.
internal data Interrupted {}

// Why a request is undecided when the follower's own work on it is stopped. `culprit` is the
// reason if that was a panic.
internal fn reason_for_stop(stop: tasks.StopReport, culprit: Reason) -> Reason {
  match stop.reason {
    :panic => culprit
    :cpu => :out_of_time
    :memory => :out_of_memory
    :canceled | :shutdown => fail Interrupted {}
  }
}

internal type Decoded<S: Service> = trace(Trace<S>) | unreadable | undecided

// A service's types may have code of their own for reading, so this is kept to the limits too. The
// memory that the trace takes isn't the candidate's, and is allowed on top.
internal fn read_trace<S: Service>(body: [u8], limits: Limits) -> Decoded<S> {
  recorded = limits.with_more_memory(body.size * decoded_bytes_per_byte)
      .isolate(() => Trace<S>.decode(body)) catch tasks.StopReport(stop) {
    match stop.reason {
      :panic => none
      :cpu | :memory => return :undecided
      :canceled | :shutdown => fail Interrupted {}
    }
  }

  :trace(recorded else return :unreadable)
}

// A replay that panics is first taken for the candidate's fault. If a rule might have panicked, the
// request only diverges if it still does when that rule allows everything.
internal fn judge_request<S: Service>(
  trace: Trace<S>,
  rules: Rules<S>,
  limits: Limits,
  candidate: pure fn(S.Request, edit Replay<S>) -> S.Answer fails Halted,
) -> Verdict<S> {
  var has_panicked = false
  verdict = try_pairings(trace, rules, limits, limits.max_comparisons, edit has_panicked, candidate)
  if verdict is :matching or not has_panicked { return verdict }

  vetted = vet_rules(rules, trace.steps, limits)
  fault = vetted.fault else return verdict

  earliest_panicked = verdict.difference() is some(:panicked)
  if earliest_panicked
      and panics_in_followers_turn(trace, rules, limits, limits.earliest_plan(), candidate) {
    return :undecided(:rule_panicked, none)
  }

  // The lenient rules let any step move, so only comparing every pair can rule out a repeat.
  all_pairs = max(limits.max_comparisons, trace.steps.size * trace.steps.size)
  possible = if earliest_panicked { none } else { verdict.difference() }
  match try_pairings(trace, vetted.lenient, limits, all_pairs, edit has_panicked, candidate) {
    :diverging(:panicked) if earliest_panicked => :diverging(:panicked)
    :diverging(_) if not earliest_panicked and verdict is :diverging(_) => verdict
    :diverging(_) | :matching => :undecided(fault, possible)
    :undecided(reason, _) => :undecided(reason, possible)
  }
}

fn Limits.earliest_plan<S: Service>(self) -> Plan<S> {
  Plan { choices: none, max_comparisons: @max_comparisons }
}

// A request matches if any pairing that the rules allow gives the live answer. There can be several
// when the live version repeated a call and got different values, since the record can't say which
// of those the candidate skipped or moved. If none matches, the difference is that of the earliest.
fn try_pairings<S: Service>(
  trace: Trace<S>,
  rules: Rules<S>,
  limits: Limits,
  comparisons_for_repeats: Size,
  edit has_panicked: Bool,
  candidate: pure fn(S.Request, edit Replay<S>) -> S.Answer fails Halted,
) -> Verdict<S> {
  difference = match try_plan(trace, rules, limits, limits.earliest_plan(), candidate) {
    :matched => return :matching
    :gave_up => return :undecided(:too_many_comparisons, none)
    :crowded_out => return :undecided(:out_of_memory, none)
    :forked => panic("a replay forked with no choices to follow")
    :new_key(_, _) => panic("a replay asked for a fetch with no rule on fetching")
    :parted(found) => found
  }

  if difference is :panicked { has_panicked = true }
  forks = limits.isolate(
    () => most_forks(trace.steps, rules, comparisons_for_repeats)
  ) catch tasks.StopReport(stop) {
    // If it was a rule that panicked, `judge_request` finds that out.
    if stop.reason is :panic { has_panicked = true }
    return undecided_after(difference, reason_for_stop(stop, :type_panicked))
  }

  if forks > 0 {
    return search(trace, rules, limits, forks, difference, edit has_panicked, candidate)
  }

  match difference {
    :out_of_time => retry_without_rules(trace, rules, limits, :out_of_time, candidate)
    :out_of_memory => retry_without_rules(trace, rules, limits, :out_of_memory, candidate)
    else => :diverging(difference)
  }
}

// Tries each pairing that the rules allow. If none matches, the request diverges by `difference`.
fn search<S: Service>(
  trace: Trace<S>,
  rules: Rules<S>,
  limits: Limits,
  forks: Int,
  difference: Difference<S>,
  edit has_panicked: Bool,
  candidate: pure fn(S.Request, edit Replay<S>) -> S.Answer fails Halted,
) -> Verdict<S> {
  // A replay stops at each new fork, so that a panic down one side can't hide the other.
  var untried: List<List<Bool>> = [[]], gap: Reason? = none
  for _ in 1..limits.max_replays {
    choices = untried.pop() else break
    plan = Plan<S> { choices: choices[..], max_comparisons: limits.max_comparisons }
    outcome = try_plan(trace, rules, limits, plan, candidate)
    if outcome is :parted(:panicked) { has_panicked = true }
    match outcome {
      :matched => return :matching
      :gave_up => return undecided_after(difference, :too_many_comparisons)
      :crowded_out => return undecided_after(difference, :out_of_memory)
      :forked => untried.append([choices + [true], choices + [false]])
      // Each of the other pairings might take as long.
      :parted(:out_of_time) => return undecided_after(difference, :out_of_time)
      // That may have been the rules' doing.
      :parted(:out_of_memory) => gap = :out_of_memory
      // The candidate may have caught the halt at a fork, and then panicked. That looks like any
      // other panic, so both sides are tried as long as there could be a fork.
      :parted(:panicked) if choices.size < forks => if limits.can_try_all(forks - choices.size) {
        untried.append([choices + [true], choices + [false]])
      } else {
        gap = if forks == uncounted_forks { :too_many_comparisons } else { :too_many_replays }
      }
      :parted(_) => {}
      :new_key(_, _) => panic("a replay asked for a fetch with no rule on fetching")
    }
  }

  if not untried.is_empty() { gap = :too_many_replays }
  if gap is some(reason) { undecided_after(difference, reason) } else { :diverging(difference) }
}

// Whether there are replays enough for both sides of this many forks in a row.
fn Limits.can_try_all(self, forks: Int) -> Bool {
  2.checked_pow(forks) is some(ways) and ways <= @max_replays / 2
}

// The rules and the comparing of steps use up the same limits as the candidate. So before it's
// blamed for passing one, it's replayed with next to none of that work. That gives it the same
// values, as long as the replay can't fork.
fn retry_without_rules<S: Service>(
  trace: Trace<S>,
  rules: Rules<S>,
  limits: Limits,
  passed: Reason,
  candidate: pure fn(S.Request, edit Replay<S>) -> S.Answer fails Halted,
) -> Verdict<S> {
  spare = (limits.cpu.micros() / micros_per_spare_comparison).clamp(0, limits.max_comparisons)
  plan = Plan<S> {
    choices: none,
    max_comparisons: max(trace.steps.size, spare),
    panics_at_limit: true,
  }

  history = if plan.allows_extras(rules) { trace.steps.size * history_bytes_per_step } else { 0 }
  roomy = limits.with_more_memory(history)
  match contain<S>(roomy, () => run_candidate(trace, rules.allowing_all(), plan, candidate)) {
    // A match says nothing here, since the rules weren't asked, and a panic may be the plan's.
    :matched | :parted(:panicked) | :forked | :new_key(_, _) | :gave_up | :crowded_out =>
      :undecided(passed, none)
    :parted(difference) => :diverging(difference)
  }
}

// A candidate may catch the halt of a replay that gave up, and then panic. So where a replay could
// give up, a panic only counts if it also happens with no limit on comparisons.
fn try_plan<S: Service>(
  trace: Trace<S>,
  rules: Rules<S>,
  limits: Limits,
  plan: Plan<S>,
  candidate: pure fn(S.Request, edit Replay<S>) -> S.Answer fails Halted,
) -> Outcome<S> {
  outcome = contain<S>(limits, () => run_candidate(trace, rules, plan, candidate))
  if outcome is not :parted(:panicked) { return outcome }
  if not plan.may_give_up(trace.steps.size, rules) { return outcome }

  unlimited = Plan { ..plan, max_comparisons: Size.max_items() }
  again = contain<S>(limits, () => run_candidate(trace, rules, unlimited, candidate))
  if again is :parted(:panicked) { again } else { :gave_up }
}

// The first `count` records of a stream, which all match but for those at these positions.
internal data Screened { count: Size = 0, doubtful: List<Size> = [] }

// Replays as many of the records in `stream` as `screening_time` allows, and at least one. They're
// isolated together, since that can cost more than a replay. Returns none if they were stopped,
// which says nothing about any one of them.
internal fn screen<S: Service>(
  stream: [u8],
  rules: Rules<S>,
  limits: Limits,
  candidate: pure fn(S.Request, edit Replay<S>) -> S.Answer fails Halted,
) -> Screened? {
  some(limits.brief().isolate_without_yielding(() => tasks.limit_waits(screening_time, () => {
    var inputs = Replay<S>.quick(rules, limits.max_comparisons), screened = Screened {}, at = 0
    while next_record(stream, edit at) is some(body) {
      if body.size > limits.memory / decoded_bytes_per_byte
          or not inputs.matches_quickly(body, candidate) {
        screened.doubtful.push(screened.count)
      }

      // To read the clock after every replay would slow the quick ones.
      screened.count += 1
      if screened.count.is_power_of_two() and tasks.deadline_left() == 0s { break }
    }

    screened
  }))) catch tasks.StopReport(_) {
    none
  }
}

fn Limits.with_more_memory(self, bytes: Int) -> Limits {
  Limits { ..self, memory: min(@memory + bytes, Size.max_items()) }
}

internal fn Limits.brief(self) -> Limits {
  Limits { ..self, cpu: min(@cpu, max_cpu_without_yielding) }
}

// Runs `work` so that a panic or a limit stops nothing else. Work that may be long yields, so
// that it can be canceled. For the rest, that would cost more than most replays.
fn Limits.isolate<R: Copy + Owned>(self, work: concurrent fn() -> R) -> R {
  if @cpu <= max_cpu_without_yielding { return @isolate_without_yielding(work) }

  tasks.isolated_yielding(@for_task(), forever, work)
}

// Work that uses the host's ports has to call this, since the runtime can't make it yield.
internal fn Limits.isolate_without_yielding<R: Copy + Owned>(
  self,
  work: concurrent fn() -> R,
) -> R {
  tasks.isolated(limits: @for_task(), work)
}

fn Limits.for_task(self) -> tasks.Limits {
  tasks.Limits { cpu: :total(@cpu), memory: @memory, stop_after_cancel: 0s }
}

internal fn contain<S: Service>(limits: Limits, run: concurrent fn() -> Outcome<S>) -> Outcome<S> {
  limits.isolate(run) catch tasks.StopReport(stop) {
    match stop.reason {
      :panic => :parted(:panicked)
      :cpu => :parted(:out_of_time)
      :memory => if stop.out_of_shared_memory { :crowded_out } else { :parted(:out_of_memory) }
      :canceled | :shutdown => fail Interrupted {}
    }
  }
}
