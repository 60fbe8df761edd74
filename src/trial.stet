// One request that's being judged, and the ways to replay it. Each replay is kept to the limits, so
// that a broken candidate can't harm the process.

import tasks
import ./divergence { Difference }
import ./fetches { Attempt, Fetches }
import ./limits { Interrupted, Limits }
import ./replay {
  AtNewKey, Halted, Outcome, Plan, Replay, impossible_memory, run_candidate, run_turns,
}
import ./rules { Rules }
import ./service { Service }
import ./trace { Trace }
import ./undecided { Reason }

// What a replay that allows extra lookups takes to list its used steps, as that list grows.
const history_bytes_per_step = 32

// A comparison takes nanoseconds, so one for each 10 µs is too few to use up a limit on CPU time.
const micros_per_spare_comparison = 10

internal type Trial<S: Service> {
  pub readonly trace: read Trace<S>,
  pub readonly limits: Limits,
  declared: read Rules<S>,
  // These replace the declared rules once one of those is found to be faulty.
  lenient: Rules<S>? = none,
  at_new_key: AtNewKey = :parts,
  pub readonly fetches: Fetches<S> = Fetches.new(),
}

internal fn Trial.new(trace: Trace<S>, rules: Rules<S>, limits: Limits) -> Trial<S> {
  Trial { trace, limits, declared: rules }
}

internal fn Trial.rules(self) -> read Rules<S> {
  if @lenient is some(rules) { rules } else { @declared }
}

// From now on, a replay halts at a key that isn't in the record, so that it can be fetched.
internal fn Trial.allow_fetching(edit self) { @at_new_key = :asks }

// From now on, replays are under these rules. Nothing is fetched for a call that the candidate only
// comes to that way, and `fault` is the reason.
internal fn Trial.relax(edit self, take lenient: Rules<S>, fault: Reason) {
  @lenient = lenient
  @fetches.stop(fault)
}

internal fn Trial.is_relaxed(self) -> Bool { @lenient is not none }

internal fn Trial.allows_extras(self) -> Bool { @plan(none).allows_extras(@rules()) }

// ## Trying a pairing

// What came of one way to pair the candidate's calls with the steps, after any fetches.
internal type Tried<S: Service> =
  | matched
  | parted(Difference<S>)
  // A call could be given either of two values, and the choices don't say which.
  | forked
  // The candidate asked for a key that couldn't be fetched.
  | unfetched(Reason)
  // It was stopped through no fault of the candidate's.
  | cut_short(Reason)

// `choices` are those of a Plan.
internal fn Trial.try_pairing(
  self,
  choices: [Bool]?,
  candidate: pure fn(S.Request, edit Replay<S>) -> S.Answer fails Halted,
) -> Tried<S> {
  @conclude(@replay(@plan(choices), @limits, candidate), choices, candidate)
}

// The replay starts again after each key that's fetched, with all of its limits, and counts as one
// however often it does.
internal fn Trial.try_pairing_and_fetch(
  edit self,
  choices: [Bool]?,
  candidate: pure fn(S.Request, edit Replay<S>) -> S.Answer fails Halted,
  may_fetch: pure fn(S.Key) -> Bool uses nothing,
  fetch: fn(S.Key, Duration) -> Attempt<S> fails Interrupted,
) -> Tried<S> {
  loop {
    outcome = @replay(@plan(choices), @limits, candidate)
    if outcome is :new_key(_, key) {
      match @fetches.supply(key, @limits, may_fetch, fetch) {
        :fetched => continue
        :failed(reason) => return :unfetched(reason)
        :refused => {}
      }
    }

    return @conclude(outcome, choices, candidate)
  }
}

// Takes the outcome of a pairing's last replay.
fn Trial.conclude(
  self,
  take outcome: Outcome<S>,
  choices: [Bool]?,
  candidate: pure fn(S.Request, edit Replay<S>) -> S.Answer fails Halted,
) -> Tried<S> {
  match take outcome {
    :matched => :matched
    :parted(:panicked) => @confirm_panic(@plan(choices), candidate)
    :parted(difference) => :parted(difference)
    :new_key(before, key) => :parted(:unrecorded(before, :lookup(key)))
    :forked => :forked
    :gave_up => :cut_short(:too_many_comparisons)
    :crowded_out => :cut_short(:out_of_memory)
  }
}

// A candidate may catch the halt of a replay that gave up or asked for a fetch, and then panic. So
// where a replay could do either, a panic only counts if it also happens in one that can't.
fn Trial.confirm_panic(
  self,
  plan: Plan<S>,
  candidate: pure fn(S.Request, edit Replay<S>) -> S.Answer fails Halted,
) -> Tried<S> {
  asks = plan.may_halt_for_fetch()
  if not asks and not plan.may_give_up(@trace.steps.size, @rules()) { return :parted(:panicked) }

  unhalted = Plan {
    ..plan,
    max_comparisons: Size.max_items(),
    at_new_key: if asks { :runs_out_of_memory } else { :parts },
  }

  bounded = Limits { ..@limits, memory: min(@limits.memory, impossible_memory / 2) }
  match @replay(unhalted, bounded, candidate) {
    :parted(:panicked) => :parted(:panicked)
    :parted(:out_of_memory) | :crowded_out if asks => :unfetched(:panicked_at_halt)
    else => :cut_short(:too_many_comparisons)
  }
}

// ## Finding out whose fault it was

// The rules and the comparing of steps use up the same limits as the candidate. So before it's
// blamed for passing one, it's replayed with next to none of that work. That gives it the same
// values, as long as the replay can't fork. Returns none if this shows no fault of the candidate's.
internal fn Trial.difference_without_rules(
  self,
  candidate: pure fn(S.Request, edit Replay<S>) -> S.Answer fails Halted,
) -> Difference<S>? {
  steps = @trace.steps.size
  spare = (@limits.cpu.micros() / micros_per_spare_comparison).clamp(0, @limits.max_comparisons)
  plan = Plan<S> {
    ..@plan(none),
    max_comparisons: max(steps, spare),
    panics_at_limit: true,
    at_new_key: if @at_new_key is :asks { :panics } else { :parts },
  }

  roomy =
    @limits.with_more_memory(if @allows_extras() { steps * history_bytes_per_step } else { 0 })
  match contain<S>(roomy, () => run_candidate(@trace, @rules().allowing_all(), plan, candidate)) {
    // A match says nothing here, since the rules weren't asked, and a panic may be the plan's.
    :matched | :parted(:panicked) | :forked | :new_key(_, _) | :gave_up | :crowded_out => none
    :parted(difference) => difference
  }
}

// Replays the earliest pairing, and ends it after this many of `run_turns`' turns.
internal fn Trial.replay_turns(
  self,
  turns: Size,
  candidate: pure fn(S.Request, edit Replay<S>) -> S.Answer fails Halted,
) -> Outcome<S> {
  contain<S>(@limits, () => run_turns(@trace, @rules(), @plan(none), turns, candidate))
}

// ## One replay

fn Trial.plan(self, choices: [Bool]?) -> Plan<S> {
  Plan {
    choices,
    max_comparisons: @limits.max_comparisons,
    fetched: @fetches.values,
    at_new_key: @at_new_key,
  }
}

fn Trial.replay(
  self,
  plan: Plan<S>,
  limits: Limits,
  candidate: pure fn(S.Request, edit Replay<S>) -> S.Answer fails Halted,
) -> Outcome<S> {
  contain<S>(limits, () => run_candidate(@trace, @rules(), plan, candidate))
}

fn contain<S: Service>(limits: Limits, run: concurrent fn() -> Outcome<S>) -> Outcome<S> {
  limits.isolate(run) catch tasks.StopReport(stop) {
    match stop.reason {
      :panic => :parted(:panicked)
      :cpu => :parted(:out_of_time)
      :memory => if stop.out_of_shared_memory { :crowded_out } else { :parted(:out_of_memory) }
      :canceled | :shutdown => fail Interrupted {}
    }
  }
}
