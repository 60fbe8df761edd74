// Answers a candidate's calls from a decoded trace, and says where the two part.
//
// Each call is paired with a step of its own. A pairing is allowed if the rules let every two steps
// that were asked for out of order swap, and let every step that's left over be skipped.
//
// A lookup for which no step is left is an extra one. It has no part in the pairing.

import ./codec { is_same }
import ./pairing {
  is_allowed, is_step_for, may_come_next, may_leave_out, may_leave_rest, may_swap,
  treats_repeats_alike,
}
import ./repeats { is_interchangeable }
import ./replay { Halted, Outcome, Plan, impossible_memory }
import ./rules { Rules }
import ./service { Inputs, Service }
import ./trace { Call, Step }

pub unique type TraceReplay<S: Service> {
  steps: [Step<S>],
  rules: read Rules<S>,
  plan: Plan<S>,
  // The unused steps are those in `passed`, which is in order, and all from `next` on. So a call
  // that comes in the recorded order takes one comparison.
  next: Size = 0,
  passed: List<Size> = [],
  forks: Size = 0,
  comparisons: Size = 0,
  extras: Size = 0,
  // The used steps, in the order of their calls. Only extra lookups need this.
  keeps_history: Bool,
  history: List<Size> = [],
  halted_with: Outcome<S>? = none,
  // The calls that have been given steps, and the step that each was given.
  calls: ProofOnly<List<Call<S>>> = proof_only([]),
  paired: ProofOnly<List<Size>> = proof_only([]),
}
  // The rules allow every call that has been answered.
  claim if treats_repeats_alike(@steps, @rules) { is_allowed(@steps, @rules, @calls, @paired) }
  claim @halted_with is not some(:matched)
  claim @next <= @steps.size and every at in @passed { at < @next }
  claim every n, at in @passed {
    every before in 0..n { @passed[before] < at }
  }
  claim every at: Size { @paired.has(at) == (at < @next and not @passed.has(at)) }

internal fn TraceReplay.new(steps: [Step<S>], rules: Rules<S>, plan: Plan<S>) -> TraceReplay<S> {
  TraceReplay { steps, rules, plan, keeps_history: plan.allows_extras(rules) }
}

pub TraceReplay<S> is Inputs<S> {
  fn now(edit self) -> Moment fails Halted {
    claim if succeeds {
      @calls == old @calls + [:clock] and @last_step() is :clock(reading) and reading == result
    }

    at = @pair(:clock) else @refuse(:clock)
    :clock(reading) = @steps[at] else panic("a clock reading was paired with a lookup")
    reading
  }

  fn lookup(edit self, key: S.Key) -> S.Value fails Halted {
    claim if succeeds {
      identical(@calls, old @calls + [:lookup(key)])
        and @last_step() is :lookup(_, value)
        and identical(value, result)
    }

    at = @pair(:lookup(key)) else return @extra_lookup(key)
    :lookup(_, value) = @steps[at] else panic("a lookup was paired with a clock reading")
    value
  }
}

spec fn TraceReplay.last_step(self) -> Step<S>? { @steps.get(try @paired.last()) }

// Uses up a step that answers `call`, and returns its index, or none if no such step is left.
fn TraceReplay.pair(edit self, call: Call<S>) -> Size? {
  claim if succeeds {
    @halted_with is none and match result {
      some(at) => @paired == old @paired + [at] and identical(@calls, old @calls + [call])
      none => identical(self, TraceReplay { ..old self, comparisons: @comparisons })
        and every at in 0..@steps.size { not @is_free_for(call, at) }
    }
  } else {
    @halted_with is not none
  }

  // A call is only called a difference if the rules allow it none of the steps.
  claim if old @halted_with is none
      and @halted_with is some(:parted(_))
      and treats_repeats_alike(@steps, @rules) {
    every at, step in @steps {
      not (is_step_for(step, call) and may_come_next(@steps, @rules, @paired, at))
    }
  }

  // Nor is it refused for another reason, unless it's past the limit or has a choice to make.
  claim if old @halted_with is none {
    match @halted_with {
      some(:gave_up) => old @comparisons > @plan.max_comparisons
      some(:forked) => @plan.choices is not none
      else => true
    }
  }

  // A halt is final, so the candidate can't undo one by catching it.
  claim if old @halted_with is not none { fails and identical(self, old self) }

  if @halted_with is not none { fail Halted {} }
  if @comparisons > @plan.max_comparisons {
    if @plan.panics_at_limit { panic("a replay compared too many steps, so it's undecided") }
    @halt(:gave_up)
  }

  first = try @find_unused(call, from: 0)
  var at = first
  if @last_blocker(first) is some(blocker) {
    // The candidate may have skipped that step, and be asking for a repeat of it.
    at = @find_unused(call, from: blocker + 1) else @halt(:parted(:out_of_order(first, blocker)))
  }

  if @plan.choices is some(choices) { at = @choose_repeat(call, at, choices) }
  @mark_used(at, call)
  at
}

// Answers a lookup for which no step is left.
fn TraceReplay.extra_lookup(edit self, key: S.Key) -> S.Value {
  if @find_fetched(key) is some(at) {
    @extras += 1
    return @plan.fetched[at].value
  }

  at = @last_used_for(:lookup(key)) else @halt_at_new_key(key)
  :lookup(recorded, value) = @steps[at] else panic("a lookup was paired with a clock reading")

  // Equal keys may differ, and it's the record's that blame.stet tries the rule on.
  if not @rules.may_repeat(recorded) { @refuse(:lookup(key)) }
  @extras += 1
  value
}

fn TraceReplay.find_fetched(edit self, key: S.Key) -> Size? {
  for at, fetched in @plan.fetched {
    @comparisons += 1
    if is_same(key, fetched.key) { return at }
  }

  none
}

fn TraceReplay.last_used_for(edit self, call: Call<S>) -> Size? {
  for at in reverse @history {
    @comparisons += 1
    if answers(@steps[at], call) { return at }
  }

  none
}

fn TraceReplay.halt_at_new_key(edit self, key: S.Key) -> never {
  match @plan.at_new_key {
    :parts => @refuse(:lookup(key))
    :asks => @halt(:new_key(@calls_answered(), key))
    :panics => panic("a replay came to a key that wasn't fetched, so it's undecided")
    :runs_out_of_memory => {
      var hoard = List<u8>()
      hoard.reserve(impossible_memory)
      panic("a replay had no limit on its memory")
    }
  }
}

fn TraceReplay.refuse(edit self, call: Call<S>) -> never {
  @halt(:parted(:unrecorded(@calls_answered(), call)))
}

fn TraceReplay.calls_answered(self) -> Size { @next - @passed.size + @extras }

// Picks among `earliest` and its later repeats that had other values. One with the same value
// needn't be tried, since the earlier step leaves the rest of the calls at least as free.
fn TraceReplay.choose_repeat(edit self, call: Call<S>, earliest: Size, choices: [Bool]) -> Size {
  proved require @is_free_for(call, earliest)
  claim if succeeds { result >= earliest and @is_free_for(call, result) }
  claim identical(self, TraceReplay {
    ..old self,
    forks: @forks,
    comparisons: @comparisons,
    halted_with: if succeeds { old @halted_with } else { :forked },
  })

  step = @steps[earliest]
  if not @rules.allow_skipping(step) and not @rules.allow_swapping(step, step) { return earliest }

  var chosen = earliest, from = earliest + 1
  while @find_unused(call, from) is some(repeat) {
    invariant from > earliest and chosen >= earliest and @is_free_for(call, chosen)

    from = repeat + 1
    if is_interchangeable(@steps[repeat], @steps[chosen]) { continue }

    moves_on = choices.get(@forks) else @halt(:forked)
    @forks += 1
    if not moves_on { break }
    chosen = repeat
  }

  chosen
}

fn TraceReplay.halt(edit self, take outcome: Outcome<S>) -> never {
  proved require outcome is not :matched

  @halted_with = outcome
  fail Halted {}
}

spec fn TraceReplay.is_free_for(self, call: Call<S>, at: Int) -> Bool {
  0 <= at < @steps.size and not @paired.has(at) and is_step_for(@steps[at], call)
}

fn TraceReplay.find_unused(edit self, call: Call<S>, from: Size) -> Size? {
  claim if result is some(at) { at >= from and @is_free_for(call, at) }
  claim every at in from..(result else @steps.size) { not @is_free_for(call, at) }
  claim identical(self, TraceReplay { ..old self, comparisons: @comparisons })

  for at in @passed {
    @comparisons += 1
    if at >= from and answers(@steps[at], call) { return at }
  }

  for at in max(from, @next)..@steps.size {
    @comparisons += 1
    if answers(@steps[at], call) { return at }
  }

  none
}

// The last used step that was recorded after `wanted`, and may not swap with it.
fn TraceReplay.last_blocker(edit self, wanted: Size) -> Size? {
  proved require wanted < @steps.size
  claim if result is some(at) {
    wanted < at < @steps.size
      and @paired.has(at)
      and not may_swap(@rules, @steps[wanted], @steps[at])
  }

  claim every at in (result else wanted) + 1..@steps.size {
    if @paired.has(at) { may_swap(@rules, @steps[wanted], @steps[at]) }
  }

  claim identical(self, TraceReplay { ..old self, comparisons: @comparisons })

  var passed_left = @passed.size
  for at in reverse wanted + 1..@next {
    invariant every n, unused in @passed { (n < passed_left) == (unused < at) }

    @comparisons += 1
    if passed_left > 0 and @passed[passed_left - 1] == at {
      passed_left -= 1
    } else if not @rules.allow_swapping(@steps[wanted], @steps[at]) {
      return at
    }
  }

  none
}

fn TraceReplay.mark_used(edit self, at: Size, call: Call<S>) {
  proved require @is_free_for(call, at)
  proved require if treats_repeats_alike(@steps, @rules) {
    may_come_next(@steps, @rules, @paired, at)
  }

  claim @paired == old @paired + [at] and identical(@calls, old @calls + [call])

  if at < @next {
    _ = @passed.remove(@passed.partition_point(each => each < at))
  } else {
    for earlier in @next..at { @passed.push(earlier) }
    @next = at + 1
  }

  if @keeps_history { @history.push(at) }
  @calls = proof_only(@calls + [call])
  @paired = proof_only(@paired + [at])
}

// Judges the candidate once it has ended. `given` is its answer, or none if it failed.
internal fn TraceReplay.outcome(self, given: S.Answer?, live: S.Answer) -> Outcome<S> {
  // It matches exactly when it was never halted, it may leave out what it didn't ask for, and it
  // gave the live answer.
  claim (result is :matched)
    == (@halted_with is none
      and may_leave_rest(@steps, @rules, @paired)
      and given is some(answer)
      and is_same(answer, live))
  claim if @halted_with is some(reason) { identical(result, reason) }
  claim if @halted_with is none and result is :parted(:unused(at)) {
    at < @steps.size and not @paired.has(at) and not may_leave_out(@rules, @steps[at])
  }

  if @halted_with is some(outcome) { return outcome }

  answer = given else panic("the candidate made up a Halted")
  if @first_required_step() is some(at) { return :parted(:unused(at)) }
  if is_same(answer, live) { :matched } else { :parted(:answer(answer)) }
}

// The first unused step that may not be skipped.
fn TraceReplay.first_required_step(self) -> Size? {
  claim match result {
    some(at) => at < @steps.size and not @paired.has(at) and not may_leave_out(@rules, @steps[at])
    none => may_leave_rest(@steps, @rules, @paired)
  }

  for at in @passed {
    if not @rules.allow_skipping(@steps[at]) { return at }
  }

  for at in @next..@steps.size {
    if not @rules.allow_skipping(@steps[at]) { return at }
  }

  none
}

fn answers<S: Service>(step: Step<S>, call: Call<S>) -> Bool {
  match step {
    :clock(_) => call is :clock
    :lookup(key, _) => call is :lookup(wanted) and is_same(wanted, key)
  }
}
