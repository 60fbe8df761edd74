// Answers a candidate's calls from a decoded trace, and says where the two part.
//
// Each call is paired with a step of its own. A pairing is allowed if the rules let every two steps
// that were asked for out of order swap, and let every step that's left over be skipped.
//
// A lookup for which no step is left is an extra one. It has no part in the pairing.

import ./codec { is_same }
import ./pairing {
  is_allowed, is_fetched, is_recorded, is_step_for, is_used_up, may_ask_again, may_come_next,
  may_leave_out, may_leave_rest, may_swap, treats_repeats_alike,
}
import ./repeats { is_interchangeable }
import ./replay { Halted, Outcome, Plan, impossible_memory }
import ./rules { Rules }
import ./service { Inputs, Service }
import ./trace { Call, Step }

pub unique type TraceReplay<S: Service> {
  steps: [Step<S>],
  rules: read Rules<S>,
  plan: Plan<S>,
  // The unused steps are those in `passed`, which is in order, and all from `next` on. So a call
  // that comes in the recorded order takes one comparison.
  next: Size = 0,
  passed: List<Size> = [],
  forks: Size = 0,
  comparisons: Size = 0,
  extras: Size = 0,
  // The used steps, in the order of their calls. Only extra lookups need this.
  keeps_history: Bool,
  history: List<Size> = [],
  halted_with: Outcome<S>? = none,
  // The calls that have been given steps, and the step that each was given.
  calls: ProofOnly<List<Call<S>>> = proof_only([]),
  paired: ProofOnly<List<Size>> = proof_only([]),
}
  // The rules allow every call that has been answered.
  claim if treats_repeats_alike(@steps, @rules) { is_allowed(@steps, @rules, @calls, @paired) }
  claim @halted_with is not some(:matched)
  claim @next <= @steps.size and every at in @passed { at < @next }
  claim every n, at in @passed {
    every before in 0..n { @passed[before] < at }
  }
  claim every at: Size { @paired.has(at) == (at < @next and not @passed.has(at)) }
  claim @keeps_history == @plan.allows_extras(@rules)
    and @history == if @keeps_history { @paired } else { [] }

internal fn TraceReplay.new(steps: [Step<S>], rules: Rules<S>, plan: Plan<S>) -> TraceReplay<S> {
  TraceReplay { steps, rules, plan, keeps_history: plan.allows_extras(rules) }
}

pub TraceReplay<S> is Inputs<S> {
  fn now(edit self) -> Moment fails Halted {
    claim if succeeds {
      @calls == old @calls + [:clock] and @last_step() is :clock(reading) and reading == result
    }

    claim if @has_parted_since(old self) { @allows_no_step_for(:clock) }

    at = @pair(:clock) else @refuse(:clock)
    :clock(reading) = @steps[at] else panic("a clock reading was paired with a lookup")
    reading
  }

  // As a call of its own, this adds half a percent to the follower's work.
  inline fn lookup(edit self, key: S.Key) -> S.Value fails Halted {
    claim if succeeds {
      if @extras == old @extras {
        identical(@calls, old @calls + [:lookup(key)])
          and @last_step() is :lookup(_, value)
          and identical(value, result)
      } else {
        @extras == old @extras + 1 and @paired == old @paired and @allows_extra(key, result)
      }
    }

    claim if @has_parted_since(old self) {
      @allows_no_step_for(:lookup(key)) and @refuses_extra(key)
    }

    // It only asks for the candidate's key to be fetched, and only if it has no value for it.
    claim if old @halted_with is none and @halted_with is some(:new_key(_, asked)) {
      identical(asked, key) and @is_new(key)
    }

    at = @pair(:lookup(key)) else return @extra_lookup(key)
    :lookup(_, value) = @steps[at] else panic("a lookup was paired with a clock reading")
    value
  }
}

spec fn TraceReplay.last_step(self) -> Step<S>? { @steps.get(try @paired.last()) }

spec fn TraceReplay.has_parted_since(self, before: TraceReplay<S>) -> Bool {
  before.halted_with is none and @halted_with is some(:parted(_))
}

spec fn TraceReplay.allows_no_step_for(self, call: Call<S>) -> Bool {
  not treats_repeats_alike(@steps, @rules) or every at, step in @steps {
    not (is_step_for(step, call) and may_come_next(@steps, @rules, @paired, at))
  }
}

spec fn TraceReplay.is_new(self, key: S.Key) -> Bool {
  not is_recorded(@steps, :lookup(key)) and not is_fetched(@plan.fetched, key)
}

// Whether this value was fetched for the key, or is the one that a repeat of it may get.
spec fn TraceReplay.allows_extra(self, key: S.Key, value: S.Value) -> Bool {
  (any each in @plan.fetched { is_same(key, each.key) and identical(each.value, value) })
    or any at, step in @steps {
      is_used_up(@steps, @paired, :lookup(key), at)
        and step is :lookup(recorded, got)
        and may_ask_again(@rules, recorded)
        and identical(got, value)
    }
}

// Whether the key may not be repeated now, or isn't in the record and there's no way to fetch it.
spec fn TraceReplay.refuses_extra(self, key: S.Key) -> Bool {
  if not is_recorded(@steps, :lookup(key)) { return @is_new(key) and @plan.at_new_key is :parts }

  every at, step in @steps {
    if is_used_up(@steps, @paired, :lookup(key), at) and step is :lookup(recorded, _) {
      not may_ask_again(@rules, recorded)
    }
  }
}

// Uses up a step that answers `call`, and returns its index, or none if no such step is left.
fn TraceReplay.pair(edit self, call: Call<S>) -> Size? {
  claim if succeeds {
    @halted_with is none and match result {
      some(at) => @paired == old @paired + [at] and identical(@calls, old @calls + [call])
      none => identical(self, TraceReplay { ..old self, comparisons: @comparisons })
        and every at in 0..@steps.size { not @is_free_for(call, at) }
    }
  } else {
    @halted_with is not none
  }

  // A call is only called a difference if the rules allow it none of the steps.
  claim if @has_parted_since(old self) {
    @allows_no_step_for(call) and any at in 0..@steps.size { @is_free_for(call, at) }
  }

  // Nor is it refused for another reason, unless it's past the limit or has a choice to make.
  claim if old @halted_with is none {
    match @halted_with {
      some(:gave_up) => old @comparisons > @plan.max_comparisons
      some(:forked) => @plan.choices is not none
      some(:parted(_)) | none => true
      else => false
    }
  }

  // A halt is final, so the candidate can't undo one by catching it.
  claim if old @halted_with is not none { fails and identical(self, old self) }

  if @halted_with is not none { fail Halted {} }
  if @comparisons > @plan.max_comparisons {
    if @plan.panics_at_limit { panic("a replay compared too many steps, so it's undecided") }
    @halt(:gave_up)
  }

  first = try @find_unused(call, from: 0)
  var at = first
  if @last_blocker(first) is some(blocker) {
    // The candidate may have skipped that step, and be asking for a repeat of it.
    at = @find_unused(call, from: blocker + 1) else @halt(:parted(:out_of_order(first, blocker)))
  }

  if @plan.choices is some(choices) { at = @choose_repeat(call, at, choices) }
  @mark_used(at, call)
  at
}

// Answers a lookup for which no step is left.
fn TraceReplay.extra_lookup(edit self, key: S.Key) -> S.Value {
  proved require @halted_with is none
  proved require every at in 0..@steps.size { not @is_free_for(:lookup(key), at) }
  claim identical(self, TraceReplay {
    ..old self,
    comparisons: @comparisons,
    extras: @extras,
    halted_with: @halted_with,
  })

  claim if succeeds {
    @extras == old @extras + 1 and @halted_with is none and @allows_extra(key, result)
  }

  claim if fails {
    match @halted_with {
      some(:parted(_)) => @refuses_extra(key)
      some(:new_key(_, asked)) => identical(asked, key) and @is_new(key)
      else => false
    }
  }

  if @find_fetched(key) is some(at) {
    @extras += 1
    return @plan.fetched[at].value
  }

  at = @last_used_for(:lookup(key)) else @halt_at_new_key(key)
  :lookup(recorded, value) = @steps[at] else panic("a lookup was paired with a clock reading")

  // Equal keys may differ, and it's the record's that blame.stet tries the rule on.
  if not @rules.allow_repeating(recorded) { @refuse(:lookup(key)) }
  @extras += 1
  value
}

fn TraceReplay.find_fetched(edit self, key: S.Key) -> Size? {
  claim match result {
    some(at) => at < @plan.fetched.size and is_same(key, @plan.fetched[at].key)
    none => not is_fetched(@plan.fetched, key)
  }

  claim identical(self, TraceReplay { ..old self, comparisons: @comparisons })

  for at, fetched in @plan.fetched {
    @comparisons += 1
    if is_same(key, fetched.key) { return at }
  }

  none
}

fn TraceReplay.last_used_for(edit self, call: Call<S>) -> Size? {
  proved require every at in 0..@steps.size { not @is_free_for(call, at) }
  claim match result {
    some(at) => is_used_up(@steps, @paired, call, at)
    none => not @keeps_history or not is_recorded(@steps, call)
  }

  claim identical(self, TraceReplay { ..old self, comparisons: @comparisons })

  for at in reverse @history {
    @comparisons += 1
    if answers(@steps[at], call) { return at }
  }

  none
}

fn TraceReplay.halt_at_new_key(edit self, key: S.Key) -> never {
  match @plan.at_new_key {
    :parts => @refuse(:lookup(key))
    :asks => @halt(:new_key(@calls_answered(), key))
    :panics => panic("a replay came to a key that wasn't fetched, so it's undecided")
    :runs_out_of_memory => {
      var hoard = List<u8>()
      hoard.reserve(impossible_memory)
      panic("a replay had no limit on its memory")
    }
  }
}

fn TraceReplay.refuse(edit self, call: Call<S>) -> never {
  @halt(:parted(:unrecorded(@calls_answered(), call)))
}

fn TraceReplay.calls_answered(self) -> Size { @next - @passed.size + @extras }

// Picks among `earliest` and its later repeats that had other values. One with the same value
// needn't be tried, since the earlier step leaves the rest of the calls at least as free.
fn TraceReplay.choose_repeat(edit self, call: Call<S>, earliest: Size, choices: [Bool]) -> Size {
  proved require @is_free_for(call, earliest)
  claim if succeeds { result >= earliest and @is_free_for(call, result) }
  claim identical(self, TraceReplay {
    ..old self,
    forks: @forks,
    comparisons: @comparisons,
    halted_with: if succeeds { old @halted_with } else { :forked },
  })

  step = @steps[earliest]
  if not @rules.allow_skipping(step) and not @rules.allow_swapping(step, step) { return earliest }

  var chosen = earliest, from = earliest + 1
  while @find_unused(call, from) is some(repeat) {
    invariant from > earliest and chosen >= earliest and @is_free_for(call, chosen)

    from = repeat + 1
    if is_interchangeable(@steps[repeat], @steps[chosen]) { continue }

    moves_on = choices.get(@forks) else @halt(:forked)
    @forks += 1
    if not moves_on { break }
    chosen = repeat
  }

  chosen
}

fn TraceReplay.halt(edit self, take outcome: Outcome<S>) -> never {
  proved require outcome is not :matched

  @halted_with = outcome
  fail Halted {}
}

spec fn TraceReplay.is_free_for(self, call: Call<S>, at: Int) -> Bool {
  0 <= at < @steps.size and not @paired.has(at) and is_step_for(@steps[at], call)
}

fn TraceReplay.find_unused(edit self, call: Call<S>, from: Size) -> Size? {
  claim if result is some(at) { at >= from and @is_free_for(call, at) }
  claim every at in from..(result else @steps.size) { not @is_free_for(call, at) }
  claim identical(self, TraceReplay { ..old self, comparisons: @comparisons })

  for at in @passed {
    @comparisons += 1
    if at >= from and answers(@steps[at], call) { return at }
  }

  for at in max(from, @next)..@steps.size {
    @comparisons += 1
    if answers(@steps[at], call) { return at }
  }

  none
}

// The last used step that was recorded after `wanted`, and may not swap with it.
fn TraceReplay.last_blocker(edit self, wanted: Size) -> Size? {
  proved require wanted < @steps.size
  claim if result is some(at) {
    wanted < at < @steps.size
      and @paired.has(at)
      and not may_swap(@rules, @steps[wanted], @steps[at])
  }

  claim every at in (result else wanted) + 1..@steps.size {
    if @paired.has(at) { may_swap(@rules, @steps[wanted], @steps[at]) }
  }

  claim identical(self, TraceReplay { ..old self, comparisons: @comparisons })

  var passed_left = @passed.size
  for at in reverse wanted + 1..@next {
    invariant every n, unused in @passed { (n < passed_left) == (unused < at) }

    @comparisons += 1
    if passed_left > 0 and @passed[passed_left - 1] == at {
      passed_left -= 1
    } else if not @rules.allow_swapping(@steps[wanted], @steps[at]) {
      return at
    }
  }

  none
}

fn TraceReplay.mark_used(edit self, at: Size, call: Call<S>) {
  proved require @is_free_for(call, at)
  proved require if treats_repeats_alike(@steps, @rules) {
    may_come_next(@steps, @rules, @paired, at)
  }

  claim @paired == old @paired + [at] and identical(@calls, old @calls + [call])

  if at < @next {
    _ = @passed.remove(@passed.partition_point(each => each < at))
  } else {
    for earlier in @next..at { @passed.push(earlier) }
    @next = at + 1
  }

  if @keeps_history { @history.push(at) }
  @calls = proof_only(@calls + [call])
  @paired = proof_only(@paired + [at])
}

// Judges the candidate once it has ended. `given` is its answer, or none if it failed.
internal fn TraceReplay.outcome(self, given: S.Answer?, live: S.Answer) -> Outcome<S> {
  // It matches exactly when it was never halted, it may leave out what it didn't ask for, and it
  // gave the live answer.
  claim (result is :matched)
    == (@halted_with is none
      and may_leave_rest(@steps, @rules, @paired)
      and given is some(answer)
      and is_same(answer, live))
  claim if @halted_with is some(reason) { identical(result, reason) }
  claim if @halted_with is none and result is :parted(:unused(at)) {
    at < @steps.size and not @paired.has(at) and not may_leave_out(@rules, @steps[at])
  }

  if @halted_with is some(outcome) { return outcome }

  answer = given else panic("the candidate made up a Halted")
  if @first_required_step() is some(at) { return :parted(:unused(at)) }
  if is_same(answer, live) { :matched } else { :parted(:answer(answer)) }
}

// The first unused step that may not be skipped.
fn TraceReplay.first_required_step(self) -> Size? {
  claim match result {
    some(at) => at < @steps.size and not @paired.has(at) and not may_leave_out(@rules, @steps[at])
    none => may_leave_rest(@steps, @rules, @paired)
  }

  for at in @passed {
    if not @rules.allow_skipping(@steps[at]) { return at }
  }

  for at in @next..@steps.size {
    if not @rules.allow_skipping(@steps[at]) { return at }
  }

  none
}

fn answers<S: Service>(step: Step<S>, call: Call<S>) -> Bool {
  match step {
    :clock(_) => call is :clock
    :lookup(key, _) => call is :lookup(wanted) and is_same(wanted, key)
  }
}
