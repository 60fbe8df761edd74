// Answers a candidate's calls from a decoded trace, and says where the two part.
//
// Each call is paired with a step of its own. A pairing is allowed if the rules let every two steps
// that were asked for out of order swap, and let every step that's left over be skipped.

import ./codec { is_same }
import ./repeats { is_interchangeable }
import ./replay { Halted, Outcome, Plan }
import ./rules { Rules }
import ./service { Inputs, Service }
import ./trace { Call, Step }

pub unique type TraceReplay<S: Service> {
  steps: [Step<S>],
  rules: read Rules<S>,
  plan: Plan,
  // The unused steps are those in `passed`, which is in order, and all from `next` on. So a call
  // that comes in the recorded order takes one comparison.
  next: Size = 0,
  passed: List<Size> = [],
  forks: Size = 0,
  comparisons: Size = 0,
  pub readonly halted_with: Outcome<S>? = none,
}

internal fn TraceReplay.new(steps: [Step<S>], rules: Rules<S>, plan: Plan) -> TraceReplay<S> {
  TraceReplay { steps, rules, plan }
}

pub TraceReplay<S> is Inputs<S> {
  fn now(edit self) -> Moment fails Halted {
    at = @pair(:clock)
    :clock(reading) = @steps[at] else panic("a clock reading was paired with a lookup")
    reading
  }

  fn lookup(edit self, key: S.Key) -> S.Value fails Halted {
    at = @pair(:lookup(key))
    :lookup(_, value) = @steps[at] else panic("a lookup was paired with a clock reading")
    value
  }
}

// Uses up a step that answers `call`, and returns its index.
fn TraceReplay.pair(edit self, call: Call<S>) -> Size {
  if @halted_with is not none { fail Halted {} }
  if @comparisons > @plan.max_comparisons {
    if @plan.panics_at_limit { panic("a replay compared too many steps, so it's undecided") }
    @halt(:gave_up)
  }

  first = @find_unused(call, from: 0) else @halt(:parted(:unrecorded(@next - @passed.size, call)))
  var at = first
  if @last_blocker(first) is some(blocker) {
    // The candidate may have skipped that step, and be asking for a repeat of it.
    at = @find_unused(call, from: blocker + 1) else @halt(:parted(:out_of_order(first, blocker)))
  }

  if @plan.choices is some(choices) { at = @choose_repeat(call, at, choices) }
  @mark_used(at)
  at
}

// Picks among `earliest` and its later repeats that had other values. One with the same value
// needn't be tried, since the earlier step leaves the rest of the calls at least as free.
fn TraceReplay.choose_repeat(edit self, call: Call<S>, earliest: Size, choices: [Bool]) -> Size {
  step = @steps[earliest]
  if not @rules.allow_skipping(step) and not @rules.allow_swapping(step, step) { return earliest }

  var chosen = earliest, from = earliest + 1
  while @find_unused(call, from) is some(repeat) {
    from = repeat + 1
    if is_interchangeable(@steps[repeat], @steps[chosen]) { continue }

    moves_on = choices.get(@forks) else @halt(:forked)
    @forks += 1
    if not moves_on { break }
    chosen = repeat
  }

  chosen
}

fn TraceReplay.halt(edit self, take outcome: Outcome<S>) -> never {
  @halted_with = outcome
  fail Halted {}
}

fn TraceReplay.find_unused(edit self, call: Call<S>, from: Size) -> Size? {
  for at in @passed {
    @comparisons += 1
    if at >= from and answers(@steps[at], call) { return at }
  }

  for at in max(from, @next)..@steps.size {
    @comparisons += 1
    if answers(@steps[at], call) { return at }
  }

  none
}

// The last used step that was recorded after `wanted`, and may not swap with it.
fn TraceReplay.last_blocker(edit self, wanted: Size) -> Size? {
  var passed_left = @passed.size
  for at in reverse wanted + 1..@next {
    @comparisons += 1
    if passed_left > 0 and @passed[passed_left - 1] == at {
      passed_left -= 1
    } else if not @rules.allow_swapping(@steps[wanted], @steps[at]) {
      return at
    }
  }

  none
}

fn TraceReplay.mark_used(edit self, at: Size) {
  if at < @next {
    _ = @passed.remove(@passed.partition_point(each => each < at))
  } else {
    for earlier in @next..at { @passed.push(earlier) }
    @next = at + 1
  }
}

// The first unused step that may not be skipped.
pub fn TraceReplay.first_required_step(self) -> Size? {
  for at in @passed {
    if not @rules.allow_skipping(@steps[at]) { return at }
  }

  for at in @next..@steps.size {
    if not @rules.allow_skipping(@steps[at]) { return at }
  }

  none
}

fn answers<S: Service>(step: Step<S>, call: Call<S>) -> Bool {
  match step {
    :clock(_) => call is :clock
    :lookup(key, _) => call is :lookup(wanted) and is_same(wanted, key)
  }
}
