// Runs a candidate once, and answers its calls from a trace.
//
// Each call is paired with a step of its own. A pairing is allowed if the rules let every two steps
// that were asked for out of order swap, and let every step that's left over be skipped.

import bytes { Bytes }
import ./divergence { Difference }
import ./rules { Rules }
import ./service { Inputs, Service }
import ./trace { Call, Step, Trace }

// The failure that ends a candidate whose call can't be answered. Catching it hides nothing.
pub data Halted {}

internal type Outcome<S: Service> =
  | matched
  | parted(Difference<S>)
  // A call could be given either of two values, and the plan doesn't say which.
  | forked
  // The replay was cut short through no fault of the candidate's.
  | gave_up

internal data Plan {
  // For each fork in turn, whether to move on to the later step. If this is none, each call gets
  // the earliest step that's allowed.
  choices: [Bool]?,
  max_comparisons: Size,
}

internal fn run_candidate<S: Service>(
  trace: Trace<S>,
  rules: Rules<S>,
  plan: Plan,
  candidate: pure fn(S.Request, edit Replay<S>) -> S.Answer fails Halted,
) -> Outcome<S> {
  var inputs = Replay<S> { steps: trace.steps, rules, plan }
  answer: S.Answer? = some(candidate(trace.request, edit inputs)) catch _ { none }
  if inputs.halted_with is some(outcome) { return outcome }

  given = answer else panic("the candidate made up a Halted")
  if inputs.first_required_step() is some(at) { return :parted(:unused(at)) }
  if is_same(given, trace.answer) { :matched } else { :parted(:answer(given)) }
}

// Whether a search for other pairings is sure to end within `max_comparisons` and find none. If no
// call was repeated, each of the candidate's calls goes over the steps at most four times.
internal fn has_one_pairing<S: Service>(steps: [Step<S>], max_comparisons: Size) -> Bool {
  if steps.size > (max_comparisons / 4).isqrt() { return false }
  for at, step in steps {
    if steps[..at].any(earlier => is_same_call(earlier, step)) { return false }
  }

  true
}

fn is_same_call<S: Service>(a: Step<S>, b: Step<S>) -> Bool {
  match a {
    :clock(_) => b is :clock(_)
    :lookup(key, _) => b is :lookup(other, _) and is_same(key, other)
  }
}

// The candidate's inputs, which come from the record.
pub unique type Replay<S: Service> {
  steps: [Step<S>],
  rules: read Rules<S>,
  plan: Plan,
  // The unused steps are those in `passed`, which is in order, and all from `next` on. So a call
  // that comes in the recorded order takes one comparison.
  next: Size = 0,
  passed: List<Size> = [],
  forks: Size = 0,
  comparisons: Size = 0,
  halted_with: Outcome<S>? = none,
}

pub Replay<S> is Inputs<S> {
  fn now(edit self) -> Moment fails Halted {
    at = @pair(:clock)
    :clock(reading) = @steps[at] else panic("a clock reading was paired with a lookup")
    reading
  }

  fn lookup(edit self, key: S.Key) -> S.Value fails Halted {
    at = @pair(:lookup(key))
    :lookup(_, value) = @steps[at] else panic("a lookup was paired with a clock reading")
    value
  }
}

// Uses up a step that answers `call`, and returns its index.
fn Replay.pair(edit self, call: Call<S>) -> Size {
  if @halted_with is not none { fail Halted {} }
  if @comparisons > @plan.max_comparisons { @halt(:gave_up) }

  first = @find_unused(call, from: 0) else @halt(:parted(:unrecorded(@next - @passed.size, call)))
  var at = first
  if @last_blocker(first) is some(blocker) {
    // The candidate may have skipped that step, and be asking for a repeat of it.
    at = @find_unused(call, from: blocker + 1) else @halt(:parted(:out_of_order(first, blocker)))
  }

  if @plan.choices is some(choices) { at = @choose_repeat(call, at, choices) }
  @mark_used(at)
  at
}

// Picks among `earliest` and its later repeats that had other values. One with the same value
// needn't be tried, since the earlier step leaves the rest of the calls at least as free.
fn Replay.choose_repeat(edit self, call: Call<S>, earliest: Size, choices: [Bool]) -> Size {
  step = @steps[earliest]
  if not @rules.allow_skipping(step) and not @rules.allow_swapping(step, step) { return earliest }

  var chosen = earliest, from = earliest + 1
  while @find_unused(call, from) is some(repeat) {
    from = repeat + 1
    if @steps[repeat] == @steps[chosen] { continue }

    moves_on = choices.get(@forks) else @halt(:forked)
    @forks += 1
    if not moves_on { break }
    chosen = repeat
  }

  chosen
}

fn Replay.halt(edit self, take outcome: Outcome<S>) -> never {
  @halted_with = outcome
  fail Halted {}
}

fn Replay.find_unused(edit self, call: Call<S>, from: Size) -> Size? {
  for at in @passed {
    @comparisons += 1
    if at >= from and answers(@steps[at], call) { return at }
  }

  for at in max(from, @next)..@steps.size {
    @comparisons += 1
    if answers(@steps[at], call) { return at }
  }

  none
}

// The last used step that was recorded after `wanted`, and may not swap with it.
fn Replay.last_blocker(edit self, wanted: Size) -> Size? {
  var passed_left = @passed.size
  for at in reverse wanted + 1..@next {
    @comparisons += 1
    if passed_left > 0 and @passed[passed_left - 1] == at {
      passed_left -= 1
    } else if not @rules.allow_swapping(@steps[wanted], @steps[at]) {
      return at
    }
  }

  none
}

fn Replay.mark_used(edit self, at: Size) {
  if at < @next {
    _ = @passed.remove(@passed.partition_point(each => each < at))
  } else {
    for earlier in @next..at { @passed.push(earlier) }
    @next = at + 1
  }
}

// The first unused step that may not be skipped.
fn Replay.first_required_step(self) -> Size? {
  for at in @passed {
    if not @rules.allow_skipping(@steps[at]) { return at }
  }

  for at in @next..@steps.size {
    if not @rules.allow_skipping(@steps[at]) { return at }
  }

  none
}

fn answers<S: Service>(step: Step<S>, call: Call<S>) -> Bool {
  match step {
    :clock(_) => call is :clock
    :lookup(key, _) => call is :lookup(wanted) and is_same(wanted, key)
  }
}

// A value that holds a NaN isn't `==` to itself, so its bytes are compared. Bytes won't do for the
// rest, since equal Maps may be written in different orders.
fn is_same<T: Equal + Bytes<bytes.Anywhere>>(a: T, b: T) -> Bool {
  a == b or (a != a and bytes.encode(a) == bytes.encode(b))
}
