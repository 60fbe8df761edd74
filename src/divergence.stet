// Where a candidate parted from the live version.

import ./service { Service }
import ./trace { Call, Fetched, Step, Trace }

// A step is named by its index in the trace's `steps`.
pub type Difference<S: Service> =
  // After this many calls, it made one that the live version didn't, or didn't make as often.
  | unrecorded(Size, Call<S>)
  // It asked for the first of these steps after the second, and no rule lets them swap.
  | out_of_order(Size, Size)
  // It never asked for this step, and no rule lets it be skipped.
  | unused(Size)
  // Its calls were allowed, but it gave this other answer.
  | answer(S.Answer)
  // The runtime logs where, and with what message.
  | panicked
  | out_of_time
  | out_of_memory

// `trace` and `fetched` are all that it takes to reproduce the difference.
pub data Divergence<S: Service> {
  // What the live version did.
  trace: Trace<S>,
  difference: Difference<S>,
  // What was fetched for the request, in that order.
  fetched: List<Fetched<S>> = [],
}

pub Divergence<S: Service of Shown> is Shown {
  fn text(self) -> Text {
    "{@trace.request}: {describe_difference(@trace, @difference)}{fetched_suffix(@fetched)}"
  }
}

internal fn fetched_suffix<S: Service of Shown>(fetched: [Fetched<S>]) -> Text {
  if fetched.is_empty() { return "" }

  pairs = fetched.map(each => "{each.key} = {each.value}")
  " (fetched {pairs.join(", ")})"
}

internal fn describe_difference<S: Service of Shown>(
  trace: Trace<S>,
  difference: Difference<S>,
) -> Text {
  steps = trace.steps
  what = match difference {
    :unrecorded(before, call) =>
      "asked for {describe_call(call)} (call {before}), which wasn't recorded"
    :out_of_order(late, early) =>
      "asked for {describe_step(steps, late)} after {describe_step(steps, early)}"
    :unused(at) => "left out {describe_step(steps, at)}"
    :answer(answer) => "answered {answer} instead of {trace.answer}"
    :panicked => "panicked"
    :out_of_time => "ran out of time"
    :out_of_memory => "ran out of memory"
  }

  "the candidate {what}"
}

fn describe_call<S: Service of Shown>(call: Call<S>) -> Text {
  match call {
    :clock => "the clock"
    :lookup(key) => "{key}"
  }
}

fn describe_step<S: Service of Shown>(steps: [Step<S>], at: Size) -> Text {
  match steps[at] {
    :clock(_) => "the clock (step {at})"
    :lookup(key, _) => "{key} (step {at})"
  }
}
