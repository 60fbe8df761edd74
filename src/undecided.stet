// A request on which the follower couldn't tell whether the candidate matches.

import ./divergence { Difference, describe_difference, fetched_suffix }
import ./service { Service }
import ./trace { Fetched, Trace }

pub type Reason =
  // The runtime logs where, and with what message.
  | rule_panicked
  // The code of one of the service's types panicked, as its steps were compared with each other.
  | type_panicked
  // These are the follower's `Limits`.
  | too_many_replays
  | too_many_comparisons
  | out_of_time
  | out_of_memory
  // A key that the candidate needed wasn't fetched. The runtime logs a fetch's panic too.
  | fetch_panicked
  | fetch_out_of_time
  | fetch_out_of_memory
  | too_many_fetches
  // The candidate caught the halt that asks for a fetch, and panicked, so its key was lost.
  | panicked_at_halt

pub data Undecided<S: Service> {
  // What the live version did.
  trace: Trace<S>,
  reason: Reason,
  // What was found when each call got its earliest allowed value. Other values might have matched.
  // It's never a passed limit, or a panic that may have been a rule's.
  possible_difference: Difference<S>?,
  // What was fetched for the request, in that order.
  fetched: List<Fetched<S>> = [],
}

pub Undecided<S: Service of Shown> is Shown {
  fn text(self) -> Text {
    var line = "{@trace.request}: undecided because {describe_reason(@reason)}"
    if @possible_difference is some(difference) {
      line.add(" (possible difference: {describe_difference(@trace, difference)})")
    }

    line + fetched_suffix(@fetched)
  }
}

table describe_reason(reason: Reason) -> Str {
  :rule_panicked        => "a rule panicked"
  :type_panicked        => "a type panicked as it was compared"
  :too_many_replays     => "it needs too many replays"
  :too_many_comparisons => "it needs too many comparisons"
  :out_of_time          => "the follower ran out of time"
  :out_of_memory        => "the follower ran out of memory"
  :fetch_panicked       => "a fetch panicked"
  :fetch_out_of_time    => "a fetch took too long"
  :fetch_out_of_memory  => "a fetch took too much memory"
  :too_many_fetches     => "it needs too many fetches"
  :panicked_at_halt     => "the candidate caught a halted lookup and panicked"
}
