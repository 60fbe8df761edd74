// A request on which the follower couldn't tell whether the candidate matches.

pub type Reason =
  // The runtime logs where, and with what message.
  | rule_panicked
  // The code of one of the service's types panicked, as its steps were compared with each other.
  | type_panicked
  // These are the follower's `Limits`.
  | too_many_replays
  | too_many_comparisons
  | out_of_time
  | out_of_memory
