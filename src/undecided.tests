import ./helpers { Doubles }

fn text_of(reason: Reason, take possible_difference: Difference<Doubles>?) -> Text {
  trace = Trace<Doubles> { request: 7, steps: [:lookup(3, 6)], answer: 6 }
  "{Undecided { trace, reason, possible_difference }}"
}

test text_of {
  :rule_panicked, none        => "7: undecided because a rule panicked"
  :type_panicked, none        => "7: undecided because a type panicked as it was compared"
  :too_many_comparisons, none => "7: undecided because it needs too many comparisons"
  :out_of_time, none          => "7: undecided because the follower ran out of time"
  :out_of_memory, none        => "7: undecided because the follower ran out of memory"
  :fetch_out_of_memory, none  => "7: undecided because a fetch took too much memory"
  :panicked_at_halt, none     => "7: undecided because the candidate caught a halted lookup and panicked"
}

expect text_of(:too_many_replays, :unused(0))
  == "7: undecided because it needs too many replays (possible difference: the candidate left out 3 (step 0))"

test "what was fetched comes after a possible difference" {
  found = Undecided<Doubles> {
    trace: Trace { request: 7, steps: [], answer: 6 },
    reason: :rule_panicked,
    possible_difference: :answer(8),
    fetched: [Fetched { key: 9, value: 1 }],
  }

  expect "{found}"
    == "7: undecided because a rule panicked (possible difference: the candidate answered 8 instead of 6) (fetched 9 = 1)"
}
