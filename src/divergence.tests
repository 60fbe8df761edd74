import ./helpers { Doubles }

fn text_of(take difference: Difference<Doubles>) -> Text {
  steps: List<Step<Doubles>> = [:clock(Moment.epoch()), :lookup(3, 6)]
  "{Divergence<Doubles> { trace: Trace { request: 7, steps, answer: 6 }, difference }}"
}

test text_of {
  :unrecorded(2, :lookup(9)) => "7: the candidate asked for 9 (call 2), which wasn't recorded"
  :out_of_order(0, 1)        => "7: the candidate asked for the clock (step 0) after 3 (step 1)"
  :panicked                  => "7: the candidate panicked"
  :out_of_time               => "7: the candidate ran out of time"
  :out_of_memory             => "7: the candidate ran out of memory"
}

test "a line ends with what was fetched, in that order" {
  found = Divergence<Doubles> {
    trace: Trace { request: 7, steps: [], answer: 6 },
    difference: :answer(8),
    fetched: [Fetched { key: 9, value: 1 }, Fetched { key: 2, value: 40 }],
  }

  expect "{found}" == "7: the candidate answered 8 instead of 6 (fetched 9 = 1, 2 = 40)"
}
