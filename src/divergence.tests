import ./helpers { Doubles }

fn text_of(take difference: Difference<Doubles>) -> Text {
  steps: List<Step<Doubles>> = [:clock(Moment.epoch()), :lookup(3, 6)]
  "{Divergence<Doubles> { trace: Trace { request: 7, steps, answer: 6 }, difference }}"
}

test text_of {
  :unrecorded(2, :lookup(9)) => "7: the candidate asked for 9 (call 2), which wasn't recorded"
  :out_of_order(0, 1)        => "7: the candidate asked for the clock (step 0) after 3 (step 1)"
  :panicked                  => "7: the candidate panicked"
  :out_of_time               => "7: the candidate ran out of time"
  :out_of_memory             => "7: the candidate ran out of memory"
}
