import sim
import ./helpers { Doubles, never_ends }
import ./trace { Step }

fn trace_of(take steps: List<Step<Doubles>>, answer: Int) -> Trace<Doubles> {
  Trace { request: 0, steps, answer }
}

test "a candidate that panics diverges, with its message" {
  sim.allow_panics(1)
  verdict = judge_request(trace_of([], 0), Rules {}, Limits {}, (_, edit _) => panic("no tariff"))
  expect verdict is :diverging(:panicked(some(details))) and details.message == "no tariff"
}

test "a candidate that never ends diverges" {
  sim.allow_panics(1)
  verdict = judge_request(trace_of([], 0), Rules {}, Limits { cpu: 50ms }, never_ends)
  expect verdict is :diverging(:out_of_time)
}

test "a candidate that hoards memory diverges" {
  sim.allow_panics(1)
  limits = Limits { cpu: forever, memory: 1 << 20 }
  verdict = judge_request(
    trace_of([], 0),
    Rules {},
    limits,
    (_, edit _) => List.filled_by(1000, n => List.filled(10_000, n)).size,
  )
  expect verdict is :diverging(:out_of_memory)
}

test "a cancel stops a candidate, and isn't its fault" {
  recorded = trace_of([], 0)
  tasks.limit_waits(1ms, () => {
    _ = tasks.sleep(1s)
    expect judge_request(recorded, Rules {}, Limits {}, never_ends) fails Interrupted {}
  })
}
