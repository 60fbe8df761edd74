import ./helpers { Doubles, any_pair, stream_of }
import ./trace { Step, Trace }

fn passes_screening(live: [Int], asked: [Int]) -> Bool {
  steps: List<Step<Doubles>> =
    live.map(key => if key < 0 { :clock(Moment.epoch()) } else { :lookup(key, 1) })
  stream = stream_of([Trace<Doubles> { request: 0, steps, answer: 0 }])
  rules = Rules<Doubles> { are_independent: any_pair }
  screened = screen(stream, rules, Limits {}, (_, edit inputs) => {
    for key in asked {
      if key < 0 { _ = inputs.now() } else { _ = inputs.lookup(key) }
    }

    0
  })

  screened == Screened { count: 1 }
}

test "screening follows a long request from one window of steps to the next" {
  live = List.filled_by(each(63, 64, 65, 128, 129, 200), n => if n == 128 { -1 } else { n })
  expect passes_screening(live, live)
  expect passes_screening(live, [1, 0] + live[2..])
  expect not passes_screening(live, live + [0])
  expect not passes_screening(live, live + [-1])
  for at in 0..live.size {
    expect not passes_screening(live, live[..at])
    expect not passes_screening(live, live[..at] + live[at + 1..])
  }
}
