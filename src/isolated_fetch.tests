import sim
import /test/helpers/trouble { hoard_lists }
import ./helpers { Doubles }
import ./stopwatch { with_stopwatch }

// Gives the fetch 50 ms and 1 MiB.
fn attempt(fetch: concurrent fn(Int) -> Int) -> Attempt<Doubles> {
  limits = Limits { memory: 1 << 20 }
  with_stopwatch(() => attempt_fetch<Doubles>(7, 50ms, limits, 5s, () => true, fetch) catch _ {
    panic("canceled")
  })
}

test "a fetch is timed" {
  sim.set_max_delay(0ms)
  expect attempt(key => if tasks.sleep(30ms) is :woke { key } else { 0 }) == :got(7, 30ms)
}

type Reaction = returns | panics | waits_on

test "a fetch that's cut short took too long, whatever it does next" {
  sim.allow_panics(1)
  reaction = each(Reaction.all)
  expect attempt(key => {
    while tasks.sleep(1h) is not :woke and reaction is :waits_on {}
    if reaction is :panics { panic("no reply") }
    key
  }) is :failed(:fetch_out_of_time, _)
}

test "a fetch is kept to the limit on memory" {
  sim.allow_panics(1)
  expect attempt(_ => hoard_lists()) is :failed(:fetch_out_of_memory, _)
}
