// Follows README's fares through a ring that's full. A request's number is its distance.

import shadow { Counts, Skipped, WhenFull }
import sim
import tasks
import ./byte_ring { block_size }
import ./scenario { Action, Batch, Scenario, has_prefix }

const usual_size = 50

fn serve(first: Int, last: Int, size: Size = usual_size) -> Action {
  :serve(Batch { first, last, size })
}

// The candidate is always a cent out, so each request that's replayed is reported.
fn ring_of(take actions: List<Action>, capacity: Int = 5 * usual_size) -> Scenario {
  Scenario {
    candidate: "base per_km cent",
    actions,
    capacity,
    when_full: :drop_oldest,
    rules: [:skip(" ")],
    may_fetch: has_prefix(_, "airport/"),
    drain_time: forever,
  }
}

const fetching_candidate = "airport/ base per_km cent"

// What the team was told: the counts, and the reports and fetches in order.
data Told { counts: Counts, reports: List<Int> = [], fetches: List<Text> = [] }

fn Scenario.told(self, fetch_time: Duration = 0s) -> Told {
  ending = @run(_ => {
    _ = tasks.sleep(fetch_time)
    0
  })

  var result = Told { counts: ending.counts }
  for call in ending.calls {
    match call.about {
      :fetch(key) => result.fetches.push(key)
      :divergence(report) | :undecided(report) => result.reports.push(report.km)
    }
  }

  result
}

fn told(reports: [Int], skipped: Skipped) -> Told {
  counts = Counts { finished: reports.size + skipped.total(), diverging: reports.size, skipped }
  Told { counts, reports }
}

fn numbers(first: Int, last: Int) -> List<Int> { List.filled_by(last - first + 1, n => first + n) }

test "a full ring keeps the newest requests only if it's made to" {
  (when_full, reports) = each<(WhenFull?, List<Int>)>(
    (:drop_oldest, [4, 5, 6, 7, 8]),
    (:drop_newest, [1, 2, 3, 4, 5]),
    (none, [1, 2, 3, 4, 5]),
  )
  counts = "8 finished: 0 matching, 0 diverging, 3 skipped, 5 pending"
  expect Scenario { ..ring_of([serve(1, 8), :check(counts)]), when_full }.told()
    == told(reports, Skipped { ring_full: 3 })
}

test "a larger request drops only as many as it takes" {
  actions: List<Action> = [
    serve(1, 5),
    :check("5 finished: 0 matching, 0 diverging, 0 skipped, 5 pending"),
    serve(6, 6, size: each(2 * usual_size + 1, 3 * usual_size - 1)),
  ]

  if each(true, false) {
    expect ring_of(actions).told() == told([4, 5, 6], Skipped { ring_full: 3 })
  } else {
    expect ring_of(actions + [serve(7, 7)]).told() == told([5, 6, 7], Skipped { ring_full: 4 })
  }
}

test "a request that fills the ring drops all the rest, and a larger one drops none" {
  (size, expected) = each(
    (5 * usual_size, told([6], Skipped { ring_full: 5 })),
    (5 * usual_size + 1, told([1, 2, 3, 4, 5], Skipped { too_large: 1 })),
  )
  expect ring_of([serve(1, 5), serve(6, 6, size)]).told() == expected
}

test "a request that finishes after the ring is closed drops none" {
  expect ring_of([serve(1, 5), :close, serve(6, 6)]).told()
    == told([1, 2, 3, 4, 5], Skipped { closed: 1 })
}

test "the oldest request is the one that finished first" {
  waiting = Batch { first: 1, last: 1, size: usual_size, delay: 10s }
  expect ring_of([:overlap(waiting, Batch { first: 2, last: 6, size: usual_size })]).told()
    == told([3, 4, 5, 6, 1], Skipped { ring_full: 1 })
}

test "nothing is fetched for a request that was dropped" {
  expect Scenario { ..ring_of([serve(1, 8)]), candidate: fetching_candidate }.told(1ms) == Told {
    ..told([4, 5, 6, 7, 8], Skipped { ring_full: 3 }),
    fetches: ["airport/4", "airport/5", "airport/6", "airport/7", "airport/8"],
  }
}

test "a ring of many blocks keeps the last 10,000 of 100,000" {
  set_time_limit(120s)
  expect ring_of([serve(1, 100_000)], 10_000 * usual_size).told()
    == told(numbers(90_001, 100_000), Skipped { ring_full: 90_000 })
}

test "a ring that's never full drops nothing, with the follower on its own thread" {
  scenario = Scenario {
    ..ring_of([serve(1, 1000)], 10_000 * usual_size),
    follower_starts: :at_once,
  }

  expect scenario.told() == told(numbers(1, 1000), Skipped {})
}

// The follower takes request 1 and the start of 2, and then waits for a fetch. The rest of 2 leaves
// room for two more.
test "a request that the follower has a part of is dropped whole, and only if it has to be" {
  sim.set_max_delay(0ms)
  size = block_size * 3 / 4
  (last, reports, ring_full) =
    each<(Int, List<Int>, Size)>((4, [1, 2, 3, 4], 0), (5, [1, 3, 4, 5], 1))
  scenario = Scenario {
    ..ring_of([:wait(10ms), serve(1, 2, size), :wait(100ms), serve(3, last, size)], 3 * size),
    candidate: fetching_candidate,
    follower_starts: :at_once,
  }

  expect scenario.told(500ms) == Told {
    ..told(reports, Skipped { ring_full }),
    fetches: reports.map(number => "airport/{number}"),
  }
}
