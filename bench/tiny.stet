// Measures what shadowing costs the leader on tiny requests, which are the demo's.

import clock { FineClock }
import cores
import shadow { Service }
import /demo/fares { Fares, Lookup, Trip }

const requests = 2_000_000

locked port FareRing = shadow.Ring<Fares>

// The service's inputs, with nothing recorded.
data Unrecorded { service: Fares = Fares {} }

Unrecorded is shadow.Inputs<Fares> {
  fn now(edit self) -> Moment { @service.now() }

  fn lookup(edit self, key: Lookup) -> Int { @service.lookup(key) }
}

// Starts a request at most once in `gap_nanos`. The times include one reading of the clock.
fn measure(title: Str, gap_nanos: Int, price: fn(Trip) -> Int) {
  var times = List.filled(requests, -1), cents = 0, start = 0
  for rider in 0..requests {
    trip = Trip { rider, zone: rider % 7, meters: 1000 + rider * 37 % 6000 }
    due = start + gap_nanos
    start = FineClock.nanos()
    while start < due { start = FineClock.nanos() }
    cents += price(trip)
    times[rider] = FineClock.nanos() - start
  }

  times.sort()
  Console.print("{title}, for {cents} cents")
  Console.print(
    "  ns: mean {times.sum() / requests}, median {times[requests / 2]}, p99 {times[requests / 100 * 99]}, p99.9 {times[requests / 1000 * 999]}, most {times[requests - 1]}"
  )
}

fn measure_shadowed(title: Str, gap_nanos: Int) {
  with FareRing = shadow.Ring<Fares>.new(1 << 20) {
    cores.each(2, thread => if thread == 0 {
      var leader = shadow.Leader.new(FareRing, Fares {})
      measure(title, gap_nanos, trip => leader.serve(FareRing, trip, fares.live_fare))
      FareRing.close()
    } else {
      follower = shadow.Follower<Fares> { rules: fares.rules() }
      shadow.follow(FareRing, follower, fares.new_fare, _ => {})
    })

    Console.print("  {FareRing.counts()}")
  }
}

fn main() {
  var inputs = Unrecorded {}
  measure("Not shadowed", 0, trip => fares.live_fare(trip, edit inputs))
  measure_shadowed("Shadowed, at 500,000 requests a second", 2000)
  measure_shadowed("Shadowed, at full speed", 0)
}
