// Measures a ring that stays full, with each choice of what it drops: what that costs a leader, and
// how old a request is when it's judged. It takes about two minutes.

import clock { FineClock }
import cores
import shadow { Inputs, Service, WhenFull }
import tasks
import ./city_fares { CityFares, Trip }

const rounds = 1000

locked port FareRing = shadow.Ring<CityFares>

// Nothing empties the ring, so once it's full, every request drops another or is dropped.
fn time_leader(trips: [Trip], capacity: shadow.Capacity, when_full: WhenFull) {
  with FareRing = shadow.Ring<CityFares>.new(capacity, when_full) {
    var leader = shadow.Leader.new(FareRing, CityFares {})
    while FareRing.counts().skipped.ring_full == 0 {
      for trip in trips { _ = leader.serve(FareRing, trip, city_fares.live_fare) }
    }

    // The best of many rounds isn't thrown by a busy machine.
    var nanos = Int.max_value()
    for _ in 0..rounds {
      start = FineClock.nanos()
      for trip in trips { _ = leader.serve(FareRing, trip, city_fares.live_fare) }
      nanos = min(nanos, (FineClock.nanos() - start) / trips.size)
    }

    Console.print("{when_full.name}, {capacity >> 10} KiB: {nanos} ns for a request")
  }
}

const serving_time = 30s

// By now, the ring has been full for longer than the follower takes to empty it.
const warm_up_time = 15s

data Ages { millis: List<Int> = [] }

fn Ages.add(edit self, age: Duration) { @millis.push(age.ms()) }

fn Ages.summary(self) -> Text {
  sorted = @millis.sorted()
  "median {sorted[sorted.size / 2]} ms, most {sorted[sorted.size - 1]} ms, of {sorted.size} judged"
}

locked port Judged = Ages { add, summary }

fn serve_at_pace(trips: [Trip], pace: Int) {
  var leader = shadow.Leader.new(FareRing, CityFares {})
  start = FineClock.nanos()
  for n in 0..pace * serving_time.seconds() {
    while FineClock.nanos() < start + n * 1_000_000_000 / pace {}
    _ = leader.serve(FareRing, trips[n % trips.size], city_fares.live_fare)
  }

  FareRing.close()
}

// The candidate fetches a key and is a cent out, so each request is reported with its clock
// reading.
fn follow_slowly() {
  steady_from = Clock.now() + warm_up_time
  shadow.follow_and_fetch(
    FareRing,
    shadow.Follower<CityFares> { drain_time: 0s },
    (trip, edit inputs) => {
      var fare = city_fares.live_fare(trip, edit inputs)
      _ = inputs.lookup(:promotion(-1))
      fare.total += 1
      fare
    },
    is_promotion,
    key => {
      _ = tasks.sleep(1ms)
      CityFares {}.lookup(key)
    },
    divergence => {
      :clock(served) = divergence.trace.steps[0] else panic("a fare reads the clock first")
      now = Clock.now()
      if now >= steady_from { Judged.add(now - served) }
    },
  )
}

fn is_promotion(key: city_fares.Lookup) -> Bool { key is :promotion(_) }

fn measure_ages(trips: [Trip], pace: Int, when_full: WhenFull) {
  with FareRing = shadow.Ring<CityFares>.new(4 << 20, when_full), Judged = Ages {} {
    cores.each(2, thread => if thread == 0 { serve_at_pace(trips, pace) } else { follow_slowly() })
    Console.print("{when_full.name}, {pace} a second: {Judged.summary()}")
  }
}

fn main() {
  trips = city_fares.random_trips(2000)
  for capacity in [64 << 10, 4 << 20, 256 << 20] {
    for when_full in WhenFull.all { time_leader(trips, capacity, when_full) }
  }

  for pace in [5000, 100_000] {
    for when_full in WhenFull.all { measure_ages(trips, pace, when_full) }
  }
}
