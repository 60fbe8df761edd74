// Times what shadowing adds to each of the leader's requests, and the follower's replay of them.
//
// With no arguments it times four loads, which takes five minutes. To time one, pass the number of
// requests, the number of leaders, and the requests to serve a second, or 0 for flat out.

import clock { FineClock }
import cores
import shadow { Service }
import ./city_fares { CityFares, Entry, Fare, Lookup, Trip }

const ring_size = 4 << 20

locked port FareRing = shadow.Ring<CityFares>

// The service's inputs, with nothing recorded.
data Unrecorded { service: CityFares = CityFares {} }

Unrecorded is shadow.Inputs<CityFares> {
  fn now(edit self) -> Moment { @service.now() }

  fn lookup(edit self, key: Lookup) -> Entry { @service.lookup(key) }
}

const bucket_nanos = 10
const buckets = 10_000

// How long requests took. The last bucket of the histogram also counts all that took longer.
type Times {
  count: Int = 0,
  nanos: Int = 0,
  cents: Int = 0,
  histogram: List<Int> = List.filled(buckets, 0),
}

fn Times.add(edit self, other: Times) {
  @count += other.count
  @nanos += other.nanos
  @cents += other.cents
  for bucket, count in other.histogram { @histogram[bucket] += count }
}

fn Times.per_mille(self, rank: Int) -> Int {
  var seen = 0
  for bucket, count in @histogram {
    seen += count
    if seen * 1000 >= @count * rank { return bucket * bucket_nanos }
  }

  panic("the histogram holds every request")
}

fn Times.summary(self) -> Text {
  "mean {@nanos / @count} ns, median {@per_mille(500)}, p99 {@per_mille(990)}, p99.9 {@per_mille(999)}, for {@cents} cents"
}

locked port Served = Times { add, summary }

// Each leader starts a request at most once in `gap_nanos`.
data Load { trips: [Trip], leaders: Int, requests: Int, gap_nanos: Int }

// The times include one reading of the clock.
fn Load.serve_share(self, thread: Int, price: fn(Trip) -> Fare) {
  var times = Times {}, start = 0
  for n in @requests * thread / @leaders..@requests * (thread + 1) / @leaders {
    trip = @trips[n % @trips.size]
    due = start + @gap_nanos
    start = FineClock.nanos()
    while start < due { start = FineClock.nanos() }
    times.cents += price(trip).total
    nanos = FineClock.nanos() - start
    times.count += 1
    times.nanos += nanos
    times.histogram[min(nanos / bucket_nanos, buckets - 1)] += 1
  }

  Served.add(times)
}

fn Load.time_alone(self) {
  with Served = Times {} {
    cores.each(@leaders, thread => {
      var inputs = Unrecorded {}
      @serve_share(thread, trip => city_fares.live_fare(trip, edit inputs))
    })

    Console.print("  alone:    {Served.summary()}")
  }
}

fn Load.time_shadowed(self) {
  with FareRing = shadow.Ring<CityFares>.new(ring_size), Served = Times {} {
    start = FineClock.nanos()
    cores.each(@leaders + 1, thread => if thread < @leaders {
      var leader = shadow.Leader.new(FareRing, CityFares {})
      @serve_share(thread, trip => leader.serve(FareRing, trip, city_fares.live_fare))
      if FareRing.counts().finished == @requests { FareRing.close() }
    } else {
      follower = shadow.Follower<CityFares> { rules: city_fares.rules() }
      shadow.follow(FareRing, follower, city_fares.new_fare, _ => {})
    })

    nanos = FineClock.nanos() - start
    counts = FareRing.counts()
    Console.print("  shadowed: {Served.summary()}")
    Console.print("  {counts}")

    // This is the time of a replay if the follower was never idle, and otherwise more.
    Console.print("  a verdict every {nanos / (counts.matching + counts.diverging)} ns")
  }
}

fn time_load(trips: [Trip], requests: Int, leaders: Int, pace: Int) {
  speed = if pace == 0 { "flat out" } else { "at {pace} requests a second" }
  Console.print("{leaders.with_noun("leader", "leaders")}, {speed}")
  gap_nanos = if pace == 0 { 0 } else { leaders * 1_000_000_000 / pace }
  load = Load { trips, leaders, requests, gap_nanos }
  load.time_alone()
  load.time_shadowed()
}

fn main() -> u8 {
  trips = city_fares.random_trips(2000)
  match Env.args().map(arg => arg.to_int()) {
    [] => {
      for leaders in [1, 3] {
        for pace in [0, 150_000] { time_load(trips, 10_000_000, leaders, pace) }
      }
    }
    [some(requests), some(leaders), some(pace)] if requests > 0 and leaders > 0 and pace >= 0 =>
      time_load(trips, requests, leaders, pace)
    else => {
      Log.line("usage: bench [REQUESTS LEADERS PACE]")
      return 2
    }
  }

  0
}
