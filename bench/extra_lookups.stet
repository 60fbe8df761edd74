// Times the follower on candidates that make lookups which the live version didn't. The ring is
// filled first, and a fetch returns at once, so this is all the follower's own work.

import clock { FineClock }
import shadow { Inputs, Service }
import ./city_fares { CityFares, Fare, Lookup, Trip }

const requests = 20_000

locked port FareRing = shadow.Ring<CityFares>

data Extras { repeats: Int = 0, fetches: Int = 0 }

// No rider has a negative number, so those promotions are never in the record.
fn Extras.fare(self, trip: Trip, edit inputs: shadow.Replay<CityFares>) -> Fare {
  fare = city_fares.live_fare(trip, edit inputs)
  for _ in 0..@repeats { _ = inputs.lookup(:tariff(trip.city)) }
  for rider in -@fetches..0 { _ = inputs.lookup(:promotion(rider)) }
  fare
}

fn is_tariff(key: Lookup) -> Bool { key is :tariff(_) }

fn is_promotion(key: Lookup) -> Bool { key is :promotion(_) }

fn Extras.time(self, trips: [Trip]) {
  with FareRing = shadow.Ring<CityFares>.new(64 << 20) {
    var leader = shadow.Leader.new(FareRing, CityFares {})
    for trip in trips { _ = leader.serve(FareRing, trip, city_fares.live_fare) }
    FareRing.close()

    start = FineClock.nanos()
    shadow.follow_and_fetch(
      FareRing,
      shadow.Follower<CityFares> {
        rules: shadow.Rules { may_repeat: is_tariff },
        poll_interval: 0s,
        drain_time: forever,
      },
      (trip, edit inputs) => @fare(trip, edit inputs),
      is_promotion,
      key => CityFares {}.lookup(key),
      _ => {},
    )

    nanos = (FineClock.nanos() - start) / trips.size
    Console.print("{@repeats} repeats and {@fetches} fetches: {nanos} ns ({FareRing.counts()})")
  }
}

fn main() {
  trips = city_fares.random_trips(requests)
  Extras {}.time(trips)
  for repeats in [1, 10] { Extras { repeats }.time(trips) }
  for fetches in [1, 10, 100] { Extras { fetches }.time(trips) }
}
