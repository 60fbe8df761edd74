// A fare of a realistic size: a trip of 2 to 18 legs, one clock reading and 6 to 22 lookups.

import bytes { Bytes }
import random
import shadow

pub data Leg { from_zone: Int, to_zone: Int, meters: Int, seconds: Int }
pub data Trip is Bytes { rider: Int, city: Text, legs: List<Leg> }

pub type Lookup =
  | tariff(Text)
  | surge(Text, Int)
  | road(Text, Int, Int)
  | promotion(Int)
  | rating(Int)

pub Lookup is Bytes

pub data Entry is Bytes { amount: Int, label: Text }

pub data LineItem { label: Text, cents: Int }
pub data Fare is Bytes { total: Int, items: List<LineItem> }

const cities: List<Text> = ["Oslo", "Lagos", "São Paulo", "San Francisco", "Amsterdam", "Kyoto"]
const roads: List<Text> = ["street", "bridge", "ring road", "tunnel"]

pub fn random_trips(count: Size) -> List<Trip> {
  var rng = random.new(1)
  List.filled_by(count, n => Trip {
    rider: 1_000_000 + n,
    city: cities[rng.below(cities.size)],
    legs: List.filled_by(2 + rng.below(17), _ => Leg {
      from_zone: rng.below(400),
      to_zone: rng.below(400),
      meters: 100 + rng.below(5000),
      seconds: 10 + rng.below(600),
    }),
  })
}

pub data CityFares {}

pub CityFares is shadow.Service {
  Request = Trip
  Key = Lookup
  Value = Entry
  Answer = Fare

  fn shadow_codec() -> shadow.Codec<CityFares> { shadow.packed_codec() }

  fn now(self) -> Moment { Clock.now() }

  fn lookup(self, key: Lookup) -> Entry {
    match key {
      :tariff(city) => Entry { amount: 100 + city.size * 3, label: "distance" }
      :surge(_, zone) => Entry { amount: zone % 5 * 10, label: "busy area" }
      :road(_, from, to) => Entry { amount: (from + to) % 90, label: roads[(from + to) % 4] }
      :promotion(rider) => Entry { amount: rider % 7 * 50, label: "WELCOME" }
      :rating(rider) => Entry { amount: 400 + rider % 100, label: "stars" }
    }
  }
}

pub fn live_fare(trip: Trip, edit inputs: any shadow.Inputs<CityFares>) -> Fare {
  time = inputs.now()
  tariff = inputs.lookup(:tariff(trip.city))
  _ = inputs.lookup(:rating(trip.rider))
  surge = inputs.lookup(:surge(trip.city, trip.legs[0].from_zone))
  tolls = tolls_on(trip, edit inputs)
  promotion = inputs.lookup(:promotion(trip.rider))
  add_up(trip, time, tariff, surge, tolls, promotion)
}

// It asks for the promotion first, swaps the surge and the tariff, and leaves out the rating. One
// rider in a hundred is charged a cent too much.
pub fn new_fare(trip: Trip, edit inputs: any shadow.Inputs<CityFares>) -> Fare {
  time = inputs.now()
  promotion = inputs.lookup(:promotion(trip.rider))
  surge = inputs.lookup(:surge(trip.city, trip.legs[0].from_zone))
  tariff = inputs.lookup(:tariff(trip.city))
  tolls = tolls_on(trip, edit inputs) + Int(trip.rider % 100 == 0)
  add_up(trip, time, tariff, surge, tolls, promotion)
}

pub fn rules() -> shadow.Rules<CityFares> {
  shadow.Rules<CityFares> { are_independent: are_different, may_skip: is_rating }
}

fn are_different(a: Lookup, b: Lookup) -> Bool { a != b }

fn is_rating(key: Lookup) -> Bool { key is :rating(_) }

fn tolls_on(trip: Trip, edit inputs: any shadow.Inputs<CityFares>) -> Int {
  var cents = 0
  for leg in trip.legs {
    cents += inputs.lookup(:road(trip.city, leg.from_zone, leg.to_zone)).amount
  }

  cents
}

fn add_up(
  trip: Trip,
  time: Moment,
  tariff: Entry,
  surge: Entry,
  tolls: Int,
  promotion: Entry,
) -> Fare {
  base = if time.seconds().floor_div(3600).floor_mod(24) < 6 { 400 } else { 250 }
  metered = base + trip.legs.sum(leg => leg.meters) * tariff.amount / 1000
  items: List<LineItem> = [
    LineItem { label: tariff.label, cents: metered },
    LineItem { label: surge.label, cents: metered * surge.amount / 100 },
    LineItem { label: "tolls", cents: tolls },
    LineItem { label: promotion.label, cents: -promotion.amount },
  ]

  Fare { total: items.sum(item => item.cents), items }
}
