// A ride-hailing fare, its rewrite, and the differences between them that the team intends.

import bytes { Bytes }
import shadow

pub data Trip is Bytes { rider: Int, zone: Int, meters: Int }

pub type Lookup = cents_per_km(Int) | surge_percent(Int) | credit_cents(Int) | rider_rating(Int)

pub Lookup is Bytes

const base_cents = 250
const night_cents = 150
const minimum_cents = 500

pub data Fares {}

pub Fares is shadow.Service {
  Request = Trip
  Key = Lookup
  Value = Int
  Answer = Int

  fn shadow_codec() -> shadow.Codec<Fares> { shadow.packed_codec() }

  fn now(self) -> Moment { Clock.now() }

  // A real service would ask a cache or a database here.
  fn lookup(self, key: Lookup) -> Int {
    match key {
      :cents_per_km(zone) => 110 + zone * 5
      :surge_percent(zone) => if zone == 0 { 150 } else { 100 }
      :credit_cents(rider) => if rider % 250 == 0 { 2000 } else { 0 }
      :rider_rating(_) => 5
    }
  }
}

pub fn live_fare(trip: Trip, edit inputs: any shadow.Inputs<Fares>) -> Int {
  base = base_at(inputs.now())
  rate = inputs.lookup(:cents_per_km(trip.zone))
  _ = inputs.lookup(:rider_rating(trip.rider))  // This is left over from an old experiment.
  surge = inputs.lookup(:surge_percent(trip.zone))
  credit = inputs.lookup(:credit_cents(trip.rider))
  max(max((base + trip.meters * rate / 1000) * surge / 100, minimum_cents) - credit, 0)
}

// The rewrite reorders its lookups and drops the rating. It also has a bug for the follower to
// find: it applies the minimum after the rider's credit, and not before.
pub fn new_fare(trip: Trip, edit inputs: any shadow.Inputs<Fares>) -> Int {
  base = base_at(inputs.now())
  credit = inputs.lookup(:credit_cents(trip.rider))
  surge = inputs.lookup(:surge_percent(trip.zone))
  metered = base + trip.meters * inputs.lookup(:cents_per_km(trip.zone)) / 1000
  max(metered * surge / 100 - credit, minimum_cents)
}

pub fn rules() -> shadow.Rules<Fares> {
  shadow.Rules<Fares> { are_independent: are_different, may_skip: is_rating }
}

// No lookup has an effect on another.
fn are_different(a: Lookup, b: Lookup) -> Bool { a != b }

fn is_rating(key: Lookup) -> Bool { key is :rider_rating(_) }

fn base_at(time: Moment) -> Int {
  hour = time.seconds().floor_div(3600).floor_mod(24)
  if hour < 6 { base_cents + night_cents } else { base_cents }
}
