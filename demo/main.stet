// Prices a thousand trips with the live code, while a follower tries the rewrite on each of them.

import cores
import shadow
import ./fares { Fares, Trip }

locked port FareRing = shadow.Ring<Fares>

fn serve_trips() {
  var leader = shadow.Leader.new(FareRing, Fares {})
  for rider in 1..=1000 {
    trip = Trip { rider, zone: rider % 7, meters: 1000 + rider * 37 % 6000 }
    cents = leader.serve(FareRing, trip, fares.live_fare)
    if rider == 250 { Console.print("Rider {rider} is charged {cents} cents.") }
  }

  FareRing.close()
}

fn try_rewrite() {
  follower = shadow.Follower<Fares> { rules: fares.rules() }
  shadow.follow(FareRing, follower, fares.new_fare, divergence => Console.print("{divergence}"))
}

fn main() {
  with FareRing = shadow.Ring<Fares>.new(1 << 20) {
    cores.each(2, thread => if thread == 0 { serve_trips() } else { try_rewrite() })
    Console.print("{FareRing.counts()}")
  }
}
