locked port FareRing = shadow.Ring<CityFares>

port Reports {
  add(trip: Trip, extra_cents: Int)
}

test "packed fares match, but for the one in a hundred that's a cent too much" {
  trips = random_trips(300)
  with FareRing = shadow.Ring<CityFares>.new(1 << 20) {
    var leader = shadow.Leader.new(FareRing, CityFares {})
    for trip in trips { _ = leader.serve(FareRing, trip, live_fare) }
    FareRing.close()
    shadow.follow(FareRing, shadow.Follower<CityFares> { rules: rules() }, new_fare, found => {
      :answer(fare) = found.difference else panic("the rules cover its calls")
      Reports.add(found.trace.request, fare.total - found.trace.answer.total)
    })

    expect FareRing.counts() == shadow.Counts { finished: 300, matching: 297, diverging: 3 }
  }

  expect Reports.add.calls.map(call => (call.args.trip, call.args.extra_cents))
    == [(trips[0], 1), (trips[100], 1), (trips[200], 1)]
}
