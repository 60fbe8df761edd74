// A service's types bring code of their own, which the follower runs as it reads and compares them.

import bytes { Bytes }
import sim
import /test/helpers/codecs { Echo, packed, unpacked }
import /test/helpers/trouble { Trouble }
import ./counts { Counts, Skipped }
import ./follower { Follower, follow_ring }
import ./helpers { stream_of, verdict_on }
import ./limits { Limits }
import ./rules { Rules }
import ./leader { Leader }
import ./ring { Ring }
import ./service { Service }
import ./trace { Step, Trace }

// It makes its trouble as it's read back.
type Touchy { trouble: Trouble? = none }

Touchy is Bytes

Touchy is StandIn {
  is_lossless = true

  fn stand_in(self) -> List<Text> {
    if @trouble is some(kind) { [kind.name] } else { [] }
  }

  fn from_stand_in(take names: List<Text>) -> Touchy? {
    [name] = names else return Touchy {}
    trouble = try Trouble.from_name(name)
    if trouble.make() > 0 { Touchy { trouble } } else { none }
  }
}

type Touchies<packing> = Echo<Touchy, Touchy, Touchy, packing>

port Notices {
  add()
}

locked port Unpacked = Ring<Touchies<unpacked>>
locked port Packed = Ring<Touchies<packed>>

// `parts` has the request, the key, the value and the answer.
fn trace_of<S: Service of Touchy>(parts: [Touchy]) -> Trace<S> {
  Trace { request: parts[0], steps: [:lookup(parts[1], parts[2])], answer: parts[3] }
}

fn counts_around<S: Service of Touchy>(
  ring: port Ring<S>,
  parts: [Touchy],
  limits: Limits,
) -> Counts {
  calm = List.filled(4, Touchy {})
  for each in [calm, parts, calm] { ring.publish(stream_of([trace_of<S>(each)])[..]) }
  ring.close()
  follow_ring(
    ring,
    Follower<S> { limits },
    (key, edit inputs) => inputs.lookup(key),
    _ => {},
    _ => Notices.add(),
  )
  ring.counts()
}

test "whatever reading a part of a record does, it costs only that request" {
  sim.allow_panics(2)
  trouble = each(Trouble.all)
  limits = Limits { cpu: if trouble is :hangs { 50ms } else { forever }, memory: 1 << 20 }
  var parts = List.filled(4, Touchy {})
  parts[each(0..4)] = Touchy { trouble }
  counts = if each(false, true) {
    with Packed = Ring<Touchies<packed>>.new(1000) { counts_around(Packed, parts, limits) }
  } else {
    with Unpacked = Ring<Touchies<unpacked>>.new(1000) { counts_around(Unpacked, parts, limits) }
  }

  skipped = if trouble is :panics { Skipped { unreadable: 1 } } else { Skipped { undecided: 1 } }
  expect counts == Counts { finished: 3, matching: 2, skipped }
  expect Notices.add never called
}

// Its keys are slow to compare.
data Routes {}

Routes is Service {
  Request = Int
  Answer = Int

  fn now(self) -> Moment { Clock.now() }

  fn lookup(self, _zones: Set<Int>) -> Int { 0 }
}

locked port Routed = Ring<Routes>

fn zones_from(first: Int) -> Set<Int> { Set.of(List.filled_by(100, n => first + n)) }

// The follower compares each key with every other, to find out whether a call was repeated.
test "comparing a record's keys is kept to the limits too" {
  sim.allow_panics(2)
  steps: List<Step<Routes>> = List.filled_by(1500, n => :lookup(zones_from(n), 0))
  with Routed = Ring<Routes>.new(1 << 20) {
    Routed.publish(stream_of([Trace<Routes> { request: 0, steps, answer: 0 }])[..])
    Routed.close()
    follow_ring(
      Routed,
      Follower<Routes> { limits: Limits { cpu: 50ms } },
      (_, edit _) => 1,
      _ => {},
      _ => Notices.add(),
    )
    expect Routed.counts() == Counts { finished: 1, skipped: Skipped { undecided: 1 } }
  }

  expect Notices.add.calls.size == 1
}

// Two of these can only be compared if they're in one city.
type Zone { city: Int }

Zone is Bytes

Zone is Equal {
  fn equals(self, other: Zone) -> Bool { @city == other.city or panic("another city") }
}

data Zones {}

Zones is Service {
  Request = Int
  Answer = Int

  fn now(self) -> Moment { Clock.now() }

  fn lookup(self, _zone: Zone) -> Int { 0 }
}

test "a key that panics as it's compared with the others isn't taken for a rule" {
  sim.allow_panics(1)
  zones = [Zone { city: 1 }, Zone { city: 2 }]
  steps: List<Step<Zones>> = zones.map(zone => :lookup(zone, 0))
  verdict = verdict_on(
    Trace<Zones> { request: 0, steps, answer: 0 },
    Rules {},
    Limits {},
    (_, edit inputs) => { inputs.lookup(zones[0]) + inputs.lookup(zones[1]) + 1 },
  )

  expect verdict is :undecided(:type_panicked, some(:answer(1)))
}

// With a NaN in it, this isn't `==` to itself.
data Quote is Bytes { cents: Int, surge: F64 }

type Quotes<packing> = Echo<Int, F64, Quote, packing>

locked port UnpackedQuotes = Ring<Quotes<unpacked>>
locked port PackedQuotes = Ring<Quotes<packed>>

fn counts_for_quote<packing>(ring: port Ring<Quotes<packing>>, cents: Int) -> Counts {
  var leader = Leader.new(ring, Quotes<packing> {})
  _ = leader.serve(ring, 3, (_, edit _) => Quote { cents: 1205, surge: F64.nan() })
  ring.close()
  follow_ring(ring, Follower {}, (_, edit _) => Quote { cents, surge: F64.nan() }, _ => {}, _ => {})
  ring.counts()
}

test "an answer that holds a NaN is still compared to the cent" {
  (cents, expected) =
    each((1205, Counts { finished: 1, matching: 1 }), (1299, Counts { finished: 1, diverging: 1 }))
  with UnpackedQuotes = Ring<Quotes<unpacked>>.new(1000),
      PackedQuotes = Ring<Quotes<packed>>.new(1000) {
    expect counts_for_quote(UnpackedQuotes, cents) == expected
    expect counts_for_quote(PackedQuotes, cents) == expected
  }
}

fn counts_for_zeros<packing>(ring: port Ring<Quotes<packing>>) -> Counts {
  var leader = Leader.new(ring, Quotes<packing> {})
  _ = leader.serve(ring, 3, (_, edit inputs) => {
    _ = inputs.lookup(0.0)
    Quote { cents: 1205, surge: 0.0 }
  })

  ring.close()
  minus_zero = F64.from_bits(1 << 63)
  follow_ring(
    ring,
    Follower {},
    (_, edit inputs) => {
      _ = inputs.lookup(minus_zero)
      Quote { cents: 1205, surge: minus_zero }
    },
    _ => {},
    _ => {},
  )
  ring.counts()
}

test "0.0 is the same as -0.0, as a key and in an answer" {
  with UnpackedQuotes = Ring<Quotes<unpacked>>.new(1 << 20),
      PackedQuotes = Ring<Quotes<packed>>.new(1 << 20) {
    expect counts_for_zeros(UnpackedQuotes) == Counts { finished: 1, matching: 1 }
    expect counts_for_zeros(PackedQuotes) == Counts { finished: 1, matching: 1 }
  }
}
