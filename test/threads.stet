// Runs the harness on real threads, with the runtime's real limits, which the other tests simulate.
// Each check is made with both codecs.

import cores
import shadow { Counts, Follower, Halted, Inputs, Replay, Ring, Service }
import ./helpers/trouble { hang, hoard_gigabytes, spin }

data Squares {}

Squares is Service {
  Request = Int
  Answer = Int

  fn now(self) -> Moment { Clock.now() }

  fn lookup(self, key: Int) -> Int { key * key }
}

data PackedSquares {}

PackedSquares is Service {
  Request = Int
  Key = Int
  Value = Int
  Answer = Int

  fn shadow_codec() -> shadow.Codec<PackedSquares> { shadow.packed_codec() }

  fn now(self) -> Moment { Clock.now() }

  fn lookup(self, key: Int) -> Int { key * key }
}

locked port Unpacked = Ring<Squares>
locked port Packed = Ring<PackedSquares>

type Count { count: Int = 0 }

fn Count.add(edit self) { @count += 1 }

fn Count.total(self) -> Int { @count }

locked port Notices = Count { add, total }

data Wrong { what: Text }

fn check(holds: Bool, what: Str, counts: Counts) {
  if not holds { fail Wrong { what: "{what} ({counts})" } }
}

fn sum_of_squares<S: Service of Int>(count: Int, edit inputs: any Inputs<S>) -> Int {
  var sum = 0
  for key in 1..=count { sum += inputs.lookup(key) }
  sum
}

fn serve_all<S: Copy + Service of Int>(ring: port Ring<S>, service: S, requests: [Int]) {
  var leader = shadow.Leader.new(ring, service)
  for count in requests {
    answer = leader.serve(ring, count, (_, edit inputs) => sum_of_squares<S>(count, edit inputs))
    if answer != count * (count + 1) * (2 * count + 1) / 6 {
      fail Wrong { what: "the caller gets the live answer" }
    }
  }
}

// Each of the leaders' threads serves all of the requests, while one more follows.
data Load {
  capacity: shadow.Capacity = 1 << 20,
  when_full: shadow.WhenFull = :drop_newest,
  leaders: Int = 1,
  requests: List<Int>,
  candidate: Candidate = :faithful,
  are_independent: fn(Int, Int) -> Bool = are_slowly_different,
  limits: shadow.Limits = shadow.Limits {},
  drain_time: Duration = forever,
}

fn Load.shadow<S: Copy + Service of Int>(self, ring: port Ring<S>, service: S) -> Counts {
  total = @leaders * @requests.size
  cores.each(@leaders + 1, thread => if thread < @leaders {
    serve_all(ring, service, @requests)
    if ring.counts().finished == total { ring.close() }
  } else {
    follower = Follower<S> {
      rules: shadow.Rules<S> { are_independent: @are_independent },
      limits: @limits,
      drain_time: @drain_time,
    }

    shadow.follow(
      ring,
      follower,
      (count, edit inputs) => @candidate.run(count, edit inputs),
      _ => {},
      _ => Notices.add(),
    )
  })

  counts = ring.counts()
  check(
    counts.matching + counts.diverging + counts.skipped.total() == total,
    "each is counted once",
    counts,
  )
  check(Notices.total() == counts.skipped.undecided, "each undecided one is handed over", counts)
  counts
}

type Codec = default | packed

fn Load.run(self, codec: Codec) -> Counts {
  with Notices = Count {} {
    match codec {
      :default => with Unpacked = Ring<Squares>.new(@capacity, @when_full) {
        @shadow(Unpacked, Squares {})
      }
      :packed => with Packed = Ring<PackedSquares>.new(@capacity, @when_full) {
        @shadow(Packed, PackedSquares {})
      }
    }
  }
}

type Candidate = faithful | broken | slow | reversed | panics_last

fn Candidate.run<S: Service of Int>(self, count: Int, edit inputs: Replay<S>) -> Int {
  match self {
    :faithful => sum_of_squares<S>(count, edit inputs)
    :broken => broken(count, edit inputs)
    :slow => slow(count, edit inputs)
    :reversed => reversed(count, edit inputs)
    :panics_last => {
      _ = sum_of_squares<S>(count, edit inputs)
      panic("the candidate is broken on purpose")
    }
  }
}

fn check_busy_ring(codec: Codec, capacity: shadow.Capacity, when_full: shadow.WhenFull) {
  counts = Load {
    capacity,
    when_full,
    leaders: 3,
    requests: List.filled_by(100_000, n => n % 40),
  }.run(codec)

  check(counts.matching + counts.skipped.ring_full == 300_000, "no record is torn", counts)
  check(
    counts.matching > 0 and counts.skipped.ring_full > 0,
    "some are replayed and some dropped",
    counts,
  )
}

// The longer records take several blocks, so the follower often has a part of one that's dropped.
fn check_dropped_parts(codec: Codec) {
  counts = Load {
    capacity: 200_003,
    when_full: :drop_oldest,
    leaders: 3,
    requests: List.filled_by(1000, n => n % 7 * n % 11 * 1000),
  }.run(codec)

  check(counts.matching + counts.skipped.ring_full == 3000, "no long record is torn", counts)
  check(counts.skipped.ring_full > 0, "some long records are dropped", counts)
}

fn check_long_request(codec: Codec) {
  lookups = match codec {
    :default => 90_000
    :packed => 75_000
  }

  counts = Load { requests: [lookups, 200_000] }.run(codec)
  check(
    counts.matching == 1 and counts.skipped.too_large == 1,
    "a record can nearly fill the ring",
    counts,
  )
}

// allow(may-not-terminate): it overflows the stack on purpose.
fn recurse_forever(depth: Int) -> Int {
  if depth < 0 { 0 } else { recurse_forever(depth + 1) / 2 + depth }
}

fn broken<S: Service of Int>(count: Int, edit inputs: Replay<S>) -> Int {
  match count {
    1 => panic("the candidate is broken on purpose")
    2 => recurse_forever(0)
    3 => hoard_gigabytes()
    4 => hang()
    else => sum_of_squares<S>(count, edit inputs)
  }
}

fn check_broken_candidate(codec: Codec) {
  counts = Load { capacity: 1000, requests: [1, 2, 3, 4, 5], candidate: :broken }.run(codec)
  check(
    counts.diverging == 4 and counts.matching == 1,
    "the follower outlives its candidate",
    counts,
  )
}

fn slow<S: Service of Int>(count: Int, edit inputs: Replay<S>) -> Int {
  even = spin(count, 200_000)
  sum_of_squares<S>(count, edit inputs) + even % 2
}

// Together these take longer than the limit, though they're all in one block of the ring.
fn check_slow_candidate(codec: Codec) {
  limits = shadow.Limits { cpu: 300ms }
  counts = Load { requests: List.filled(1000, 1), candidate: :slow, limits }.run(codec)
  check(counts.matching == 1000, "the limit on time is for each request", counts)
}

fn reversed<S: Service of Int>(count: Int, edit inputs: Replay<S>) -> Int {
  var sum = 0
  for key in reverse 1..count + 1 { sum += inputs.lookup(key) }
  sum
}

fn are_slowly_different(a: Int, b: Int) -> Bool { spin(a, 2_000_000) != 1 and a != b }

// The longer request asks the rule about 5,000 pairs, which would take many seconds.
fn check_slow_rule(codec: Codec) {
  counts = Load {
    requests: [2, 100],
    candidate: :reversed,
    limits: shadow.Limits { cpu: 300ms },
  }.run(codec)

  check(
    counts.matching == 1 and counts.skipped.undecided == 1,
    "a slow rule isn't the candidate's fault",
    counts,
  )
}

fn are_different(a: Int, b: Int) -> Bool { a != b }

// There isn't time to ask the rule about every pair of these keys.
fn check_long_panic(codec: Codec) {
  counts =
    Load { requests: [70_000], candidate: :panics_last, are_independent: are_different }.run(codec)
  check(counts.diverging == 1, "a panic diverges in a request that nearly fills the ring", counts)
}

// To replay all of these would take over half an hour.
fn check_shutdown(codec: Codec) {
  start = Clock.monotonic()
  counts = Load { requests: List.filled(1000, 4), candidate: :broken, drain_time: 100ms }.run(codec)
  check(
    Clock.monotonic() - start < 30s and counts.skipped.closed > 990,
    "a hung candidate is left",
    counts,
  )
}

// It's `drain_time` that ends these replays, long before the limit on CPU time would. The first
// hangs in the candidate and the second in a rule. A short time runs out while the request is
// screened, and a long one while it's replayed by itself.
fn check_generous_limit(codec: Codec) {
  for (request, candidate) in [(4, Candidate.broken), (1000, :reversed)] {
    for drain_time in [100ms, 1.5s] {
      start = Clock.monotonic()
      limits = shadow.Limits { cpu: 30s }
      counts = Load { requests: [request], candidate, limits, drain_time }.run(codec)
      check(
        Clock.monotonic() - start < 15s and counts.skipped.closed == 1,
        "a shutdown doesn't wait for a replay to end",
        counts,
      )
    }
  }
}

fn main() {
  for codec in Codec.all {
    Console.print("With the {codec.name} codec")
    for when_full in shadow.WhenFull.all {
      check_busy_ring(codec, 10_007, when_full)
      check_busy_ring(codec, 100_003, when_full)  // This one has several blocks.
    }

    check_dropped_parts(codec)
    check_long_request(codec)
    check_broken_candidate(codec)
    check_slow_candidate(codec)
    check_slow_rule(codec)
    check_long_panic(codec)
    check_shutdown(codec)
    check_generous_limit(codec)
  }
}
