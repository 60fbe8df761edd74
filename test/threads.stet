// Runs the harness on real threads, with the runtime's real limits, which the other tests simulate.
// Each check is made with both codecs.

import shadow { Inputs, Limits, Replay, Rules }
import ./helpers/load { Candidate, Load, Packing, Squares, check, sum_of_squares }
import ./helpers/trouble { hang, hoard_gigabytes, spin }

type Rewrite = faithful | broken | slow | reversed | panics_last

Rewrite is Candidate {
  fn rules<packing>(self) -> Rules<Squares<packing>> {
    Rules {
      are_independent: if self is :panics_last { are_different } else { are_slowly_different },
    }
  }

  fn answer<packing>(self, count: Int, edit inputs: Replay<Squares<packing>>) -> Int {
    match self {
      :faithful => sum_of_squares<packing>(count, edit inputs)
      :broken => broken(count, edit inputs)
      :slow => slow(count, edit inputs)
      :reversed => reversed(count, edit inputs)
      :panics_last => {
        _ = sum_of_squares<packing>(count, edit inputs)
        panic("the candidate is broken on purpose")
      }
    }
  }
}

fn check_busy_ring(codec: Packing, capacity: shadow.Capacity, when_full: shadow.WhenFull) {
  counts = Load {
    capacity,
    when_full,
    leaders: 3,
    requests: List.filled_by(100_000, n => n % 40),
  }.run(codec, Rewrite.faithful).counts

  check(counts.matching + counts.skipped.ring_full == 300_000, "no record is torn", counts)
  check(
    counts.matching > 0 and counts.skipped.ring_full > 0,
    "some are replayed and some dropped",
    counts,
  )
}

// The longer records take several blocks, so the follower often has a part of one that's dropped.
fn check_dropped_parts(codec: Packing) {
  counts = Load {
    capacity: 200_003,
    when_full: :drop_oldest,
    leaders: 3,
    requests: List.filled_by(1000, n => n % 7 * n % 11 * 1000),
  }.run(codec, Rewrite.faithful).counts

  check(counts.matching + counts.skipped.ring_full == 3000, "no long record is torn", counts)
  check(counts.skipped.ring_full > 0, "some long records are dropped", counts)
}

fn check_long_request(codec: Packing) {
  lookups = match codec {
    :default => 90_000
    :packed => 75_000
  }

  counts = Load { requests: [lookups, 200_000] }.run(codec, Rewrite.faithful).counts
  check(
    counts.matching == 1 and counts.skipped.too_large == 1,
    "a record can nearly fill the ring",
    counts,
  )
}

// allow(may-not-terminate): it overflows the stack on purpose.
fn recurse_forever(depth: Int) -> Int {
  if depth < 0 { 0 } else { recurse_forever(depth + 1) / 2 + depth }
}

fn broken<packing>(count: Int, edit inputs: Replay<Squares<packing>>) -> Int {
  match count {
    1 => panic("the candidate is broken on purpose")
    2 => recurse_forever(0)
    3 => hoard_gigabytes()
    4 => hang()
    else => sum_of_squares<packing>(count, edit inputs)
  }
}

fn check_broken_candidate(codec: Packing) {
  counts = Load { capacity: 1000, requests: [1, 2, 3, 4, 5] }.run(codec, Rewrite.broken).counts
  check(
    counts.diverging == 4 and counts.matching == 1,
    "the follower outlives its candidate",
    counts,
  )
}

fn slow<packing>(count: Int, edit inputs: Replay<Squares<packing>>) -> Int {
  even = spin(count, 200_000)
  sum_of_squares<packing>(count, edit inputs) + even % 2
}

// Together these take longer than the limit, though they're all in one block of the ring.
fn check_slow_candidate(codec: Packing) {
  limits = Limits { cpu: 300ms }
  counts = Load { requests: List.filled(1000, 1), limits }.run(codec, Rewrite.slow).counts
  check(counts.matching == 1000, "the limit on time is for each request", counts)
}

fn reversed<packing>(count: Int, edit inputs: Replay<Squares<packing>>) -> Int {
  var sum = 0
  for key in reverse 1..count + 1 { sum += inputs.lookup(key) }
  sum
}

fn are_slowly_different(a: Int, b: Int) -> Bool { spin(a, 2_000_000) != 1 and a != b }

// The longer request asks the rule about 5,000 pairs, which would take many seconds.
fn check_slow_rule(codec: Packing) {
  counts =
    Load { requests: [2, 100], limits: Limits { cpu: 300ms } }.run(codec, Rewrite.reversed).counts

  check(
    counts.matching == 1 and counts.skipped.undecided == 1,
    "a slow rule isn't the candidate's fault",
    counts,
  )
}

fn are_different(a: Int, b: Int) -> Bool { a != b }

// There isn't time to ask the rule about every pair of these keys.
fn check_long_panic(codec: Packing) {
  counts = Load { requests: [70_000] }.run(codec, Rewrite.panics_last).counts
  check(counts.diverging == 1, "a panic diverges in a request that nearly fills the ring", counts)
}

// To replay all of these would take over half an hour.
fn check_shutdown(codec: Packing) {
  start = Clock.monotonic()
  counts =
    Load { requests: List.filled(1000, 4), drain_time: 100ms }.run(codec, Rewrite.broken).counts
  check(
    Clock.monotonic() - start < 30s and counts.skipped.closed > 990,
    "a hung candidate is left",
    counts,
  )
}

// It's `drain_time` that ends these replays, long before the limit on CPU time would. The first
// hangs in the candidate and the second in a rule. A short time runs out while the request is
// screened, and a long one while it's replayed by itself.
fn check_generous_limit(codec: Packing) {
  for (request, candidate) in [(4, Rewrite.broken), (1000, :reversed)] {
    for drain_time in [100ms, 1.5s] {
      start = Clock.monotonic()
      limits = Limits { cpu: 30s }
      counts = Load { requests: [request], limits, drain_time }.run(codec, candidate).counts
      check(
        Clock.monotonic() - start < 15s and counts.skipped.closed == 1,
        "a shutdown doesn't wait for a replay to end",
        counts,
      )
    }
  }
}

fn main() {
  for codec in Packing.all {
    Console.print("With the {codec.name} codec")
    for when_full in shadow.WhenFull.all {
      check_busy_ring(codec, 10_007, when_full)
      check_busy_ring(codec, 100_003, when_full)  // This one has several blocks.
    }

    check_dropped_parts(codec)
    check_long_request(codec)
    check_broken_candidate(codec)
    check_slow_candidate(codec)
    check_slow_rule(codec)
    check_long_panic(codec)
    check_shutdown(codec)
    check_generous_limit(codec)
  }
}
