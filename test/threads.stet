// Runs the harness on real threads, with the runtime's real limits, which the other tests simulate.

import cores
import shadow

data Squares {}

Squares is shadow.Service {
  Request = Int
  Answer = Int

  fn now(self) -> Moment { Clock.now() }

  fn lookup(self, key: Int) -> Int { key * key }
}

locked port Shadowed = shadow.Ring<Squares>

data Wrong { what: Text }

fn check(holds: Bool, what: Str) {
  if not holds { fail Wrong { what: "{what} ({Shadowed.counts()})" } }
}

fn sum_of_squares(count: Int, edit inputs: any shadow.Inputs<Squares>) -> Int {
  var sum = 0
  for key in 1..=count { sum += inputs.lookup(key) }
  sum
}

fn serve_all(requests: [Int]) {
  var leader = shadow.Leader.new(Shadowed, Squares {})
  for count in requests {
    answer = leader.serve(Shadowed, count, sum_of_squares)
    check(answer == count * (count + 1) * (2 * count + 1) / 6, "the caller gets the live answer")
  }
}

// Has each of `leaders` threads serve all of `requests`, while one more follows.
fn shadow_all(
  leaders: Int,
  requests: [Int],
  follower: shadow.Follower<Squares>,
  candidate: pure fn(Int, edit shadow.Replay<Squares>) -> Int fails shadow.Halted,
) -> shadow.Counts {
  total = leaders * requests.size
  cores.each(leaders + 1, thread => if thread < leaders {
    serve_all(requests)
    if Shadowed.counts().finished == total { Shadowed.close() }
  } else {
    shadow.follow(Shadowed, follower, candidate, _ => {})
  })

  counts = Shadowed.counts()
  check(
    counts.matching + counts.diverging + counts.skipped.total() == total,
    "each is counted once",
  )
  counts
}

fn patient() -> shadow.Follower<Squares> { shadow.Follower { drain_time: forever } }

fn check_busy_ring(capacity: shadow.Capacity) {
  with Shadowed = shadow.Ring<Squares>.new(capacity) {
    counts = shadow_all(3, List.filled_by(100_000, n => n % 40), patient(), sum_of_squares)
    check(counts.matching + counts.skipped.ring_full == 300_000, "no record is torn")
    check(
      counts.matching > 0 and counts.skipped.ring_full > 0,
      "some are replayed and some dropped",
    )
  }
}

fn check_long_request() {
  with Shadowed = shadow.Ring<Squares>.new(1 << 20) {
    counts = shadow_all(1, [90_000, 200_000], patient(), sum_of_squares)
    check(
      counts.matching == 1 and counts.skipped.too_large == 1,
      "a record can nearly fill the ring",
    )
  }
}

// allow(may-not-terminate): it overflows the stack on purpose.
fn recurse_forever(depth: Int) -> Int {
  if depth < 0 { 0 } else { recurse_forever(depth + 1) / 2 + depth }
}

fn broken(count: Int, edit inputs: shadow.Replay<Squares>) -> Int {
  match count {
    1 => panic("the candidate is broken on purpose")
    2 => recurse_forever(0)
    3 => List.filled_by(1 << 20, n => List.filled(1 << 10, n + count)).sum(row => row.sum())
    4 => {
      var even = count
      while even != 1 { even = (even + 2) % 1000 }
      even
    }
    else => sum_of_squares(count, edit inputs)
  }
}

fn check_broken_candidate() {
  with Shadowed = shadow.Ring<Squares>.new(1000) {
    counts = shadow_all(1, [1, 2, 3, 4, 5], patient(), broken)
    check(counts.diverging == 4 and counts.matching == 1, "the follower outlives its candidate")
  }
}

fn slow(count: Int, edit inputs: shadow.Replay<Squares>) -> Int {
  var even = count * 2
  for _ in 0..200_000 { even = (even * 7 + 2) % 1000 }
  sum_of_squares(count, edit inputs) + even % 2
}

// Together these take longer than the limit, though they're all in one block of the ring.
fn check_slow_candidate() {
  with Shadowed = shadow.Ring<Squares>.new(1 << 20) {
    follower = shadow.Follower<Squares> { ..patient(), limits: shadow.Limits { cpu: 300ms } }
    counts = shadow_all(1, List.filled(1000, 1), follower, slow)
    check(counts.matching == 1000, "the limit on time is for each request")
  }
}

// To replay all of these would take over half an hour.
fn check_shutdown() {
  with Shadowed = shadow.Ring<Squares>.new(1 << 20) {
    start = Clock.monotonic()
    counts = shadow_all(1, List.filled(1000, 4), shadow.Follower { drain_time: 100ms }, broken)
    check(
      Clock.monotonic() - start < 30s and counts.skipped.closed > 990,
      "a hung candidate is left",
    )
  }
}

fn main() {
  check_busy_ring(10_007)
  check_busy_ring(100_003)  // This one has several blocks.
  check_long_request()
  check_broken_candidate()
  check_slow_candidate()
  check_shutdown()
}
