import sim
import /test/helpers/trouble { Trouble }
import ./counts { Counts, Skipped }
import ./helpers { Doubles, sum_of_lookups }
import ./leader { Leader }

locked port Shadowed = Ring<Doubles>

port Reports {
  add(line: Str)
}

fn serve_all(requests: [Int]) {
  var leader = Leader.new(Shadowed, Doubles {})
  for request in requests { _ = leader.serve(Shadowed, request, sum_of_lookups) }
}

fn follow(candidate: pure fn(Int, edit Replay<Doubles>) -> Int fails Halted) {
  follow_ring(Shadowed, Follower<Doubles> {}, candidate, found => Reports.add("{found}"), _ => {})
}

fn buggy(count: Int, edit inputs: Replay<Doubles>) -> Int {
  match count {
    1 => inputs.now().ms()
    2 => inputs.lookup(2) + inputs.lookup(1)
    3 => sum_of_lookups(2, edit inputs)
    4 => sum_of_lookups(4, edit inputs) + 1
    else => sum_of_lookups(count, edit inputs)
  }
}

test "each divergence is reported once, with where the versions parted" {
  with Shadowed = Ring<Doubles>.new(1000) {
    serve_all([0, 1, 2, 3, 4, 5])
    Shadowed.close()
    follow(buggy)
    expect Shadowed.counts() == Counts { finished: 6, matching: 2, diverging: 4 }
  }

  expect Reports.add.calls.map(call => call.args.line) == [
    "1: the candidate asked for the clock (call 0), which wasn't recorded",
    "2: the candidate asked for 1 (step 0) after 2 (step 1)",
    "3: the candidate left out 3 (step 2)",
    "4: the candidate answered 21 instead of 20",
  ]
}

test "records that span several reads of the ring are replayed whole" {
  with Shadowed = Ring<Doubles>.new(100_000) {
    serve_all([1, 10_000, 2, 700, 700, 3])
    Shadowed.close()
    follow(sum_of_lookups)
    expect Shadowed.counts() == Counts { finished: 6, matching: 6 }
  }
}

test "after a drop, the follower doesn't sleep while requests are waiting" {
  with Shadowed = Ring<Doubles>.new(100_000, :drop_oldest) {
    serve_all(List.filled(100, 700))
    Shadowed.close()
    follower = Follower<Doubles> { poll_interval: 1h, drain_time: 1m }
    follow_ring(Shadowed, follower, sum_of_lookups, _ => {}, _ => {})
    counts = Shadowed.counts()
    expect counts.skipped.ring_full > 0 and counts.matching + counts.skipped.ring_full == 100
  }
}

test "the follower outlives a report that panics" {
  sim.allow_panics(1)
  with Shadowed = Ring<Doubles>.new(1000) {
    serve_all([4, 5])
    Shadowed.close()
    follow_ring(Shadowed, Follower<Doubles> {}, buggy, _ => panic("a bad report"), _ => {})
    expect Shadowed.counts() == Counts { finished: 2, matching: 1, diverging: 1 }
  }
}

test "a canceled follower keeps its verdicts, and the rest are skipped" {
  with Shadowed = Ring<Doubles>.new(100_000) {
    serve_all([5, 4, 5, 3000])
    tasks.limit_waits(
      1s,
      () => follow_ring(
        Shadowed,
        Follower<Doubles> {},
        buggy,
        _ => { _ = tasks.sleep(1h) },
        _ => {},
      ),
    )

    serve_all([5])
    expect Shadowed.counts()
      == Counts { finished: 5, matching: 1, diverging: 1, skipped: Skipped { closed: 3 } }
  }
}

test "a second follower is refused" {
  sim.allow_panics(1)
  with Shadowed = Ring<Doubles>.new(1000) {
    Shadowed.close()
    follow(sum_of_lookups)
    expect tasks.isolated(() => follow(sum_of_lookups)) fails tasks.StopReport {
      reason: :panic,
      ..,
    }
  }
}

test "an undecided request is skipped, and isn't reported" {
  with Shadowed = Ring<Doubles>.new(1000) {
    serve_all([5, 1])
    Shadowed.close()
    hasty = Follower<Doubles> { limits: Limits { max_comparisons: 2 } }
    follow_ring(Shadowed, hasty, sum_of_lookups, found => Reports.add("{found}"), _ => {})
    expect Shadowed.counts()
      == Counts { finished: 2, matching: 1, skipped: Skipped { undecided: 1 } }
  }

  expect Reports.add never called
}

// Follows two requests that are undecided. The first one's notice is only added if it `survives`.
fn skipped_after_notice(cpu: Duration, survives: concurrent fn() -> Bool) -> Skipped {
  start = Clock.monotonic()
  with Shadowed = Ring<Doubles>.new(1000) {
    serve_all([5, 6])
    Shadowed.close()
    follow_ring(
      Shadowed,
      Follower<Doubles> { limits: Limits { cpu, memory: 1 << 20, max_comparisons: 2 } },
      sum_of_lookups,
      _ => {},
      found => {
        if found.trace.request == 6 or survives() { Reports.add("{found}") }
      },
    )

    counts = Shadowed.counts()
    expect counts == Counts { finished: 2, skipped: counts.skipped }
    expect Clock.monotonic() - start < 7s
    counts.skipped
  }
}

test "a notice of an undecided request is kept to the limits, and its count stands" {
  sim.allow_panics(1)
  trouble = each(Trouble.all)
  cpu = if trouble is :hangs { 50ms } else { 1s }
  expect skipped_after_notice(cpu, () => trouble.make() > 0) == Skipped { undecided: 2 }
  expect Reports.add.calls.map(call => call.args.line)
    == ["6: undecided because it needs too many comparisons"]
}

test "only the drain time ends a notice that sleeps, and that skips the rest" {
  expect skipped_after_notice(1s, () => tasks.sleep(1h) is :woke)
    == Skipped { undecided: 1, closed: 1 }
  expect Reports.add never called
}

test "a request that panics doesn't change the verdicts of those that are screened with it" {
  sim.allow_panics(2)
  with Shadowed = Ring<Doubles>.new(1000) {
    serve_all([5, 4, 6, 5, 4])
    Shadowed.close()
    follow((count, edit inputs) => if count == 6 {
      panic("no tariff")
    } else {
      buggy(count, edit inputs)
    })

    expect Shadowed.counts() == Counts { finished: 5, matching: 2, diverging: 3 }
  }

  expect Reports.add.calls.map(call => call.args.line) == [
    "4: the candidate answered 21 instead of 20",
    "6: the candidate panicked",
    "4: the candidate answered 21 instead of 20",
  ]
}

test "a candidate can't pass screening by catching a difference" {
  with Shadowed = Ring<Doubles>.new(1000) {
    serve_all([2])
    Shadowed.close()
    follow(
      (count, edit inputs) => sum_of_lookups(count, edit inputs) + (inputs.lookup(9) catch _ { 0 })
    )
    expect Shadowed.counts() == Counts { finished: 1, diverging: 1 }
  }
}
