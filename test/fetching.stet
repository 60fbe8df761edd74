// Tries fetches on real threads, with the runtime's real clock and limits. Each check is made with
// both codecs.

import cores
import shadow { Counts, Inputs, Limits, Reason, Replay, Ring, Service, Skipped }
import tasks
import ./helpers/trouble { hoard_gigabytes }

data Squares {}

Squares is Service {
  Request = Int
  Answer = Int

  fn now(self) -> Moment { Clock.now() }

  fn lookup(self, key: Int) -> Int { key * key }
}

data PackedSquares {}

PackedSquares is Service {
  Request = Int
  Key = Int
  Value = Int
  Answer = Int

  fn shadow_codec() -> shadow.Codec<PackedSquares> { shadow.packed_codec() }

  fn now(self) -> Moment { Clock.now() }

  fn lookup(self, key: Int) -> Int { key * key }
}

locked port Unpacked = Ring<Squares>
locked port Packed = Ring<PackedSquares>

data Seen { fetches: Int = 0, reasons: List<Reason> = [] }

fn Seen.add_fetch(edit self) { @fetches += 1 }

fn Seen.add_reason(edit self, reason: Reason) { @reasons.push(reason) }

fn Seen.all(self) -> Seen { self }

locked port Team = Seen { add_fetch, add_reason, all }

// A fetch that returns gives 0.
type Fetch = instant | waits(Duration) | computes(Duration) | panics | hoards

fn Fetch.run(self) -> Int {
  Team.add_fetch()
  match self {
    :instant => {}
    :waits(time) => _ = tasks.sleep(time)
    :computes(time) => {
      end = Clock.monotonic_micros() + time.micros()
      while Clock.monotonic_micros() < end {}
    }
    :panics => panic("the fetch is broken on purpose")
    :hoards => return hoard_gigabytes()
  }

  0
}

// Each leader serves each request, in which the live version looks up the keys from 1 to `steps`.
// The candidate looks those up too, then the last again, and then `new_keys` others.
data Load {
  leaders: Int = 1,
  requests: Int = 1,
  steps: Int = 2,
  new_keys: Int = 1,
  fetch: Fetch = :instant,
  panics_if_halted: Bool = false,
  limits: Limits = Limits { fetch_time: 1h },
  drain_time: Duration = forever,
  // How long the ring stays open after the last request.
  linger: Duration = 0s,
}

fn Load.live<S: Service of Int>(self, edit inputs: any Inputs<S>) -> Int {
  var sum = 0
  for key in 1..=@steps { sum += inputs.lookup(key) }
  sum
}

fn Load.candidate<S: Service of Int>(self, edit inputs: Replay<S>) -> Int {
  var sum = @live<S>(edit inputs)
  _ = inputs.lookup(@steps)
  for key in -@new_keys..0 {
    sum += inputs.lookup(key) catch halted {
      if @panics_if_halted { panic("the candidate is broken on purpose") } else { fail halted }
    }
  }

  sum
}

fn any_key(_key: Int) -> Bool { true }

data Wrong { what: Text }

fn Load.shadow<S: Copy + Service of Int>(self, ring: port Ring<S>, service: S) -> Counts {
  cores.each(@leaders + 1, thread => if thread < @leaders {
    var leader = shadow.Leader.new(ring, service)
    for request in 0..@requests {
      answer = leader.serve(ring, request, (_, edit inputs) => @live<S>(edit inputs))
      if answer != @steps * (@steps + 1) * (2 * @steps + 1) / 6 {
        fail Wrong { what: "the caller gets the live answer" }
      }
    }

    _ = tasks.sleep(@linger)
    if ring.counts().finished == @leaders * @requests { ring.close() }
  } else {
    shadow.follow_and_fetch(
      ring,
      shadow.Follower<S> {
        rules: shadow.Rules { may_repeat: any_key },
        limits: @limits,
        drain_time: @drain_time,
      },
      (_, edit inputs) => @candidate(edit inputs),
      any_key,
      _ => @fetch.run(),
      _ => {},
      found => Team.add_reason(found.reason),
    )
  })

  ring.counts()
}

type Expected = matching | undecided(Reason) | closed

// Returns the number of fetches.
fn Load.check(self, what: Str, is_packed: Bool, expected: Expected) -> Int {
  start = Clock.monotonic()
  (counts, seen) = with Team = Seen {} {
    ended = if is_packed {
      with Packed = Ring<PackedSquares>.new(1 << 20) { @shadow(Packed, PackedSquares {}) }
    } else {
      with Unpacked = Ring<Squares>.new(1 << 20) { @shadow(Unpacked, Squares {}) }
    }

    (ended, Team.all())
  }

  total = @leaders * @requests
  var wanted = Counts { finished: total }, reasons = List<Reason>()
  match expected {
    :matching => wanted.matching = total
    :closed => wanted.skipped = Skipped { closed: total }
    :undecided(reason) => {
      wanted.skipped = Skipped { undecided: total }
      reasons = List.filled(total, reason)
    }
  }

  // A fetch that isn't stopped takes a minute.
  time = Clock.monotonic() - start
  Console.print("  {what}: {seen.fetches} fetches in {time}")
  if counts != wanted or seen.reasons != reasons or time > 20s {
    fail Wrong { what: "{what} ({counts}, with {seen.reasons})" }
  }

  seen.fetches
}

fn check_matches(is_packed: Bool) {
  busy = Load { leaders: 3, requests: 3000, new_keys: 2 }
  if busy.check("several leaders", is_packed, :matching) != 18_000 {
    fail Wrong { what: "each key is fetched once for each request" }
  }

  _ = Load { steps: 70_000, new_keys: 100 }.check("a long request", is_packed, :matching)

  limits = Limits { cpu: 300ms, fetch_time: 1h }
  _ = Load { fetch: :computes(1.2s), limits }.check("a long computation", is_packed, :matching)
}

fn check_failures(is_packed: Bool) {
  limits = Limits { fetch_time: 200ms }
  late = Expected.undecided(:fetch_out_of_time)
  load = Load { requests: 2 }
  for (what, failing, expected) in [
    ("a panic", Load { ..load, fetch: :panics }, Expected.undecided(:fetch_panicked)),
    ("a hoard", Load { ..load, fetch: :hoards }, Expected.undecided(:fetch_out_of_memory)),
    ("a wait", Load { ..load, fetch: :waits(1m), limits }, late),
    ("a hang", Load { ..load, fetch: :computes(1m), limits }, late),
    (
      "many quick fetches",
      Load {
        new_keys: 2000,
        fetch: :computes(300us),
        limits: Limits { ..limits, max_fetches: 2000 },
      },
      late,
    ),
    (
      "a caught halt",
      Load { ..load, panics_if_halted: true },
      Expected.undecided(:panicked_at_halt),
    ),
  ] {
    _ = failing.check(what, is_packed, expected)
  }
}

// The ring is closed either at once or in the middle of the fetch.
fn check_shutdown(is_packed: Bool) {
  for fetch in [Fetch.waits(1m), :computes(1m)] {
    for (linger, fetch_time) in [(0s, 1h), (200ms, 1h), (200ms, 1s)] {
      load = Load { fetch, limits: Limits { fetch_time }, drain_time: 100ms, linger }
      _ = load.check("a shutdown after {linger} as it {fetch}", is_packed, :closed)
    }
  }
}

fn main() {
  for is_packed in [false, true] {
    Console.print("With the {if is_packed { "packed" } else { "default" }} codec")
    check_matches(is_packed)
    check_failures(is_packed)
    check_shutdown(is_packed)
  }
}
