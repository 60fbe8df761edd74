// Tries fetches on real threads, with the runtime's real clock and limits. Each check is made with
// both codecs.

import shadow { Counts, Inputs, Limits, Reason, Replay, Rules, Skipped }
import tasks
import ./helpers/load { Candidate, Load, Packing, Squares, Wrong, any_key, sum_of_squares }
import ./helpers/trouble { hoard_gigabytes }

// A fetch that returns gives 0.
type Fetch = instant | waits(Duration) | computes(Duration) | panics | hoards

fn Fetch.run(self) -> Int {
  match self {
    :instant => {}
    :waits(time) => _ = tasks.sleep(time)
    :computes(time) => {
      end = Clock.monotonic_micros() + time.micros()
      while Clock.monotonic_micros() < end {}
    }
    :panics => panic("the fetch is broken on purpose")
    :hoards => return hoard_gigabytes()
  }

  0
}

// The candidate makes the live lookups, then the last of them again, and then `new_keys` others.
data Trial {
  load: Load = usual,
  new_keys: Int = 1,
  fetch: Fetch = :instant,
  panics_if_halted: Bool = false,
}

const usual = Load { requests: [2], may_fetch: true, limits: Limits { fetch_time: 1h } }

Trial is Candidate {
  fn rules<packing>(self) -> Rules<Squares<packing>> { Rules { may_repeat: any_key } }

  fn answer<packing>(self, count: Int, edit inputs: Replay<Squares<packing>>) -> Int {
    var sum = sum_of_squares<packing>(count, edit inputs)
    _ = inputs.lookup(count)
    for key in -@new_keys..0 {
      sum += inputs.lookup(key) catch halted {
        if @panics_if_halted { panic("the candidate is broken on purpose") } else { fail halted }
      }
    }

    sum
  }
}

type Expected = matching | undecided(Reason) | closed

// Returns the number of fetches.
fn Trial.check(self, what: Str, codec: Packing, expected: Expected) -> Int {
  start = Clock.monotonic()
  seen = @load.run(codec, self, () => @fetch.run())
  total = @load.total()
  var wanted = Counts { finished: total }, reasons = List<Reason>()
  match expected {
    :matching => wanted.matching = total
    :closed => wanted.skipped = Skipped { closed: total }
    :undecided(reason) => {
      wanted.skipped = Skipped { undecided: total }
      reasons = List.filled(total, reason)
    }
  }

  // A fetch that isn't stopped takes a minute.
  time = Clock.monotonic() - start
  Console.print("  {what}: {seen.fetches} fetches in {time}")
  if seen.counts != wanted or seen.reasons != reasons or time > 20s {
    fail Wrong { what: "{what} ({seen.counts}, with {seen.reasons})" }
  }

  seen.fetches
}

fn check_matches(codec: Packing) {
  busy = Trial { load: Load { ..usual, leaders: 3, requests: List.filled(3000, 2) }, new_keys: 2 }
  if busy.check("several leaders", codec, :matching) != 18_000 {
    fail Wrong { what: "each key is fetched once for each request" }
  }

  long = Trial { load: Load { ..usual, requests: [70_000] }, new_keys: 100 }
  _ = long.check("a long request", codec, :matching)

  load = Load { ..usual, limits: Limits { cpu: 300ms, fetch_time: 1h } }
  _ = Trial { load, fetch: :computes(1.2s) }.check("a long computation", codec, :matching)
}

fn check_failures(codec: Packing) {
  load = Load { ..usual, requests: [2, 2] }
  hasty = Load { ..load, limits: Limits { fetch_time: 200ms } }
  many = Load { ..usual, limits: Limits { fetch_time: 200ms, max_fetches: 2000 } }
  failures: List<(Str, Trial, Reason)> = [
    ("a panic", Trial { load, fetch: :panics }, :fetch_panicked),
    ("a hoard", Trial { load, fetch: :hoards }, :fetch_out_of_memory),
    ("a wait", Trial { load: hasty, fetch: :waits(1m) }, :fetch_out_of_time),
    ("a hang", Trial { load: hasty, fetch: :computes(1m) }, :fetch_out_of_time),
    (
      "many quick fetches",
      Trial { load: many, new_keys: 2000, fetch: :computes(300us) },
      :fetch_out_of_time,
    ),
    ("a caught halt", Trial { load, panics_if_halted: true }, :panicked_at_halt),
  ]

  for (what, trial, reason) in failures { _ = trial.check(what, codec, :undecided(reason)) }
}

// The ring is closed either at once or in the middle of the fetch.
fn check_shutdown(codec: Packing) {
  for fetch in [Fetch.waits(1m), :computes(1m)] {
    for (linger, fetch_time) in [(0s, 1h), (200ms, 1h), (200ms, 1s)] {
      load = Load { ..usual, limits: Limits { fetch_time }, drain_time: 100ms, linger }
      _ = Trial { load, fetch }.check("a shutdown after {linger} as it {fetch}", codec, :closed)
    }
  }
}

fn main() {
  for codec in Packing.all {
    Console.print("With the {codec.name} codec")
    check_matches(codec)
    check_failures(codec)
    check_shutdown(codec)
  }
}
