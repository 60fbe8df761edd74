// Reads the counts while the follower is at work on README's fares, with each codec.

import shadow { Counts, Follower, Inputs, Leader, Limits, Replay, Ring, Service, Skipped }
import sim
import tasks
import /test/helpers/trouble { hang }
import ./service { Codec, bytes_codec }

data Fares<packing> {}

Fares<packing> is Service {
  Request = Int
  Key = Text
  Value = Int
  Answer = Int

  fn shadow_codec() -> Codec<Fares<packing>> {
    if packing == 1 { shadow.packed_codec() } else { bytes_codec() }
  }

  fn now(self) -> Moment { Clock.now() }

  fn lookup(self, key: Text) -> Int {
    if key == "base" { 250 } else { 120 }
  }
}

locked port Unpacked = Ring<Fares<0>>
locked port Packed = Ring<Fares<1>>

fn live_fare<packing>(km: Int, edit inputs: any Inputs<Fares<packing>>) -> Int {
  inputs.lookup("base") + inputs.lookup("per_km") * km
}

// What the candidate does with one trip.
type Fate = fetches(fee: Int, time: Duration) | is_right | is_wrong | panics | hangs

fn Fate.fare<packing>(self, km: Int, edit inputs: Replay<Fares<packing>>) -> Int {
  var cents = live_fare<packing>(km, edit inputs)
  match self {
    :fetches(_, _) => cents += inputs.lookup("airport/{km}")
    :is_right => {}
    :is_wrong => cents += 1
    :panics => panic("no tariff")
    :hangs => cents += hang()
  }

  cents
}

// The counts that were read during a call about one trip.
data Reading { km: Int, time: MonotonicTime, counts: Counts }
data Readings { reports: List<Reading> = [], fetches: List<Reading> = [] }

fn Readings.add_report(edit self, reading: Reading) { @reports.push(reading) }

fn Readings.add_fetch(edit self, reading: Reading) { @fetches.push(reading) }

fn Readings.all(self) -> Readings { self }

shared port Team = Readings { add_report, add_fetch, all }

fn read_counts<packing>(ring: port Ring<Fares<packing>>, km: Int) -> Reading {
  Reading { km, time: Clock.monotonic(), counts: ring.counts() }
}

fn is_airport_fee(key: Text) -> Bool { key.starts_with("airport/") }

// Serves a trip for each fate, from 1 km up, and then follows them with the ring still open.
fn follow_on<packing>(ring: port Ring<Fares<packing>>, fates: [Fate], limits: Limits) -> Readings {
  var leader = Leader.new(ring, Fares<packing> {})
  for trip in 1..=fates.size {
    _ = leader.serve(ring, trip, (km, edit inputs) => live_fare<packing>(km, edit inputs))
  }

  with Team = Readings {} {
    tasks.all(
      () => shadow.follow_and_fetch(
        ring,
        Follower<Fares<packing>> { limits },
        (km, edit inputs) => fates[km - 1].fare(km, edit inputs),
        is_airport_fee,
        key => {
          km = key.trim_prefix("airport/").to_int() else panic("it ends with a distance")
          :fetches(fee, time) = fates[km - 1] else panic("that trip doesn't fetch")
          Team.add_fetch(read_counts(ring, km))
          _ = tasks.sleep(time)
          fee
        },
        found => Team.add_report(read_counts(ring, found.trace.request)),
        found => Team.add_report(read_counts(ring, found.trace.request)),
      ),
      () => {
        while ring.counts().pending > 0 and tasks.sleep(1s) is :woke {}
        ring.close()
      },
    )

    Team.all()
  }
}

fn follow(fates: [Fate], limits: Limits = Limits {}) -> Readings {
  if each(false, true) {
    with Packed = Ring<Fares<1>>.new(1 << 20) { follow_on(Packed, fates, limits) }
  } else {
    with Unpacked = Ring<Fares<0>>.new(1 << 20) { follow_on(Unpacked, fates, limits) }
  }
}

test "each of 600 slow divergences is counted by the time that it's reported" {
  expect "{follow(List.filled(600, Fate.fetches(1, 20ms))).reports[99].counts}"
    == "600 finished: 0 matching, 100 diverging, 0 skipped, 500 pending"
}

test "slow matches are counted as they go, with nothing to report" {
  readings = follow(List.filled(600, Fate.fetches(0, 20ms)))
  expect readings.reports.is_empty() and readings.fetches[299].counts.matching >= 240
}

test "a match is counted before a later hang is reported" {
  sim.allow_panics(10)
  expect "{follow([:is_right, :hangs, :hangs, :hangs], Limits { cpu: 50ms }).reports[0].counts}"
    == "4 finished: 1 matching, 1 diverging, 0 skipped, 2 pending"
}

// A panic stops screening, so the trips around it are judged one at a time.
table Kind       | fate: Fate         | verdict: Verdict {
  right          | :is_right          | :matching
  wrong          | :is_wrong          | :diverging
  broken         | :panics            | :diverging
  quick          | :fetches(0, 1ms)   | :matching
  slow           | :fetches(0, 600ms) | :matching
  slow_and_wrong | :fetches(1, 600ms) | :diverging
  too_slow       | :fetches(0, 1h)    | :undecided
}

type Verdict = matching | diverging | undecided

fn counts_after(kinds: [Kind], judged: Int) -> Counts {
  verdicts = kinds[..judged].map(kind => kind.verdict)
  Counts {
    finished: kinds.size,
    matching: verdicts.count(verdict => verdict is :matching),
    diverging: verdicts.count(verdict => verdict is :diverging),
    skipped: Skipped { undecided: verdicts.count(verdict => verdict is :undecided) },
    pending: kinds.size - judged,
  }
}

test "the counts are never behind a report, or a second behind a verdict" (kinds: [Kind; 12]) {
  sim.allow_panics(200)
  readings = follow(kinds.map(kind => kind.fate))
  expect readings.reports.size == kinds.count(kind => kind.verdict is not :matching)
  for report in readings.reports { expect report.counts == counts_after(kinds, report.km) }

  // When a trip's fetch began, all the trips before it had been judged.
  for reading in readings.fetches {
    counted = kinds.size - reading.counts.pending
    expect counted < reading.km and reading.counts == counts_after(kinds, counted)
    for earlier in readings.fetches {
      expect reading.time - earlier.time < 1s or counted >= earlier.km - 1
    }
  }
}
