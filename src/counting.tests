// Reads the counts while the follower is at work on README's fares.

import shadow { Counts, Limits, Skipped }
import sim
import tasks
import ./scenario { Call, Scenario, has_prefix, serve }

// What the candidate does with one trip.
type Fate = fetches(fee: Int, time: Duration) | is_right | is_wrong | panics | hangs

table script_for(fate: Fate) -> Text {
  :fetches(_, _) => "base per_km airport/"
  :is_right      => "base per_km"
  :is_wrong      => "base per_km cent"
  :panics        => "base per_km panic"
  :hangs         => "base per_km hang"
}

// The counts that were read during a call about one trip.
data Reading { km: Int, time: MonotonicTime, counts: Counts }
data Readings { reports: List<Reading> = [], fetches: List<Reading> = [] }

fn distance_in(key: Str) -> Int {
  key.trim_prefix("airport/").to_int() else panic("it ends with a distance")
}

// Serves a trip for each fate, from 1 km up, and then follows them with the ring still open.
fn follow(fates: [Fate], limits: Limits = Limits {}) -> Readings {
  var scenario = Scenario {
    candidate: "",
    actions: [serve(1, fates.size)],
    follower_starts: :after_serving,
    may_fetch: has_prefix(_, "airport/"),
    limits,
  }

  for at, fate in fates { scenario.exceptions[at + 1] = script_for(fate) }
  ending = scenario.run(key => {
    :fetches(fee, time) = fates[distance_in(key) - 1] else panic("that trip doesn't fetch")
    _ = tasks.sleep(time)
    fee
  })

  var readings = Readings {}
  for Call { about, counts, time } in ending.calls {
    match about {
      :fetch(key) => readings.fetches.push(Reading { km: distance_in(key), time, counts })
      :divergence(report) | :undecided(report) =>
        readings.reports.push(Reading { km: report.km, time, counts })
    }
  }

  readings
}

test "each of 600 slow divergences is counted by the time that it's reported" {
  expect "{follow(List.filled(600, Fate.fetches(1, 20ms))).reports[99].counts}"
    == "600 finished: 0 matching, 100 diverging, 0 skipped, 500 pending"
}

test "slow matches are counted as they go, with nothing to report" {
  readings = follow(List.filled(600, Fate.fetches(0, 20ms)))
  expect readings.reports.is_empty() and readings.fetches[299].counts.matching >= 240
}

test "a match is counted before a later hang is reported" {
  sim.allow_panics(10)
  expect "{follow([:is_right, :hangs, :hangs, :hangs], Limits { cpu: 50ms }).reports[0].counts}"
    == "4 finished: 1 matching, 1 diverging, 0 skipped, 2 pending"
}

// A panic stops screening, so the trips around it are judged one at a time.
table Kind       | fate: Fate         | verdict: Verdict {
  right          | :is_right          | :matching
  wrong          | :is_wrong          | :diverging
  broken         | :panics            | :diverging
  quick          | :fetches(0, 1ms)   | :matching
  slow           | :fetches(0, 600ms) | :matching
  slow_and_wrong | :fetches(1, 600ms) | :diverging
  too_slow       | :fetches(0, 1h)    | :undecided
}

type Verdict = matching | diverging | undecided

fn counts_after(kinds: [Kind], judged: Int) -> Counts {
  verdicts = kinds[..judged].map(kind => kind.verdict)
  Counts {
    finished: kinds.size,
    matching: verdicts.count(verdict => verdict is :matching),
    diverging: verdicts.count(verdict => verdict is :diverging),
    skipped: Skipped { undecided: verdicts.count(verdict => verdict is :undecided) },
    pending: kinds.size - judged,
  }
}

test "the counts are never behind a report, or a second behind a verdict" (kinds: [Kind; 12]) {
  sim.allow_panics(200)
  readings = follow(kinds.map(kind => kind.fate))
  expect readings.reports.size == kinds.count(kind => kind.verdict is not :matching)
  for report in readings.reports { expect report.counts == counts_after(kinds, report.km) }

  // When a trip's fetch began, all the trips before it had been judged.
  for reading in readings.fetches {
    counted = kinds.size - reading.counts.pending
    expect counted < reading.km and reading.counts == counts_after(kinds, counted)
    for earlier in readings.fetches {
      expect reading.time - earlier.time < 1s or counted >= earlier.km - 1
    }
  }
}
