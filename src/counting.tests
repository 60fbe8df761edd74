// Reads the counts while the follower is at work on README's fares.

import shadow { Counts, Limits, Skipped }
import sim
import tasks
import ./scenario { Call, Ending, Scenario, has_prefix, serve }

// What the candidate does with one trip.
type Fate = fetches(fee: Int, time: Duration) | is_right | is_wrong | panics | hangs

table script_for(fate: Fate) -> Text {
  :fetches(_, _)      => "base per_km airport/"
  :is_right or :hangs => "base per_km"
  :is_wrong           => "base per_km cent"
  :panics             => "base per_km panic"
}

// The counts that were read during a call about one trip.
data Reading { km: Int, time: MonotonicTime, counts: Counts }
data Readings { reports: List<Reading> = [], fetches: List<Reading> = [] }

fn distance_in(key: Str) -> Int {
  key.trim_prefix("airport/").to_int() else panic("it ends with a distance")
}

// Serves a trip for each fate, from 1 km up, and then follows them with the ring still open.
fn follow(fates: [Fate], limits: Limits = Limits {}) -> Readings {
  var scenario = Scenario {
    candidate: "",
    actions: [serve(1, fates.size)],
    follower_starts: :after_serving,
    may_fetch: has_prefix(_, "airport/"),
    limits,
  }

  for at, fate in fates {
    scenario.exceptions[at + 1] = script_for(fate)
    if fate is :hangs { scenario.hangs_on.push(at + 1) }
  }

  ending = scenario.run(key => {
    :fetches(fee, time) = fates[distance_in(key) - 1] else panic("that trip doesn't fetch")
    _ = tasks.sleep(time)
    fee
  })

  var readings = Readings {}
  for Call { about, counts, time } in ending.calls {
    match about {
      :fetch(key) => readings.fetches.push(Reading { km: distance_in(key), time, counts })
      :divergence(report) | :undecided(report) =>
        readings.reports.push(Reading { km: report.km, time, counts })
    }
  }

  readings
}

test "each of 600 slow divergences is counted by the time that it's reported" {
  expect "{follow(List.filled(600, Fate.fetches(1, 20ms))).reports[99].counts}"
    == "600 finished: 0 matching, 100 diverging, 0 skipped, 500 pending"
}

test "slow matches are counted as they go, with nothing to report" {
  readings = follow(List.filled(600, Fate.fetches(0, 20ms)))
  expect readings.reports.is_empty() and readings.fetches[299].counts.matching >= 240
}

test "a match is counted before a later hang is reported" {
  sim.allow_panics(10)
  expect "{follow([:is_right, :hangs, :hangs, :hangs], Limits { cpu: 50ms }).reports[0].counts}"
    == "4 finished: 1 matching, 1 diverging, 0 skipped, 2 pending"
}

// Each line that the team was told, and the counts that it then read.
fn Ending.reports(self) -> List<(Text, Text)> {
  @calls.map(call => match call.about {
    :divergence(report) | :undecided(report) => (copy report.line, "{call.counts}")
    :fetch(key) => panic("{key} was fetched")
  })
}

test "reports of both kinds come in the ring's order, and a later match is still pending" {
  sim.allow_panics(5)
  ending = Scenario {
    candidate: "base per_km",
    exceptions: Map.of_pairs([
      (2, "base per_km panic"),
      (3, "base per_km cent"),
      (4, "base per_km airport"),
    ]),
    actions: [serve(1, 5)],
    may_fetch: has_prefix(_, "airport"),
    limits: Limits { max_fetches: 0 },
  }.run()

  expect ending.reports() == [
    ("2: the candidate panicked", "5 finished: 1 matching, 1 diverging, 0 skipped, 3 pending"),
    (
      "3: the candidate answered 611 instead of 610",
      "5 finished: 1 matching, 2 diverging, 0 skipped, 2 pending",
    ),
    (
      "4: undecided because it needs too many fetches",
      "5 finished: 1 matching, 2 diverging, 1 skipped, 1 pending",
    ),
  ]

  expect "{ending.counts}" == "5 finished: 2 matching, 2 diverging, 1 skipped, 0 pending"
}

test "while the ring is open, a report may wait for longer than any limit" {
  start = Clock.monotonic()
  scenario = Scenario {
    candidate: "base per_km cent",
    actions: [serve(1, 3)],
    follower_starts: :after_serving,
  }

  ending = scenario.run(before_report: km => if km == 1 { expect tasks.sleep(7s) is :woke })
  expect ending.calls[0].time - start >= 7s
  expect ending.reports() == [
    (
      "1: the candidate answered 371 instead of 370",
      "3 finished: 0 matching, 1 diverging, 0 skipped, 2 pending",
    ),
    (
      "2: the candidate answered 491 instead of 490",
      "3 finished: 0 matching, 2 diverging, 0 skipped, 1 pending",
    ),
    (
      "3: the candidate answered 611 instead of 610",
      "3 finished: 0 matching, 3 diverging, 0 skipped, 0 pending",
    ),
  ]
}

// A panic stops screening, so the trips around it are judged one at a time.
table Kind       | fate: Fate         | verdict: Verdict {
  right          | :is_right          | :matching
  wrong          | :is_wrong          | :diverging
  broken         | :panics            | :diverging
  quick          | :fetches(0, 1ms)   | :matching
  slow           | :fetches(0, 600ms) | :matching
  slow_and_wrong | :fetches(1, 600ms) | :diverging
  too_slow       | :fetches(0, 1h)    | :undecided
}

type Verdict = matching | diverging | undecided

fn counts_after(kinds: [Kind], judged: Int) -> Counts {
  verdicts = kinds[..judged].map(kind => kind.verdict)
  Counts {
    finished: kinds.size,
    matching: verdicts.count(verdict => verdict is :matching),
    diverging: verdicts.count(verdict => verdict is :diverging),
    skipped: Skipped { undecided: verdicts.count(verdict => verdict is :undecided) },
    pending: kinds.size - judged,
  }
}

test "the counts are never behind a report, or a second behind a verdict" (kinds: [Kind; 12]) {
  sim.allow_panics(200)
  readings = follow(kinds.map(kind => kind.fate))
  expect readings.reports.size == kinds.count(kind => kind.verdict is not :matching)
  for report in readings.reports { expect report.counts == counts_after(kinds, report.km) }

  // When a trip's fetch began, all the trips before it had been judged.
  for reading in readings.fetches {
    counted = kinds.size - reading.counts.pending
    expect counted < reading.km and reading.counts == counts_after(kinds, counted)
    for earlier in readings.fetches {
      expect reading.time - earlier.time < 1s or counted >= earlier.km - 1
    }
  }
}
