// The verdicts on README's fares, and the lines that the team is told.

import shadow { Counts, Limits, Skipped }
import sim
import tasks
import ./helpers { broken_key }
import ./scenario { Rule, Scenario, has_prefix, serve }

// The counts, and a line for each call that the team got. One for an undecided request is followed
// by a line for its trace. If the team fetches, one for a divergence ends with that.
data Told { counts: Counts, lines: List<Text> = [] }

// A report on the distance `fatal_km` panics.
fn Scenario.told(self, airport_fee: Int = 0, fatal_km: Int? = none) -> Told {
  ending = @run(key => fetch(key, airport_fee), km => if km == fatal_km { panic("a bad notice") })
  var lines = List<Text>()
  for call in ending.calls {
    match call.about {
      :fetch(key) => lines.push("fetching {key}")
      :divergence(report) =>
        lines.push(if @may_fetch is none { report.line } else { "{report.line}; {report.trace}" })
      :undecided(report) => lines.append([report.line, report.trace])
    }
  }

  Told { counts: ending.counts, lines }
}

fn fetch(key: Str, airport_fee: Int) -> Int {
  match key {
    "airport" => airport_fee
    "zone" => 7
    "fee/7" => 40
    "airport/10" => panic("no airport")
    "airport/20" => {
      _ = tasks.sleep(10s)
      0
    }
    else => 0
  }
}

const faulty_rules: List<Rule> = [:faulty_swap, :faulty_skip, :faulty_clock]
const one_matching = Counts { finished: 1, matching: 1 }
const one_diverging = Counts { finished: 1, diverging: 1 }
const one_undecided = Counts { finished: 1, skipped: Skipped { undecided: 1 } }
const rule_panicked = "3: undecided because a rule panicked"
const usual_trace = "base=250 per_km=120 gave 610"

test "a follower that's given no requests reports nothing" {
  told = Scenario { candidate: "base per_km", actions: [] }.told()
  expect told.lines.is_empty()
  expect "{told.counts}" == "0 finished: 0 matching, 0 diverging, 0 skipped, 0 pending"
}

test "a right candidate that needs a faulty rule is undecided" {
  sim.allow_panics(30)
  (scenario, first_step) = each(
    (Scenario { candidate: "per_km base", rules: [:faulty_swap] }, ""),
    (
      Scenario { live: "promo base per_km", candidate: "base per_km", rules: [:faulty_skip] },
      "promo=120 ",
    ),
    (
      Scenario {
        live: "clock base per_km",
        candidate: "base per_km clock",
        rules: [:faulty_clock],
      },
      "clock ",
    ),
  )
  expect scenario.told()
    == Told { counts: one_undecided, lines: [rule_panicked, "{first_step}{usual_trace}"] }
}

test "so is one that would have panicked after the call that needed it" {
  sim.allow_panics(30)
  scenario = Scenario { candidate: "per_km base panic", rules: [:faulty_swap] }
  expect scenario.told() == Told { counts: one_undecided, lines: [rule_panicked, usual_trace] }
}

test "faulty rules don't matter to a candidate that makes the live calls" {
  scenario = Scenario { candidate: "base per_km", rules: faulty_rules }
  expect scenario.told() == Told { counts: one_matching }
}

test "a candidate that panics by itself diverges, even beside a faulty rule" {
  sim.allow_panics(30)
  scenario = each(
    Scenario { candidate: "per_km base panic", rules: [:sound_swap] },
    Scenario { candidate: "panic", rules: [:faulty_swap] },
    Scenario { candidate: "base per_km panic", rules: faulty_rules },
    Scenario { candidate: "per_km base panic", rules: [:sound_swap, :faulty_skip] },
    Scenario { live: "a/east a/west base", candidate: "a/west a/east panic", rules: faulty_rules },
    Scenario { live: "base base per_km", candidate: "base panic", rules: faulty_rules },
    Scenario {
      live: "clock base clock",
      candidate: "clock base panic",
      rules: faulty_rules + [:skip_clock],
    },
  )
  expect scenario.told() == Told { counts: one_diverging, lines: ["3: the candidate panicked"] }
}

test "a fare that's a cent out after ten clock readings is handed over, and a right one matches" {
  readings = "clock ".repeat(10)
  live = "{readings}base per_km"
  right = Scenario { live, candidate: live, rules: [:skip_clock] }
  if each(true, false) {
    expect right.told() == Told { counts: one_matching }
  } else {
    expect Scenario { ..right, candidate: "{live} cent" }.told() == Told {
      counts: one_undecided,
      lines: [
        "3: undecided because it needs too many replays (possible difference: the candidate answered 611 instead of 610)",
        "{readings}{usual_trace}",
      ],
    }
  }
}

test "5,000 lookups in reverse are handed over with no difference" {
  keys = List.filled_by(5000, n => "k{n}")
  scenario = Scenario {
    live: keys.join(" "),
    candidate: keys.reversed().join(" "),
    rules: [:sound_swap],
  }

  expect scenario.told() == Told {
    counts: one_undecided,
    lines: [
      "3: undecided because it needs too many comparisons",
      "{keys.map(key => "{key}=120").join(" ")} gave 0",
    ],
  }
}

test "a faulty rule costs only the requests that need it, and a lost notice only itself" {
  sim.allow_panics(30)
  (hears_undecided, fatal_km, heard) = each<(Bool, Int?, List<Int>)>(
    (true, none, [10, 20, 30]),
    (false, none, []),
    (true, 10, [20, 30]),
  )
  scenario = Scenario {
    live: "base per_km toll",
    candidate: "base per_km",
    rules: [:faulty_skip],
    actions: [serve(1, 30)],
    hears_undecided,
  }

  expect scenario.told(fatal_km: fatal_km) == Told {
    counts: Counts { finished: 30, matching: 27, skipped: Skipped { undecided: 3 } },
    lines: heard.flat_map(
      km => [
        "{km}: undecided because a rule panicked",
        "base=250 per_km=120 toll=120 gave {250 + 120 * km}",
      ].list()
    ),
  }
}

test "a request that's too large for the ring isn't handed over" {
  scenario = Scenario { candidate: "per_km base", rules: [:faulty_swap], capacity: 1 }
  expect scenario.told()
    == Told { counts: Counts { finished: 1, skipped: Skipped { too_large: 1 } } }
}

// ## Repeated lookups

const matched = Told { counts: one_matching }

fn diverged(line: Str) -> Told {
  Told { counts: one_diverging, lines: ["3: the candidate {line}"] }
}

test "a candidate that reads the tariff twice matches if it may, and if its answer is the live one" {
  (candidate, key, told) = each(
    ("base per_km ?base", "base", matched),
    ("base per_km base", "base", diverged("answered 860 instead of 610")),
    ("base per_km ?base", "per_km", diverged("asked for base (call 2), which wasn't recorded")),
  )
  expect Scenario { candidate, rules: [:repeat(key)] }.told() == told
}

test "a repeat gets the last of the recorded values, and counts as a call" {
  (candidate, told) = each(
    ("surge surge surge", diverged("answered 122 instead of 12")),
    ("surge surge ?surge", matched),
    ("surge surge ?surge clock", diverged("asked for the clock (call 3), which wasn't recorded")),
  )
  expect Scenario { live: "surge surge", candidate, rules: [:repeat("surge")] }.told() == told
}

test "a recorded lookup that may be skipped is still used up before its key is repeated" {
  (candidate, told) = each(
    ("per_km base", matched),
    ("per_km base ?base", diverged("asked for base (step 0) after base (step 2)")),
  )
  rules: List<Rule> = [:skip("base"), :repeat("base")]
  expect Scenario { live: "base per_km ?base", candidate, rules }.told() == told
}

// ## Fetched lookups

fn fetching(prefix: Str, candidate: Str) -> Scenario {
  Scenario { candidate, may_fetch: has_prefix(_, prefix) }
}

// A divergence still has the live version's trace.
fn Told.after_fetching(self, keys: [Str]) -> Told {
  reported = if @counts == one_diverging { ["{@lines[0]}; {usual_trace}"].list() } else { @lines }
  Told { ..self, lines: keys.map(key => "fetching {key}") + reported }
}

test "a key that's in the record isn't fetched" {
  expect fetching("base", "base per_km ?base").told()
    == diverged("asked for base (call 2), which wasn't recorded").after_fetching([])
}

test "a new key is fetched once for each request, and reported beside the live trace" {
  scenario = fetching("", "base airport per_km ?airport")
  match each("free", "dear", "twice") {
    "free" => expect scenario.told() == matched.after_fetching(["airport"])
    "dear" => expect scenario.told(airport_fee: 300)
      == diverged("answered 910 instead of 610 (fetched airport = 300)").after_fetching(["airport"])
    else => expect Scenario { ..scenario, actions: [serve(3, 3), serve(3, 3)] }.told()
      == Told { counts: Counts { finished: 2, matching: 2 } }.after_fetching(["airport", "airport"])
  }
}

test "one fetched value may decide the next key" {
  (prefix, line, keys) = each<(Str, Str, List<Str>)>(
    ("", "answered 650 instead of 610 (fetched zone = 7, fee/7 = 40)", ["zone", "fee/7"]),
    ("zone", "asked for fee/7 (call 3), which wasn't recorded (fetched zone = 7)", ["zone"]),
  )
  expect fetching(prefix, "base per_km zone").told() == diverged(line).after_fetching(keys)
}

test "a call's number counts the repeats and the fetched lookups before it" {
  candidate = "base ?base airport ?airport per_km ?toll"
  expect Scenario { ..fetching("airport", candidate), rules: [:repeat("")] }.told()
    == diverged("asked for toll (call 5), which wasn't recorded (fetched airport = 0)")
      .after_fetching(["airport"])
}

test "with no fetches to spend, or no time for them, the fetch is never called" {
  (limits, reason) = each(
    (Limits { max_fetches: 0 }, "it needs too many fetches"),
    (Limits { fetch_time: 0s }, "a fetch took too long"),
  )
  expect Scenario { ..fetching("airport", "base per_km airport"), limits }.told()
    == Told { counts: one_undecided, lines: undecided_lines(3, reason) }
}

test "a fetch doesn't excuse recorded steps that are moved" {
  (rules, told) = each<(List<Rule>, Told)>(
    ([], diverged("asked for base (step 0) after per_km (step 1) (fetched airport = 0)")),
    ([:sound_swap], matched),
  )
  expect Scenario { ..fetching("airport", "airport per_km base"), rules }.told()
    == told.after_fetching(["airport"])
}

test "each clock reading is still tried, with one fetch for them all" {
  scenario = Scenario {
    ..fetching("airport", "time airport"),
    live: "clock time",
    rules: [:skip_clock],
  }

  expect scenario.told() == matched.after_fetching(["airport"])
}

const thirty_distances = List.filled_by(30, n => n + 1)

fn thirty_airports() -> Scenario {
  Scenario { ..fetching("airport/", "base per_km airport/"), actions: [serve(1, 30)] }
}

fn undecided_lines(km: Int, reason: Str) -> List<Text> {
  ["{km}: undecided because {reason}", "base=250 per_km=120 gave {250 + 120 * km}"]
}

test "a fetch that panics or takes too long costs only its request" {
  sim.allow_panics(1)
  start = Clock.monotonic()
  scenario = thirty_airports()
  lines = thirty_distances.flat_map(
    km => ["fetching airport/{km}"].list() + match km {
      10 => undecided_lines(km, "a fetch panicked")
      20 => undecided_lines(km, "a fetch took too long")
      else => []
    }
  )

  expect scenario.told() == Told {
    counts: Counts { finished: 30, matching: 28, skipped: Skipped { undecided: 2 } },
    lines,
  }

  expect Clock.monotonic() - start < 2s
}

test "if the rule on fetching panics, every request is undecided and nothing is fetched" {
  sim.allow_panics(30)
  scenario = Scenario { ..thirty_airports(), may_fetch: broken_key }
  expect scenario.told() == Told {
    counts: Counts { finished: 30, skipped: Skipped { undecided: 30 } },
    lines: thirty_distances.flat_map(km => undecided_lines(km, "a rule panicked")),
  }
}

test "a request may have 100 fetches, which use up no replays" {
  sim.set_max_delay(0ms)
  keys = List.filled_by(each(100, 101), n => "k{n}")
  scenario = Scenario {
    ..fetching("k", "base per_km {keys.join(" ")}"),
    limits: Limits { max_replays: 2 },
  }

  fetched = keys[..100].map(key => "{key} = 0").join(", ")
  too_many = Told {
    counts: one_undecided,
    lines: undecided_lines(3, "it needs too many fetches (fetched {fetched})"),
  }

  told = if keys.size == 100 { matched } else { too_many }
  expect scenario.told() == told.after_fetching(keys[..100].map(key => key[..]))
}

test "the drain time ends a fetch that's waiting" {
  start = Clock.monotonic()
  scenario = Scenario {
    ..fetching("", "base per_km airport/20 k1"),
    limits: Limits { fetch_time: 1h },
    drain_time: 100ms,
  }

  expect scenario.told() == Told {
    counts: Counts { finished: 1, skipped: Skipped { closed: 1 } },
    lines: ["fetching airport/20"],
  }

  expect Clock.monotonic() - start < 2s
}
