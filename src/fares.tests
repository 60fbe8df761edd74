// Follows README's fare service from its leader to its reports, with each codec.

import shadow {
  Counts, Follower, Inputs, Leader, Replay, Ring, Rules, Service, Skipped, Trace, Undecided,
}
import sim
import tasks
import ./helpers { broken_key }
import ./service { Codec, bytes_codec }

// It's 1 at first, and has risen each time that it's read.
type Rising { level: Int = 0 }

fn Rising.read(edit self) -> Int {
  @level += 1
  @level
}

shared port Surge = Rising { read }

shared port Ticks = Rising { read }

with Surge = Rising {}, Ticks = Rising {}

data Fares<packing> {}

Fares<packing> is Service {
  Request = Int
  Key = Text
  Value = Int
  Answer = Int

  fn shadow_codec() -> Codec<Fares<packing>> {
    if packing == 1 { shadow.packed_codec() } else { bytes_codec() }
  }

  // Each reading differs from the last.
  fn now(self) -> Moment { Moment.from_ms(Ticks.read()) }

  fn lookup(self, key: Text) -> Int {
    match key {
      "base" => 250
      "surge" => Surge.read()
      else => 120
    }
  }
}

locked port Unpacked = Ring<Fares<0>>
locked port Packed = Ring<Fares<1>>

// What a version of the fare code does, in order. It looks up any word that has no meaning here,
// and ignores the value. A "?" before a key takes its meaning away.
fn fare<packing>(km: Int, script: Str, edit inputs: any Inputs<Fares<packing>>) -> Int {
  var cents = 0
  for word in script.words() {
    match word {
      "base" => cents += inputs.lookup(word)
      "per_km" => cents += inputs.lookup(word) * km
      "surge" => cents = cents * 10 + inputs.lookup(word)
      "airport" => cents += inputs.lookup(word)
      "airport/" => cents += inputs.lookup("airport/{km}")
      "zone" => cents += inputs.lookup("fee/{inputs.lookup(word)}")
      "time" => cents += inputs.now().ms()
      "toll" => if km % 10 == 0 { _ = inputs.lookup(word) }
      "clock" => _ = inputs.now()
      "cent" => cents += 1
      "panic" => panic("no tariff")
      else => _ = inputs.lookup(word.trim_prefix("?"))
    }
  }

  cents
}

fn are_different(a: Text, b: Text) -> Bool { a != b }

fn has_prefix(key: Text, prefix: Str) -> Bool { key.starts_with(prefix) }

// These panic on a key with no slash.
fn zone_of(key: Str) -> Str { key.cut('/').1 else panic("a key has no zone") }

fn are_in_different_zones(a: Text, b: Text) -> Bool { zone_of(a) != zone_of(b) }

fn is_rural(key: Text) -> Bool { zone_of(key) == "rural" }

type Rule = sound_swap | faulty_swap | faulty_skip | faulty_clock | skip_clock | repeat(Text)

const faulty_rules: List<Rule> = [:faulty_swap, :faulty_skip, :faulty_clock]

fn rules_of<packing>(chosen: [Rule]) -> Rules<Fares<packing>> {
  var rules = Rules<Fares<packing>> {}
  for rule in chosen {
    match rule {
      :sound_swap => rules.are_independent = are_different
      :faulty_swap => rules.are_independent = are_in_different_zones
      :faulty_skip => rules.may_skip = is_rural
      :faulty_clock => rules.is_independent_of_clock = is_rural
      :skip_clock => rules.may_skip_clock = true
      :repeat(prefix) => rules.may_repeat = has_prefix(_, prefix)
    }
  }

  rules
}

data Trial {
  live: Text = "base per_km",
  candidate: Text,
  rules: List<Rule>,
  requests: List<Int> = [3],
  capacity: shadow.Capacity = 1 << 20,
  listener: Listener = :present,
  may_fetch: (fn(Text) -> Bool)? = none,
  airport_fee: Int = 0,
  limits: shadow.Limits = shadow.Limits {},
  drain_time: Duration = 5s,
}

// The team's way to fetch, which adds a line for each call.
fn Trial.fetch(self, key: Text) -> Int {
  Team.add("fetching {key}")
  match key {
    "airport" => @airport_fee
    "zone" => 7
    "fee/7" => 40
    "airport/10" => panic("no airport")
    "airport/20" => {
      _ = tasks.sleep(10s)
      0
    }
    else => 0
  }
}

// The team's function for undecided requests.
type Listener = absent | present | panics_on_10

// The counts, and a line for each call that the team got. One for an undecided request is followed
// by a line for its trace.
data Told { counts: Counts, lines: List<Text> = [] }

type Lines { lines: List<Text> = [] }

fn Lines.add(edit self, line: Str) { @lines.push(line) }

fn Lines.all(self) -> List<Text> { @lines }

shared port Team = Lines { add, all }

fn describe<packing>(recorded: Trace<Fares<packing>>) -> Text {
  steps = recorded.steps.map(step => match step {
    :clock(_) => "clock"
    :lookup(key, value) => "{key}={value}"
  })

  "{steps.join(" ")} gave {recorded.answer}"
}

fn Listener.hear<packing>(self, found: Undecided<Fares<packing>>) {
  if self is :panics_on_10 and found.trace.request == 10 { panic("a bad notice") }
  Team.add("{found}")
  Team.add(describe(found.trace))
}

fn Trial.run_on<packing>(self, ring: port Ring<Fares<packing>>) -> Told {
  var leader = Leader.new(ring, Fares<packing> {})
  for request in @requests {
    _ = leader.serve(ring, request, (km, edit inputs) => fare<packing>(km, @live, edit inputs))
  }

  ring.close()
  with Team = Lines {} {
    follower = Follower<Fares<packing>> {
      rules: rules_of<packing>(@rules),
      limits: @limits,
      drain_time: @drain_time,
    }

    if @may_fetch is some(may_fetch) {
      shadow.follow_and_fetch(
        ring,
        follower,
        (km, edit inputs) => fare<packing>(km, @candidate, edit inputs),
        may_fetch,
        key => @fetch(key),
        divergence => Team.add("{divergence}; {describe(divergence.trace)}"),
        found => @listener.hear(found),
      )
    } else if @listener is :absent {
      shadow.follow(
        ring,
        follower,
        (km, edit inputs) => fare<packing>(km, @candidate, edit inputs),
        divergence => Team.add("{divergence}"),
      )
    } else {
      shadow.follow(
        ring,
        follower,
        (km, edit inputs) => fare<packing>(km, @candidate, edit inputs),
        divergence => Team.add("{divergence}"),
        found => @listener.hear(found),
      )
    }

    Told { counts: ring.counts(), lines: Team.all() }
  }
}

fn Trial.run(self) -> Told {
  if each(false, true) {
    with Packed = Ring<Fares<1>>.new(@capacity) { @run_on(Packed) }
  } else {
    with Unpacked = Ring<Fares<0>>.new(@capacity) { @run_on(Unpacked) }
  }
}

const one_matching = Counts { finished: 1, matching: 1 }
const one_diverging = Counts { finished: 1, diverging: 1 }
const one_undecided = Counts { finished: 1, skipped: Skipped { undecided: 1 } }
const rule_panicked = "3: undecided because a rule panicked"
const usual_trace = "base=250 per_km=120 gave 610"

test "a right candidate that needs a faulty rule is undecided" {
  sim.allow_panics(30)
  (trial, first_step) = each(
    (Trial { candidate: "per_km base", rules: [:faulty_swap] }, ""),
    (
      Trial { live: "promo base per_km", candidate: "base per_km", rules: [:faulty_skip] },
      "promo=120 ",
    ),
    (
      Trial { live: "clock base per_km", candidate: "base per_km clock", rules: [:faulty_clock] },
      "clock ",
    ),
  )
  expect trial.run()
    == Told { counts: one_undecided, lines: [rule_panicked, "{first_step}{usual_trace}"] }
}

test "so is one that would have panicked after the call that needed it" {
  sim.allow_panics(30)
  trial = Trial { candidate: "per_km base panic", rules: [:faulty_swap] }
  expect trial.run() == Told { counts: one_undecided, lines: [rule_panicked, usual_trace] }
}

test "faulty rules don't matter to a candidate that makes the live calls" {
  trial = Trial { candidate: "base per_km", rules: faulty_rules }
  expect trial.run() == Told { counts: one_matching }
}

test "a candidate that panics by itself diverges, even beside a faulty rule" {
  sim.allow_panics(30)
  trial = each(
    Trial { candidate: "per_km base panic", rules: [:sound_swap] },
    Trial { candidate: "panic", rules: [:faulty_swap] },
    Trial { candidate: "base per_km panic", rules: faulty_rules },
    Trial { candidate: "per_km base panic", rules: [:sound_swap, :faulty_skip] },
    Trial { live: "a/east a/west base", candidate: "a/west a/east panic", rules: faulty_rules },
    Trial { live: "base base per_km", candidate: "base panic", rules: faulty_rules },
    Trial {
      live: "clock base clock",
      candidate: "clock base panic",
      rules: faulty_rules + [:skip_clock],
    },
  )
  expect trial.run() == Told { counts: one_diverging, lines: ["3: the candidate panicked"] }
}

test "a fare that's a cent out after ten clock readings is handed over, and a right one matches" {
  readings = "clock ".repeat(10)
  live = "{readings}base per_km"
  right = Trial { live, candidate: live, rules: [:skip_clock] }
  if each(true, false) {
    expect right.run() == Told { counts: one_matching }
  } else {
    expect Trial { ..right, candidate: "{live} cent" }.run() == Told {
      counts: one_undecided,
      lines: [
        "3: undecided because it needs too many replays (possible difference: the candidate answered 611 instead of 610)",
        "{readings}{usual_trace}",
      ],
    }
  }
}

test "5,000 lookups in reverse are handed over with no difference" {
  keys = List.filled_by(5000, n => "k{n}")
  trial = Trial { live: keys.join(" "), candidate: keys.reversed().join(" "), rules: [:sound_swap] }
  expect trial.run() == Told {
    counts: one_undecided,
    lines: [
      "3: undecided because it needs too many comparisons",
      "{keys.map(key => "{key}=120").join(" ")} gave 0",
    ],
  }
}

test "a faulty rule costs only the requests that need it, and a lost notice only itself" {
  sim.allow_panics(30)
  (listener, heard) =
    each<(Listener, List<Int>)>((:present, [10, 20, 30]), (:absent, []), (:panics_on_10, [20, 30]))
  trial = Trial {
    live: "base per_km toll",
    candidate: "base per_km",
    rules: [:faulty_skip],
    requests: List.filled_by(30, n => n + 1),
    listener,
  }

  expect trial.run() == Told {
    counts: Counts { finished: 30, matching: 27, skipped: Skipped { undecided: 3 } },
    lines: heard.flat_map(
      km => [
        "{km}: undecided because a rule panicked",
        "base=250 per_km=120 toll=120 gave {250 + 120 * km}",
      ].list()
    ),
  }
}

test "a request that's too large for the ring isn't handed over" {
  trial = Trial { candidate: "per_km base", rules: [:faulty_swap], capacity: 1 }
  expect trial.run() == Told { counts: Counts { finished: 1, skipped: Skipped { too_large: 1 } } }
}

// ## Repeated lookups

const matched = Told { counts: one_matching }

fn diverged(line: Str) -> Told {
  Told { counts: one_diverging, lines: ["3: the candidate {line}"] }
}

test "a candidate that reads the tariff twice matches if it may, and if its answer is the live one" {
  (candidate, key, told) = each(
    ("base per_km ?base", "base", matched),
    ("base per_km base", "base", diverged("answered 860 instead of 610")),
    ("base per_km ?base", "per_km", diverged("asked for base (call 2), which wasn't recorded")),
  )
  expect Trial { candidate, rules: [:repeat(key)] }.run() == told
}

test "a repeat gets the last of the recorded values, and counts as a call" {
  (candidate, told) = each(
    ("surge surge surge", diverged("answered 122 instead of 12")),
    ("surge surge ?surge", matched),
    ("surge surge ?surge clock", diverged("asked for the clock (call 3), which wasn't recorded")),
  )
  expect Trial { live: "surge surge", candidate, rules: [:repeat("surge")] }.run() == told
}

// ## Fetched lookups

fn fetching(prefix: Str, candidate: Str) -> Trial {
  Trial { candidate, rules: [], may_fetch: has_prefix(_, prefix) }
}

// A divergence still has the live version's trace.
fn Told.after_fetching(self, keys: [Str]) -> Told {
  reported = if @counts == one_diverging { ["{@lines[0]}; {usual_trace}"].list() } else { @lines }
  Told { ..self, lines: keys.map(key => "fetching {key}") + reported }
}

test "a key that's in the record isn't fetched" {
  expect fetching("base", "base per_km ?base").run()
    == diverged("asked for base (call 2), which wasn't recorded").after_fetching([])
}

test "a new key is fetched once for each request, and reported beside the live trace" {
  trial = fetching("", "base airport per_km ?airport")
  match each("free", "dear", "twice") {
    "free" => expect trial.run() == matched.after_fetching(["airport"])
    "dear" => expect Trial { ..trial, airport_fee: 300 }.run()
      == diverged("answered 910 instead of 610 (fetched airport = 300)").after_fetching(["airport"])
    else => expect Trial { ..trial, requests: [3, 3] }.run()
      == Told { counts: Counts { finished: 2, matching: 2 } }.after_fetching(["airport", "airport"])
  }
}

test "one fetched value may decide the next key" {
  (prefix, line, keys) = each<(Str, Str, List<Str>)>(
    ("", "answered 650 instead of 610 (fetched zone = 7, fee/7 = 40)", ["zone", "fee/7"]),
    ("zone", "asked for fee/7 (call 3), which wasn't recorded (fetched zone = 7)", ["zone"]),
  )
  expect fetching(prefix, "base per_km zone").run() == diverged(line).after_fetching(keys)
}

test "a fetch doesn't excuse recorded steps that are moved" {
  (rules, told) = each<(List<Rule>, Told)>(
    ([], diverged("asked for base (step 0) after per_km (step 1) (fetched airport = 0)")),
    ([:sound_swap], matched),
  )
  expect Trial { ..fetching("airport", "airport per_km base"), rules }.run()
    == told.after_fetching(["airport"])
}

test "each clock reading is still tried, with one fetch for them all" {
  trial = Trial { ..fetching("airport", "time airport"), live: "clock time", rules: [:skip_clock] }
  expect trial.run() == matched.after_fetching(["airport"])
}

fn thirty_airports() -> Trial {
  Trial { ..fetching("airport/", "base per_km airport/"), requests: List.filled_by(30, n => n + 1) }
}

fn undecided_lines(km: Int, reason: Str) -> List<Text> {
  ["{km}: undecided because {reason}", "base=250 per_km=120 gave {250 + 120 * km}"]
}

test "a fetch that panics or takes too long costs only its request" {
  sim.allow_panics(1)
  start = Clock.monotonic()
  trial = thirty_airports()
  lines = trial.requests.flat_map(
    km => ["fetching airport/{km}"].list() + match km {
      10 => undecided_lines(km, "a fetch panicked")
      20 => undecided_lines(km, "a fetch took too long")
      else => []
    }
  )

  expect trial.run() == Told {
    counts: Counts { finished: 30, matching: 28, skipped: Skipped { undecided: 2 } },
    lines,
  }

  expect Clock.monotonic() - start < 2s
}

test "if the rule on fetching panics, every request is undecided and nothing is fetched" {
  sim.allow_panics(30)
  trial = Trial { ..thirty_airports(), may_fetch: broken_key }
  expect trial.run() == Told {
    counts: Counts { finished: 30, skipped: Skipped { undecided: 30 } },
    lines: trial.requests.flat_map(km => undecided_lines(km, "a rule panicked")),
  }
}

test "a request may have 100 fetches, which use up no replays" {
  sim.set_max_delay(0ms)
  keys = List.filled_by(each(100, 101), n => "k{n}")
  trial = Trial {
    ..fetching("k", "base per_km {keys.join(" ")}"),
    limits: shadow.Limits { max_replays: 2 },
  }

  fetched = keys[..100].map(key => "{key} = 0").join(", ")
  too_many = Told {
    counts: one_undecided,
    lines: undecided_lines(3, "it needs too many fetches (fetched {fetched})"),
  }

  told = if keys.size == 100 { matched } else { too_many }
  expect trial.run() == told.after_fetching(keys[..100].map(key => key[..]))
}

test "the drain time ends a fetch that's waiting" {
  start = Clock.monotonic()
  trial = Trial {
    ..fetching("", "base per_km airport/20 k1"),
    limits: shadow.Limits { fetch_time: 1h },
    drain_time: 100ms,
  }

  expect trial.run() == Told {
    counts: Counts { finished: 1, skipped: Skipped { closed: 1 } },
    lines: ["fetching airport/20"],
  }

  expect Clock.monotonic() - start < 2s
}
