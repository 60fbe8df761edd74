// Follows README's fare service from its leaders to the team's reports, once with each codec.

import cores
import shadow {
  Capacity, Codec, Counts, Follower, Inputs, Leader, Limits, Replay, Ring, Rules, Service, Step,
  Trace, WhenFull,
}
import tasks
import /test/helpers/codecs { codec_for, packed, unpacked }
import /test/helpers/trouble { hang }
import ./helpers { stream_of }

// ## The service

// It's 1 at first, and has risen each time that it's read.
pub data Rising { level: Int = 0 }

pub fn Rising.read(edit self) -> Int {
  @level += 1
  @level
}

pub locked port Surge = Rising { read }

pub locked port Ticks = Rising { read }

pub data Fares<packing> {}

pub Fares<packing> is Service {
  Request = Int
  Key = Text
  Value = Int
  Answer = Int

  fn shadow_codec() -> Codec<Self> { codec_for<Self, packing>() }

  // Each reading differs from the last.
  fn now(self) -> Moment { Moment.from_ms(Ticks.read()) }

  fn lookup(self, key: Text) -> Int {
    match key {
      "base" => 250
      "surge" => Surge.read()
      else => 120
    }
  }
}

locked port Unpacked = Ring<Fares<unpacked>>
locked port Packed = Ring<Fares<packed>>

// What a version of the fare code does, in order. It looks up any word that has no meaning here,
// and ignores the value. A "?" before a key takes its meaning away.
pub fn fare<packing>(km: Int, script: Str, edit inputs: any Inputs<Fares<packing>>) -> Int {
  var cents = 0
  for word in script.words() {
    match word {
      "base" => cents += inputs.lookup(word)
      "per_km" => cents += inputs.lookup(word) * km
      "surge" => cents = cents * 10 + inputs.lookup(word)
      "airport" => cents += inputs.lookup(word)
      "airport/" => cents += inputs.lookup("airport/{km}")
      "zone" => cents += inputs.lookup("fee/{inputs.lookup(word)}")
      "time" => cents += inputs.now().ms()
      "toll" => if km % 10 == 0 { _ = inputs.lookup(word) }
      "clock" => _ = inputs.now()
      "cent" => cents += 1
      "panic" => panic("no tariff")
      else => _ = inputs.lookup(word.trim_prefix("?"))
    }
  }

  cents
}

// ## Its rules

pub fn has_prefix(key: Text, prefix: Str) -> Bool { key.starts_with(prefix) }

fn are_different(a: Text, b: Text) -> Bool { a != b }

// These panic on a key with no slash.
fn zone_of(key: Str) -> Str { key.cut('/').1 else panic("a key has no zone") }

fn are_in_different_zones(a: Text, b: Text) -> Bool { zone_of(a) != zone_of(b) }

fn is_rural(key: Text) -> Bool { zone_of(key) == "rural" }

// A Text is the start of the keys that the rule allows.
pub type Rule =
  | sound_swap
  | faulty_swap
  | faulty_skip
  | faulty_clock
  | skip_clock
  | skip(Text)
  | repeat(Text)

fn rules_of<packing>(chosen: [Rule]) -> Rules<Fares<packing>> {
  var rules = Rules<Fares<packing>> {}
  for rule in chosen {
    match rule {
      :sound_swap => rules.are_independent = are_different
      :faulty_swap => rules.are_independent = are_in_different_zones
      :faulty_skip => rules.may_skip = is_rural
      :faulty_clock => rules.is_independent_of_clock = is_rural
      :skip_clock => rules.may_skip_clock = true
      :skip(prefix) => rules.may_skip = has_prefix(_, prefix)
      :repeat(prefix) => rules.may_repeat = has_prefix(_, prefix)
    }
  }

  rules
}

// ## What happens

pub data Scenario {
  // These are scripts for `fare`. The candidate follows another for a distance in `exceptions`.
  live: Text = "base per_km",
  candidate: Text,
  exceptions: Map<Int, Text> = Map(),
  // On these distances, the candidate hangs after its script. A word for that would end up in the
  // scripts that `stet test --thorough` makes up.
  hangs_on: List<Int> = [],
  // What the leaders do.
  actions: List<Action> = [serve(3, 3)],
  capacity: Capacity = 1 << 20,
  // With none, the ring is made without choosing.
  when_full: WhenFull? = none,
  follower_starts: Start = :after_closing,
  rules: List<Rule> = [],
  // With none, the team calls `follow`, and otherwise `follow_and_fetch`.
  may_fetch: (fn(Text) -> Bool)? = none,
  // Whether it gives `follow` a function for undecided requests.
  hears_undecided: Bool = true,
  limits: Limits = Limits {},
  drain_time: Duration = 5s,
}

// After serving, the ring stays open until nothing is pending.
pub type Start = at_once | after_serving | after_closing

// `overlap` serves its second batch while the first is waiting, and `check` has the counts.
pub type Action = serve(Batch) | overlap(Batch, Batch) | wait(Duration) | close | check(Text)

// A trip of each distance from `first` to `last`, which takes `delay` to serve. If it has a `size`,
// the live version begins by looking up enough spaces to make its record that large.
pub data Batch { first: Int, last: Int, size: Size? = none, delay: Duration = 0s }

pub fn serve(first: Int, last: Int) -> Action { :serve(Batch { first, last }) }

// One call that the team got, and the counts that it read then.
pub data Call { about: About, counts: Counts, time: MonotonicTime }

pub type About = fetch(Text) | divergence(Report) | undecided(Report)

// `line` is how it prints, and `trace` is what the live version did.
pub data Report { km: Int, line: Text, trace: Text }

pub data Ending { counts: Counts, calls: List<Call> }

// The test that calls this runs once for each codec. A fetch is noted as it begins, and a report
// only once `before_report` has returned.
pub fn Scenario.run(
  self,
  fetch: concurrent fn(Text) -> Int = fetch_zero,
  before_report: concurrent fn(Int) = carry_on,
) -> Ending {
  with Surge = Rising {}, Ticks = Rising {}, Team = Calls {} {
    counts = if each(false, true) {
      with Packed = @new_ring<packed>() { @run_on(Packed, fetch, before_report) }
    } else {
      with Unpacked = @new_ring<unpacked>() { @run_on(Unpacked, fetch, before_report) }
    }

    Ending { counts, calls: Team.all() }
  }
}

pub fn fetch_zero(_key: Text) -> Int { 0 }

pub fn carry_on(_km: Int) {}

// ## Running it

fn Scenario.new_ring<packing>(self) -> Ring<Fares<packing>> {
  if @when_full is some(choice) { Ring.new(@capacity, choice) } else { Ring.new(@capacity) }
}

fn Scenario.run_on<packing>(
  self,
  ring: port Ring<Fares<packing>>,
  fetch: concurrent fn(Text) -> Int,
  before_report: concurrent fn(Int),
) -> Counts {
  match @follower_starts {
    :at_once => cores.each(2, thread => if thread == 0 {
      @lead(ring)
      ring.close()
    } else {
      @follow(ring, fetch, before_report)
    })
    :after_serving => {
      @lead(ring)
      tasks.all(
        () => @follow(ring, fetch, before_report),
        () => {
          while ring.counts().pending > 0 and tasks.sleep(1s) is :woke {}
          ring.close()
        },
      )
    }
    :after_closing => {
      @lead(ring)
      ring.close()
      @follow(ring, fetch, before_report)
    }
  }

  ring.counts()
}

fn Scenario.lead<packing>(self, ring: port Ring<Fares<packing>>) {
  for action in @actions {
    match action {
      :serve(batch) => @serve_batch(ring, batch)
      :overlap(early, late) => tasks.each_index(2, task => if task == 0 {
        @serve_batch(ring, early)
      } else {
        _ = tasks.sleep(early.delay / 2)
        @serve_batch(ring, late)
      })
      :wait(time) => _ = tasks.sleep(time)
      :close => ring.close()
      :check(counts) => expect "{ring.counts()}" == counts
    }
  }
}

fn Scenario.serve_batch<packing>(self, ring: port Ring<Fares<packing>>, batch: Batch) {
  var leader = Leader.new(ring, Fares<packing> {})
  for trip in batch.first..=batch.last {
    var live_answer = 0
    answer = leader.serve(ring, trip, (km, edit inputs) => {
      if batch.size is some(size) { _ = inputs.lookup(padding_for<packing>(km, size)) }
      if batch.delay > 0s { _ = tasks.sleep(batch.delay) }
      live_answer = fare<packing>(km, @live, edit inputs)
      live_answer
    })

    expect answer == live_answer
  }
}

// This is for README's live fare.
fn padding_for<packing>(km: Int, size: Size) -> Text {
  var padding = " ".repeat(size - record_size<packing>(km, ""))
  while record_size<packing>(km, padding) > size { _ = padding.pop() }
  expect record_size<packing>(km, padding) == size
  padding
}

fn record_size<packing>(km: Int, padding: Str) -> Size {
  steps: List<Step<Fares<packing>>> = [
    :lookup(padding, 120),
    :lookup("base", 250),
    :lookup("per_km", 120),
  ]
  stream_of([Trace<Fares<packing>> { request: km, steps, answer: 250 + 120 * km }]).size
}

fn Scenario.follow<packing>(
  self,
  ring: port Ring<Fares<packing>>,
  fetch: concurrent fn(Text) -> Int,
  before_report: concurrent fn(Int),
) {
  follower = Follower<Fares<packing>> {
    rules: rules_of<packing>(@rules),
    limits: @limits,
    drain_time: @drain_time,
  }

  if @may_fetch is some(may_fetch) {
    shadow.follow_and_fetch(
      ring,
      follower,
      (km, edit inputs) => @new_fare(km, edit inputs),
      may_fetch,
      key => {
        note(ring, :fetch(key))
        fetch(key)
      },
      found => note(ring, :divergence(hear("{found}", found.trace, before_report))),
      found => note(ring, :undecided(hear("{found}", found.trace, before_report))),
    )
  } else if @hears_undecided {
    shadow.follow(
      ring,
      follower,
      (km, edit inputs) => @new_fare(km, edit inputs),
      found => note(ring, :divergence(hear("{found}", found.trace, before_report))),
      found => note(ring, :undecided(hear("{found}", found.trace, before_report))),
    )
  } else {
    shadow.follow(
      ring,
      follower,
      (km, edit inputs) => @new_fare(km, edit inputs),
      found => note(ring, :divergence(hear("{found}", found.trace, before_report))),
    )
  }
}

fn Scenario.new_fare<packing>(self, km: Int, edit inputs: Replay<Fares<packing>>) -> Int {
  cents = fare<packing>(km, @exceptions.get(km) else @candidate, edit inputs)
  if @hangs_on.has(km) { hang() } else { cents }
}

fn hear<packing>(line: Str, live: Trace<Fares<packing>>, before_report: fn(Int)) -> Report {
  before_report(live.request)
  steps = live.steps.map(step => match step {
    :clock(_) => "clock"
    :lookup(key, value) => "{key}={value}"
  })

  Report { km: live.request, line, trace: "{steps.join(" ")} gave {live.answer}" }
}

type Calls { calls: List<Call> = [] }

fn Calls.add(edit self, take call: Call) { @calls.push(call) }

fn Calls.all(self) -> List<Call> { @calls }

locked port Team = Calls { add, all }

fn note<packing>(ring: port Ring<Fares<packing>>, take about: About) {
  Team.add(Call { about, counts: ring.counts(), time: Clock.monotonic() })
}
