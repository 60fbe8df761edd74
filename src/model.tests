// Compares the follower's verdicts with a model that tries every way to pair calls with steps.

import random
import sim
import ./counts { Counts, Skipped }
import ./divergence { Divergence }
import ./follower { Follower, follow_ring }
import ./helpers { Doubles, PackedDoubles, stream_of, verdict_on }
import ./judge { judge_and_fetch }
import ./limits { Limits }
import ./replay { Halted, Replay }
import ./ring { Ring }
import ./rules { Rules }
import ./screening { screen }
import ./service { Inputs, Service }
import ./trace { Step, Trace }
import ./trial { Trial }
import ./undecided { Undecided }
import ./verdict { Verdict }

// Source 0 is the clock, and the others are keys.
const sources = 4

data Reading { source: Int, value: Int }

// The candidate follows the first of its scripts that starts with what it has read so far, so its
// calls depend on the values that it gets. It gives the live answer only if it gets to the end of
// one. The rules are sets of bits, for each source and each pair of them.
data Case { live: List<Reading>, scripts: List<List<Reading>>, skippable: Int, independent: Int }

type Move = ask(Int) | answer_right | answer_wrong

fn Case.next_move(self, seen: [Reading]) -> Move {
  script =
    @scripts.first_where(each => each.first_items(seen.size) == seen) else return :answer_wrong
  if script.get(seen.size) is some(next) { :ask(next.source) } else { :answer_right }
}

// ## The model

fn has_source(source: Int, bits: Int) -> Bool { (bits >> source) & 1 == 1 }

fn has_pair(a: Int, b: Int, bits: Int) -> Bool { has_source(a * sources + b, bits) }

fn Case.may_swap(self, a: Int, b: Int) -> Bool {
  if a == 0 or b == 0 { return a != b and has_pair(0, max(a, b), @independent) }
  has_pair(a, b, @independent) or has_pair(b, a, @independent)
}

fn Case.allows(self, pairing: [Int]) -> Bool {
  for position, at in pairing {
    for earlier in pairing[..position] {
      if earlier > at and not @may_swap(@live[earlier].source, @live[at].source) { return false }
    }
  }

  for at, reading in @live {
    if not pairing.has(at) and not has_source(reading.source, @skippable) { return false }
  }

  true
}

// Whether some way to finish `pairing` leads to the live answer, within the rules.
fn Case.is_covered(self, pairing: List<Int> = []) -> Bool {
  move = @next_move(pairing.map(at => @live[at]))
  :ask(source) = move else return move is :answer_right and @allows(pairing)
  for at, reading in @live {
    if reading.source == source and not pairing.has(at) and @is_covered(pairing + [at]) {
      return true
    }
  }

  false
}

// ## Drawing cases

fn random_reading(edit rng: random.Rng, sources_used: Int) -> Reading {
  Reading { source: rng.below(sources_used), value: rng.below(3) }
}

fn edited(readings: [Reading], edit rng: random.Rng) -> List<Reading> {
  var script = copy readings
  for _ in 0..rng.below(4) {
    if script.is_empty() { break }
    at = rng.below(script.size)
    other = rng.below(script.size)
    match rng.below(8) {
      0..=3 => script.swap(at, other)
      4..=6 => _ = script.remove(at)
      else => script.insert(at, random_reading(edit rng, sources))
    }
  }

  script
}

// The candidate is the live version after a few edits, so that many cases are near the line.
fn random_case(edit rng: random.Rng, sources_used: Int = sources, max_steps: Int = 6) -> Case {
  live = List.filled_by(rng.below(max_steps + 1), _ => random_reading(edit rng, sources_used))
  Case {
    scripts: [edited(live, edit rng)],
    live,
    skippable: rng.below(1 << sources),
    independent: rng.below(1 << (sources * sources)),
  }
}

// Each further script leaves an earlier one where a call gets another value, and then makes other
// calls.
fn branching_case(edit rng: random.Rng, max_steps: Int = 6) -> Case {
  var case = random_case(edit rng, 2 + rng.below(3), max_steps)
  for _ in 0..6 {
    var script = copy case.scripts[rng.below(case.scripts.size)]
    if script.is_empty() { break }
    at = rng.below(script.size)
    script[at].value = (script[at].value + 1 + rng.below(2)) % 3

    var rest = copy case.live
    for made in script[..=at] {
      if rest.find(made) is some(used) { _ = rest.remove(used) }
    }

    case.scripts.push(script[..=at] + edited(rest, edit rng))
  }

  case
}

// ## Running the real code

fn Case.recorded<S: Service of Int>(self) -> Trace<S> {
  steps: List<Step<S>> = @live.map(Reading { source, value } => if source == 0 {
    :clock(Moment.from_ms(value))
  } else {
    :lookup(source, value)
  })

  Trace { request: 0, steps, answer: 0 }
}

fn Case.rules<S: Service of Int>(self) -> Rules<S> {
  Rules<S> {
    are_independent: has_pair(_, _, @independent),
    is_independent_of_clock: has_pair(0, _, @independent),
    may_skip: has_source(_, @skippable),
    may_skip_clock: has_source(0, @skippable),
  }
}

fn Case.candidate<S: Service of Int>(self, edit inputs: Replay<S>) -> Int {
  var seen = List<Reading>()
  while @next_move(seen) is :ask(source) {
    value = if source == 0 { inputs.now().ms() } else { inputs.lookup(source) }
    seen.push(Reading { source, value })
  }

  if @next_move(seen) is :answer_right { 0 } else { 1 }
}

fn Case.judged_to_match(self, limits: Limits = Limits {}) -> Bool {
  verdict = verdict_on(
    @recorded<Doubles>(),
    @rules<Doubles>(),
    limits,
    (_, edit inputs) => @candidate(edit inputs),
  )
  expect verdict is not :undecided(_, _)
  verdict is :matching
}

test "a request matches exactly when the rules cover the difference" (seed: u32) {
  var rng = random.new(seed), covered = 0
  for _ in 0..200 {
    case = random_case(edit rng)
    is_covered = case.is_covered()
    expect (case, case.judged_to_match()) == (case, is_covered)
    covered += Int(is_covered)
  }

  expect 20 < covered < 180
}

test "so does one whose candidate chooses its calls by the values that it gets" (seed: u32) {
  var rng = random.new(seed), covered = 0, covered_by_branch = 0
  for _ in 0..300 {
    case = branching_case(edit rng)
    is_covered = case.is_covered()
    expect (case, case.judged_to_match()) == (case, is_covered)
    covered += Int(is_covered)
    unbranched = Case { ..case, scripts: case.scripts[..1] }
    covered_by_branch += Int(is_covered and not unbranched.is_covered())
  }

  expect 30 < covered < 270 and covered_by_branch > 0
}

test "so does one whose candidate panics when it's halted or given a wrong value" (seed: u32) {
  sim.allow_panics(1000)
  var rng = random.new(seed)
  for _ in 0..7 {
    case = branching_case(edit rng, 4)  // Longer ones could pass the 1,000 panics.
    verdict = verdict_on(
      case.recorded<Doubles>(),
      case.rules<Doubles>(),
      Limits {},
      (_, edit inputs) => if (case.candidate(edit inputs) catch _ { 1 }) == 0 {
        0
      } else {
        panic("lost")
      },
    )
    expect verdict is not :undecided(_, _)
    expect (case, verdict is :matching) == (case, case.is_covered())
  }
}

// The request is screened twice in a row, so that nothing may be left over from the first.
fn Case.passes_screening<S: Service of Int>(self, limits: Limits = Limits {}) -> Bool {
  stream = stream_of([@recorded<S>(), @recorded<S>()])
  screened = screen(stream, @rules<S>(), limits, (_, edit inputs) => @candidate(edit inputs))
    else panic("nothing stops it")
  expect screened.count == 2 and screened.doubtful.size != 1
  screened.doubtful.is_empty()
}

fn Case.check_screening<S: Service of Int>(self, hasty: Limits) {
  if @passes_screening<S>(hasty) { expect @judged_to_match(hasty) }

  if @passes_screening<S>() {
    expect @is_covered()
  } else if Set.of(@live.map(reading => reading.source)).size == @live.size {
    expect not @is_covered()
  }
}

test "screening passes only what's judged to match, and all of that if no call repeats" (
  seed: u32,
) {
  var rng = random.new(seed)
  for _ in 0..50 {
    for case in [random_case(edit rng), branching_case(edit rng)] {
      hasty = Limits { max_comparisons: rng.below(20) }
      case.check_screening<Doubles>(hasty)
      case.check_screening<PackedDoubles>(hasty)
    }
  }
}

locked port Shadowed = Ring<PackedDoubles>

port Reports {
  add(request: Int)
}

// Together they take more than one of the ring's blocks.
test "the follower reports just the requests that the model doesn't cover" (seed: u32) {
  var rng = random.new(seed)
  first = branching_case(edit rng)
  cases = List.filled_by(900, _ => Case {
    ..branching_case(edit rng),
    skippable: first.skippable,
    independent: first.independent,
  })

  var uncovered = List<Int>()
  with Shadowed = Ring<PackedDoubles>.new(1 << 20) {
    for request, case in cases {
      Shadowed.publish(stream_of([Trace { ..case.recorded<PackedDoubles>(), request }])[..])
      if not case.is_covered() { uncovered.push(request) }
    }

    Shadowed.close()
    follow_ring(
      Shadowed,
      Follower<PackedDoubles> { rules: first.rules<PackedDoubles>() },
      (request, edit inputs) => cases[request].candidate(edit inputs),
      found => Reports.add(found.trace.request),
      _ => {},
    )
    expect Shadowed.counts()
      == Counts { finished: 900, matching: 900 - uncovered.size, diverging: uncovered.size }
  }

  expect Reports.add.calls.map(call => call.args.request) == uncovered
}

// ## Rules that panic

// The rules of `case`, except that they panic on the sources and pairs in these sets of bits.
data Faulty { case: Case, skips: Int, pairs: Int }

fn faulty_case(edit rng: random.Rng) -> Faulty {
  var case = branching_case(edit rng, 4)
  if rng.below(2) == 0 {
    var live = List.filled_by(sources, source => Reading { source, value: 0 })
    rng.shuffle(edit live)
    case = Case { ..case, scripts: [edited(live, edit rng)], live }
  }

  // The rule for skipping the clock is only a Bool.
  skips = rng.below(1 << sources) & rng.below(1 << sources) & ~1
  pairs = rng.below(1 << (sources * sources)) & rng.below(1 << (sources * sources))
  Faulty { case, skips, pairs }
}

fn has_source_or_panics(source: Int, bits: Int, faulty: Int) -> Bool {
  if has_source(source, faulty) { panic("a faulty rule") }
  has_source(source, bits)
}

fn has_pair_or_panics(a: Int, b: Int, bits: Int, faulty: Int) -> Bool {
  has_source_or_panics(a * sources + b, bits, faulty)
}

fn Faulty.rules<S: Service of Int>(self) -> Rules<S> {
  Rules<S> {
    ..@case.rules<S>(),
    are_independent: has_pair_or_panics(_, _, @case.independent, @pairs),
    is_independent_of_clock: has_pair_or_panics(0, _, @case.independent, @pairs),
    may_skip: has_source_or_panics(_, @case.skippable, @skips),
  }
}

// Whether the rules would cover the difference, if each panic were mended to give this answer.
fn Faulty.is_covered_if(self, answer: Bool) -> Bool {
  Case {
    ..@case,
    skippable: if answer { @case.skippable | @skips } else { @case.skippable & ~@skips },
    independent: if answer { @case.independent | @pairs } else { @case.independent & ~@pairs },
  }.is_covered()
}

// Whether no call was repeated, and the rules are sound on all that the script moves or leaves out.
fn Faulty.is_never_needed(self) -> Bool {
  live = @case.live.map(reading => reading.source)
  if Set.of(live).size < live.size or @case.scripts.size > 1 { return false }

  asked = @case.scripts[0].map(reading => reading.source).filter(source => live.has(source))
  faults = Case { ..@case, independent: @pairs }
  for at, source in asked {
    later_in_live = live[(live.find(source) else panic("it's there")) + 1..]
    if asked[..at].any(other => later_in_live.has(other) and faults.may_swap(source, other)) {
      return false
    }
  }

  // It may stray from its script, and stop early.
  @skips == 0 or asked.size == live.size and @case.scripts[0].all(each => @case.live.has(each))
}

type Temper = calm | panics_if_wrong | panics_if_wrong_or_halted

fn Case.candidate_with<S: Service of Int>(self, temper: Temper, edit inputs: Replay<S>) -> Int {
  answer = @candidate(edit inputs) catch halted {
    if temper is :panics_if_wrong_or_halted { 1 } else { fail halted }
  }

  if answer == 0 or temper is :calm { answer } else { panic("lost") }
}

fn Case.verdict_under(self, rules: Rules<Doubles>, temper: Temper) -> Verdict<Doubles> {
  verdict_on(
    @recorded<Doubles>(),
    rules,
    Limits {},
    (_, edit inputs) => @candidate_with(temper, edit inputs),
  )
}

test "a verdict never rests on a rule's panic, and one that isn't needed changes none" (seed: u32) {
  sim.allow_panics(1000)
  var rng = random.new(seed)
  for _ in 0..10 {
    faulty = faulty_case(edit rng)
    temper = Temper.all[rng.below(3)]
    verdict = faulty.case.verdict_under(faulty.rules<Doubles>(), temper)
    match verdict {
      :matching => expect (faulty, faulty.is_covered_if(false)) == (faulty, true)
      :diverging(difference) => {
        expect (faulty, faulty.is_covered_if(true)) == (faulty, false)
        expect temper is not :calm or difference is not :panicked
      }
      :undecided(reason, possible) => {
        expect (faulty, reason) == (faulty, :rule_panicked)
        expect possible is not some(:panicked)
      }
    }

    // A panic on a caught halt is the limit that README gives.
    if faulty.is_never_needed() and temper is not :panics_if_wrong_or_halted {
      expect (faulty, verdict)
        == (faulty, faulty.case.verdict_under(faulty.case.rules<Doubles>(), temper))
    }
  }
}

test "a candidate that panics before any call diverges, whatever the rules do" (seed: u32) {
  sim.allow_panics(1000)
  var rng = random.new(seed)
  faulty = faulty_case(edit rng)
  verdict = verdict_on(
    faulty.case.recorded<Doubles>(),
    faulty.rules<Doubles>(),
    Limits {},
    (_, edit _) => panic("no tariff"),
  )
  expect (faulty, verdict) == (faulty, :diverging(:panicked))
}

port Told {
  add(line: Str)
}

// The limits are tight, so that requests are undecided for several reasons.
test "each request that doesn't match is counted and handed over once, with its verdict" (
  seed: u32,
) {
  sim.allow_panics(1000)
  var rng = random.new(seed)
  faulty = faulty_case(edit rng)
  rules = if rng.below(2) == 0 {
    faulty.rules<PackedDoubles>()
  } else {
    faulty.case.rules<PackedDoubles>()
  }

  limits = Limits { max_replays: 2 + rng.below(4), max_comparisons: rng.below(40) }
  temper = Temper.all[rng.below(3)]
  cases = List.filled_by(20, _ => branching_case(edit rng))

  var owed = List<Text>(), diverging = 0
  with Shadowed = Ring<PackedDoubles>.new(1 << 20) {
    for request, case in cases {
      recorded = Trace { ..case.recorded<PackedDoubles>(), request }
      Shadowed.publish(stream_of([recorded])[..])
      match verdict_on(
        recorded,
        rules,
        limits,
        (_, edit inputs) => case.candidate_with(temper, edit inputs),
      ) {
        :matching => {}
        :diverging(difference) => {
          owed.push("{Divergence { trace: recorded, difference }}")
          diverging += 1
        }
        :undecided(reason, possible_difference) =>
          owed.push("{Undecided { trace: recorded, reason, possible_difference }}")
      }
    }

    Shadowed.close()
    follow_ring(
      Shadowed,
      Follower<PackedDoubles> { rules, limits },
      (request, edit inputs) => cases[request].candidate_with(temper, edit inputs),
      found => Told.add("{found}"),
      found => Told.add("{found}"),
    )
    skipped = Skipped { undecided: owed.size - diverging }
    expect Shadowed.counts()
      == Counts { finished: 20, matching: 20 - owed.size, diverging, skipped }
  }

  expect Told.add.calls.map(call => call.args.line) == owed
}

// ## Extra lookups

// The rules of `case`, and sets of bits for the keys that may be repeated, that may be fetched, and
// whose fetches panic.
data Extended { case: Case, repeatable: Int, fetchable: Int, failing: Int }

fn fetched_value(source: Int) -> Int { source % 3 }

// What the candidate gets for a call that isn't paired with a step, if the rules allow one.
fn Extended.extra_value(self, seen: [Reading], source: Int) -> Int? {
  if source == 0 { return none }

  recorded = @case.live.count(reading => reading.source == source)
  if recorded == 0 {
    is_fetched = has_source(source, @fetchable) and not has_source(source, @failing)
    return if is_fetched { fetched_value(source) } else { none }
  }

  got = seen.filter(reading => reading.source == source)
  if got.size >= recorded and has_source(source, @repeatable) {
    got[got.size - 1].value
  } else {
    none
  }
}

fn Extended.is_covered(self, seen: List<Reading> = [], pairing: List<Int> = []) -> Bool {
  move = @case.next_move(seen)
  :ask(source) = move else return move is :answer_right and @case.allows(pairing)
  if @extra_value(seen, source) is some(value) {
    return @is_covered(seen + [Reading { source, value }], pairing)
  }

  for at, reading in @case.live {
    if reading.source == source
        and not pairing.has(at)
        and @is_covered(seen + [reading], pairing + [at]) {
      return true
    }
  }

  false
}

// Each script gains a few lookups, most of which expect the value that they'd be given.
fn extended_case(edit rng: random.Rng, max_steps: Int = 6) -> Extended {
  var case = branching_case(edit rng, max_steps)
  for _ in 0..1 + rng.below(3) {
    source = 1 + rng.below(sources - 1)
    place = rng.below(max_steps + 2)
    is_recorded = case.live.any(reading => reading.source == source)
    for edit script in case.scripts {
      at = min(place, script.size)
      last = script[..at].last_where(reading => reading.source == source).map(each => each.value)
      value = if is_recorded { last else rng.below(3) } else { fetched_value(source) }
      script.insert(at, Reading { source, value })
    }
  }

  Extended {
    case,
    repeatable: rng.below(1 << sources) | rng.below(1 << sources),
    fetchable: rng.below(1 << sources) | rng.below(1 << sources),
    failing: rng.below(1 << sources) & rng.below(1 << sources),
  }
}

// Also checks each fetch that's made.
fn Extended.verdict(
  self,
  candidate: pure fn(edit Replay<Doubles>) -> Int fails Halted,
) -> Verdict<Doubles> {
  recorded = @case.recorded<Doubles>()
  rules = Rules { ..@case.rules<Doubles>(), may_repeat: has_source(_, @repeatable) }
  var trial = Trial.new(recorded, rules, Limits {}), asked = List<Int>()
  verdict = judge_and_fetch(
    edit trial,
    (_, edit inputs) => candidate(edit inputs),
    key => has_source(key, @fetchable),
    (key, _) => {
      asked.push(key)
      if has_source(key, @failing) {
        :failed(:fetch_panicked, 0s)
      } else {
        :got(fetched_value(key), 0s)
      }
    },
  )

  expect Set.of(asked).size == asked.size
  for key in asked {
    expect has_source(key, @fetchable) and @case.live.all(reading => reading.source != key)
    expect @case.scripts.any(script => script.any(reading => reading.source == key))
  }

  expect trial.fetches.values.map(each => each.key)
    == asked.filter(key => not has_source(key, @failing))
  verdict
}

test "with extra lookups, a request matches exactly when the rules cover it, and no failed fetch is blamed" (
  seed: u32,
) {
  var rng = random.new(seed), by_repeat = 0, by_fetch = 0
  for _ in 0..300 {
    drawn = extended_case(edit rng)
    verdict = drawn.verdict((edit inputs) => drawn.case.candidate(edit inputs))
    is_covered = drawn.is_covered()
    expect (drawn, verdict is :matching) == (drawn, is_covered)
    if verdict is :diverging(_) {
      expect (drawn, Extended { ..drawn, failing: 0 }.is_covered()) == (drawn, false)
    }

    if verdict is :undecided(reason, _) { expect reason is :fetch_panicked and drawn.failing != 0 }

    // It makes no difference if the candidate catches a halt, and even gives the live answer.
    expect drawn.verdict((edit inputs) => drawn.case.candidate(edit inputs) catch _ { 0 })
      == verdict

    by_repeat += Int(is_covered and not Extended { ..drawn, repeatable: 0 }.is_covered())
    by_fetch += Int(is_covered and not Extended { ..drawn, fetchable: 0 }.is_covered())
  }

  expect by_repeat > 0 and by_fetch > 0
}

test "with extra lookups, a candidate that panics is never given the wrong verdict" (seed: u32) {
  sim.allow_panics(1000)
  var rng = random.new(seed)
  for _ in 0..4 {
    drawn = Extended { ..extended_case(edit rng, 4), failing: 0 }
    temper = Temper.all[1 + rng.below(2)]
    match drawn.verdict((edit inputs) => drawn.case.candidate_with(temper, edit inputs)) {
      :undecided(reason, _) =>
        expect reason is :panicked_at_halt and temper is :panics_if_wrong_or_halted
      verdict => expect (drawn, verdict is :matching) == (drawn, drawn.is_covered())
    }
  }
}

// ## Long requests
//
// These have too many pairings to try, but screening only ever uses one.

// Gives each call the earliest step that's left for it. Returns none if one has no step.
fn Case.earliest_pairing(self, script: [Reading]) -> List<Int>? {
  var pairing = List<Int>(), is_used = List.filled(@live.size, false)
  for wanted in script {
    var at = 0
    while (try @live.get(at)).source != wanted.source or is_used[at] { at += 1 }
    is_used[at] = true
    pairing.push(at)
  }

  pairing
}

const window = 64

// Half of these are close to the edge of a window.
fn place_below(size: Int, edit rng: random.Rng) -> Int {
  near_edge = rng.below(4) * window + rng.below(7) - 3
  if rng.below(2) == 0 and 0 <= near_edge < size { near_edge } else { rng.below(size) }
}

// Its few keys repeat all the time. The candidate moves and skips calls in any of the windows.
fn long_case(edit rng: random.Rng) -> Case {
  size = window - 2 + place_below(2 * window + 8, edit rng)
  live = List.filled_by(size, _ => random_reading(edit rng, sources))
  var script = copy live
  for _ in 0..rng.below(4) {
    at = place_below(script.size, edit rng)
    late = script.size - 1 - rng.below(4)
    match rng.below(8) {
      0..=3 => script.insert((at + rng.below(9) - 4).clamp(0, script.size - 1), script.remove(at))
      4 => _ = script.remove(at)
      5 | 6 => _ = script.remove(late)
      else => script.insert(at, random_reading(edit rng, sources))
    }
  }

  var case = Case {
    live,
    scripts: [],
    skippable: rng.below(1 << sources) | rng.below(1 << sources),
    independent: rng.below(1 << (sources * sources)) | rng.below(1 << (sources * sources)),
  }

  // Most candidates are content with the values that their moved calls get.
  if rng.below(4) > 0 and case.earliest_pairing(script) is some(pairing) {
    script = pairing.map(at => live[at])
  }

  Case { ..case, scripts: [script] }
}

test "past one window, screening passes just the covered requests that use up each in turn" (
  seed: u32,
) {
  var rng = random.new(seed), passed = 0, passed_with_edits = 0
  for _ in 0..60 {
    case = long_case(edit rng)
    script = case.scripts[0]
    pairing = case.earliest_pairing(script) else []
    is_covered = pairing.map(at => case.live[at]) == script and case.allows(pairing)
    if is_covered { expect (case, case.judged_to_match()) == (case, true) }

    should_pass = is_covered
      and pairing.map(at => at / window) == List.filled_by(script.size, call => call / window)
      and (script.size - 1) / window == (case.live.size - 1) / window
    expect (case, case.passes_screening<Doubles>()) == (case, should_pass)
    expect (case, case.passes_screening<PackedDoubles>()) == (case, should_pass)
    passed += Int(should_pass)
    passed_with_edits += Int(should_pass and script != case.live)
  }

  expect passed < 60 and passed_with_edits > 0
}
