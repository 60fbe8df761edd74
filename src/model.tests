// Compares the follower's verdicts with a model that tries every way to pair calls with steps.

import random
import ./helpers { Doubles, stream_of }
import ./judge { Limits, judge_request, screen }
import ./replay { Replay }
import ./service { Inputs }
import ./rules { Rules }
import ./trace { Step, Trace }

// Source 0 is the clock, and the others are keys.
const sources = 4

data Reading { source: Int, value: Int }

// The candidate gives the live answer only if each of its calls gets the value in `wanted`. The
// rules are sets of bits, for each source and each pair of them.
data Case { live: List<Reading>, wanted: List<Reading>, skippable: Int, independent: Int }

fn has_source(source: Int, bits: Int) -> Bool { (bits >> source) & 1 == 1 }

fn has_pair(a: Int, b: Int, bits: Int) -> Bool { has_source(a * sources + b, bits) }

fn Case.may_swap(self, a: Int, b: Int) -> Bool {
  if a == 0 or b == 0 { return a != b and has_pair(0, max(a, b), @independent) }
  has_pair(a, b, @independent) or has_pair(b, a, @independent)
}

fn Case.allows(self, pairing: [Int]) -> Bool {
  for position, at in pairing {
    for earlier in pairing[..position] {
      if earlier > at and not @may_swap(@live[earlier].source, @live[at].source) { return false }
    }
  }

  for at, reading in @live {
    if not pairing.has(at) and not has_source(reading.source, @skippable) { return false }
  }

  true
}

// Whether some way to finish `pairing` gives the candidate what it wants, within the rules.
fn Case.is_covered(self, pairing: List<Int>) -> Bool {
  next = @wanted.get(pairing.size) else return @allows(pairing)
  for at, reading in @live {
    if reading == next and not pairing.has(at) and @is_covered(pairing + [at]) { return true }
  }

  false
}

// The candidate is the live version after a few edits, so that many cases are near the line.
fn random_case(edit rng: random.Rng) -> Case {
  live =
    List.filled_by(rng.below(7), _ => Reading { source: rng.below(sources), value: rng.below(3) })
  var wanted = copy live
  for _ in 0..rng.below(4) {
    if wanted.is_empty() { break }
    at = rng.below(wanted.size)
    other = rng.below(wanted.size)
    match rng.below(8) {
      0..=3 => wanted.swap(at, other)
      4..=6 => _ = wanted.remove(at)
      else => wanted.insert(at, Reading { source: rng.below(sources), value: rng.below(3) })
    }
  }

  Case {
    live,
    wanted,
    skippable: rng.below(1 << sources),
    independent: rng.below(1 << (sources * sources)),
  }
}

fn Case.recorded(self) -> Trace<Doubles> {
  steps: List<Step<Doubles>> = @live.map(Reading { source, value } => if source == 0 {
    :clock(Moment.from_ms(value))
  } else {
    :lookup(source, value)
  })

  Trace { request: 0, steps, answer: 0 }
}

fn Case.rules(self) -> Rules<Doubles> {
  Rules<Doubles> {
    are_independent: has_pair(_, _, @independent),
    is_independent_of_clock: has_pair(0, _, @independent),
    may_skip: has_source(_, @skippable),
    may_skip_clock: has_source(0, @skippable),
  }
}

fn Case.candidate(self, edit inputs: Replay<Doubles>) -> Int {
  for Reading { source, value } in @wanted {
    given = if source == 0 { inputs.now().ms() } else { inputs.lookup(source) }
    if given != value { return 1 }
  }

  0
}

fn Case.judged_to_match(self, limits: Limits = Limits {}) -> Bool {
  verdict =
    judge_request(@recorded(), @rules(), limits, (_, edit inputs) => @candidate(edit inputs))
  expect verdict is not :undecided
  verdict is :matching
}

test "a request matches exactly when the rules cover the difference" (seed: u32) {
  var rng = random.new(seed), covered = 0
  for _ in 0..200 {
    case = random_case(edit rng)
    is_covered = case.is_covered([])
    expect (case, case.judged_to_match()) == (case, is_covered)
    covered += Int(is_covered)
  }

  expect 20 < covered < 180
}

// The request is screened twice in a row, so that nothing may be left over from the first.
fn Case.passes_screening(self, limits: Limits = Limits {}) -> Bool {
  stream = stream_of([@recorded(), @recorded()])
  screened = screen(stream, @rules(), limits, (_, edit inputs) => @candidate(edit inputs))
    else panic("nothing stops it")
  expect screened.count == 2 and screened.doubtful.size != 1
  screened.doubtful.is_empty()
}

test "screening passes only what's judged to match, and all of that if no call repeats" (
  seed: u32,
) {
  var rng = random.new(seed)
  for _ in 0..50 {
    case = random_case(edit rng)
    hasty = Limits { max_comparisons: rng.below(20) }
    if case.passes_screening(hasty) { expect case.judged_to_match(hasty) }

    if case.passes_screening() {
      expect case.is_covered([])
    } else if Set.of(case.live.map(reading => reading.source)).size == case.live.size {
      expect not case.is_covered([])
    }
  }
}
