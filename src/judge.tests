import sim
import tasks
import /test/helpers/trouble { hang, hoard_lists, spin }
import ./helpers {
  Doubles, any_key, any_pair, broken_key, broken_pair, hanging_key, is_key, sum_of_lookups,
  verdict_on,
}
import ./limits { Limits }
import ./rules { Rules }
import ./trace { Step, Trace }

fn trace_of(take steps: List<Step<Doubles>>, answer: Int) -> Trace<Doubles> {
  Trace { request: 0, steps, answer }
}

test "a candidate that panics diverges, and isn't run again if no call was repeated" {
  sim.allow_panics(1)
  verdict = verdict_on(trace_of([], 0), Rules {}, Limits {}, (_, edit _) => panic("no tariff"))
  expect verdict is :diverging(:panicked)
}

test "a candidate that never ends diverges" {
  sim.allow_panics(2)
  verdict = verdict_on(trace_of([], 0), Rules {}, Limits { cpu: 50ms }, (_, edit _) => hang())
  expect verdict is :diverging(:out_of_time)
}

test "a candidate that hoards memory diverges" {
  sim.allow_panics(2)
  limits = Limits { cpu: forever, memory: 1 << 20 }
  verdict = verdict_on(trace_of([], 0), Rules {}, limits, (_, edit _) => hoard_lists())
  expect verdict is :diverging(:out_of_memory)
}

test "a cancel stops a candidate, and isn't its fault" {
  recorded = trace_of([], 0)
  tasks.limit_waits(1ms, () => {
    _ = tasks.sleep(1s)
    expect verdict_on(recorded, Rules {}, Limits {}, (_, edit _) => hang()) fails Interrupted {}
  })
}

// The value of key 1 changed between the live version's two lookups of it.
fn changed_midway(answer: Int) -> Trace<Doubles> {
  trace_of([:lookup(1, 0), :lookup(1, 5)], answer)
}

test "skipping the first of two repeats isn't a divergence, even if its value would panic" {
  sim.allow_panics(2)
  rules = Rules<Doubles> { may_skip: any_key }
  verdict =
    verdict_on(changed_midway(2), rules, Limits {}, (_, edit inputs) => 10 / inputs.lookup(1))
  expect verdict is :matching
}

fn first_less_second(_request: Int, edit inputs: Replay<Doubles>) -> Int {
  first = inputs.lookup(1)
  first - inputs.lookup(1)
}

test "repeats swap only if their key is independent of itself" {
  swapping = Rules<Doubles> { are_independent: any_pair }
  expect verdict_on(changed_midway(5), swapping, Limits {}, first_less_second) is :matching
  expect verdict_on(changed_midway(5), Rules {}, Limits {}, first_less_second)
    is :diverging(:answer(-5))
}

test "a difference that no pairing explains is reported for the earliest" {
  rules = Rules<Doubles> { are_independent: any_pair, may_skip: any_key }
  expect verdict_on(changed_midway(7), rules, Limits {}, first_less_second)
    is :diverging(:answer(-5))
}

test "a search that runs out of replays is undecided" {
  rules = Rules<Doubles> { are_independent: any_pair }
  expect verdict_on(changed_midway(5), rules, Limits { max_replays: 3 }, first_less_second)
    is :undecided(:too_many_replays, some(:answer(-5)))
  expect verdict_on(changed_midway(7), rules, Limits { max_replays: 4 }, first_less_second)
    is :diverging(_)
}

test "a search doesn't wait for a hung candidate in every pairing" {
  sim.allow_panics(2)
  rules = Rules<Doubles> { may_skip: any_key }
  verdict = verdict_on(changed_midway(5), rules, Limits { cpu: 50ms }, (_, edit inputs) => {
    _ = inputs.lookup(1)
    hang()
  })

  expect verdict is :undecided(:out_of_time, none)
}

test "a reordering that takes too many comparisons is undecided" {
  reversed = trace_of(List.filled_by(100, n => :lookup(99 - n, 1)), 100)
  limits = Limits { max_comparisons: each(1000, 10_000) }
  rules = Rules<Doubles> { are_independent: any_pair }
  verdict = verdict_on(reversed, rules, limits, (_, edit inputs) => {
    var sum = 0
    for key in 0..100 { sum += inputs.lookup(key) }
    sum
  })

  expect if limits.max_comparisons == 1000 {
    verdict is :undecided(:too_many_comparisons, none)
  } else {
    verdict is :matching
  }
}

// ## Limits that are passed through no fault of the candidate's

fn slow_key(key: Int) -> Bool { spin(key, 1_000_000) != 1 }

fn slow_pair(a: Int, _b: Int) -> Bool { slow_key(a) }

fn greedy_pair(_a: Int, _b: Int) -> Bool { hoard_lists() > 0 }

// Looks up the keys from `count` down to 1, and gets a 1 for each.
fn countdown(count: Int) -> Trace<Doubles> {
  Trace { request: count, steps: List.filled_by(count, n => :lookup(count - n, 1)), answer: count }
}

test "the time that the rules take is never held against the candidate" {
  sim.allow_panics(1)
  limits = Limits { cpu: 50ms }
  swapping = Rules<Doubles> { are_independent: slow_pair }
  skipping = Rules<Doubles> { may_skip: slow_key }
  verdict = if each(true, false) {
    verdict_on(countdown(50), swapping, limits, sum_of_lookups)
  } else {
    verdict_on(countdown(1000), skipping, limits, (count, edit _) => count)
  }

  expect verdict is :undecided(:out_of_time, none)
}

test "nor is their memory" {
  sim.allow_panics(1)
  rules = Rules<Doubles> { are_independent: greedy_pair }
  limits = Limits { cpu: forever, memory: 1 << 20 }
  expect verdict_on(countdown(2), rules, limits, sum_of_lookups) is :undecided(:out_of_memory, none)
}

test "nor is the time that it takes to compare steps" {
  sim.allow_panics(2)
  rules = Rules<Doubles> { are_independent: any_pair }
  limits = Limits { cpu: 50ms, max_comparisons: 1 << 40 }
  expect verdict_on(countdown(30_000), rules, limits, sum_of_lookups)
    is :undecided(:out_of_time, none)
}

test "nor is the rules' time in the last pairing that a search tries" {
  sim.allow_panics(1)

  // Only the second value of key 0 gives the live answer, and only then are the others swapped.
  rules = Rules<Doubles> { are_independent: is_slowly_different, may_skip: is_key(_, 0) }
  recorded = trace_of([:lookup(0, 0), :lookup(0, 100)] + countdown(100).steps, 100)
  verdict = verdict_on(recorded, rules, Limits { cpu: 50ms }, (_, edit inputs) => {
    count = inputs.lookup(0)
    sum_of_lookups(count, edit inputs)
  })

  expect verdict is :undecided(:out_of_time, some(:unused(2)))
}

fn is_slowly_different(a: Int, b: Int) -> Bool { a != b and slow_pair(a, b) }

test "slow rules hide neither a wrong answer nor a hang" {
  sim.allow_panics(2)
  hangs = each(false, true)
  rules = Rules<Doubles> { are_independent: slow_pair }
  verdict = verdict_on(countdown(50), rules, Limits { cpu: 50ms }, (count, edit inputs) => {
    sum = sum_of_lookups(count, edit inputs)
    if hangs { hang() } else { sum + 1 }
  })

  expect verdict == :diverging(if hangs { :out_of_time } else { :answer(51) })
}

test "a hang diverges if no rule lets the repeated calls move" {
  sim.allow_panics(2)
  rules = Rules<Doubles> { may_skip: is_key(_, 2) }
  steps: List<Step<Doubles>> = [:lookup(1, 0), :lookup(1, 5), :lookup(2, 3), :lookup(2, 3)]
  verdict = verdict_on(trace_of(steps, 0), rules, Limits { cpu: 50ms }, (_, edit _) => hang())
  expect verdict is :diverging(:out_of_time)
}

// ## Rules that panic

test "a rule that panics is neither a match nor the candidate's fault" {
  sim.allow_panics(4)
  rules = Rules<Doubles> { are_independent: broken_pair }
  expect verdict_on(countdown(2), rules, Limits {}, sum_of_lookups)
    is :undecided(:rule_panicked, none)
}

fn is_broken_above(a: Int, b: Int, last_sound: Int) -> Bool {
  a != b and (max(a, b) <= last_sound or broken_pair(a, b))
}

test "a rule's panic is found at any call, even if the candidate would panic later" {
  sim.allow_panics(10)
  rules = Rules<Doubles> { are_independent: is_broken_above(_, _, each(1..20)) }
  verdict = verdict_on(countdown(20), rules, Limits {}, (count, edit inputs) => {
    _ = sum_of_lookups(count, edit inputs)
    panic("no tariff")
  })

  expect verdict is :undecided(:rule_panicked, none)
}

// The keys are only swapped if key 0 gives its second value.
fn swaps_on_second_value(_request: Int, edit inputs: Replay<Doubles>) -> Int {
  if inputs.lookup(0) == 0 {
    inputs.lookup(2) + inputs.lookup(1) + 1
  } else {
    sum_of_lookups(2, edit inputs)
  }
}

test "a rule's panic in a later pairing leaves a wrong answer undecided, and a right one a match" {
  sim.allow_panics(10)
  rules = Rules<Doubles> { are_independent: is_broken_above(_, _, 1), may_skip: is_key(_, 0) }
  steps = [Step<Doubles>.lookup(0, 0), :lookup(0, 5)] + countdown(2).steps
  expect verdict_on(trace_of(steps, 2), rules, Limits {}, swaps_on_second_value)
    is :undecided(:rule_panicked, some(:answer(3)))
  expect verdict_on(trace_of(steps, 3), rules, Limits {}, swaps_on_second_value) is :matching
}

test "a faulty rule doesn't hide a panic in a request that's too long to search" {
  sim.allow_panics(20)
  rules = Rules<Doubles> { are_independent: broken_pair }
  limits = Limits { max_comparisons: 1000 }
  verdict = verdict_on(countdown(100), rules, limits, (_, edit _) => panic("no tariff"))
  expect verdict is :diverging(:panicked)
}

test "nor do rules that are too slow to ask about every pair" {
  sim.allow_panics(20)
  rules = Rules<Doubles> { are_independent: is_slowly_different }
  steps = [Step<Doubles>.lookup(0, 0), :lookup(0, 5)] + countdown(100).steps
  verdict =
    verdict_on(trace_of(steps, 0), rules, Limits { cpu: 50ms }, (_, edit _) => panic("no tariff"))
  expect verdict is :diverging(:panicked)
}

test "nor does one that would hang, even with no limit on time" {
  sim.allow_panics(10)
  rules = Rules<Doubles> { may_skip: hanging_key }
  verdict =
    verdict_on(countdown(2), rules, Limits { cpu: forever }, (_, edit _) => panic("no tariff"))
  expect verdict is :diverging(:panicked)
}

test "a wrong answer is kept as possible if a rule panics on a repeated call" {
  sim.allow_panics(10)
  rules = Rules<Doubles> { are_independent: broken_pair }
  expect verdict_on(changed_midway(5), rules, Limits {}, first_less_second)
    is :undecided(:rule_panicked, some(:answer(-5)))
}

// ## Candidates that catch a halt, and then panic or hang

fn tenth(_request: Int, edit inputs: Replay<Doubles>) -> Int {
  10 / (inputs.lookup(1) catch _ { 0 })
}

test "a panic after a caught halt doesn't hide the other values" {
  sim.allow_panics(3)
  rules = Rules<Doubles> { may_skip: any_key }
  expect verdict_on(changed_midway(2), rules, Limits {}, tenth) is :matching
}

test "a candidate that panics on every value diverges, unless there are too many ways to try" {
  sim.allow_panics(16)
  repeats = each(2, 4, 30)
  recorded = trace_of(List.filled_by(repeats, n => :lookup(1, n)), 0)
  verdict = verdict_on(recorded, Rules<Doubles> { may_skip: any_key }, Limits {}, (_, edit _) => {
    panic("no tariff")
  })

  expect verdict
    == if repeats == 30 { :undecided(:too_many_replays, :panicked) } else { :diverging(:panicked) }
}

fn insistent_sum(count: Int, edit inputs: Replay<Doubles>, hangs: Bool) -> Int {
  sum_of_lookups(count, edit inputs) catch _ {
    if hangs { hang() } else { panic("a lookup failed") }
  }
}

test "a replay that gave up is undecided, whatever the candidate does next" {
  sim.allow_panics(2)
  hangs = each(false, true)
  rules = Rules<Doubles> { are_independent: any_pair }
  limits = Limits { cpu: 300ms, max_comparisons: 100 }
  verdict = verdict_on(
    countdown(30),
    rules,
    limits,
    (count, edit inputs) => insistent_sum(count, edit inputs, hangs),
  )
  expect verdict == :undecided(if hangs { :out_of_time } else { :too_many_comparisons }, none)
}

test "a panic on a halt diverges if a sound rule refused the call, and not if a rule panicked" {
  sim.allow_panics(10)
  is_faulty = each(false, true)
  rules = Rules<Doubles> { is_independent_of_clock: is_broken_above(_, 0, 0) }
  verdict = verdict_on(
    countdown(2),
    if is_faulty { Rules { ..rules, are_independent: broken_pair } } else { rules },
    Limits {},
    (count, edit inputs) => insistent_sum(count, edit inputs, false),
  )
  expect verdict == if is_faulty { :undecided(:rule_panicked, none) } else { :diverging(:panicked) }
}

test "its panic is only possible if there are too many steps to look for repeats" {
  sim.allow_panics(4)
  rules = Rules<Doubles> { may_skip: any_key }
  limits = Limits { max_comparisons: 1000 }
  verdict = verdict_on(countdown(100), rules, limits, (_, edit _) => panic("no tariff"))
  expect verdict is :undecided(:too_many_comparisons, some(:panicked))
}

test "a candidate that panics by itself diverges, however long the request is" {
  sim.allow_panics(2)
  verdict = verdict_on(countdown(5000), Rules {}, Limits {}, (_, edit _) => panic("no tariff"))
  expect verdict is :diverging(:panicked)
}

// ## Values that are equal, and that a candidate can still tell apart

data Drivers {}

Drivers is Service {
  Request = Int
  Answer = Int

  fn now(self) -> Moment { Clock.now() }

  fn lookup(self, _zone: Int) -> Set<Int> { Set() }
}

test "a repeat that only differs in its order is tried too" {
  steps: List<Step<Drivers>> = [:lookup(1, Set.of([7, 8])), :lookup(1, Set.of([8, 7]))]
  verdict = verdict_on(
    Trace<Drivers> { request: 1, steps, answer: 8 },
    Rules<Drivers> { may_skip: any_key },
    Limits {},
    (zone, edit inputs) => inputs.lookup(zone).keys()[0],
  )
  expect verdict is :matching
}

// ## Repeated lookups

fn digits_of_three(_request: Int, edit inputs: Replay<Doubles>) -> Int {
  inputs.lookup(1) * 100 + inputs.lookup(1) * 10 + inputs.lookup(1)
}

test "a repeat gets the value that the candidate last got, in whichever order that was" {
  rules = Rules<Doubles> { are_independent: any_pair, may_repeat: any_key }
  expect verdict_on(changed_midway(each(55, 500)), rules, Limits {}, digits_of_three) is :matching
  expect verdict_on(changed_midway(505), rules, Limits {}, digits_of_three)
    is :diverging(:answer(55))
}

// Looks up key 1 this many times, and then key 2 twice. The live version looked each up once.
fn rereads(times: Int, edit inputs: Replay<Doubles>) -> Int {
  for _ in 0..times { _ = inputs.lookup(1) }
  inputs.lookup(2) + inputs.lookup(2)
}

fn read_once(times: Int) -> Trace<Doubles> {
  Trace { request: times, steps: [:lookup(1, 2), :lookup(2, 4)], answer: 8 }
}

fn is_broken_on(key: Int, broken: Int) -> Bool { key != broken or broken_key(key) }

test "a rule on repeats that panics is told from the candidate, after any number of repeats" {
  sim.allow_panics(30)
  recorded = read_once(each(1, 2, 3, 100))
  rules = Rules<Doubles> { may_repeat: is_broken_on(_, 2) }
  match each("right", "panics later", "panics first") {
    "right" =>
      expect verdict_on(recorded, rules, Limits {}, rereads) is :undecided(:rule_panicked, none)
    "panics later" => expect verdict_on(recorded, rules, Limits {}, (times, edit inputs) => {
      _ = rereads(times, edit inputs)
      panic("no tariff")
    }) is :undecided(:rule_panicked, none)
    else => expect verdict_on(recorded, rules, Limits {}, (times, edit inputs) => {
      for _ in 0..times { _ = inputs.lookup(1) }
      panic("no tariff")
    }) is :diverging(:panicked)
  }
}

test "a slow rule on repeats isn't held against the candidate, and doesn't hide a wrong answer" {
  sim.allow_panics(1)
  error = each(0, 1)
  verdict = verdict_on(
    read_once(1000),
    Rules<Doubles> { may_repeat: slow_key },
    Limits { cpu: 50ms },
    (times, edit inputs) => rereads(times, edit inputs) + error,
  )
  expect verdict == if error == 0 { :undecided(:out_of_time, none) } else { :diverging(:answer(9)) }
}

test "too many repeats are undecided, even if the candidate panics at being halted" {
  sim.allow_panics(1)
  panics = each(false, true)
  verdict = verdict_on(
    read_once(1000),
    Rules<Doubles> { may_repeat: any_key },
    Limits { max_comparisons: 1000 },
    (times, edit inputs) => rereads(times, edit inputs) catch halted {
      if panics { panic("a lookup failed") } else { fail halted }
    },
  )
  expect verdict is :undecided(:too_many_comparisons, none)
}

test "the memory that it takes to allow repeats isn't held against the candidate" {
  sim.allow_panics(2)
  recorded = trace_of(List.filled_by(100_000, n => :lookup(n + 1, 0)), 0)
  verdict = verdict_on(
    recorded,
    Rules<Doubles> { may_repeat: any_key },
    Limits { cpu: forever, memory: 1 << 17 },
    (_, edit inputs) => sum_of_lookups(100_000, edit inputs),
  )
  expect verdict is :undecided(:out_of_memory, none)
}
