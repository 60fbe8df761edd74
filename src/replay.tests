import ./codec { is_same }
import ./helpers { Doubles, any_key, any_pair, is_key }
import ./trace { Step }

// In a list of calls, this stands for a clock reading, and any other number for a lookup.
const clock = 0

fn earliest() -> Plan<Doubles> { Plan { choices: none, max_comparisons: 1000 } }

fn outcome_of(
  live: [Int],
  candidate: [Int],
  rules: Rules<Doubles> = Rules {},
  plan: Plan<Doubles> = earliest(),
) -> Outcome<Doubles> {
  steps: List<Step<Doubles>> =
    live.map(key => if key == clock { :clock(Moment.epoch()) } else { :lookup(key, key * 2) })
  run_candidate(Trace<Doubles> { request: 0, steps, answer: 0 }, rules, plan, (_, edit inputs) => {
    for key in candidate {
      if key == clock { _ = inputs.now() } else { _ = inputs.lookup(key) }
    }

    0
  })
}

fn is_one_then_two(a: Int, b: Int) -> Bool { a == 1 and b == 2 }

test "with no rules, only the same calls in the same order match" {
  expect outcome_of([], []) is :matched
  expect outcome_of([clock, 1, 2], [clock, 1, 2]) is :matched
  expect outcome_of([1, 2], [2, 1]) is :parted(:out_of_order(0, 1))
  expect outcome_of([1, 2], [2]) is :parted(:unused(0))
  expect outcome_of([1, 2], [1]) is :parted(:unused(1))
  expect outcome_of([1], [1, 1]) is :parted(:unrecorded(1, :lookup(1)))
  expect outcome_of([1], [clock]) is :parted(:unrecorded(0, :clock))
}

test "only independent lookups may swap" {
  rules = Rules<Doubles> { are_independent: is_one_then_two }
  expect outcome_of([1, 2, 3], [2, 1, 3], rules) is :matched
  expect outcome_of([2, 1, 3], [1, 2, 3], rules) is :matched
  expect outcome_of([1, 2, 3], [2, 3, 1], rules) is :parted(:out_of_order(0, 2))
  expect outcome_of([1, 2], [2], rules) is :parted(:unused(0))
}

test "a lookup that may be skipped may not be made late" {
  rules = Rules<Doubles> { may_skip: is_key(_, 1) }
  expect outcome_of([1, 2, 1], [2], rules) is :matched
  expect outcome_of([1, 2, 1], [2, 1], rules) is :matched
  expect outcome_of([1, 2], [2, 1], rules) is :parted(:out_of_order(0, 1))
}

test "a skipped lookup doesn't keep the ones around it from swapping" {
  rules = Rules<Doubles> { are_independent: is_one_then_two, may_skip: is_key(_, 3) }
  expect outcome_of([1, 3, 2], [2, 1], rules) is :matched
}

test "the clock has rules of its own" {
  for_lookups = Rules<Doubles> { are_independent: any_pair, may_skip: any_key }
  expect outcome_of([clock, 1], [1, clock], for_lookups) is :parted(:out_of_order(0, 1))
  expect outcome_of([clock, 1], [1], for_lookups) is :parted(:unused(0))
  expect outcome_of([clock, 1], [1, clock], Rules { is_independent_of_clock: any_key }) is :matched
  expect outcome_of([clock, 1], [1], Rules { may_skip_clock: true }) is :matched
}

test "the candidate is given what was recorded, and has to give the same answer" {
  steps: List<Step<Doubles>> = [:clock(Moment.from_ms(500)), :lookup(3, 40)]
  recorded = Trace<Doubles> { request: 3, steps, answer: 540 }
  error = each(0, 1)
  outcome = run_candidate(
    recorded,
    Rules {},
    earliest(),
    (request, edit inputs) => inputs.now().ms() + inputs.lookup(request) + error,
  )
  expect if error == 0 { outcome is :matched } else { outcome is :parted(:answer(541)) }
}

test "a candidate can't hide a difference by catching it" {
  recorded = Trace<Doubles> { request: 0, steps: [:lookup(1, 2)], answer: 2 }
  outcome = run_candidate(recorded, Rules {}, earliest(), (_, edit inputs) => {
    _ = inputs.lookup(9) catch _ { 0 }
    inputs.lookup(1) catch _ { 2 }
  })

  expect outcome is :parted(:unrecorded(0, :lookup(9)))
}

test "neither a NaN nor a Map's order is a difference" {
  expect is_same(0.0 / 0.0, 0.0 / 0.0)
  expect not is_same(0.0 / 0.0, 1.0)
  expect is_same(Map.of_pairs([(1, 2), (3, 4)]), Map.of_pairs([(3, 4), (1, 2)]))
}

test "a lookup that may be repeated can come again anywhere, and excuses nothing else" {
  rules = Rules<Doubles> { may_repeat: is_key(_, 1) }
  expect outcome_of([1, clock, 2], [1, 1, clock, 1, 2, 1], rules) is :matched
  expect outcome_of([1, 2], [1, 1, 2, 2], rules) is :parted(:unrecorded(3, :lookup(2)))
  expect outcome_of([1, 2], [1, 1], rules) is :parted(:unused(1))
  expect outcome_of([2], [2, 1], rules) is :parted(:unrecorded(1, :lookup(1)))

  // Its recorded steps are used first, so the extra lookups are always the last ones.
  expect outcome_of([1, 2, 1], [1, 1, 2, 1], rules) is :parted(:out_of_order(1, 2))
}

test "a replay that may fetch asks for a new key, and takes a fetched one anywhere" {
  fetched = [Fetched<Doubles> { key: 8, value: 0 }]
  plan = Plan { ..earliest(), fetched, at_new_key: :asks }
  expect outcome_of([1, clock], [8, 1, 8, clock, 8], plan: plan) is :matched
  expect outcome_of([1, 2], [8, 1, 8, 9], plan: plan) is :new_key(3, 9)
  expect outcome_of([1, 2], [8, 2, 1], plan: plan) is :parted(:out_of_order(0, 1))
  expect outcome_of([1, 2], [1, 8, 2, 1], plan: plan) is :parted(:unrecorded(3, :lookup(1)))
  expect outcome_of([1], [8, clock], plan: plan) is :parted(:unrecorded(1, :clock))
}
