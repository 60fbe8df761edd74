import sim
import /test/helpers/trouble { hang, hoard_lists }
import ./helpers { Doubles, any_key, broken_key, broken_pair, hanging_key, is_key, sum_of_lookups }
import ./judge { judge_and_fetch }
import ./replay { Halted, Replay }
import ./rules { Rules }
import ./trace { Step, Trace }
import ./trial { Trial }
import ./verdict { Verdict }

data Case {
  steps: List<Step<Doubles>> = [],
  answer: Int = 0,
  rules: Rules<Doubles> = Rules {},
  may_fetch: fn(Int) -> Bool = any_key,
  limits: Limits = Limits {},
}

// `asked` has each key that the team's fetch was called for.
data Judged { verdict: Verdict<Doubles>, asked: List<Int> }

// A fetch takes 100 ms and gives 0, or panics if its key is negative.
fn Case.judge(self, candidate: pure fn(Int, edit Replay<Doubles>) -> Int fails Halted) -> Judged {
  recorded = Trace<Doubles> { request: 0, steps: @steps, answer: @answer }
  var trial = Trial.new(recorded, @rules, @limits), asked = List<Int>()
  verdict = judge_and_fetch(edit trial, candidate, @may_fetch, (key, time_left) => {
    asked.push(key)
    if time_left <= 100ms { return :failed(:fetch_out_of_time, time_left) }
    if key < 0 { :failed(:fetch_panicked, 100ms) } else { :got(0, 100ms) }
  })

  Judged { verdict, asked }
}

fn ask_for(keys: [Int], edit inputs: Replay<Doubles>) -> Int {
  for key in keys { _ = inputs.lookup(key) }
  0
}

test "fetches share their time, and use up no replays" {
  count = each(9, 10, 11)
  judged = Case { limits: Limits { max_replays: 2 } }.judge(
    (_, edit inputs) => sum_of_lookups(count, edit inputs)
  )
  expect judged.verdict == if count == 9 { :matching } else { :undecided(:fetch_out_of_time, none) }
  expect judged.asked == List.filled_by(min(count, 10), n => n + 1)
}

test "a key that the rule refuses diverges, even once the fetches are used up" {
  case = Case { may_fetch: is_key(_, 1), limits: Limits { max_fetches: 1 } }
  expect case.judge((_, edit inputs) => ask_for([1, 1, 2], edit inputs))
    == Judged { verdict: :diverging(:unrecorded(2, :lookup(2))), asked: [1] }
}

// The live version got each of these values for key 0, and the candidate needs just one.
fn one_of(values: [Int]) -> Case {
  Case { steps: values.map(value => :lookup(0, value)), rules: Rules { may_skip: any_key } }
}

fn follows_key(_request: Int, edit inputs: Replay<Doubles>) -> Int {
  inputs.lookup(inputs.lookup(0))
}

test "a fetch that fails isn't tried again, and doesn't hide a pairing that matches without it" {
  expect one_of([-1, -2, -1, 5]).judge(follows_key)
    == Judged { verdict: :matching, asked: [-1, -2, 5] }
  expect one_of([-1, -2, -1]).judge(follows_key)
    == Judged { verdict: :undecided(:fetch_panicked, none), asked: [-1, -2] }
}

test "a fetch that fails in a later pairing leaves a wrong answer undecided" {
  expect Case { ..one_of([5, -1]), answer: 9 }.judge(follows_key)
    == Judged { verdict: :undecided(:fetch_panicked, some(:answer(0))), asked: [5, -1] }
}

test "fetches that fail count toward the limits" {
  limits = each(Limits { max_fetches: 2 }, Limits { fetch_time: 200ms })
  expect Case { ..one_of([-1, -2, 5]), limits }.judge(follows_key)
    == Judged { verdict: :undecided(:fetch_panicked, none), asked: [-1, -2] }
}

test "nothing is fetched if its rule panics or hangs" {
  sim.allow_panics(2)
  case = Case { ..one_of([1, 2, 3]), limits: Limits { cpu: 50ms } }
  if each(true, false) {
    expect Case { may_fetch: broken_key }.judge((_, edit inputs) => inputs.lookup(1))
      == Judged { verdict: :undecided(:rule_panicked, none), asked: [] }
  } else {
    expect Case { ..case, may_fetch: hanging_key }.judge(follows_key)
      == Judged { verdict: :undecided(:out_of_time, none), asked: [] }
  }
}

test "a faulty rule on fetching doesn't hide the candidate's own panic" {
  sim.allow_panics(2)
  expect Case { may_fetch: broken_key }.judge((_, edit _) => panic("no tariff"))
    == Judged { verdict: :diverging(:panicked), asked: [] }
}

test "another rule's panic is found after any number of fetches, and none comes after it" {
  sim.allow_panics(30)
  before = List.filled_by(each(0, 1, 8), n => n + 10)
  case = Case {
    steps: [:lookup(1, 0), :lookup(2, 0)],
    rules: Rules { are_independent: broken_pair },
  }

  expect case.judge((_, edit inputs) => ask_for(before + [2, 1, 9], edit inputs))
    == Judged { verdict: :undecided(:rule_panicked, none), asked: before }
}

test "nothing is fetched for a pairing that only a faulty rule could allow" {
  sim.allow_panics(30)
  case = Case { ..one_of([5, 6]), answer: 9, rules: Rules { are_independent: broken_pair } }
  expect case.judge(follows_key)
    == Judged { verdict: :undecided(:rule_panicked, some(:unused(1))), asked: [5] }
}

// ## Candidates that catch the halt for a fetch

test "a candidate that catches each halt and carries on gets the same verdict" {
  answer = each(0, 9)
  judged = Case { answer }.judge(
    (_, edit inputs) => (inputs.lookup(1) catch _ { 4 }) + (inputs.lookup(2) catch _ { 5 })
  )
  expect judged == Judged {
    verdict: if answer == 0 { :matching } else { :diverging(:answer(0)) },
    asked: [1, 2],
  }
}

test "one that then panics isn't blamed, in any pairing and with any limit on memory" {
  sim.allow_panics(30)
  limits = Limits { memory: each(1 << 20, Size.max_items()) }
  judged = Case { ..one_of(each<List<Int>>([1], [1, 2])), limits }.judge(
    (_, edit inputs) => follows_key(0, edit inputs) catch _ { panic("a lookup failed") }
  )
  expect judged == Judged { verdict: :undecided(:panicked_at_halt, none), asked: [] }
}

test "nor is one that then hangs or hoards memory" {
  sim.allow_panics(2)
  hangs = each(true, false)
  limits = Limits { cpu: if hangs { 50ms } else { forever }, memory: 1 << 20 }
  judged = Case { limits }.judge((_, edit inputs) => inputs.lookup(1) catch _ {
    if hangs { hang() } else { hoard_lists() }
  })

  reason: Reason = if hangs { :out_of_time } else { :out_of_memory }
  expect judged == Judged { verdict: :undecided(reason, none), asked: [] }
}

test "one that panics or hangs by itself after a fetch diverges" {
  sim.allow_panics(2)
  hangs = each(true, false)
  judged = Case { limits: Limits { cpu: 50ms } }.judge((_, edit inputs) => {
    fee = inputs.lookup(1)
    if hangs { hang() } else { 10 / fee }
  })

  expect judged
    == Judged { verdict: :diverging(if hangs { :out_of_time } else { :panicked }), asked: [1] }
}
