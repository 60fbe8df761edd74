// Works out whether a replay's panic may have been a rule's.
//
// The rules run inside the candidate's calls, and the runtime only tells a package that a replay
// panicked, and not where. So this asks the rules by themselves, and cuts replays short.

import bytes { Bytes }
import tasks
import ./codec { is_same }
import ./judge { Limits, contain, reason_for_stop }
import ./replay { Halted, Plan, Replay, run_candidate }
import ./rules { Rules }
import ./service { Service }
import ./trace { Step, Trace }
import ./undecided { Reason }

internal data Vetted<S: Service> {
  // The same rules, except that each one that can't be relied on allows everything. So these never
  // panic, and cover all that the real ones would if they were mended.
  lenient: Rules<S>,
  // What stopped those rules. If it's none, no replay can panic in a rule.
  fault: Reason? = none,
}

// Asks each rule all that a replay of these steps could.
internal fn vet_rules<S: Service>(rules: Rules<S>, steps: [Step<S>], limits: Limits) -> Vetted<S> {
  keys = steps.filter_map(step => if step is :lookup(key, _) { some(key) } else { none })
  all = Rules<S>.allowing_all()
  var vetted = Vetted { lenient: copy rules }
  if not vetted.can_ask(limits, () => keys.count(key => rules.may_skip(key))) {
    vetted.lenient.may_skip = all.may_skip
  }

  if not vetted.can_ask(limits, () => keys.count(key => rules.is_independent_of_clock(key))) {
    vetted.lenient.is_independent_of_clock = all.is_independent_of_clock
  }

  // The default refuses every pair, which would take a long request a while to find out.
  if rules.are_independent == Rules<S> {}.are_independent { return vetted }

  // A long request has too many pairs to ask about. If its repeats were then free to swap, it would
  // also have too many pairings to try.
  if not vetted.can_ask(limits, () => keys.count(key => rules.are_independent(key, key))) {
    vetted.lenient.are_independent = all.are_independent
  } else if not vetted.can_ask(limits, () => count_swaps(rules, keys)) {
    vetted.lenient.are_independent = any_but_repeats(_, _, rules.are_independent)
  }

  vetted
}

// A rule may hang on a question that no replay needs, so even a generous limit is cut down.
fn Vetted.can_ask(edit self, limits: Limits, ask: concurrent fn() -> Int) -> Bool {
  _ = limits.brief().isolate_without_yielding(ask) catch tasks.StopReport(stop) {
    reason = reason_for_stop(stop, :rule_panicked)
    if @fault is not some(:rule_panicked) { @fault = reason }
    return false
  }

  true
}

fn count_swaps<S: Service>(rules: Rules<S>, keys: [S.Key]) -> Int {
  var swaps = 0
  for at, key in keys {
    swaps += keys[at + 1..].count(later => rules.allow_swapping_keys(key, later))
  }

  swaps
}

fn any_but_repeats<K: Equal + Bytes<bytes.Anywhere>>(a: K, b: K, rule: fn(K, K) -> Bool) -> Bool {
  not is_same(a, b) or rule(a, a)
}

// Takes a plan whose replay panics, and finds the turn after which it does. If this is true, it
// wasn't the candidate's. If it's false, the candidate may only have panicked at being cut short,
// before it came to a faulty rule.
internal fn panics_in_followers_turn<S: Service>(
  trace: Trace<S>,
  rules: Rules<S>,
  limits: Limits,
  plan: Plan,
  candidate: pure fn(S.Request, edit Replay<S>) -> S.Answer fails Halted,
) -> Bool {
  // The follower has a turn for each step, and one to judge the answer or refuse a call.
  var survived = 0, panicked = 2 * (trace.steps.size + 1)
  while panicked - survived > 1 {
    turns = (survived + panicked) / 2
    short = Plan { ..plan, max_turns: turns }
    outcome = contain<S>(limits, () => run_candidate(trace, rules, short, candidate))
    if outcome is :parted(:panicked) { panicked = turns } else { survived = turns }
  }

  panicked % 2 == 0
}
