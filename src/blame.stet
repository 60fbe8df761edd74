// Works out whether a replay's panic may have been a rule's.
//
// The rules run inside the candidate's calls, and the runtime only tells a package that a replay
// panicked, and not where. So this asks the rules by themselves, and cuts replays short.

import bytes { Bytes }
import tasks
import ./codec { is_same }
import ./limits { Interrupted, Limits, reason_for_stop }
import ./replay { Halted, Replay, is_followers_turn }
import ./rules { Rules }
import ./service { Service }
import ./trace { Step }
import ./trial { Trial }
import ./undecided { Reason }
import ./verdict { Verdict }

// Takes a verdict that may rest on a panic, and returns the one that stands. If a rule might have
// panicked, the request only diverges if `search_again` finds that it still does when that rule
// allows everything.
internal fn review_panic<S: Service>(
  edit trial: Trial<S>,
  take verdict: Verdict<S>,
  candidate: pure fn(S.Request, edit Replay<S>) -> S.Answer fails Halted,
  search_again: fn(edit Trial<S>) -> Verdict<S> fails Interrupted,
) -> Verdict<S> {
  vetted = vet_rules(trial.rules(), trial.trace.steps, trial.limits)
  fault = vetted.fault else return verdict

  earliest_panicked = verdict.difference() is some(:panicked)
  if earliest_panicked and panics_in_followers_turn(trial, candidate) {
    return :undecided(:rule_panicked, none)
  }

  trial.relax(vetted.lenient, fault)
  possible = if earliest_panicked { none } else { verdict.difference() }
  match search_again(edit trial) {
    :diverging(:panicked) if earliest_panicked => :diverging(:panicked)
    :diverging(_) if not earliest_panicked and verdict is :diverging(_) => verdict
    :diverging(_) | :matching => :undecided(fault, possible)
    :undecided(reason, _) => :undecided(reason, possible)
  }
}

data Vetted<S: Service> {
  // The same rules, except that each one that can't be relied on allows everything. So these never
  // panic, and cover all that the real ones would if they were mended.
  lenient: Rules<S>,
  // What stopped those rules. If it's none, no replay can panic in a rule.
  fault: Reason? = none,
}

// Asks each rule all that a replay of these steps could.
fn vet_rules<S: Service>(rules: Rules<S>, steps: [Step<S>], limits: Limits) -> Vetted<S> {
  keys = steps.filter_map(step => if step is :lookup(key, _) { some(key) } else { none })
  all = rules.allowing_all()
  var vetted = Vetted { lenient: copy rules }
  if vetted.ask(limits, () => keys.count(key => rules.may_skip(key))) is none {
    vetted.lenient.may_skip = all.may_skip
  }

  if vetted.ask(limits, () => keys.count(key => rules.is_independent_of_clock(key))) is none {
    vetted.lenient.is_independent_of_clock = all.is_independent_of_clock
  }

  if rules.declare_repeats()
      and vetted.ask(limits, () => keys.count(key => rules.allow_repeating(key))) is none {
    vetted.lenient.may_repeat = all.may_repeat
  }

  // The default refuses every pair, which would take a long request a while to find out.
  if rules.are_independent == Rules<S> {}.are_independent { return vetted }

  // A long request has too many pairs to ask about. If its repeats were then free to swap, it would
  // also have too many pairings to try.
  self_swaps = vetted.ask(limits, () => keys.count(key => rules.are_independent(key, key)))
  if self_swaps is none or vetted.ask(limits, () => count_swaps(rules, keys)) is none {
    vetted.lenient.are_independent = if self_swaps == 0 {
      are_different
    } else {
      all.are_independent
    }
  }

  vetted
}

// Returns none if the rule was stopped. It may hang on a question that no replay needs, so even a
// generous limit is cut down.
fn Vetted.ask(edit self, limits: Limits, count_allowed: concurrent fn() -> Int) -> Int? {
  some(limits.brief().isolate_without_yielding(count_allowed)) catch tasks.StopReport(stop) {
    reason = reason_for_stop(stop, :rule_panicked)
    if @fault is not some(:rule_panicked) { @fault = reason }
    none
  }
}

fn count_swaps<S: Service>(rules: Rules<S>, keys: [S.Key]) -> Int {
  var swaps = 0
  for at, key in keys {
    swaps += keys[at + 1..].count(later => rules.allow_swapping_keys(key, later))
  }

  swaps
}

// This doesn't wrap the real rule, since a stored function that holds another slows every call of a
// rule, even in screening.
fn are_different<K: Equal + Bytes<bytes.Anywhere>>(a: K, b: K) -> Bool { not is_same(a, b) }

// Takes a trial whose earliest pairing panics, and finds the turn after which it does. If this is
// true, it wasn't the candidate's. If it's false, the candidate may only have panicked at being cut
// short, before it came to a faulty rule.
fn panics_in_followers_turn<S: Service>(
  trial: Trial<S>,
  candidate: pure fn(S.Request, edit Replay<S>) -> S.Answer fails Halted,
) -> Bool {
  // The follower has a turn for each step, and one to judge the answer or refuse a call.
  var survived = 0, panicked = 2 * (trial.trace.steps.size + 1)

  // It also has one for each extra lookup, and there may be any number of those.
  while trial.allows_extras() and trial.replay_turns(panicked, candidate) is :gave_up {
    survived = panicked
    panicked *= 2
  }

  while panicked - survived > 1 {
    turns = (survived + panicked) / 2
    outcome = trial.replay_turns(turns, candidate)
    if outcome is :parted(:panicked) { panicked = turns } else { survived = turns }
  }

  is_followers_turn(panicked)
}
