// What it means for the rules to cover a difference. This is only for claims, so it's written from
// the README, and shares nothing with the replays but `is_same`.
//
// A pairing has the index of a step for each of the candidate's calls, in the order of the calls.

import ./codec { is_same }
import ./rules { Rules }
import ./service { Service }
import ./trace { Call, Fetched, Step }

pub spec fn is_step_for<S: Service>(step: Step<S>, call: Call<S>) -> Bool {
  match call {
    :clock => step is :clock(_)
    :lookup(wanted) => step is :lookup(key, _) and is_same(wanted, key)
  }
}

pub spec fn may_swap_calls<S: Service>(rules: Rules<S>, early: Call<S>, late: Call<S>) -> Bool {
  match early {
    :clock => late is :lookup(key) and rules.is_independent_of_clock(key)
    :lookup(key) => match late {
      :clock => rules.is_independent_of_clock(key)
      :lookup(other) => rules.are_independent(key, other) or rules.are_independent(other, key)
    }
  }
}

pub spec fn may_swap<S: Service>(rules: Rules<S>, early: Step<S>, late: Step<S>) -> Bool {
  may_swap_calls(rules, call_of(early), call_of(late))
}

spec fn call_of<S: Service>(step: Step<S>) -> Call<S> {
  if step is :lookup(key, _) { :lookup(key) } else { :clock }
}

pub spec fn may_leave_out<S: Service>(rules: Rules<S>, step: Step<S>) -> Bool {
  if step is :lookup(key, _) { rules.may_skip(key) } else { rules.may_skip_clock }
}

pub spec fn may_ask_again<S: Service>(rules: Rules<S>, key: S.Key) -> Bool {
  rules.may_repeat is some(may_repeat) and may_repeat(key)
}

// Whether step `at` is unused, and may come after each used one that was recorded later.
pub spec fn may_come_next<S: Service>(
  steps: [Step<S>],
  rules: Rules<S>,
  pairing: [Size],
  at: Int,
) -> Bool {
  0 <= at < steps.size and not pairing.has(at) and every used in at + 1..steps.size {
    if pairing.has(used) { may_swap(rules, steps[at], steps[used]) }
  }
}

// Each call has a step of its own, and the rules allow their order.
pub spec fn is_allowed<S: Service>(
  steps: [Step<S>],
  rules: Rules<S>,
  calls: [Call<S>],
  pairing: [Size],
) -> Bool {
  pairing.size == calls.size
    and (every n, at in pairing { at < steps.size and is_step_for(steps[at], calls[n]) })
    and every n, at in pairing {
      every before in 0..n {
        pairing[before] < at
          or (pairing[before] > at and may_swap(rules, steps[at], steps[pairing[before]]))
      }
    }
}

pub spec fn may_leave_rest<S: Service>(steps: [Step<S>], rules: Rules<S>, pairing: [Size]) -> Bool {
  every at, step in steps { pairing.has(at) or may_leave_out(rules, step) }
}

pub spec fn is_recorded<S: Service>(steps: [Step<S>], call: Call<S>) -> Bool {
  any step in steps { is_step_for(step, call) }
}

pub spec fn is_fetched<S: Service>(fetched: [Fetched<S>], key: S.Key) -> Bool {
  any each in fetched { is_same(key, each.key) }
}

// Whether the candidate has made this call as often as the live version did, and last got step `at`
// for it.
pub spec fn is_used_up<S: Service>(
  steps: [Step<S>],
  pairing: [Size],
  call: Call<S>,
  at: Int,
) -> Bool {
  (every other, step in steps {
    if is_step_for(step, call) { pairing.has(other) }
  })
    and 0 <= at < steps.size
    and is_step_for(steps[at], call)
    and any n in 0..pairing.size {
      pairing[n] == at and every later in n + 1..pairing.size {
        pairing[later] < steps.size and not is_step_for(steps[pairing[later]], call)
      }
    }
}

// This only fails if a rule tells apart two keys that are equal, such as 0.0 and -0.0.
pub spec fn treats_repeats_alike<S: Service>(steps: [Step<S>], rules: Rules<S>) -> Bool {
  every call: Call<S> {
    every one in steps {
      every other in steps {
        if is_step_for(one, call) and is_step_for(other, call) {
          every step in steps { may_swap(rules, one, step) == may_swap(rules, other, step) }
        }
      }
    }
  }
}

pub spec fn has_no_repeats<S: Service>(steps: [Step<S>]) -> Bool {
  every call: Call<S> {
    every at, step in steps {
      every before in 0..at {
        not (is_step_for(step, call) and is_step_for(steps[before], call))
      }
    }
  }
}

// A replay only says that its own pairing can't go on. If no call was repeated, there's no other.
pub proof fn there_is_one_pairing<S: Service>(
  steps: [Step<S>],
  rules: Rules<S>,
  calls: [Call<S>],
  replayed: [Size],
  later_calls: [Call<S>],
  other: [Size],
) {
  require has_no_repeats(steps), is_allowed(steps, rules, calls, replayed)
  require is_allowed(steps, rules, calls + later_calls, other)
  claim other[..calls.size] == replayed
  claim if later_calls.size > 0 {
    is_step_for(steps[other[calls.size]], later_calls[0])
      and may_come_next(steps, rules, replayed, other[calls.size])
  }
}
