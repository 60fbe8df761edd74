// A candidate can only be replayed in more than one way if the live version repeated a call.

import ./codec { is_same }
import ./rules { Rules }
import ./service { Service }
import ./trace { Step }

// Whether a search for other pairings is sure to end within `max_comparisons` and find none. If no
// call was repeated, each of the candidate's calls goes over the steps at most four times.
internal fn has_one_pairing<S: Service>(steps: [Step<S>], max_comparisons: Size) -> Bool {
  if steps.size > (max_comparisons / 4).isqrt() { return false }
  for at, step in steps {
    if steps[..at].any(earlier => is_same_call(earlier, step)) { return false }
  }

  true
}

// If this is false, every pairing that the rules allow gives the candidate the same values.
internal fn may_fork<S: Service>(steps: [Step<S>], rules: Rules<S>, max_comparisons: Size) -> Bool {
  var comparisons = 0
  for step in steps {
    if not rules.allow_skipping(step) and not rules.allow_swapping(step, step) { continue }

    comparisons += steps.size
    if comparisons > max_comparisons { return true }
    if steps.any(other => is_same_call(step, other) and other != step) { return true }
  }

  false
}

fn is_same_call<S: Service>(a: Step<S>, b: Step<S>) -> Bool {
  match a {
    :clock(_) => b is :clock(_)
    :lookup(key, _) => b is :lookup(other, _) and is_same(key, other)
  }
}
