// A candidate can only be replayed in more than one way if the live version repeated a call.

import ./codec { is_same, is_written_alike }
import ./rules { Rules }
import ./service { Service }
import ./trace { Step }

// Whether a search for other pairings is sure to end within `max_comparisons` and find none. If no
// call was repeated, each of the candidate's calls goes over the steps at most four times.
fn has_one_pairing<S: Service>(steps: [Step<S>], max_comparisons: Size) -> Bool {
  if steps.size > (max_comparisons / 4).isqrt() { return false }
  for at, step in steps {
    if steps[..at].any(earlier => is_same_call(earlier, step)) { return false }
  }

  true
}

// Stands for a number of forks that would take too many comparisons to count.
internal const uncounted_forks = Int.max_value()

// No replay comes to more forks than this. If it's 0, every pairing that the rules allow gives the
// candidate the same values.
internal fn most_forks<S: Service>(
  steps: [Step<S>],
  rules: Rules<S>,
  max_comparisons: Size,
) -> Int {
  if has_one_pairing(steps, max_comparisons) { return 0 }

  var forks = 0, comparisons = 0
  for at, step in steps {
    may_swap = rules.allow_swapping(step, step)
    if not may_swap and not rules.allow_skipping(step) { continue }

    comparisons += steps.size
    if comparisons > max_comparisons { return uncounted_forks }
    if steps.any(other => is_same_call(step, other) and not is_interchangeable(step, other)) {
      // A step that's passed over is offered again only if it may swap with its repeats.
      repeats = steps[at + 1..].count(later => is_same_call(step, later))
      forks += if may_swap { repeats } else { min(repeats, 1) }
    }
  }

  forks
}

// `==` isn't enough, since a candidate can tell 0.0 from -0.0, and can see the order of a Map.
internal fn is_interchangeable<S: Service>(a: Step<S>, b: Step<S>) -> Bool {
  match (a, b) {
    (:lookup(_, one), :lookup(_, other)) => a == b and is_written_alike(one, other)
    else => a == b
  }
}

fn is_same_call<S: Service>(a: Step<S>, b: Step<S>) -> Bool {
  match a {
    :clock(_) => b is :clock(_)
    :lookup(key, _) => b is :lookup(other, _) and is_same(key, other)
  }
}
