// What the follower makes of one request.

import ./divergence { Difference }
import ./service { Service }
import ./undecided { Reason }

// A difference is the one that was found when each call got its earliest allowed value.
internal type Verdict<S: Service> =
  | matching
  | diverging(Difference<S>)
  | undecided(Reason, Difference<S>?)

internal fn Verdict.difference(self) -> Difference<S>? {
  match self {
    :matching => none
    :diverging(difference) => difference
    :undecided(_, possible) => possible
  }
}
