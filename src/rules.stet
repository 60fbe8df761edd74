// The ways in which a candidate's calls may differ from the live version's.

import ./service { Service }
import ./trace { Step }

// `Rules {}` allows no difference. Clock readings always keep their order among themselves, and no
// rule allows another answer, or a reading that the live version didn't make.
pub data Rules<S: Service> {
  // Whether two lookups may be made in either order. It's enough to declare a pair one way round.
  are_independent: fn(S.Key, S.Key) -> Bool = no_pair,
  // Whether a lookup may be made on the other side of a clock reading.
  is_independent_of_clock: fn(S.Key) -> Bool = no_key,
  // Whether the candidate may leave a lookup out.
  may_skip: fn(S.Key) -> Bool = no_key,
  // Whether the candidate may leave clock readings out.
  may_skip_clock: Bool = false,
  // Whether the candidate may look a recorded key up more often than the live version did. Each
  // further lookup gets the value that the candidate last got for it. Without this rule, a
  // replay is spared remembering those.
  may_repeat: (fn(S.Key) -> Bool)? = none,
}

fn no_pair<K>(_a: K, _b: K) -> Bool { false }

fn no_key<K>(_key: K) -> Bool { false }

internal fn Rules.declare_repeats(self) -> Bool { @may_repeat is not none }

// These cost next to nothing to ask. They only allow repeats if there's a rule on those.
internal fn Rules.allowing_all(self) -> Rules<S> {
  Rules {
    are_independent: every_pair,
    is_independent_of_clock: every_key,
    may_skip: every_key,
    may_skip_clock: true,
    may_repeat: if @declare_repeats() { every_key } else { none },
  }
}

fn every_pair<K>(_a: K, _b: K) -> Bool { true }

fn every_key<K>(_key: K) -> Bool { true }

internal fn Rules.allow_swapping(self, a: Step<S>, b: Step<S>) -> Bool {
  match (a, b) {
    (:lookup(one, _), :lookup(other, _)) => @allow_swapping_keys(one, other)
    (:lookup(key, _), :clock(_)) | (:clock(_), :lookup(key, _)) => @is_independent_of_clock(key)
    (:clock(_), :clock(_)) => false
  }
}

internal inline fn Rules.allow_swapping_keys(self, a: S.Key, b: S.Key) -> Bool {
  @are_independent(a, b) or @are_independent(b, a)
}

internal fn Rules.allow_skipping(self, step: Step<S>) -> Bool {
  match step {
    :clock(_) => @may_skip_clock
    :lookup(key, _) => @may_skip(key)
  }
}

internal fn Rules.allow_repeating(self, key: S.Key) -> Bool {
  @may_repeat is some(rule) and rule(key)
}
