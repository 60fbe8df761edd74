// Decides which keys are fetched for one request, and keeps what came of each. All of the request's
// replays share this.

import tasks
import ./codec { is_same }
import ./limits { Interrupted, Limits, reason_for_stop }
import ./service { Service }
import ./trace { Fetched }
import ./undecided { Reason }

// What came of one call of the team's fetch, and how long that took.
internal type Attempt<S: Service> = got(S.Value, Duration) | failed(Reason, Duration)

internal type Supply = fetched | refused | failed(Reason)

internal type Fetches<S: Service> {
  pub readonly values: List<Fetched<S>> = [],
  failures: List<(S.Key, Reason)> = [],
  time_spent: Duration = 0s,
  stopped_by: Reason? = none,
}

internal fn Fetches.new() -> Fetches<S> { Fetches {} }

// From now on, each key that would have been fetched fails for this reason.
internal fn Fetches.stop(edit self, reason: Reason) { @stopped_by = reason }

// Takes a key that's neither in the record nor in `values`, and adds it to those if it can. `fetch`
// is given the time that's left.
internal fn Fetches.supply(
  edit self,
  key: S.Key,
  limits: Limits,
  may_fetch: pure fn(S.Key) -> Bool uses nothing,
  fetch: fn(S.Key, Duration) -> Attempt<S> fails Interrupted,
) -> Supply {
  // A value is only kept if the rule allows its key, and there's room under the limit.
  claim if succeeds and result is :fetched {
    may_fetch(key)
      and old @values.size + old @failures.size < limits.max_fetches
      and @values.size == old @values.size + 1
      and identical(@values[old @values.size].key, key)
  } else {
    identical(@values, old @values)
  }

  if @earlier_failure(key, limits) is some(reason) { return :failed(reason) }

  is_allowed = limits.isolate(() => may_fetch(key)) catch tasks.StopReport(stop) {
    return :failed(reason_for_stop(stop, :rule_panicked))
  }

  if not is_allowed { return :refused }
  if @stopped_by is some(reason) { return :failed(reason) }
  if @values.size + @failures.size >= limits.max_fetches { return :failed(:too_many_fetches) }
  if @time_spent >= limits.fetch_time { return :failed(:fetch_out_of_time) }

  match take fetch(key, limits.fetch_time - @time_spent) {
    :got(value, time) => {
      @time_spent += time
      @values.push(Fetched { key, value })
      :fetched
    }
    :failed(reason, time) => {
      @time_spent += time
      @failures.push((key, reason))
      :failed(reason)
    }
  }
}

// A key's type may have code of its own for comparing, so this is kept to the limits.
fn Fetches.earlier_failure(self, key: S.Key, limits: Limits) -> Reason? {
  if @failures.is_empty() { return none }

  limits.isolate(
    () => @failures.first_where(each => is_same(key, each.0)).map(each => each.1)
  ) catch tasks.StopReport(stop) {
    reason_for_stop(stop, :type_panicked)
  }
}
