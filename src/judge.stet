// Gives the verdict on one request. It searches for a pairing that matches, and if a replay
// panicked, works out whose panic that was.

import ./blame { review_panic }
import ./fetches { Attempt }
import ./limits { Interrupted }
import ./replay { Halted, Replay }
import ./search { search }
import ./service { Service }
import ./trial { Trial, Tried }
import ./verdict { Verdict }

internal fn judge_request<S: Service>(
  edit trial: Trial<S>,
  candidate: pure fn(S.Request, edit Replay<S>) -> S.Answer fails Halted,
) -> Verdict<S> {
  judge_by(edit trial, candidate, (edit each, choices) => each.try_pairing(choices, candidate))
}

// Also fetches the keys that the candidate asks for and `may_fetch` allows, and leaves them in the
// trial. `fetch` is given the time that's left.
internal fn judge_and_fetch<S: Service>(
  edit trial: Trial<S>,
  candidate: pure fn(S.Request, edit Replay<S>) -> S.Answer fails Halted,
  may_fetch: pure fn(S.Key) -> Bool uses nothing,
  fetch: fn(S.Key, Duration) -> Attempt<S> fails Interrupted,
) -> Verdict<S> {
  trial.allow_fetching()
  judge_by(
    edit trial,
    candidate,
    (edit each, choices) => each.try_pairing_and_fetch(choices, candidate, may_fetch, fetch),
  )
}

fn judge_by<S: Service>(
  edit trial: Trial<S>,
  candidate: pure fn(S.Request, edit Replay<S>) -> S.Answer fails Halted,
  try_pairing: fn(edit Trial<S>, [Bool]?) -> Tried<S> fails Interrupted,
) -> Verdict<S> {
  found = search(edit trial, candidate, try_pairing)
  if not found.saw_panic { return found.verdict }

  review_panic(
    edit trial,
    found.verdict,
    candidate,
    (edit relaxed) => search(edit relaxed, candidate, try_pairing).verdict,
  )
}
