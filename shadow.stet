// Tries new code on live requests without affecting their answers.
//
// A Leader runs the live version, and records its clock readings, lookups and answer in a Ring. On
// another thread, a Follower replays them to the candidate and reports where the two part.
// README.md has a whole program.

pub module

import tasks
import ./src/counts
import ./src/divergence
import ./src/follower { follow_ring, follow_ring_and_fetch }
import ./src/leader
import ./src/limits
import ./src/packed
import ./src/replay
import ./src/ring
import ./src/rules
import ./src/service
import ./src/trace
import ./src/undecided

// The code that's shadowed.
pub trait Service = service.Service
pub trait Inputs<S: Service> = service.Inputs<S>

// How it's recorded.
pub type Codec<S: Service> = service.Codec<S>
pub trait Packable = packed.Packable

// A service whose `shadow_codec` returns this is recorded and replayed about twice as fast.
// None of its types may contain itself.
pub fn packed_codec<S: Service of Packable>() -> Codec<S> { packed.packed_codec() }

// The leader's side.
pub type Ring<S: Service> = ring.Ring<S>
pub type Capacity = ring.Capacity
pub type WhenFull = ring.WhenFull
pub type Leader<S: Service> = leader.Leader<S>
pub type Recorder<S: Service> = leader.Recorder<S>

// The follower's side.
pub type Follower<S: Service> = follower.Follower<S>
pub type Rules<S: Service> = rules.Rules<S>
pub type Limits = limits.Limits
pub type Replay<S: Service> = replay.Replay<S>
pub type Halted = replay.Halted

// What's reported.
pub type Counts = counts.Counts
pub type Skipped = counts.Skipped
pub type Divergence<S: Service> = divergence.Divergence<S>
pub type Difference<S: Service> = divergence.Difference<S>
pub type Undecided<S: Service> = undecided.Undecided<S>
pub type Reason = undecided.Reason
pub type Trace<S: Service> = trace.Trace<S>
pub type Step<S: Service> = trace.Step<S>
pub type Call<S: Service> = trace.Call<S>
pub type Fetched<S: Service> = trace.Fetched<S>

// Replays requests until the ring is closed and empty. If the follower's `drain_time` runs out
// first, or this task is canceled, the rest are skipped. So none is pending when this returns. Run
// it only once for a ring, on a thread that has no requests and no other follower. It shares the
// process's memory with the live requests, so leave as much free as README.md asks for.
//
// `candidate` is pure, so it can reach nothing but the record. `report` is given each divergence.
// It runs under the candidate's limits, since a wild answer could make it panic.
//
// `report_undecided` is given each request that's counted as undecided, under the same limits,
// unless it was reading the record that passed them.
pub fn follow<S: Service>(
  ring: port Ring<S>,
  follower: Follower<S>,
  candidate: pure fn(S.Request, edit Replay<S>) -> S.Answer fails Halted,
  report: concurrent fn(Divergence<S>),
  report_undecided: concurrent fn(Undecided<S>) = ignore_undecided,
) uses tasks {
  follow_ring(ring, follower, candidate, report, report_undecided)
}

// Does what `follow` does, and also lets the candidate look up keys that the live version didn't.
//
// If `may_fetch` allows such a key, `fetch` is called for it on this thread, at most once for a
// request. It may use ports and wait, within the follower's `Limits`. It runs later than the
// request was served, so its value may not be the one that the live version would have got.
pub fn follow_and_fetch<S: Service>(
  ring: port Ring<S>,
  follower: Follower<S>,
  candidate: pure fn(S.Request, edit Replay<S>) -> S.Answer fails Halted,
  take may_fetch: fn(S.Key) -> Bool,
  fetch: concurrent fn(S.Key) -> S.Value,
  report: concurrent fn(Divergence<S>),
  report_undecided: concurrent fn(Undecided<S>) = ignore_undecided,
) uses tasks {
  follow_ring_and_fetch(ring, follower, candidate, may_fetch, fetch, report, report_undecided)
}

// Leaves an undecided request to the counts.
pub fn ignore_undecided<S: Service>(_request: Undecided<S>) {}
