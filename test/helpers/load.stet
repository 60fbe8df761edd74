// Serves and follows requests on real threads, with the runtime's real clock and limits.

import cores
import shadow {
  Capacity, Codec, Counts, Follower, Halted, Inputs, Limits, Reason, Replay, Ring, Rules, Service,
  WhenFull,
}
import tasks
import ./codecs { codec_for, packed, unpacked }

pub data Squares<packing> {}

pub Squares<packing> is Service {
  Request = Int
  Key = Int
  Value = Int
  Answer = Int

  fn shadow_codec() -> Codec<Self> { codec_for<Self, packing>() }

  fn now(self) -> Moment { Clock.now() }

  fn lookup(self, key: Int) -> Int { key * key }
}

// This is the live version.
pub fn sum_of_squares<packing>(count: Int, edit inputs: any Inputs<Squares<packing>>) -> Int {
  var sum = 0
  for key in 1..=count { sum += inputs.lookup(key) }
  sum
}

pub trait Candidate {
  rules<packing>(self) -> Rules<Squares<packing>> uses nothing
  answer<packing>(self, count: Int, edit inputs: Replay<Squares<packing>>) -> Int
    fails Halted uses nothing
}

// Each of the leaders' threads serves all of the requests, while one more follows.
pub data Load {
  capacity: Capacity = 1 << 20,
  when_full: WhenFull = :drop_newest,
  leaders: Int = 1,
  requests: List<Int>,
  // How long the ring stays open after the last request.
  linger: Duration = 0s,
  // Whether any key may be fetched.
  may_fetch: Bool = false,
  limits: Limits = Limits {},
  drain_time: Duration = forever,
}

pub type Packing = default | packed

// The counts, the number of fetches, and the reason for each undecided request.
pub data Seen { counts: Counts = Counts {}, fetches: Int = 0, reasons: List<Reason> = [] }

fn Seen.add_fetch(edit self) { @fetches += 1 }

fn Seen.add_reason(edit self, reason: Reason) { @reasons.push(reason) }

fn Seen.with_counts(self, counts: Counts) -> Seen { Seen { ..self, counts } }

locked port Team = Seen { add_fetch, add_reason, with_counts }

pub data Wrong { what: Text }

pub fn check(holds: Bool, what: Str, counts: Counts) {
  if not holds { fail Wrong { what: "{what} ({counts})" } }
}

locked port Unpacked = Ring<Squares<unpacked>>
locked port Packed = Ring<Squares<packed>>

// Also checks what has to hold of every load.
pub fn Load.run(
  self,
  packing: Packing,
  candidate: any Candidate,
  fetch: concurrent fn() -> Int = never_called,
) -> Seen {
  seen = with Team = Seen {} {
    Team.with_counts(match packing {
      :default => with Unpacked = Ring<Squares<unpacked>>.new(@capacity, @when_full) {
        @run_on(Unpacked, candidate, fetch)
      }
      :packed => with Packed = Ring<Squares<packed>>.new(@capacity, @when_full) {
        @run_on(Packed, candidate, fetch)
      }
    })
  }

  counts = seen.counts
  counted = counts.matching + counts.diverging + counts.skipped.total()
  check(counted == @total(), "each is counted once", counts)
  check(seen.reasons.size == counts.skipped.undecided, "each undecided one is handed over", counts)
  seen
}

pub fn never_called() -> Int { panic("this load has nothing to fetch") }

pub fn Load.total(self) -> Int { @leaders * @requests.size }

fn Load.run_on<packing>(
  self,
  ring: port Ring<Squares<packing>>,
  candidate: any Candidate,
  fetch: concurrent fn() -> Int,
) -> Counts {
  cores.each(@leaders + 1, thread => if thread < @leaders {
    @lead(ring)
  } else {
    @follow(ring, candidate, fetch)
  })

  ring.counts()
}

fn Load.lead<packing>(self, ring: port Ring<Squares<packing>>) {
  var leader = shadow.Leader.new(ring, Squares<packing> {})
  for count in @requests {
    answer =
      leader.serve(ring, count, (_, edit inputs) => sum_of_squares<packing>(count, edit inputs))
    if answer != count * (count + 1) * (2 * count + 1) / 6 {
      fail Wrong { what: "the caller gets the live answer" }
    }
  }

  _ = tasks.sleep(@linger)
  if ring.counts().finished == @total() { ring.close() }
}

pub fn any_key(_key: Int) -> Bool { true }

fn Load.follow<packing>(
  self,
  ring: port Ring<Squares<packing>>,
  candidate: any Candidate,
  fetch: concurrent fn() -> Int,
) {
  follower = Follower<Squares<packing>> {
    rules: candidate.rules<packing>(),
    limits: @limits,
    drain_time: @drain_time,
  }

  if @may_fetch {
    shadow.follow_and_fetch(
      ring,
      follower,
      (count, edit inputs) => candidate.answer(count, edit inputs),
      any_key,
      _ => {
        Team.add_fetch()
        fetch()
      },
      _ => {},
      found => Team.add_reason(found.reason),
    )
  } else {
    shadow.follow(
      ring,
      follower,
      (count, edit inputs) => candidate.answer(count, edit inputs),
      _ => {},
      found => Team.add_reason(found.reason),
    )
  }
}
