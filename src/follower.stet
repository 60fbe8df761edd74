// The follower empties the ring, replays each request to the candidate and counts the verdicts.

import tasks
import ./byte_ring { Block, new_block }
import ./divergence { Divergence }
import ./framing { cuts_lose_no_record, leftover, record_count }
import ./isolated_fetch { attempt_fetch }
import ./judge { judge_and_fetch, judge_request }
import ./ledger { Ledger }
import ./limits { Interrupted, Limits }
import ./reading { read_trace }
import ./replay { Halted, Replay }
import ./ring { Ring }
import ./rules { Rules }
import ./screening { Screened, screen }
import ./service { Service }
import ./stopwatch { with_stopwatch }
import ./trace { has_record, next_record }
import ./trial { Trial }
import ./undecided { Undecided }
import ./verdict { Verdict }

const close_check_interval = 10ms

pub data Follower<S: Service> {
  rules: Rules<S> = Rules {},
  limits: Limits = Limits {},
  // How long to sleep once the ring is empty. To be woken instead would cost the leader a system
  // call.
  poll_interval: Duration = 1ms,
  // How long it may take to catch up once the ring is closed, so that a slow candidate can't hold
  // up a shutdown.
  drain_time: Duration = 5s,
}

// Does the work of `shadow.follow`.
pub fn follow_ring<S: Service>(
  ring: port Ring<S>,
  follower: Follower<S>,
  candidate: pure fn(S.Request, edit Replay<S>) -> S.Answer fails Halted,
  report: concurrent fn(Divergence<S>),
  report_undecided: concurrent fn(Undecided<S>),
) uses tasks {
  follower.follow(
    ring,
    candidate,
    (edit trial) => judge_request(edit trial, candidate),
    report,
    report_undecided,
  )
}

// Does the work of `shadow.follow_and_fetch`.
pub fn follow_ring_and_fetch<S: Service>(
  ring: port Ring<S>,
  follower: Follower<S>,
  candidate: pure fn(S.Request, edit Replay<S>) -> S.Answer fails Halted,
  take may_fetch: fn(S.Key) -> Bool,
  fetch: concurrent fn(S.Key) -> S.Value,
  report: concurrent fn(Divergence<S>),
  report_undecided: concurrent fn(Undecided<S>),
) uses tasks {
  follower.follow(
    ring,
    candidate,
    (edit trial) => judge_and_fetch(
      edit trial,
      candidate,
      may_fetch,
      (key, time_left) => attempt_fetch<S>(
        key,
        time_left,
        follower.limits,
        follower.drain_time,
        () => ring.is_open(),
        fetch,
      ),
    ),
    report,
    report_undecided,
  )
}

// `judge` is given each request that screening doesn't pass.
fn Follower.follow(
  self,
  ring: port Ring<S>,
  candidate: pure fn(S.Request, edit Replay<S>) -> S.Answer fails Halted,
  judge: concurrent fn(edit Trial<S>) -> Verdict<S> fails Interrupted,
  report: concurrent fn(Divergence<S>),
  report_undecided: concurrent fn(Undecided<S>),
) {
  if not ring.attach_follower() { panic("a ring can have only one follower") }

  tasks.cancel_when(
    () => with_stopwatch(
      () => @empty_ring(
        ring,
        records => screen(records, @rules, @limits, candidate),
        (body, edit ledger) => @judge_record(
          ring,
          body,
          edit ledger,
          judge,
          report,
          report_undecided,
        ),
      )
    ),
    () => {
      while ring.is_open() and tasks.sleep(close_check_interval) is :woke {}
      _ = tasks.sleep(@drain_time)
    },
  )
  ring.abandon()
}

// Returns once the ring is closed and empty, or this task is canceled.
fn Follower.empty_ring(
  self,
  ring: port Ring<S>,
  screen_batch: fn([u8]) -> Screened?,
  judge_record: fn([u8], edit Ledger) fails Interrupted,
) {
  var block: Block = new_block(), stream = List<u8>()

  // These count from the last drop.
  spec var bytes_read: [u8] = []
  spec var settled = 0
  while ring.read(edit block) is some(taken) {
    // The ring has had one verdict for each whole record that it gave, and the rest is still here.
    invariant settled == record_count(bytes_read) and stream == leftover(bytes_read)

    // What's left here is the start of a request that the ring has dropped, and counted.
    if taken.follows_drop {
      stream.clear()
      spec bytes_read = []
      spec settled = 0
    }

    bytes = block[taken.start..taken.end]
    stream.extend(bytes)
    proof cuts_lose_no_record(bytes_read, bytes)
    spec bytes_read = bytes_read + bytes

    var ledger = Ledger.new(), is_interrupted = false
    replay_records(
      ring,
      edit stream,
      edit ledger,
      screen_batch,
      judge_record,
    ) catch Interrupted {} {
      is_interrupted = true
    }

    ledger.settle(ring)
    spec settled += ledger.settled

    if is_interrupted { return }
    if taken.end < block.size and tasks.sleep(@poll_interval) is not :woke { return }
  }
}

// Judges and removes the whole records in `stream`, and leaves the start of the next one.
fn replay_records<S: Service>(
  ring: port Ring<S>,
  edit stream: List<u8>,
  edit ledger: Ledger,
  screen_batch: fn([u8]) -> Screened?,
  judge_record: fn([u8], edit Ledger) fails Interrupted,
) {
  // Each whole record gets one verdict. If it's interrupted, none gets more.
  spec owed = (old ledger).total() + record_count(old stream)

  claim if succeeds { ledger.total() == owed and stream == leftover(old stream) }
  claim ledger.total() <= owed

  var at = 0
  while has_record(stream, at) {
    if not tasks.yield_now() { fail Interrupted {} }
    screened = screen_batch(stream[at..]) else break

    var doubts = 0
    for position in 0..screened.count {
      body = next_record(stream, edit at) else panic("only whole records are screened")
      if screened.doubtful.get(doubts) == position {
        doubts += 1
        judge_record(body, edit ledger)
      } else {
        ledger.waiting.matching += 1
      }
    }

    ledger.settle(ring)  // The next batch may take a second.
  }

  // If screening was stopped, this finds the request that did it.
  while next_record(stream, edit at) is some(body) {
    // This holds in the loops above too, where the prover finds it by itself.
    invariant is_judged_up_to(stream, at, owed - ledger.total())

    judge_record(body, edit ledger)
    ledger.settle(ring)  // The batch may have held this verdict up for a second already.
  }

  stream.remove_range(0, at)
}

// Whether a record ends at `at`, and `left` whole ones follow it.
spec fn is_judged_up_to(stream: [u8], at: Int, left: Int) -> Bool {
  0 <= at <= stream.size
    and record_count(stream[at..]) == left
    and leftover(stream[at..]) == leftover(stream)
}

// Counts the verdict on one record, and then reports it unless it's a match.
fn Follower.judge_record(
  self,
  ring: port Ring<S>,
  body: [u8],
  edit ledger: Ledger,
  judge: fn(edit Trial<S>) -> Verdict<S> fails Interrupted,
  report: concurrent fn(Divergence<S>),
  report_undecided: concurrent fn(Undecided<S>),
) {
  claim (old ledger).total() <= ledger.total() <= (old ledger).total() + 1
  claim if succeeds { ledger.total() == (old ledger).total() + 1 }

  ledger.settle_if_due(ring)
  recorded = match take read_trace<S>(body, @limits) {
    :trace(decoded) => decoded
    :unreadable => {
      ledger.waiting.unreadable += 1
      return
    }
    :undecided => {
      ledger.waiting.undecided += 1
      return
    }
  }

  var trial = Trial.new(recorded, @rules, @limits)
  verdict = judge(edit trial)
  fetched = trial.fetches.values
  match verdict {
    :matching => ledger.waiting.matching += 1
    :undecided(reason, possible_difference) => {
      ledger.waiting.undecided += 1
      ledger.settle(ring)
      hand_over(
        Undecided { trace: recorded, reason, possible_difference, fetched },
        @limits,
        report_undecided,
      )
    }
    :diverging(difference) => {
      ledger.waiting.diverging += 1
      ledger.settle(ring)
      hand_over(Divergence { trace: recorded, difference, fetched }, @limits, report)
    }
  }

  if not tasks.yield_now() { fail Interrupted {} }
}

// The runtime logs a stop, and the verdict stands without its report.
fn hand_over<T>(found: T, limits: Limits, report: concurrent fn(T)) {
  limits.isolate_without_yielding(() => report(found)) catch tasks.StopReport(_) {}
}
