// All that the leader and the follower share: the recorded requests, and the counts.

// An alias can only export a port type from a public module.
pub module

// A panic under the ring's lock would end the process.
must only panic explicitly

import ./byte_ring { Block, ByteRing, Span, block_size }
import ./counts { Counts, Tally }
import ./framing { end_of_oldest, is_record }
import ./service { Service }

// A ring's size in bytes. A record's length has to fit in 32 bits.
pub type Capacity = Int where 1 <= it < 1 << 32

// What a ring does with a finished request that it has no room for.
pub type WhenFull =
  // It skips that request.
  | drop_newest
  // It skips the oldest that are waiting, only as many as it takes, and keeps that request. But
  // while the follower has only a part of the oldest, and nothing else to judge, that one is kept
  // and the new one is skipped.
  | drop_oldest

// Make a `locked port` from this, and provide it around the call that starts the threads. S ties
// the follower to the types that the leader wrote.
//
// This takes 128 bytes. With any more, a program may copy it more slowly for each request.
pub port type Ring<S: Service> {
  records: ByteRing,
  totals: Counts = Counts {},
  is_closed: Bool = false,
  has_follower: Bool = false,
  // Whether a waiting request has been dropped since the follower last read.
  has_dropped: Bool = false,
  // Whether the oldest request can't be dropped, since the follower's last read gave it nothing to
  // judge but a part of that one. Otherwise long requests could each be dropped before it had them
  // whole. Most other reads end partway through a request too, but the follower may be slow to come
  // back for those, and to keep them would make the ring stale.
  keeps_oldest: Bool = false,
}
  claim @totals.finished
    == @totals.matching + @totals.diverging + @totals.skipped.total() + @totals.pending
  // Only the leader finishes a request, and only the follower gives a verdict.
  claim every method except [publish] { @totals.finished == old @totals.finished }
  claim every method except [settle] {
    @totals.matching == old @totals.matching and @totals.diverging == old @totals.diverging
  }
  claim every method except [publish, read, abandon] { @records == old @records }
  claim every method except [close, abandon] { @is_closed == old @is_closed }
  claim every method except [publish, read] { @has_dropped == old @has_dropped }
  claim every method except [read] { @keeps_oldest == old @keeps_oldest }
  claim every method except [publish] {
    if (old self).is_framed() { @is_framed() }
  }
  claim every method { @records.may_drop == old @records.may_drop }
  claim every method { @records.capacity() == (old @records).capacity() }

// Whether the ring knows where its records begin, and the bytes that follow a drop begin with a new
// one. If this were a claim on the type, a program that imports the package couldn't be released.
spec fn Ring.is_framed(self) -> Bool {
  @records.is_framed() and (not @has_dropped or @records.cut_size() == 0)
}

pub fn Ring.new(capacity: Capacity, when_full: WhenFull = :drop_newest) -> Ring<S> {
  claim result.capacity() == capacity and result.records.size == 0
  claim not result.is_closed and not result.keeps_oldest and result.totals.finished == 0
  claim result.is_framed() and result.records.may_drop == (when_full is :drop_oldest)

  Ring { records: ByteRing.new(capacity, may_drop: when_full is :drop_oldest) }
}

pub fn Ring.capacity(self) -> Size { @records.capacity() }

pub fn Ring.counts(self) -> Counts {
  claim result == @totals

  @totals
}

// Skips all later requests, which the leader still answers. The follower then has its `drain_time`
// for those that the ring already holds.
pub fn Ring.close(edit self) { @is_closed = true }

internal fn Ring.is_open(self) -> Bool { not @is_closed }

// Counts a finished request, and queues its record if the ring has or may make room for all of it.
// `record` is none if the request was too large to record.
internal fn Ring.publish(edit self, record: [u8]?) {
  claim @totals.finished == old @totals.finished + 1
  claim if record is some(bytes) and (old self).has_room_for(bytes) {
    @has_added(old self, bytes)
  } else if record is some(bytes) and (old self).may_make_room_for(bytes) {
    @has_made_room(old self, bytes)
  } else {
    @has_skipped(old self)
  }

  // No record is left torn, unless it's the one that the follower has a part of.
  claim if (old self).is_framed() and (if record is some(bytes) { is_record(bytes) }) {
    @is_framed() and (@has_dropped or @records.cut_size() == (old @records).cut_size())
  }

  claim terminates
  claim never allocates
  claim never frees

  @totals.finished += 1
  if @is_closed {
    @totals.skipped.closed += 1
    return
  }

  bytes = record else {
    @totals.skipped.too_large += 1
    return
  }

  if @records.push(bytes) {
    @totals.pending += 1
    return
  }

  if not @records.may_drop or @keeps_oldest or bytes.size > @records.capacity() {
    @totals.skipped.ring_full += 1
    return
  }

  dropped = @records.push_over_oldest(bytes) else panic("the ring holds only records")
  if dropped > @totals.pending { panic("a request in the ring wasn't pending") }
  @totals.pending += 1 - dropped
  @totals.skipped.ring_full += dropped
  @has_dropped = true
}

spec fn Ring.has_room_for(self, bytes: [u8]) -> Bool {
  not @is_closed and @records.contents().size + bytes.size <= @capacity()
}

spec fn Ring.may_make_room_for(self, bytes: [u8]) -> Bool {
  not @is_closed and @records.may_drop and not @keeps_oldest and bytes.size <= @capacity()
}

// The record is queued whole, and nothing is dropped.
spec fn Ring.has_added(self, before: Ring<S>, bytes: [u8]) -> Bool {
  @records.contents() == before.records.contents() + bytes
    and @totals.pending == before.totals.pending + 1
    and @has_dropped == before.has_dropped
}

// The oldest go, one fewer wouldn't have done, and the rest keep their order. This says nothing of
// a ring that's offered bytes which aren't a record.
spec fn Ring.has_made_room(self, before: Ring<S>, bytes: [u8]) -> Bool {
  if not (before.is_framed() and is_record(bytes)) { return true }

  held = before.records.contents()
  cut = before.records.cut_size()
  lost = @totals.skipped.ring_full - before.totals.skipped.ring_full
  @records.contents() == held[end_of_oldest(held, cut, lost)..] + bytes
    and held.size - end_of_oldest(held, cut, lost - 1) + bytes.size > @capacity()
    and @totals.pending == before.totals.pending + 1 - lost
    and @has_dropped
}

// The request is counted as skipped, and nothing is queued or dropped.
spec fn Ring.has_skipped(self, before: Ring<S>) -> Bool {
  @records == before.records
    and @totals.skipped.total() == before.totals.skipped.total() + 1
    and @has_dropped == before.has_dropped
}

// Returns false if the ring has had a follower already. Two would each read parts of one record.
internal fn Ring.attach_follower(edit self) -> Bool { not replace(edit @has_follower, true) }

// Where the bytes are in a block that the follower has taken. If they follow a drop, they begin
// with a new record, and the rest of any that the follower has a part of will never come.
internal data Taken { start: Size = 0, end: Size, follows_drop: Bool = false }
  where start <= end, end <= block_size

// Trades `out` for the block with the oldest bytes, and returns where they are in it, or none if
// there will never be any more. They may end partway through a record.
internal fn Ring.read(edit self, edit out: Block) -> Taken? {
  claim (result is none) == (@is_closed and old @records.size == 0)
  claim if result is some(taken) {
    taken.start < out.size
      and (@records.may_drop or taken.start == 0)
      and taken.end == min(taken.start + old @records.size, out.size)
      and out[taken.start..taken.end] + @records.contents() == (old @records).contents()
      and taken.follows_drop == old @has_dropped
      and not @has_dropped
  }

  // The ring knows how much is left of the record that they end in.
  claim if (old self).is_framed() and result is some(taken) {
    @records.cut_size() == (old @records).rest_at(taken.end - taken.start)
  }

  // A ring that drops keeps its oldest record exactly when these bytes don't reach the end of it.
  claim if (old self).is_framed() and result is some(taken) {
    oldest_end = end_of_oldest((old @records).contents(), (old @records).cut_size(), 1)
    @keeps_oldest == (@records.may_drop and taken.end - taken.start < oldest_end)
  }

  claim terminates
  claim never allocates
  claim never frees

  if @is_closed and @records.size == 0 { return none }

  oldest_size = if @records.may_drop { @records.oldest_size() } else { 0 }
  Span { start, end } = @records.pop_into(edit out)
  @keeps_oldest = end - start < oldest_size
  Taken { start, end, follows_drop: replace(edit @has_dropped, false) }
}

// Counts the follower's verdicts on requests that were pending.
internal fn Ring.settle(edit self, tally: Tally) {
  claim @totals.pending == old @totals.pending - tally.total()
  claim @totals.matching == old @totals.matching + tally.matching
  claim @totals.diverging == old @totals.diverging + tally.diverging
  claim terminates
  claim never allocates
  claim never frees

  if tally.total() > @totals.pending { panic("a request was given two verdicts") }
  @totals.pending -= tally.total()
  @totals.matching += tally.matching
  @totals.diverging += tally.diverging
  @totals.skipped.unreadable += tally.unreadable
  @totals.skipped.undecided += tally.undecided
}

// Closes the ring and skips all that's pending, since no follower will replay it.
internal fn Ring.abandon(edit self) {
  claim @is_closed and @totals.pending == 0
  claim terminates
  claim never allocates
  claim never frees

  @is_closed = true
  @records.clear()
  @totals.skipped.closed += @totals.pending
  @totals.pending = 0
}
