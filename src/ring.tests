import tasks
import ./counts { Skipped }
import ./helpers { Doubles, record_sized }
import ./trace { next_record }

test "a full ring drops the newest request, and takes more once it has been read" {
  var ring = Ring<Doubles>.new(5), out: Block = byte_ring.new_block()
  ring.publish("abc".bytes)
  ring.publish("def".bytes)
  expect ring.counts() == Counts { finished: 2, pending: 1, skipped: Skipped { ring_full: 1 } }

  ring.publish("gh".bytes)
  expect ring.read(edit out) == Taken { end: 5 } and out.starts_with("abcgh")
  ring.publish("ijklm".bytes)
  expect ring.read(edit out) == Taken { end: 5 } and out.starts_with("ijklm")
}

test "a closed ring still gives up what it holds" {
  var ring = Ring<Doubles>.new(8), out: Block = byte_ring.new_block()
  ring.publish("abc".bytes)
  ring.close()
  ring.publish("def".bytes)
  expect ring.read(edit out) == Taken { end: 3 }
  expect ring.read(edit out) is none

  ring.settle(Tally { matching: 1 })
  expect ring.counts() == Counts { finished: 2, matching: 1, skipped: Skipped { closed: 1 } }
}

test "abandoning a ring skips what's pending" {
  var ring = Ring<Doubles>.new(8)
  ring.publish("abc".bytes)
  ring.publish(none)
  ring.abandon()
  expect ring.counts() == Counts { finished: 2, skipped: Skipped { too_large: 1, closed: 1 } }
  expect "{ring.counts()}" == "2 finished: 0 matching, 0 diverging, 2 skipped, 0 pending"
}

// These take milliseconds. A loop over the ring's 4,096 blocks in any of them would take seconds.
test "the follower's calls take no longer on a large ring" {
  rounds = tasks.isolated(limits: tasks.Limits { cpu: :total(1s) }, () => {
    var ring = Ring<Doubles>.new(128 << 20), out: Block = byte_ring.new_block()
    for _ in 0..200_000 {
      ring.is_closed = false
      ring.publish("ab".bytes)
      _ = ring.attach_follower()
      _ = ring.read(edit out)
      ring.settle(Tally { matching: Int(ring.is_open()) })
      ring.abandon()
    }

    ring.counts().matching
  })

  expect rounds == 200_000
}

// ## Dropping the oldest

test "only the first read after a drop says so" {
  var ring = Ring<Doubles>.new(20, :drop_oldest), out: Block = byte_ring.new_block()
  for _ in 0..2 { ring.publish(record_sized(10)[..]) }
  expect ring.read(edit out) == Taken { end: 20 }
  for _ in 0..3 { ring.publish(record_sized(10)[..]) }
  expect ring.read(edit out) == Taken { start: 10, end: 30, follows_drop: true }
  expect ring.read(edit out) == Taken { end: 0 }
}

test "a record that the reader is taking is kept, and one that finds no room meanwhile is skipped" {
  block = byte_ring.block_size
  var ring = Ring<Doubles>.new(3 * block, :drop_oldest), out: Block = byte_ring.new_block()
  ring.publish(record_sized(2 * block + 10)[..])
  expect ring.read(edit out) == Taken { end: block }
  for size in [2 * block, block] { ring.publish(record_sized(size)[..]) }
  expect ring.counts() == Counts { finished: 3, pending: 2, skipped: Skipped { ring_full: 1 } }
  for _ in 0..2 { expect ring.read(edit out) == Taken { end: block } }

  // The reader now has a request to judge, so the part that came with it is dropped as usual.
  ring.publish(record_sized(3 * block)[..])
  expect ring.read(edit out) == Taken { start: 10, end: block, follows_drop: true }
}

// A leader that was made for a larger ring can offer one.
test "a record that could never fit drops nothing" {
  var ring = Ring<Doubles>.new(20, :drop_oldest), out: Block = byte_ring.new_block()
  ring.publish(record_sized(10)[..])
  ring.publish(record_sized(21)[..])
  expect ring.counts() == Counts { finished: 2, pending: 1, skipped: Skipped { ring_full: 1 } }
  expect ring.read(edit out) == Taken { end: 10 }
}

// This takes a fraction of a second. A loop over the ring's 2,048 blocks for each drop would take
// many.
test "making room takes no longer in a large ring" {
  counts = tasks.isolated(limits: tasks.Limits { cpu: :total(2s) }, () => {
    var ring = Ring<Doubles>.new(64 << 20, :drop_oldest)
    record = record_sized(256)
    for _ in 0..1 << 20 { ring.publish(record[..]) }
    ring.counts()
  })

  expect counts.pending == 1 << 18 and counts.skipped.ring_full == 3 << 18
}

// A plain list of the requests that are waiting. The follower may have a part of the first, which
// is kept if its last read gave it nothing to judge.
data Model {
  capacity: Int,
  waiting: List<List<u8>> = [],
  part: Int = 0,
  has_work: Bool = false,
  given: List<List<u8>> = [],
  dropped: Int = 0,
}

fn Model.bytes_waiting(self) -> Int { @waiting.sum(record => record.size) - @part }

fn Model.publish(edit self, record: [u8]) {
  is_first_kept = @part > 0 and not @has_work
  if record.size > @capacity or (is_first_kept and @bytes_waiting() + record.size > @capacity) {
    @dropped += 1
    return
  }

  @waiting.push(record)
  while @bytes_waiting() > @capacity {
    _ = @waiting.remove(0)
    @part = 0
    @dropped += 1
  }
}

fn Model.read(edit self, count: Int) {
  @part += count
  @has_work = false
  while @waiting.first() is some(record) and record.size <= @part {
    @part -= record.size
    @has_work = true
    @given.push(@waiting.remove(0))
  }
}

// A record's size is near a number of quarter blocks, so that records and their headers often meet
// the end of a block or of the room.
type Quarters = Int where 0 <= it <= 10
type Slack = Int where -4 <= it <= 4

data Length { quarters: Quarters, slack: Slack }

fn Length.bytes(self) -> Int {
  (@quarters * byte_ring.block_size / 4 + @slack - 4).abs() + 4
}

test "it drops what a plain list of requests would" (room: Length, turns: [Length?; 24]) {
  set_time_limit(120s)
  capacity = room.bytes() + each(0, 2 * byte_ring.block_size)
  var ring = Ring<Doubles>.new(capacity, :drop_oldest), model = Model { capacity }
  var out: Block = byte_ring.new_block(), stream = List<u8>(), whole = List<u8>()
  for mark, turn in turns.list() + List.filled(6, none) {
    if turn is some(length) {
      record = record_sized(length.bytes(), mark)
      ring.publish(record[..])
      model.publish(record)
    } else {
      taken = ring.read(edit out) else panic("it's open")
      if taken.follows_drop { stream.clear() }
      stream.extend(out[taken.start..taken.end])
      model.read(taken.end - taken.start)

      var at = 0
      while next_record(stream, edit at) is not none {}
      whole.extend(stream[..at])
      stream.remove_range(0, at)
    }

    expect ring.counts().pending == model.waiting.size + model.given.size
    expect ring.counts().skipped == Skipped { ring_full: model.dropped }
  }

  expect model.waiting.is_empty() and stream.is_empty() and whole == model.given.join([])
}

// Before each read, a few records are published. Together they may be more than the ring holds.
test "the reader keeps getting whole records, whatever comes between its reads" (
  room: Length,
  bursts: [[Length; 3]; 4],
) {
  set_time_limit(120s)
  capacity = room.bytes() + each(0, 2 * byte_ring.block_size)
  var ring = Ring<Doubles>.new(capacity, :drop_oldest), out: Block = byte_ring.new_block()
  var stream = List<u8>(), fruitless_reads = 0
  for turn in 0..12 {
    for length in bursts[turn % 4] {
      ring.publish(record_sized(min(length.bytes(), capacity))[..])
    }

    taken = ring.read(edit out) else panic("it's open")
    if taken.follows_drop { stream.clear() }
    stream.extend(out[taken.start..taken.end])

    var at = 0
    while next_record(stream, edit at) is not none {}
    stream.remove_range(0, at)

    // No record here lies across more than four blocks.
    fruitless_reads = if at > 0 { 0 } else { fruitless_reads + 1 }
    expect fruitless_reads < 4
  }
}
