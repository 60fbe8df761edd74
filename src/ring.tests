import tasks
import ./counts { Skipped }
import ./helpers { Doubles, record_sized }

test "a full ring drops the newest request, and takes more once it has been read" {
  var ring = Ring<Doubles>.new(5), out: Block = byte_ring.new_block()
  ring.publish("abc".bytes)
  ring.publish("def".bytes)
  expect ring.counts() == Counts { finished: 2, pending: 1, skipped: Skipped { ring_full: 1 } }

  ring.publish("gh".bytes)
  expect ring.read(edit out) == Taken { end: 5 } and out.starts_with("abcgh")
  ring.publish("ijklm".bytes)
  expect ring.read(edit out) == Taken { end: 5 } and out.starts_with("ijklm")
}

test "a closed ring still gives up what it holds" {
  var ring = Ring<Doubles>.new(8), out: Block = byte_ring.new_block()
  ring.publish("abc".bytes)
  ring.close()
  ring.publish("def".bytes)
  expect ring.read(edit out) == Taken { end: 3 }
  expect ring.read(edit out) is none

  ring.settle(Tally { matching: 1 })
  expect ring.counts() == Counts { finished: 2, matching: 1, skipped: Skipped { closed: 1 } }
}

test "abandoning a ring skips what's pending" {
  var ring = Ring<Doubles>.new(8)
  ring.publish("abc".bytes)
  ring.publish(none)
  ring.abandon()
  expect ring.counts() == Counts { finished: 2, skipped: Skipped { too_large: 1, closed: 1 } }
  expect "{ring.counts()}" == "2 finished: 0 matching, 0 diverging, 2 skipped, 0 pending"
}

// These take milliseconds. A loop over the ring's 4,096 blocks in any of them would take seconds.
test "the follower's calls take no longer on a large ring" {
  rounds = tasks.isolated(limits: tasks.Limits { cpu: :total(1s) }, () => {
    var ring = Ring<Doubles>.new(128 << 20), out: Block = byte_ring.new_block()
    for _ in 0..200_000 {
      ring.is_closed = false
      ring.publish("ab".bytes)
      _ = ring.attach_follower()
      _ = ring.read(edit out)
      ring.settle(Tally { matching: Int(ring.is_open()) })
      ring.abandon()
    }

    ring.counts().matching
  })

  expect rounds == 200_000
}

// ## Dropping the oldest

// A leader that was made for a larger ring can offer one.
test "a record that could never fit drops nothing" {
  var ring = Ring<Doubles>.new(20, :drop_oldest), out: Block = byte_ring.new_block()
  ring.publish(record_sized(10)[..])
  ring.publish(record_sized(21)[..])
  expect ring.counts() == Counts { finished: 2, pending: 1, skipped: Skipped { ring_full: 1 } }
  expect ring.read(edit out) == Taken { end: 10 }
}

// This takes a fraction of a second. A loop over the ring's 2,048 blocks for each drop would take
// many.
test "making room takes no longer in a large ring" {
  counts = tasks.isolated(limits: tasks.Limits { cpu: :total(2s) }, () => {
    var ring = Ring<Doubles>.new(64 << 20, :drop_oldest)
    record = record_sized(256)
    for _ in 0..1 << 20 { ring.publish(record[..]) }
    ring.counts()
  })

  expect counts.pending == 1 << 18 and counts.skipped.ring_full == 3 << 18
}
