import ./counts { Skipped }
import ./helpers { Doubles }

test "a full ring drops the newest request, and takes more once it has been read" {
  var ring = Ring<Doubles>.new(5), out: Block = byte_ring.new_block()
  ring.publish("abc".bytes)
  ring.publish("def".bytes)
  expect ring.counts() == Counts { finished: 2, pending: 1, skipped: Skipped { ring_full: 1 } }

  ring.publish("gh".bytes)
  expect ring.read(edit out) == 5 and out.starts_with("abcgh")
  ring.publish("ijklm".bytes)
  expect ring.read(edit out) == 5 and out.starts_with("ijklm")
}

test "a closed ring still gives up what it holds" {
  var ring = Ring<Doubles>.new(8), out: Block = byte_ring.new_block()
  ring.publish("abc".bytes)
  ring.close()
  ring.publish("def".bytes)
  expect ring.read(edit out) == 3
  expect ring.read(edit out) is none

  ring.settle(Tally { matching: 1 })
  expect ring.counts() == Counts { finished: 2, matching: 1, skipped: Skipped { closed: 1 } }
}

test "abandoning a ring skips what's pending" {
  var ring = Ring<Doubles>.new(8)
  ring.publish("abc".bytes)
  ring.publish(none)
  ring.abandon()
  expect ring.counts() == Counts { finished: 2, skipped: Skipped { too_large: 1, closed: 1 } }
  expect "{ring.counts()}" == "2 finished: 0 matching, 0 diverging, 2 skipped, 0 pending"
}
