// Checks that the follower's work under the ring's lock is far less than copying what it takes.

import clock { FineClock }
import ../src/byte_ring { Block, ByteRing, block_size, new_block }

const blocks = 1024

data TooSlow { copying_nanos: Int, trading_nanos: Int }

fn main() {
  var ring = ByteRing.new(blocks * block_size), out: Block = new_block()
  var copying_nanos = Int.max_value(), trading_nanos = Int.max_value()

  // The best of several rounds isn't thrown by a busy machine.
  for _ in 0..20 {
    start = FineClock.nanos()
    while ring.push(out) {}
    filled = FineClock.nanos()
    while ring.pop_into(edit out).end > 0 {}
    emptied = FineClock.nanos()
    copying_nanos = min(copying_nanos, filled - start)
    trading_nanos = min(trading_nanos, emptied - filled)
  }

  Console.print(
    "A block is copied in {copying_nanos / blocks} ns, and traded in {trading_nanos / blocks}"
  )
  if trading_nanos * 10 > copying_nanos { fail TooSlow { copying_nanos, trading_nanos } }
}
