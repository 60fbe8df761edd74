import ./byte_ring { Block, new_block }
import ./counts { Counts, Skipped }
import ./helpers { Doubles, sum_of_lookups }
import ./trace { Trace, next_record }

locked port Shadowed = Ring<Doubles>

test "the leader records the request, each clock reading and lookup, and the answer" {
  with Shadowed = Ring<Doubles>.new(100) {
    var leader = Leader.new(Shadowed, Doubles {}), seen = Moment.epoch()
    answer = leader.serve(Shadowed, 7, (request, edit inputs) => {
      seen = inputs.now()
      inputs.lookup(request) + 1
    })

    expect answer == 15

    var stream: Block = new_block(), at = 0
    _ = Shadowed.read(edit stream)
    expected = Trace<Doubles> { request: 7, steps: [:clock(seen), :lookup(7, 14)], answer: 15 }
    expect next_record(stream, edit at) is some(body) and Trace<Doubles>.decode(body) == expected
  }
}

test "the leader goes on answering when nobody empties the ring" {
  // Each of these records takes 13 bytes.
  with Shadowed = Ring<Doubles>.new(40) {
    var leader = Leader.new(Shadowed, Doubles {})
    for _ in 0..10 { expect leader.serve(Shadowed, 2, sum_of_lookups) == 6 }
    expect Shadowed.counts()
      == Counts { finished: 10, pending: 3, skipped: Skipped { ring_full: 7 } }
  }
}

test "a request that's larger than the ring is answered, and the next one is recorded" {
  with Shadowed = Ring<Doubles>.new(40) {
    var leader = Leader.new(Shadowed, Doubles {})
    expect leader.serve(Shadowed, 100, sum_of_lookups) == 10_100
    expect leader.serve(Shadowed, 2, sum_of_lookups) == 6
    expect Shadowed.counts()
      == Counts { finished: 2, pending: 1, skipped: Skipped { too_large: 1 } }
  }
}
