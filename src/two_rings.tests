// One thread serves README's fares on two rings, each of which has a follower of its own.

import cores
import shadow { Counts, Follower, Leader, Ring }
import /test/helpers/codecs { packed, unpacked }
import ./scenario { Fares, Rising, Surge, Ticks, fare }

with Surge = Rising {}, Ticks = Rising {}

locked port Right = Ring<Fares<unpacked>>
locked port Wrong = Ring<Fares<unpacked>>
locked port PackedRight = Ring<Fares<packed>>
locked port PackedWrong = Ring<Fares<packed>>

fn follow<packing>(ring: port Ring<Fares<packing>>, script: Str) {
  shadow.follow(
    ring,
    Follower {},
    (km, edit inputs) => fare<packing>(km, script, edit inputs),
    _ => {},
  )
}

fn check_rings<packing>(right: port Ring<Fares<packing>>, wrong: port Ring<Fares<packing>>) {
  cores.each(3, thread => match thread {
    0 => {
      var first = Leader.new(right, Fares<packing> {})
      var second = Leader.new(wrong, Fares<packing> {})
      for trip in 1..=100 {
        _ = first.serve(
          right,
          trip,
          (km, edit inputs) => fare<packing>(km, "base per_km", edit inputs),
        )
        _ = second.serve(
          wrong,
          trip,
          (km, edit inputs) => fare<packing>(km, "base per_km", edit inputs),
        )
      }

      right.close()
      wrong.close()
    }
    1 => follow(right, "base per_km")
    else => follow(wrong, "base per_km cent")
  })

  expect right.counts() == Counts { finished: 100, matching: 100 }
  expect wrong.counts() == Counts { finished: 100, diverging: 100 }
}

test "each ring gets just the verdicts of its own follower" {
  with Right = Ring<Fares<unpacked>>.new(1 << 20), Wrong = Ring<Fares<unpacked>>.new(1 << 20) {
    check_rings(Right, Wrong)
  }

  with PackedRight = Ring<Fares<packed>>.new(1 << 20),
      PackedWrong = Ring<Fares<packed>>.new(1 << 20) {
    check_rings(PackedRight, PackedWrong)
  }
}
