// Serves requests of 1 MB flat out, through a ring of 4 MiB that drops its oldest, and checks that
// the follower keeps judging them. It prints the rates that README gives.

import cores
import shadow { Inputs, Ring, Service }
import ./helpers/codecs { Echo, packed, unpacked }
import ./helpers/load { Wrong }

const seconds = 5
const least_per_second = 10

type Routes<packing> = Echo<Text, Text, Text, packing>

locked port Unpacked = Ring<Routes<unpacked>>
locked port Packed = Ring<Routes<packed>>

type Totals { leaders: Int = 0, served: Int = 0 }

// Returns how many leaders have finished.
fn Totals.finish(edit self, served: Int) -> Int {
  @served += served
  @leaders += 1
  @leaders
}

fn Totals.total(self) -> Int { @served }

locked port Served = Totals { finish, total }

fn price<S: Service of Text>(route: Text, edit inputs: any Inputs<S>) -> Text {
  inputs.lookup("{route.size}")
}

// Returns how many requests it served.
fn serve_flat_out<S: Copy + Service of Text>(ring: port Ring<S>, service: S) -> Int {
  route = "n".repeat(1_000_000)
  var leader = shadow.Leader.new(ring, service), served = 0
  for second in 1..=seconds {
    before = ring.counts().matching
    end = Clock.monotonic() + 1s
    while Clock.monotonic() < end {
      _ = leader.serve(ring, route, (_, edit inputs) => price<S>(route, edit inputs))
      served += 1
    }

    judged = ring.counts().matching - before
    if judged < least_per_second {
      fail Wrong { what: "{judged} were judged in second {second}" }
    }
  }

  served
}

fn check_load<S: Copy + Service of Text>(ring: port Ring<S>, service: S, leaders: Int) {
  with Served = Totals {} {
    cores.each(leaders + 1, thread => if thread < leaders {
      if Served.finish(serve_flat_out(ring, service)) == leaders { ring.close() }
    } else {
      follower = shadow.Follower<S> { drain_time: forever }
      shadow.follow(ring, follower, (route, edit inputs) => price<S>(route, edit inputs), _ => {})
    })

    counts = ring.counts()
    if counts.matching + counts.skipped.ring_full != Served.total() {
      fail Wrong { what: "{Served.total()} were served ({counts})" }
    }

    Console.print("  {counts.matching / seconds} judged a second, of {counts.finished / seconds}")
  }
}

fn main() {
  for leaders in 1..=3 {
    Console.print(
      "{leaders.with_noun("leader", "leaders")}, with the default codec and then packed"
    )
    with Unpacked = Ring<Routes<unpacked>>.new(4 << 20, :drop_oldest) {
      check_load(Unpacked, Routes<unpacked> {}, leaders)
    }

    with Packed = Ring<Routes<packed>>.new(4 << 20, :drop_oldest) {
      check_load(Packed, Routes<packed> {}, leaders)
    }
  }
}
