#!/bin/sh
# README's rule on free memory has to hold for any ring and limits, whatever takes the memory on the
# follower's thread. Other callers are served all the while, and none may lose an answer.
set -eu
. test/helpers/scripts.sh

per_memory=$(readme_figure 'times the `memory` in your `Limits`')
per_ring=$(readme_figure "times the ring's size")
fixed=$(readme_figure 'MiB more')
per_fetch=$(readme_figure 'times `max_fetches`')

# The MiB that the program needs with no follower. Its ring and its leader's buffer come on top.
needed=240

# Takes a program, `memory` in MiB, the ring's size in KiB, and `max_fetches`.
check_limits() {
  largest_key=$(($2 * 1024 / 3))
  free=$(((per_memory * $2 + fixed) * 1024 + per_ring * $3 + per_fetch * $4 * largest_key))
  if ! STET_MEMORY=$((needed * 1024 + 5 * $3 + free))K "$@" 2> "$1.log"; then
    echo "$* failed with $free KiB free: $(tail -n 1 "$1.log")"
    return 1
  fi
}

check_program() {
  check_limits "$1" 64 1024 0
  check_limits "$1" 1 64 0
  check_limits "$1" 128 64 0
  check_limits "$1" 1 2048 0
  check_limits "$1" 16 64 50
}

print_program() {
  cat <<END
import bytes { Bytes }
import cores
import shadow { Inputs }
import tasks

type Greed = modest | lists | one_list | boxes | frozen | stack | answer | keys

// A toll takes about a byte of a record, and over a hundred once it's read.
data Toll is Bytes { bands: [Int; 16]? = none }
data Trip is Bytes { greed: Greed, memory: Int, tolls: Int }

data Fares {}

Fares is shadow.Service {
  Request = Trip
  Key = Text
  Value = List<Toll>
  Answer = List<Int>
  $1
  fn now(self) -> Moment {
    _ = tasks.sleep(1ms)
    Clock.now()
  }

  fn lookup(self, key: Text) -> List<Toll> {
    List.filled(if key == "tolls" { 1000 } else { 0 }, Toll {})
  }
}

locked port FareRing = shadow.Ring<Fares>

fn ints(bytes: Int) -> List<Int> { List.filled(bytes / 8, bytes) }

fn look_up_tolls(trip: Trip, edit inputs: any Inputs<Fares>) {
  _ = inputs.lookup("base")
  for _ in 0..trip.tolls / 1000 { _ = inputs.lookup("tolls") }
}

fn live_fare(trip: Trip, edit inputs: any Inputs<Fares>) -> List<Int> {
  for _ in 0..2 { _ = inputs.now() }
  look_up_tolls(trip, edit inputs)
  [250]
}

fn hoard<T: Owned>(make: fn() -> T) -> List<Int> {
  var hoarded = List<T>()
  while hoarded.size < Size.max_items() { hoarded.push(make()) }
  [hoarded.size]
}

fn descend(depth: Int) -> Int {
  var frame = [depth; 1000]
  frame[depth % 1000] += 1
  if depth < 0 { 0 } else { frame[descend(depth + 1) % 1000] }
}

// It may get either clock reading, so it's replayed while an earlier answer is held.
fn new_fare(trip: Trip, edit inputs: shadow.Replay<Fares>) -> List<Int> {
  _ = inputs.now()
  look_up_tolls(trip, edit inputs)
  match trip.greed {
    :modest => [min(ints(trip.memory / 2).sum(), 250)]
    :lists => hoard(() => ints(trip.memory / 5))
    :one_list => hoard(() => trip.memory)
    :boxes => hoard(() => List.filled_by(1000, n => Box.of(n)))
    :frozen => hoard(() => Frozen.of(ints(10_000)))
    :stack => ints(trip.memory / 2) + [descend(0)]
    :answer => ints(trip.memory * 2 / 5)
    :keys => List.filled_by(1000, n => inputs.lookup("{n}".pad_end(trip.memory / 3)).size)
  }
}

fn any_key(_key: Text) -> Bool { true }

data Wrong { what: Text }

type Tally { blamed: Int = 0 }
fn Tally.blame(edit self) { @blamed += 1 }
fn Tally.total(self) -> Int { @blamed }
locked port Modest = Tally { blame, total }

// The last trip's record nearly fills the ring.
fn serve_trips(memory: Int, capacity: Int) {
  var leader = shadow.Leader.new(FareRing, Fares {})
  for greed in Greed.all {
    for tolls in [0, capacity / 3, capacity * 9 / 10] {
      _ = leader.serve(FareRing, Trip { greed, memory, tolls }, live_fare)
      while FareRing.counts().pending > 0 and tasks.sleep(1ms) is :woke {
        _ = tasks.isolated(() => ints(40 << 20).sum()) catch tasks.StopReport(_) {
          fail Wrong { what: "a caller lost its answer beside {greed.name}" }
        }
      }
    }
  }

  FareRing.close()
}

fn follow_trips(limits: shadow.Limits) {
  shadow.follow_and_fetch(
    FareRing,
    shadow.Follower<Fares> { rules: shadow.Rules { may_skip_clock: true }, limits },
    new_fare,
    any_key,
    _ => [],
    divergence => {
      if divergence.trace.request.greed is :modest { Modest.blame() }
      _ = hoard(() => ints(limits.memory / 5))
    },
    _ => { _ = hoard(() => ints(limits.memory / 5)) },
  )
}

fn main() {
  [some(mib), some(kib), some(max_fetches)] = Env.args().map(arg => arg.to_int()) else {
    panic("it takes three numbers")
  }

  kept = ints(150 << 20)
  with FareRing = shadow.Ring<Fares>.new(kib << 10), Modest = Tally {} {
    cores.each(2, thread => if thread == 0 {
      serve_trips(mib << 20, kib << 10)
    } else {
      follow_trips(shadow.Limits { memory: mib << 20, max_fetches })
    })

    if Modest.total() > 0 { fail Wrong { what: "a right candidate diverged" } }
    if FareRing.counts().matching == 0 { fail Wrong { what: "nothing matched" } }
    Console.print("{FareRing.counts()}, {kept.sum()} kept")
  }
}
END
}

check_with_each_codec print_program check_program
