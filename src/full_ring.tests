// Follows requests through a ring that's full, from their leaders to their reports, with each
// codec.

import bytes { Bytes }
import cores
import shadow { Counts, Follower, Inputs, Leader, Ring, Service, Skipped, WhenFull }
import sim
import tasks
import ./byte_ring { block_size }
import ./helpers { record_of }
import ./service { Codec, bytes_codec }
import ./trace { RecordWriter, Trace }

// Its padding decides how large its record is. The number has a fixed width in both codecs.
data Trip is Bytes { digits: Text, padding: Text }

fn Trip.number(self) -> Int { @digits.to_int() else panic("a trip has a number") }

data Fares<packing> { delay: Duration = 0s }

Fares<packing> is Service {
  Request = Trip
  Key = Text
  Value = Int
  Answer = Int

  fn shadow_codec() -> Codec<Fares<packing>> {
    if packing == 1 { shadow.packed_codec() } else { bytes_codec() }
  }

  fn now(self) -> Moment { Clock.now() }

  fn lookup(self, _key: Text) -> Int {
    if @delay > 0s { _ = tasks.sleep(@delay) }
    250
  }
}

locked port Unpacked = Ring<Fares<0>>
locked port Packed = Ring<Fares<1>>

fn live_fare<packing>(_trip: Trip, edit inputs: any Inputs<Fares<packing>>) -> Int {
  inputs.lookup("base")
}

const usual_size = 50

fn record_size<packing>(trip: Trip) -> Size {
  var writer = RecordWriter<Fares<packing>>.new(1 << 30)
  written = Trace<Fares<packing>> { request: trip, steps: [:lookup("base", 250)], answer: 250 }
  (record_of(written, edit writer) else panic("it fits")).size
}

// The padding that makes a record exactly this large.
fn padding_for<packing>(size: Size) -> Text {
  var trip = Trip { digits: "000000", padding: " ".repeat(size) }
  while record_size<packing>(trip) > size { _ = trip.padding.pop() }
  expect record_size<packing>(trip) == size
  trip.padding
}

// What the team was told: the counts, and the reports and fetches in order.
data Told { counts: Counts = Counts {}, reports: List<Int> = [], fetches: List<Text> = [] }

fn Told.add_report(edit self, number: Int) { @reports.push(number) }

fn Told.add_fetch(edit self, key: Str) { @fetches.push(key) }

fn Told.with_counts(self, counts: Counts) -> Told { Told { ..self, counts } }

locked port Team = Told { add_report, add_fetch, with_counts }

// Serves the requests with these numbers. Each lookup takes `delay`.
data Batch { first: Int, last: Int, size: Size = usual_size, delay: Duration = 0s }

fn Batch.serve<packing>(self, ring: port Ring<Fares<packing>>) {
  var leader = Leader.new(ring, Fares<packing> { delay: @delay })
  padding = padding_for<packing>(@size)
  for number in @first..=@last {
    trip = Trip { digits: number.zero_pad(6), padding }
    expect leader.serve(ring, trip, (_, edit inputs) => live_fare<packing>(trip, edit inputs))
      == 250
  }
}

type Action = serve(Batch) | overlap(Batch, Batch) | wait(Duration) | close | check(Text)

fn serve(first: Int, last: Int, size: Size = usual_size) -> Action {
  :serve(Batch { first, last, size })
}

data Trial {
  actions: List<Action>,
  capacity: shadow.Capacity = 5 * usual_size,
  // With none, the ring is made without choosing.
  when_full: WhenFull? = :drop_oldest,
  // If this is set, the candidate fetches an airport fee, which takes this long.
  fetch_time: Duration? = none,
  follows_from_start: Bool = false,
}

fn Trial.lead<packing>(self, ring: port Ring<Fares<packing>>) {
  for action in @actions {
    match action {
      :serve(batch) => batch.serve(ring)
      :overlap(early, late) => tasks.each_index(2, task => if task == 0 {
        early.serve(ring)
      } else {
        _ = tasks.sleep(early.delay / 2)
        late.serve(ring)
      })
      :wait(time) => _ = tasks.sleep(time)
      :close => ring.close()
      :check(counts) => expect "{ring.counts()}" == counts
    }
  }

  ring.close()
}

fn is_airport_fee(key: Text) -> Bool { key.starts_with("airport/") }

// The candidate is always a cent out.
fn Trial.follow<packing>(self, ring: port Ring<Fares<packing>>) {
  shadow.follow_and_fetch(
    ring,
    Follower<Fares<packing>> { drain_time: forever },
    (trip, edit inputs) => {
      fee = if @fetch_time is none { 0 } else { inputs.lookup("airport/{trip.number()}") }
      live_fare<packing>(trip, edit inputs) + fee + 1
    },
    is_airport_fee,
    key => {
      Team.add_fetch(key)
      _ = tasks.sleep(@fetch_time else panic("it fetched"))
      0
    },
    divergence => Team.add_report(divergence.trace.request.number()),
  )
}

fn Trial.run_on<packing>(self, ring: port Ring<Fares<packing>>) -> Told {
  with Team = Told {} {
    if @follows_from_start {
      cores.each(2, thread => if thread == 0 { @lead(ring) } else { @follow(ring) })
    } else {
      @lead(ring)
      @follow(ring)
    }

    Team.with_counts(ring.counts())
  }
}

fn Trial.new_ring<packing>(self) -> Ring<Fares<packing>> {
  if @when_full is some(choice) { Ring.new(@capacity, choice) } else { Ring.new(@capacity) }
}

fn Trial.run(self) -> Told {
  if each(false, true) {
    with Packed = @new_ring<1>() { @run_on(Packed) }
  } else {
    with Unpacked = @new_ring<0>() { @run_on(Unpacked) }
  }
}

fn told(reports: [Int], skipped: Skipped) -> Told {
  counts = Counts { finished: reports.size + skipped.total(), diverging: reports.size, skipped }
  Told { counts, reports }
}

fn numbers(first: Int, last: Int) -> List<Int> { List.filled_by(last - first + 1, n => first + n) }

test "a full ring keeps the newest requests only if it's made to" {
  (when_full, reports) = each<(WhenFull?, List<Int>)>(
    (:drop_oldest, [4, 5, 6, 7, 8]),
    (:drop_newest, [1, 2, 3, 4, 5]),
    (none, [1, 2, 3, 4, 5]),
  )
  counts = "8 finished: 0 matching, 0 diverging, 3 skipped, 5 pending"
  expect Trial { actions: [serve(1, 8), :check(counts)], when_full }.run()
    == told(reports, Skipped { ring_full: 3 })
}

test "a larger request drops only as many as it takes" {
  actions: List<Action> = [
    serve(1, 5),
    :check("5 finished: 0 matching, 0 diverging, 0 skipped, 5 pending"),
    serve(6, 6, size: each(2 * usual_size + 1, 3 * usual_size - 1)),
  ]

  if each(true, false) {
    expect Trial { actions }.run() == told([4, 5, 6], Skipped { ring_full: 3 })
  } else {
    expect Trial { actions: actions + [serve(7, 7)] }.run()
      == told([5, 6, 7], Skipped { ring_full: 4 })
  }
}

test "a request that fills the ring drops all the rest, and a larger one drops none" {
  (size, expected) = each(
    (5 * usual_size, told([6], Skipped { ring_full: 5 })),
    (5 * usual_size + 1, told([1, 2, 3, 4, 5], Skipped { too_large: 1 })),
  )
  expect Trial { actions: [serve(1, 5), serve(6, 6, size)] }.run() == expected
}

test "a request that finishes after the ring is closed drops none" {
  expect Trial { actions: [serve(1, 5), :close, serve(6, 6)] }.run()
    == told([1, 2, 3, 4, 5], Skipped { closed: 1 })
}

test "the oldest request is the one that finished first" {
  waiting = Batch { first: 1, last: 1, delay: 10s }
  expect Trial { actions: [:overlap(waiting, Batch { first: 2, last: 6 })] }.run()
    == told([3, 4, 5, 6, 1], Skipped { ring_full: 1 })
}

test "nothing is fetched for a request that was dropped" {
  expect Trial { actions: [serve(1, 8)], fetch_time: 1ms }.run() == Told {
    ..told([4, 5, 6, 7, 8], Skipped { ring_full: 3 }),
    fetches: ["airport/4", "airport/5", "airport/6", "airport/7", "airport/8"],
  }
}

test "a ring of many blocks keeps the last 10,000 of 100,000" {
  set_time_limit(120s)
  expect Trial { actions: [serve(1, 100_000)], capacity: 10_000 * usual_size }.run()
    == told(numbers(90_001, 100_000), Skipped { ring_full: 90_000 })
}

test "a ring that's never full drops nothing, with the follower on its own thread" {
  trial = Trial {
    actions: [serve(1, 1000)],
    capacity: 10_000 * usual_size,
    follows_from_start: true,
  }

  expect trial.run() == told(numbers(1, 1000), Skipped {})
}

// The follower takes request 1 and the start of 2, and then waits for a fetch. The rest of 2 leaves
// room for two more.
test "a request that the follower has a part of is dropped whole, and only if it has to be" {
  sim.set_max_delay(0ms)
  size = block_size * 3 / 4
  (last, reports, ring_full) =
    each<(Int, List<Int>, Size)>((4, [1, 2, 3, 4], 0), (5, [1, 3, 4, 5], 1))
  trial = Trial {
    actions: [:wait(10ms), serve(1, 2, size), :wait(100ms), serve(3, last, size)],
    capacity: 3 * size,
    fetch_time: 500ms,
    follows_from_start: true,
  }

  expect trial.run() == Told {
    ..told(reports, Skipped { ring_full }),
    fetches: reports.map(number => "airport/{number}"),
  }
}
