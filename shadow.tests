import bytes { Bytes }
import cores
import sim
import ./src/helpers { Doubles, sum_of_lookups }

// A lookup waits, so that the leader's requests overlap.
data SlowDoubles {}

SlowDoubles is Service {
  Request = Int
  Answer = Int

  fn now(self) -> Moment { Clock.now() }

  fn lookup(self, key: Int) -> Int {
    _ = tasks.sleep(1ms)
    key * 2
  }
}

locked port Shadowed = Ring<Doubles>
locked port Overlapping = Ring<SlowDoubles>

type Reported { requests: List<Int> = [] }

fn Reported.add(edit self, request: Int) { @requests.push(request) }

fn Reported.all(self) -> List<Int> { @requests }

locked port Reports = Reported { add, all }

fn live(request: Int, edit inputs: any Inputs<SlowDoubles>) -> Int {
  _ = inputs.now()
  inputs.lookup(request) + inputs.lookup(1)
}

fn wrong_when_odd(request: Int, edit inputs: any Inputs<SlowDoubles>) -> Int {
  live(request, edit inputs) + request % 2
}

test "overlapping requests on several threads get live answers, and are each counted once" {
  capacity = each(50, 1000)
  when_full = each(WhenFull.all)
  simulate(
    only: [],
    () => with Overlapping = Ring<SlowDoubles>.new(capacity, when_full), Reports = Reported {} {
      cores.each(3, thread => if thread == 2 {
        follow(
          Overlapping,
          Follower<SlowDoubles> {},
          wrong_when_odd,
          found => Reports.add(found.trace.request),
        )
      } else {
        tasks.each_index(3, task => {
          var own = Leader.new(Overlapping, SlowDoubles {})
          for turn in 0..2 {
            request = thread * 6 + task * 2 + turn
            expect own.serve(Overlapping, request, live) == request * 2 + 2
          }
        })

        if Overlapping.counts().finished == 12 { Overlapping.close() }
      })

      totals = Overlapping.counts()
      reported = Reports.all()
      expect totals.finished == 12 and totals.pending == 0
      expect totals.matching + totals.diverging + totals.skipped.ring_full == 12
      expect reported.all(request => request % 2 == 1)
      expect reported.size == totals.diverging and Set.of(reported).size == reported.size
      if capacity == 1000 { expect totals.matching == 6 and totals.diverging == 6 }
    },
  )
}

fn serve_burst(count: Int) {
  var own = Leader.new(Shadowed, Doubles {})
  for _ in 0..count { expect own.serve(Shadowed, 2, sum_of_lookups) == 6 }
}

// Runs `lead` beside a follower that finds no difference.
fn shadow_faithfully<E: Copy>(lead: concurrent fn() fails E) fails E {
  cores.each(2, thread => if thread == 0 {
    lead()
    Shadowed.close()
  } else {
    follow(Shadowed, Follower<Doubles> {}, sum_of_lookups, _ => {})
  })
}

test "the follower catches up once the ring is closed" {
  with Shadowed = Ring<Doubles>.new(10_000) {
    shadow_faithfully(() => serve_burst(500))
    expect Shadowed.counts() == Counts { finished: 500, matching: 500 }
  }
}

test "a stuck follower holds up neither the leader nor a shutdown" {
  sim.set_max_delay(0ms)
  start = Clock.monotonic()

  // The ring holds three of these requests.
  with Shadowed = Ring<Doubles>.new(40) {
    cores.each(2, thread => if thread == 0 {
      serve_burst(1)
      _ = tasks.sleep(1s)
      before = Clock.monotonic()
      serve_burst(99)
      expect Clock.monotonic() - before < 1ms
      Shadowed.close()
    } else {
      follow(Shadowed, Follower<Doubles> {}, (_, edit _) => 0, _ => { _ = tasks.sleep(1h) })
    })

    expect Shadowed.counts()
      == Counts { finished: 100, diverging: 1, skipped: Skipped { ring_full: 96, closed: 3 } }
  }

  expect Clock.monotonic() - start < 7s
}

data Refused {}

test "a failure of the leader's thread stops the follower, and leaves nothing pending" {
  with Shadowed = Ring<Doubles>.new(1000) {
    expect shadow_faithfully(() => {
      serve_burst(3)
      fail Refused {}
    }) fails Refused {}

    expect Shadowed.counts() is Counts { finished: 3, pending: 0, .. }
  }
}

test "a live request that panics isn't counted, and leaves nothing in the ring" {
  sim.allow_panics(1)
  with Shadowed = Ring<Doubles>.new(1000) {
    shadow_faithfully(() => {
      expect tasks.isolated(() => {
        var own = Leader.new(Shadowed, Doubles {})
        own.serve(Shadowed, 0, (key, edit inputs) => 1 / inputs.lookup(key))
      }) fails tasks.StopReport { .. }

      serve_burst(1)
    })

    expect Shadowed.counts() == Counts { finished: 1, matching: 1 }
  }
}

// Its values can nest too deeply to write, or fail to read back.
type Awkward = end | inside(Awkward) | lossy(Lossy)
type Lossy {}

Awkward is Bytes

Lossy is StandIn {
  is_lossless = true

  fn stand_in(self) -> Int { 0 }

  fn from_stand_in(take _number: Int) -> Lossy? { none }
}

data AwkwardService {}

AwkwardService is Service {
  Request = Awkward
  Answer = Int

  fn now(self) -> Moment { Clock.now() }

  fn lookup(self, key: Int) -> Int { key }
}

locked port Awkwards = Ring<AwkwardService>

test "a request that can't be written or read back is answered, and skipped" {
  var deep = Awkward.end
  for _ in 0..300 { deep = :inside(deep) }

  with Awkwards = Ring<AwkwardService>.new(10_000) {
    var own = Leader.new(Awkwards, AwkwardService {})
    for request in [deep, :lossy(Lossy {}), :end] {
      expect own.serve(Awkwards, request, (_, edit _) => 7) == 7
    }

    Awkwards.close()
    follow(Awkwards, Follower<AwkwardService> {}, (_, edit _) => 7, _ => {})
    expect Awkwards.counts()
      == Counts { finished: 3, matching: 1, skipped: Skipped { too_large: 1, unreadable: 1 } }
  }
}

// Only an empty one reads back.
data Losses is Bytes { items: List<Lossy> }

fn losses(count: Int) -> Losses { Losses { items: List.filled(count, Lossy {}) } }

data AwkwardLookups {}

AwkwardLookups is Service {
  Request = Int
  Answer = Losses

  fn now(self) -> Moment { Clock.now() }

  fn lookup(self, key: (Int, Losses)) -> Losses { losses(key.0) }
}

locked port Unreadable = Ring<AwkwardLookups>

fn awkward_answer(request: Int, edit inputs: any Inputs<AwkwardLookups>) -> Losses {
  _ = inputs.lookup((0, losses(Int(request == 1))))
  losses(Int(request == 2))
}

fn has_losses(key: (Int, Losses)) -> Bool { key.0 > 0 }

test "a key, an answer or an unused value that doesn't read back is never a match" {
  with Unreadable = Ring<AwkwardLookups>.new(1000) {
    var own = Leader.new(Unreadable, AwkwardLookups {})
    for number in 0..4 {
      _ = own.serve(Unreadable, number, (request, edit inputs) => {
        if request == 3 { _ = inputs.lookup((1, losses(0))) }
        awkward_answer(request, edit inputs)
      })
    }

    Unreadable.close()
    follow(
      Unreadable,
      Follower<AwkwardLookups> { rules: Rules { may_skip: has_losses } },
      awkward_answer,
      _ => {},
    )
    expect Unreadable.counts()
      == Counts { finished: 4, matching: 1, skipped: Skipped { unreadable: 3 } }
  }
}

// It works out each share again as it's read, which divides by zero if nobody is paying.
type Split { people: Int, percent_each: Int }

fn split_among(people: Int) -> Split {
  Split { people, percent_each: if people == 0 { 0 } else { 100 / people } }
}

Split is Bytes

Split is StandIn {
  is_lossless = true

  fn stand_in(self) -> Int { @people }

  fn from_stand_in(take people: Int) -> Split? { Split { people, percent_each: 100 / people } }
}

locked port Splits = Ring<Echo<Split>>

test "a type that panics as it's read back doesn't take the leader down" {
  sim.allow_panics(2)
  with Splits = Ring<Echo<Split>>.new(1000) {
    cores.each(2, thread => if thread == 0 {
      var own = Leader.new(Splits, Echo<Split> {})
      for people in [0, 2] {
        request = split_among(people)
        expect own.serve(Splits, request, (split, edit _) => split) == request
        _ = tasks.sleep(1s)
      }

      Splits.close()
    } else {
      follow(Splits, Follower<Echo<Split>> {}, (split, edit _) => split, _ => {})
    })

    expect Splits.counts()
      == Counts { finished: 2, matching: 1, skipped: Skipped { unreadable: 1 } }
  }
}

// It knows no more of T than that it's Bytes, so Service mustn't ask for more.
data Echo<T> {}

Echo<T: Owned + Copy + Equal + Bytes<bytes.Anywhere>> is Service {
  Request = T
  Answer = T

  fn now(self) -> Moment { Clock.now() }

  fn lookup(self, key: T) -> T { key }
}

locked port Echoes = Ring<Echo<Text>>

fn echo(request: Text, edit inputs: any Inputs<Echo<Text>>) -> Text { inputs.lookup(request) }

test "a generic service is shadowed, with lookups of every size" {
  with Echoes = Ring<Echo<Text>>.new(100_000) {
    var own = Leader.new(Echoes, Echo<Text> {})
    for size in 0..150 { _ = own.serve(Echoes, "a".repeat(size), echo) }
    Echoes.close()
    follow(Echoes, Follower<Echo<Text>> {}, echo, _ => {})
    expect Echoes.counts() == Counts { finished: 150, matching: 150 }
  }
}

type Zones = zone(Int) | group(List<Zones>)

Zones is Bytes

locked port Nested = Ring<Echo<Zones>>

test "keys, values and answers may contain themselves" {
  with Nested = Ring<Echo<Zones>>.new(1000) {
    var own = Leader.new(Nested, Echo<Zones> {})
    for request in [Zones.zone(1), :group([:zone(2)])] {
      _ = own.serve(Nested, request, (zones, edit inputs) => inputs.lookup(zones))
    }

    Nested.close()
    follow(Nested, Follower<Echo<Zones>> {}, (_, edit inputs) => inputs.lookup(:zone(1)), _ => {})
    expect Nested.counts() == Counts { finished: 2, matching: 1, diverging: 1 }
  }
}

// This asks that every type member of Service is Int, so Service mustn't gain another.
fn first_value<S: Service of Int>(numbers: S) -> Int { numbers.lookup(1) }

test "a caller may constrain all of a service's types" { expect first_value(Doubles {}) == 2 }
