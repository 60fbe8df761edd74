// What's proved of serving and following. A claim can't name the calls of a parameter, so these are
// about a sample service, whose clock, lookups and answers may be anything. The package is generic,
// so it can't treat this one differently.

import shadow { Leader, Recorder, Ring, Service }
import ../src/framing { is_record }
import ../src/pairing { treats_repeats_alike }
import ../src/service { Inputs }

pub port World {
  now() -> Moment
  lookup(key: Int) -> Int
  answer(request: Int, time: Moment, value: Int) -> Int
}

pub data Sample {}

pub Sample is Service {
  Request = Int
  Answer = Int

  fn now(self) -> Moment { World.now() }

  fn lookup(self, key: Int) -> Int { World.lookup(key) }
}

pub locked port Shadowed = Ring<Sample>

fn live(request: Int, edit inputs: Recorder<Sample>) -> Int {
  time = inputs.now()
  World.answer(request, time, inputs.lookup(request))
}

pub fn serve(edit leader: Leader<Sample>, request: Int) -> Int {
  // The live version runs once, on the caller's request and on the real clock and lookups.
  claim World.now.calls.size == 1 and World.lookup.calls.size == 1 and World.answer.calls.size == 1
  claim before World.answer(asked, time, value) {
    asked == request and World.now returned time and World.lookup(request) returned value
  }

  // The caller gets its answer, whatever is in the ring.
  claim any World.answer returned answer { answer == result }

  // The request is offered to the ring once, and only when it has been answered.
  claim Shadowed.publish.calls.size == 1
  claim before Shadowed.publish { World.answer returned _ }

  // What's offered is one whole record, or nothing.
  claim before Shadowed.publish(record) {
    if record is some(bytes) { is_record(bytes) }
  }

  // That's all that the leader asks of the ring, and it never waits for anything else.
  claim never uses Shadowed except [Shadowed.publish]
  claim never uses tasks

  leader.serve(Shadowed, request, live)
}

fn follow() {
  // The follower never makes the one call that copies a record under the ring's lock.
  claim never uses Shadowed.publish

  // It ends by skipping whatever is still pending.
  claim Shadowed.abandon called

  follower = shadow.Follower<Sample> {}
  shadow.follow(Shadowed, follower, (request, edit inputs) => inputs.lookup(request), _ => {})
}

// The claims about the rules have this condition, which keys such as Ints always meet.
pub proof fn equal_keys_are_alike(steps: [shadow.Step<Sample>], rules: shadow.Rules<Sample>) {
  claim treats_repeats_alike(steps, rules)
}

// This makes the file a program, so that it uses the package as any other would.
fn main() {
  with Shadowed = Ring<Sample>.new(1) {
    Shadowed.close()
    follow()
  }
}
