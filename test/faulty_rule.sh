#!/bin/sh
# Tries a rule that panics on real threads, with long requests and each codec. It isn't part of
# threads.stet, since the claims are proved for every rule in a program, and need each to return.
set -eu
. test/helpers/scripts.sh

expected='3: undecided because a rule panicked
70000: undecided because a rule panicked
4: the candidate panicked
5000: the candidate panicked
5 finished: 1 matching, 2 diverging, 2 skipped, 0 pending'

check_program() {
  printed=$("$1" 2> "$1.log") || cat "$1.log"
  if [ "$printed" != "$expected" ]; then
    printf '%s printed:\n%s\n' "$1" "$printed"
    return 1
  fi
}

print_program() {
  cat <<END
import cores
import shadow

data Squares {}

Squares is shadow.Service {
  Request = Int
  Key = Int
  Value = Int
  Answer = Int
  $1
  fn now(self) -> Moment { Clock.now() }
  fn lookup(self, key: Int) -> Int { key * key }
}

locked port Shadowed = shadow.Ring<Squares>

fn live(count: Int, edit inputs: any shadow.Inputs<Squares>) -> Int {
  var sum = 0
  for key in 1..=count { sum += inputs.lookup(key) }
  sum
}

// It either panics by itself after the live calls, or makes them in reverse.
fn candidate(count: Int, edit inputs: any shadow.Inputs<Squares>) -> Int {
  if count is 4 | 5000 {
    _ = live(count, edit inputs)
    panic("the candidate is broken on purpose")
  }

  var sum = 0
  for key in reverse 1..count + 1 { sum += inputs.lookup(key) }
  sum
}

fn are_faultily_different(a: Int, b: Int) -> Bool {
  if max(a, b) > 2 { panic("the rule is broken on purpose") }
  a != b
}

fn main() {
  with Shadowed = shadow.Ring<Squares>.new(4 << 20) {
    cores.each(2, thread => if thread == 0 {
      var leader = shadow.Leader.new(Shadowed, Squares {})
      for count in [2, 3, 70_000, 4, 5000] { _ = leader.serve(Shadowed, count, live) }
      Shadowed.close()
    } else {
      rules = shadow.Rules<Squares> { are_independent: are_faultily_different }
      shadow.follow(
        Shadowed,
        shadow.Follower<Squares> { rules, drain_time: forever },
        candidate,
        divergence => Console.print("{divergence}"),
        undecided => Console.print("{undecided}"),
      )
    })

    Console.print("{Shadowed.counts()}")
  }
}
END
}

check_with_each_codec print_program check_program
