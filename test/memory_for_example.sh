#!/bin/sh
# With the memory free that README asks for in its example, every caller gets its answer. Each
# request is a unit of work that can be stopped, as a server's is.
set -eu
. test/helpers/scripts.sh

free=$(readme_figure 'MiB free')

# Takes a program, its candidate, the MiB that it keeps and its limit, and what it has to print.
prints() {
  printed=$(STET_MEMORY=$4M "$1" "$2" "$3" 2> "$1.log" | tr '\n' ' ')
  if ! echo "$printed" | grep -q "^$5"; then
    echo "$1 with the $2 candidate, $3 MiB kept and a limit of $4 printed: $printed"
    return 1
  fi
}

# Takes a program, the MiB that it keeps, and the limit that it needs with no follower.
check_fares() {
  prints "$1" absent "$2" "$3" '500 answered 0 matching, 0 diverging'
  prints "$1" right "$2" $(($3 + free)) '500 answered [1-9][0-9]* matching, 0 diverging'
  prints "$1" hoarding "$2" $(($3 + free)) '500 answered 0 matching, [1-9][0-9]* diverging'
}

check_program() {
  check_fares "$1" 0 56
  check_fares "$1" 150 240
}

print_program() {
  cat <<END
import cores
import shadow
import tasks
import /test/helpers/trouble { hoard_lists }

const ints_in_mib = 1 << 17

data Fares {}

Fares is shadow.Service {
  Request = Int
  Key = Text
  Value = Int
  Answer = Int
  $1
  fn now(self) -> Moment { Clock.now() }
  fn lookup(self, key: Text) -> Int { if key == "base" { 250 } else { 120 } }
}

locked port FareRing = shadow.Ring<Fares>

fn live_fare(km: Int, edit inputs: any shadow.Inputs<Fares>) -> Int {
  lists = List.filled_by(40, n => List.filled(ints_in_mib, n + km))
  inputs.lookup("base") + inputs.lookup("per_km") * km + lists.sum(list => list.sum())
}

fn is_answered(km: Int) -> Bool {
  tasks.isolated(() => {
    var leader = shadow.Leader.new(FareRing, Fares {})
    leader.serve(FareRing, km, live_fare) > 0
  }) catch tasks.StopReport(_) {
    false
  }
}

fn main() {
  [candidate, kept_mib] = Env.args() else panic("it takes two arguments")
  kept = List.filled((kept_mib.to_int() else panic("it's a number")) * ints_in_mib, 1)
  hoards = candidate == "hoarding"
  has_follower = candidate != "absent"
  with FareRing = shadow.Ring<Fares>.new(1 << 20) {
    cores.each(2, thread => if thread == 0 {
      var answered = 0
      for km in 1..=500 {
        if is_answered(km) { answered += 1 }
        _ = tasks.sleep(2ms)
      }

      FareRing.close()
      Console.print("{answered} answered")
    } else if has_follower {
      shadow.follow(
        FareRing,
        shadow.Follower<Fares> { drain_time: 0s },
        (km, edit inputs) => if hoards { hoard_lists(1 << 20, ints_in_mib) } else { live_fare(km, edit inputs) },
        _ => {},
      )
    })

    counts = FareRing.counts()
    Console.print("{counts.matching} matching, {counts.diverging} diverging, {kept.sum()} kept")
  }
}
END
}

check_with_each_codec print_program check_program
