#!/bin/sh
# A record has to hold all that the live version saw and answered, or its verdict means nothing. So
# a service whose types may lose a part as they're written mustn't compile.
set -eu
mkdir -p tmp
program=tmp/lossy_types.stet
trap 'rm -f $program' EXIT

# The candidate forgets the tip, which isn't recorded.
cat > $program <<END
import bytes { Bytes }
import shadow

data Fare { total: Int, tip: Int = 0 }
Fare is Bytes { skip tip }

data Fares {}
Fares is shadow.Service {
  Request = Int
  Answer = Fare
  fn now(self) -> Moment { Clock.now() }
  fn lookup(self, key: Int) -> Int { key }
}

locked port FareRing = shadow.Ring<Fares>

fn main() {
  with FareRing = shadow.Ring<Fares>.new(1000) {
    var leader = shadow.Leader.new(FareRing, Fares {})
    _ = leader.serve(FareRing, 900, (total, edit _) => Fare { total, tip: 200 })
    FareRing.close()
    shadow.follow(FareRing, shadow.Follower<Fares> {}, (total, edit _) => Fare { total }, _ => {})
    Console.print("{FareRing.counts()}")
  }
}
END
output=$(stet run $program 2>&1) || true
case $output in
  *"Fare skips"*) ;;
  *) echo "A fare with a skipped field wasn't refused: $output"; exit 1 ;;
esac
