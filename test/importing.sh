#!/bin/sh
# A program that imports this package has to be able to release, with either kind of ring. Its
# release proves the ring's guards again, and that can fail where this project's own proofs pass.
# README's examples are such programs too, and have to print what README shows.
set -eu
work=$(mktemp -d)
trap 'rm -rf "$work"' EXIT
mkdir "$work/shadow"
cp -R README.md package.stet shadow.stet src "$work/shadow"
cd "$work"
stet new app tool empty
cd app
stet add ../shadow fares/shadow
echo '  may use tasks' >> package.stet

cat > src/main.stet <<'END'
import fares/shadow

data Echo {}

Echo is shadow.Service {
  Request = Int
  Answer = Int

  fn now(self) -> Moment { Clock.now() }

  fn lookup(self, key: Int) -> Int { key }
}

locked port Echoes = shadow.Ring<Echo>

// Each of these records takes 7 bytes.
fn replay_from(take ring: shadow.Ring<Echo>) {
  with Echoes = take ring {
    var leader = shadow.Leader.new(Echoes, Echo {})
    for request in 1..=3 { _ = leader.serve(Echoes, request, (number, edit _) => number) }
    Echoes.close()
    follower = shadow.Follower<Echo> {}
    shadow.follow(Echoes, follower, (_, edit _) => 0, found => Console.print("{found.trace.request}"))
  }
}

fn main() {
  replay_from(shadow.Ring<Echo>.new(14))
  replay_from(shadow.Ring<Echo>.new(14, when_full: :drop_oldest))
}
END

stet release
test "$(out/main | tr '\n' ' ')" = '1 2 2 3 '

# Takes the language that's named after a fence, and prints README's nth such block.
block() {
  awk -v fence="\`\`\`$1" -v n="$2" '/^```/ { on = $0 == fence && ++seen == n; next } on' ../shadow/README.md
}

prints_block() {
  stet build -o example
  block text "$1" > shown
  ./example | diff shown -
}

block stet 1 > src/main.stet
prints_block 1

{ block stet 1 | sed '/^fn try_new_fare/,/^}/d'; block stet 2; } > src/main.stet
prints_block 2
