#!/bin/sh
# A record has to hold all that the live version saw and answered, or its verdict means nothing. So
# a service whose types may lose a part as they're written mustn't compile.
set -eu
mkdir -p tmp
program=tmp/lossy_types.stet
trap 'rm -f $program' EXIT
status=0

# Takes a codec, and the types of the request, the key, the value and the answer.
check_service() {
  case $1 in
    packed) codec_line='fn shadow_codec() -> shadow.Codec<Fares> { shadow.packed_codec() }' ;;
    default) codec_line='' ;;
  esac

  # A line that skips a field for Packable may be refused even if nothing uses its type.
  case $* in
    *Tipped*) packable=', shadow.Packable' ;;
    *) packable='' ;;
  esac

  cat > $program <<END
import bytes { Bytes }
import half
import json { Json }
import shadow
import time
import uuid

data Fare { total: Int, tip: Int = 0 }
Fare is Bytes, Json { skip tip }

type Rounded { cents: Int }
Rounded is Bytes, Json
Rounded is StandIn {
  fn stand_in(self) -> Int { @cents / 100 }
  fn from_stand_in(take dollars: Int) -> Rounded? { Rounded { cents: dollars * 100 } }
}

// The packed codec can reach the parts of these two by itself.
data Tipped { total: Int, tip: Int = 0 }
Tipped is Bytes$packable { skip tip }

data Quote { cents: Int, surge: F64 }
Quote is Bytes
Quote is StandIn {
  fn stand_in(self) -> (Int, F64) { (@cents / 100, @surge) }
  fn from_stand_in(take parts: (Int, F64)) -> Quote? { Quote { cents: parts.0 * 100, surge: parts.1 } }
}

data Older is Json { rest: bytes.Unknown }

type Exact { cents: Int }
Exact is Bytes
Exact is StandIn {
  is_lossless = true
  fn stand_in(self) -> Int { @cents }
  fn from_stand_in(take cents: Int) -> Exact? { Exact { cents } }
}

// Its own stand-in loses nothing, but holds a type that does.
type Receipt { fare: Fare }
Receipt is Bytes
Receipt is StandIn {
  is_lossless = true
  fn stand_in(self) -> Fare { @fare }
  fn from_stand_in(take fare: Fare) -> Receipt? { Receipt { fare } }
}

data Fares {}
Fares is shadow.Service {
  Request = $2
  Key = $3
  Value = $4
  Answer = $5
  $codec_line
  fn now(self) -> Moment { Clock.now() }
  fn lookup(self, _key: $3) -> $4 { panic("it's never run") }
}

locked port FareRing = shadow.Ring<Fares>

fn main() {
  with FareRing = shadow.Ring<Fares>.new(1000) { _ = shadow.Leader.new(FareRing, Fares {}) }
}
END
  stet check $program 2>&1
}

# Takes what the error has to say, and then the service.
refuses() {
  reason=$1
  shift
  if output=$(check_service "$@"); then
    echo "It compiled: $*"
    status=1
  elif ! echo "$output" | grep -q "$reason"; then
    echo "It didn't say \"$reason\" for $*: $output"
    status=1
  fi
}

accepts() {
  if ! output=$(check_service "$@"); then
    echo "It didn't compile: $*: $output"
    status=1
  fi
}

for codec in default packed; do
  refuses 'Fare skips' $codec Fare Int Int Int
  refuses 'Rounded has a stand-in' $codec Int Rounded Int Int
  refuses 'Rounded has a stand-in' $codec Int Int 'Map<Int, Rounded>' Int
  refuses 'Fare skips' $codec Int Int Int '(Exact, List<Fare?>)'
  refuses 'Fare skips' $codec Int Int Receipt Int
  refuses 'Rounded has a stand-in' $codec Int Int Int 'json.AsText<Rounded>'
  refuses 'Tipped skips' $codec Int Text Int Tipped
  refuses 'Tipped skips' $codec Int Text 'List<Tipped>' Int
  refuses 'Quote has a stand-in' $codec Int Text Int Quote
  refuses json.RawJson $codec Int Text Text json.RawJson
  refuses json.RawJson $codec Int Text json.RawJson Int
  refuses half.F16 $codec Int half.F16 Int half.F16
  refuses half.BF16 $codec 'List<half.BF16>' Int Int Int
  refuses 'Older has a bytes.Unknown' $codec Int Int 'json.AsText<Older>' Int
  refuses 'optional of an optional' $codec Int Text 'List<Int??>' Int
  accepts $codec '(uuid.Uuid, time.Date)' Exact 'Deque<F64>' 'json.AsText<List<Int>>'
done

exit $status
