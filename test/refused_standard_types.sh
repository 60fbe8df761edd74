#!/bin/sh
# A service mustn't compile if it names one of Stet's own types that lose a part as they're written,
# and has to if they're all kept whole. refused_own_types.sh tries the types that a team declares.
set -eu
. test/helpers/scripts.sh
program=$scratch.stet
status=0

# Takes the line for the codec, and the types of the request, the key, the value and the answer.
check_service() {
  cat > $program <<END
import bytes { Bytes }
import half
import json { Json }
import shadow
import time
import uuid

data Older is Json { rest: bytes.Unknown }

$exact_type

$(print_service Fares "$@")

locked port FareRing = shadow.Ring<Fares>

fn main() {
  with FareRing = shadow.Ring<Fares>.new(1000) { _ = shadow.Leader.new(FareRing, Fares {}) }
}
END
  stet check $program 2>&1
}

# Takes what the error has to say, and then the service.
refuses() {
  reason=$1
  shift
  if output=$(check_service "$@"); then
    echo "It compiled: $*"
    status=1
  elif ! echo "$output" | grep -q "$reason"; then
    echo "It didn't say \"$reason\" for $*: $output"
    status=1
  fi
}

accepts() {
  if ! output=$(check_service "$@"); then
    echo "It didn't compile: $*: $output"
    status=1
  fi
}

for codec_line in '' "$packed_line"; do
  refuses json.RawJson "$codec_line" Int Text Text json.RawJson
  refuses json.RawJson "$codec_line" Int Text json.RawJson Int
  refuses half.F16 "$codec_line" Int half.F16 Int half.F16
  refuses half.BF16 "$codec_line" 'List<half.BF16>' Int Int Int
  refuses 'Older has a bytes.Unknown' "$codec_line" Int Int 'json.AsText<Older>' Int
  refuses 'optional of an optional' "$codec_line" Int Text 'List<Int??>' Int
  accepts "$codec_line" '(uuid.Uuid, time.Date)' Exact 'Deque<F64>' 'json.AsText<List<Int>>'
done

exit $status
