#!/bin/sh
# Each way for a team's own type to lose a part has to be refused by each codec, whatever holds the
# type, and whether it's in the request, the key, the value or the answer. One program has a service
# for each of those places, with a lossy type of its own, and the errors have to name every one.
set -euf
. test/helpers/scripts.sh
program=$scratch.stet
status=0

holders='Lossy Lossy? List<Lossy> [Lossy;2] (Int,Lossy) Box<Lossy> Frozen<Lossy> Deque<Lossy>
  Map<Int,Lossy> LossyRecord LossyCase LossyDistinct LossyPrivate LossyStandIn List<LossyCase?>
  (Exact,List<Lossy?>)'

declare_holder() {
  case $1 in
    LossyRecord) echo 'data LossyRecord is Bytes { held: Lossy }' ;;
    *LossyCase*) echo 'type LossyCase is Bytes = nothing | held(Lossy)' ;;
    LossyDistinct) printf 'type LossyDistinct = distinct Lossy\nLossyDistinct is Bytes\n' ;;
    LossyPrivate) echo 'type LossyPrivate is Bytes { held: Lossy }' ;;
    LossyStandIn) echo 'type LossyStandIn is Bytes { held: Lossy }
LossyStandIn is StandIn {
  is_lossless = true
  fn stand_in(self) -> Lossy { @held }
  fn from_stand_in(take held: Lossy) -> LossyStandIn? { LossyStandIn { held } }
}' ;;
  esac
}

# Takes the declaration of Lossy, and the line for the codec.
write_program() {
  printf 'import bytes { Bytes }\nimport json { Json }\nimport shadow\n%s\n' "$exact_type"
  count=0
  for holder in $holders; do
    held=$(echo "$holder" | sed 's/[,;]/& /g')
    for place in request key value answer; do
      request=Int key=Int value=Int answer=Int count=$((count + 1))
      eval "$place=\$held"
      sed "s/Lossy/Lossy$count/g" <<END
$1
$(declare_holder "$holder")
$(print_service Fares$count "$2" "$request" "$key" "$value" "$answer")
END
    done
  done

  echo 'fn main() {'
  for number in $(seq $count); do echo "  _ = Fares$number.shadow_codec()"; done
  echo '}'
}

# Takes what an error has to say after a type's name, and the declaration of Lossy.
refuses() {
  for codec_line in '' "$packed_line"; do
    write_program "$2" "$codec_line" > $program
    refused=$(stet check -v $program 2>&1 | grep 'error: refused' | grep -o "Lossy[0-9]*$1" | sort -u | wc -l)
    if [ "$refused" -ne $count ]; then
      printf '%s of %s were refused with "%s" for:\n%s\n' "$refused" $count "$codec_line" "$2"
      status=1
    fi
  done
}

tipped='data Lossy { total: Int, tip: Int = 0 }'
refuses ' skips' "$tipped
Lossy is Bytes { skip tip }"

refuses ' skips' "$tipped
Lossy is Bytes { skip tip }
Lossy is shadow.Packable"

refuses ' skips' "$tipped
Lossy is Bytes, shadow.Packable { skip tip }"

# Only the packed codec would lose this tip, but the line is no use to the other.
refuses ' skips' "$tipped
Lossy is Bytes
Lossy is shadow.Packable { skip tip }"

rounding='is StandIn {
  fn stand_in(self) -> Int { @cents / 100 }
  fn from_stand_in(take dollars: Int) -> Self? { Self { cents: dollars * 100 } }
}'

for kind in data type; do
  refuses ' has a stand-in' "$kind Lossy is Bytes { cents: Int }
Lossy $rounding"

  refuses 'Json has a stand-in' "$kind LossyJson is Json { cents: Int }
LossyJson $rounding
type Lossy = json.AsText<LossyJson>"
done

# The packed codec would keep all of this one, but a NaN in it is compared through its stand-in.
refuses ' has a stand-in' 'data Lossy is Bytes { cents: Int, surge: F64 }
Lossy is StandIn {
  fn stand_in(self) -> (Int, F64) { (@cents / 100, @surge) }
  fn from_stand_in(take parts: (Int, F64)) -> Self? { Self { cents: parts.0 * 100, surge: parts.1 } }
}'

refuses ' has a stand-in' 'type Lossy is Bytes = free | cents(Int)
Lossy is StandIn {
  fn stand_in(self) -> Bool { self is :free }
  fn from_stand_in(take is_free: Bool) -> Lossy? { if is_free { :free } else { :cents(1) } }
}'

exit $status
