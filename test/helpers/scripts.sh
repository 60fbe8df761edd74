# What the scripts in test/ share. They source this from the project's folder.

# A script's own files begin with this, and are removed when it ends.
scratch=tmp/$(basename "$0" .sh)
mkdir -p tmp
trap 'set +f; rm -rf "$scratch"*' EXIT

# With this line, a service uses the packed codec. With none, it uses the default one.
packed_line='fn shadow_codec() -> shadow.Codec<Self> { shadow.packed_codec() }'

# Takes a function that prints a program, given the line for its service's codec, and one that checks
# the built program, given its path. The two codecs are tried side by side.
check_with_each_codec() {
  build_and_check "$1" "$2" "${scratch}_default" '' &
  default=$!
  build_and_check "$1" "$2" "${scratch}_packed" "$packed_line" &
  packed=$!
  status=0
  wait $default || status=1
  wait $packed || status=1
  return $status
}

build_and_check() {
  "$1" "$4" > "$3.stet"
  stet build "$3.stet" -o "$3"
  "$2" "$3"
}

# Takes the words that follow one of README's numbers, and prints that number.
readme_figure() {
  sed -n "s/.* \([0-9][0-9]*\) $1.*/\1/p" README.md | grep . && return
  echo "README.md has no number before \"$1\"" >&2
  return 1
}

# Takes a name, the line for its codec, and the types of the request, the key, the value and the
# answer. The service is only for compiling.
print_service() {
  cat <<SERVICE
data $1 {}
$1 is shadow.Service {
  Request = $3
  Key = $4
  Value = $5
  Answer = $6
  $2
  fn now(self) -> Moment { Clock.now() }
  fn lookup(self, _key: $4) -> $5 { panic("it's never run") }
}
SERVICE
}

# Declares a type whose stand-in is accepted, since it says that it loses nothing.
exact_type='type Exact is Bytes { cents: Int }
Exact is StandIn {
  is_lossless = true
  fn stand_in(self) -> Int { @cents }
  fn from_stand_in(take cents: Int) -> Exact? { Exact { cents } }
}'
