type Usd = Decimal(2)
type Zone = Int where 0 <= it < 1000

data Numbers {
  flag: Bool,
  letter: Char,
  a: u8,
  b: u16,
  c: u32,
  d: u64,
  e: i8,
  f: i16,
  g: i32,
  h: Int,
}

type Sample =
  | nothing
  | numbers(Numbers)
  | floats(F32, F64)
  | times(Moment, Duration)
  | money(Usd, Zone)
  | texts(Text, List<Text>)
  | maybe(Int?, (u8, Text))
  | held(Box<Int>, Frozen<Text>)
  | others(Map<Text, Int>, Set<u8>, [Int; 2])

Sample is Bytes

fn packed_at<T: Packable + Bytes<bytes.Anywhere>>(value: T, at: Size) -> List<u8> {
  var buffer = List<u8>()
  end = coder<T>().put(value, edit buffer, at) else panic("it isn't deep")
  buffer[..end]
}

// Stet's own format is the judge of what's the same, as it tells 0.0 from -0.0.
fn check_pair<T: Packable + Bytes<bytes.Anywhere> + Equal>(value: T, other: T) {
  input = packed_at(value, 3)
  var at: Size = 3
  expect coder<T>().get(input, edit at) is some(back) and bytes.encode(back) == bytes.encode(value)
  expect at == input.size
  expect coder<T>().end_if_same(value, [], input, 3) == input.size
  if bytes.encode(other) != bytes.encode(value) {
    expect coder<T>().end_if_same(other, [], input, 3) is none
  }
}

test "a value reads back, and is told from any other" (value: Sample, other: Sample) {
  check_pair(value, other)
}

test "a value that's cut short or changed is read without a panic" (value: Sample, byte: u8) {
  input = packed_at(value, 0)
  for place in 0..min(input.size, 100) {
    var at: Size = 0, changed = copy input
    expect get_at<Sample>(input[..place], edit at) is none
    expect end_if_at(value, [], input[..place], 0) is none

    at = 0
    changed[place] = byte
    _ = get_at<Sample>(changed, edit at)
    _ = end_if_at(value, [], changed, 0)
  }
}

test "numbers at the edges of the two widths" {
  edges = [
    0,
    -1,
    (1 << 30) - 1,
    1 << 30,
    -(1 << 30),
    -(1 << 30) - 1,
    (1 << 31) - 1,
    1 << 31,
    wide_mark + 1,
    wide_mark,
    wide_mark - 1,
    1 << 32,
    Int.min_value(),
    Int.max_value(),
  ]
  for value in edges {
    for other in edges { check_pair(value, other) }
  }
}

test "an Int takes 4 bytes from -2^30 up to 2^30, and 12 beyond" {
  sizes = [-(1 << 30) - 1, -(1 << 30), (1 << 30) - 1, 1 << 30].map(n => packed_at(n, 0).size)
  expect sizes == [12, 4, 4, 12]
}

test "texts of every size are told apart by any one byte" {
  for size in 0..300 {
    text = "abcdefghijklmnopqrstuvw".repeat(14)[..size]
    check_pair(Text(text), "{text}é")
    for at in 0..min(size, 40) { check_pair(Text(text), "{text[..at]}?{text[at + 1..]}") }
  }
}

test "lists on both sides of a long count" {
  size = each(253..258)
  check_pair(List.filled(size, 7), List.filled(size + 1, 7))
}

data Empty is Bytes {}

test "a value may take no bytes" { check_pair(Empty {}, Empty {}) }

type Chain = end | link(Chain)

Chain is Bytes

test "a part that's too deep for Stet's format isn't written" {
  var chain = Chain.end, buffer = List<u8>()
  for _ in 0..300 { chain = :link(chain) }
  expect coder<Map<Int, Chain>>().put(Map.of_pairs([(1, chain)]), edit buffer, 0) is none
}

test "a key and its value read back, wherever the buffer has to grow" {
  var buffer = List.filled(each(0..20), u8(0)), at: Size = 2
  end = put_both_at(Text("bridge"), 7, edit buffer, 2)
  expect get_at<(Text, Int)>(buffer, edit at) == ("bridge", 7) and end == at
}

// It's packed by hand, and only an even number reads back.
data Even is Bytes { number: Int }

Even is Packable {
  is_lossless = false

  fn pack(self, edit out: [u8], at: Size) -> Size { @number.pack(edit out, at) }

  fn unpack(input: [u8], edit at: Size) -> Even? {
    number = try unpack_int(input, edit at)
    if number % 2 == 0 { Even { number } } else { none }
  }

  fn end_if_packed(self, input: [u8], at: Size) -> Size? { @number.end_if_packed(input, at) }
}

test "a Packable that says it isn't lossless is read back before it's compared" {
  number = each(1, 2)
  evens: List<Even> = [Even { number }]
  end = coder<List<Even>>().end_if_same(evens, [], packed_at(evens, 0), 0)
  expect (end is none) == (number == 1)
}
