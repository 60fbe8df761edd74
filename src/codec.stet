// How a service's values are written in a record, read back and recognized there.

import bytes { Bytes }
import format
import ./refusals { refuse_if_lossy }

pub data Coder<T> {
  // Writes a value from a position on, and returns where it ends, or none if it's nested too
  // deeply. The buffer grows if it has to, even to reach that position, and loses what it held from
  // there on.
  put: fn(T, edit List<u8>, Size) -> Size?,
  // Reads the value at a position, and moves that past it.
  get: fn([u8], edit Size) -> T?,
  // Fills a scratch buffer with what `end_if_written` needs, which saves redoing that for each
  // position.
  prepare: fn(T, edit List<u8>) = prepare_nothing,
  // Takes a value, that scratch, the input and a position. If that has what `put` writes for the
  // value, returns where it ends.
  end_if_written: fn(T, [u8], [u8], Size) -> Size?,
  // Whether two values that are written alike are sure to be the same, so that one can be
  // recognized in a record without reading it back.
  compares_by_bytes: Bool,
}

fn prepare_nothing<T>(_value: T, edit _scratch: List<u8>) {}

// If `value` is at `at`, returns where it ends. Call `prepare` first. This may miss an equal value
// that's written differently, as 0.0 and -0.0 are.
pub inline fn Coder.end_if_same<T: Owned + Equal + Bytes<bytes.Anywhere>>(
  self,
  value: T,
  scratch: [u8],
  input: [u8],
  at: Size,
) -> Size? {
  if @compares_by_bytes { return @end_if_written(value, scratch, input, at) }

  var end: Size = at
  if is_same(value, try @get(input, edit end)) { end } else { none }
}

// A value that holds a NaN isn't `==` to itself, so its bytes are compared. Bytes won't do for the
// rest, since equal Maps may be written in different orders.
pub fn is_same<T: Equal + Bytes<bytes.Anywhere>>(a: T, b: T) -> Bool {
  a == b or (a != a and is_written_alike(a, b))
}

pub fn is_written_alike<T: Bytes<bytes.Anywhere>>(a: T, b: T) -> Bool {
  encoded(a) is some(run) and encoded(b) == run
}

// Returns none if `value` is nested too deeply. `bytes.encode` would refuse, at build time, every
// service that has a recursive type.
pub fn encoded(value: any Bytes<bytes.Anywhere>) -> List<u8>? {
  var run = List<u8>()
  bytes.encode_deep_to(value, edit run) catch _ { return none }
  run
}

// Uses Stet's binary format, which suits every service.
pub fn bytes_coder<T: Owned + Bytes<bytes.Anywhere>>() -> Coder<T> {
  refuse_if_lossy<T>()
  Coder {
    put: encode_at,
    get: decode_at,
    prepare: encode_scratch,
    end_if_written: end_if_scratch,
    compares_by_bytes: is_written_by_parts<T>,
  }
}

// Whether Stet's binary format writes all of T with no code of a type's own. Such code may refuse
// or change a value as it's read, even in a stand-in that says that it's lossless.
pub const is_written_by_parts<T: Bytes<bytes.Anywhere>>: Bool =
  has_only_standard_parts(bytes.layout<T, bytes.Anywhere>)

inline fn encode_at<T: Bytes<bytes.Anywhere>>(value: T, edit buffer: List<u8>, at: Size) -> Size? {
  buffer.truncate(at)
  while buffer.size < at { buffer.push(0) }
  bytes.encode_deep_to(value, edit buffer) catch _ { return none }
  buffer.size
}

pub inline fn encode_both_at<A: Bytes<bytes.Anywhere>, B: Bytes<bytes.Anywhere>>(
  first: A,
  second: B,
  edit buffer: List<u8>,
  at: Size,
) -> Size? {
  _ = try encode_at(first, edit buffer, at)
  bytes.encode_deep_to(second, edit buffer) catch _ { return none }
  buffer.size
}

inline fn decode_at<T: Owned + Bytes<bytes.Anywhere>>(input: [u8], edit at: Size) -> T? {
  var end: Int = at
  value = bytes.try_decode_at<T>(input, edit end)
  at = end
  value
}

inline fn encode_scratch<T: Bytes<bytes.Anywhere>>(value: T, edit scratch: List<u8>) {
  scratch.clear()
  bytes.encode_deep_to(value, edit scratch) catch _ {}  // That leaves it empty.
}

inline fn end_if_scratch<T>(_value: T, scratch: [u8], input: [u8], at: Size) -> Size? {
  end = at + scratch.size
  if not scratch.is_empty() and input.slice(at, end) == scratch { end } else { none }
}

fn has_only_standard_parts(layout: format.Layout) -> Bool {
  is_standard(layout.root) and layout.types.all(declared => match declared.laid {
    :record(_) | :variant(_) | :wrapper(_, _, _) => declared.laid.parts().all(is_standard)
    else => false
  })
}

// allow(may-not-terminate): it walks a type, and stops at the names of declared ones.
fn is_standard(written: format.Written) -> Bool {
  written is not :by_hand(_) | :json_text(_) | :anything | :unknown
    and written.parts().all(is_standard)
}
