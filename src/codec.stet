// How a service's values are written in a record, read back and recognized there.

import bytes { Bytes }
import format

pub trait Codec<T> {
  // Writes `value` from `at` on, and returns where it ends, or none if it's nested too deeply. The
  // buffer grows if it has to, even to reach `at`, and whatever it held from there on is lost.
  put(value: T, edit buffer: List<u8>, at: Size) -> Size? uses nothing

  // Reads the value at `at`, and moves `at` past it.
  get(input: [u8], edit at: Size) -> T? uses nothing

  // Fills `scratch` with what `end_if_written` needs, which saves redoing that for each position.
  prepare(value: T, edit scratch: List<u8>) uses nothing

  // If `at` has what `put` writes for `value`, returns where that ends.
  end_if_written(value: T, scratch: [u8], input: [u8], at: Size) -> Size? uses nothing

  // Every value reads back as it was, so two that are written alike are the same.
  const is_lossless: Bool
}

// Stet's binary format, which suits every service.
pub data BytesCodec {}

pub BytesCodec is Codec<any Bytes<bytes.Anywhere> + Owned> {
  is_lossless = is_written_by_parts(bytes.layout<T, bytes.Anywhere>)

  inline fn put(value: T, edit buffer: List<u8>, at: Size) -> Size? {
    buffer.truncate(at)
    while buffer.size < at { buffer.push(0) }
    bytes.encode_deep_to(value, edit buffer) catch _ { return none }
    buffer.size
  }

  inline fn get(input: [u8], edit at: Size) -> T? {
    var end: Int = at
    value = bytes.try_decode_at<T>(input, edit end)
    at = end
    value
  }

  inline fn prepare(value: T, edit scratch: List<u8>) {
    scratch.clear()
    bytes.encode_deep_to(value, edit scratch) catch _ {}  // That leaves it empty.
  }

  inline fn end_if_written(_value: T, scratch: [u8], input: [u8], at: Size) -> Size? {
    if not scratch.is_empty() and input.slice(at, at + scratch.size) == scratch {
      at + scratch.size
    } else {
      none
    }
  }
}

// A type's own code for reading it may refuse or change a value.
fn is_written_by_parts(layout: format.Layout) -> Bool {
  is_standard(layout.root) and layout.types.all(declared => match declared.laid {
    :record(record) => record.skipped.is_empty() and declared.laid.parts().all(is_standard)
    :variant(_) | :wrapper(_, _, _) => declared.laid.parts().all(is_standard)
    else => false
  })
}

// allow(may-not-terminate): it walks a type, and stops at the names of declared ones.
fn is_standard(written: format.Written) -> Bool {
  written is not :by_hand(_) | :json_text(_) | :anything | :unknown
    and written.parts().all(is_standard)
}

// A codec is one for several types, and these say which is meant.

pub fn is_lossless<C: Codec<T>, T>() -> Bool { C.is_lossless }

pub inline fn put<C: Codec<T>, T>(value: T, edit buffer: List<u8>, at: Size) -> Size? {
  C.put(value, edit buffer, at)
}

pub inline fn get<C: Codec<T>, T>(input: [u8], edit at: Size) -> T? { C.get(input, edit at) }

pub inline fn prepare<C: Codec<T>, T>(value: T, edit scratch: List<u8>) {
  if C.is_lossless { C.prepare(value, edit scratch) }
}

// If `value` is at `at`, returns where it ends. Call `prepare` first. This may miss an equal value
// that's written differently, as 0.0 and -0.0 are.
pub inline fn end_if_same<C: Codec<T>, T: Equal + Bytes<bytes.Anywhere>>(
  value: T,
  scratch: [u8],
  input: [u8],
  at: Size,
) -> Size? {
  if C.is_lossless { return try C.end_if_written(value, scratch, input, at) }

  var end: Size = at
  if is_same(value, try C.get(input, edit end)) { end } else { none }
}

// A value that holds a NaN isn't `==` to itself, so its bytes are compared. Bytes won't do for the
// rest, since equal Maps may be written in different orders.
pub fn is_same<T: Equal + Bytes<bytes.Anywhere>>(a: T, b: T) -> Bool {
  a == b or (a != a and bytes.encode(a) == bytes.encode(b))
}
