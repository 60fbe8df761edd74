// A codec that's over twice as quick as Stet's binary format. A record never leaves the
// process, so it needs no names or kinds, and most numbers can have a fixed width.

import bytes { Bytes }
import ./codec { Coder, encoded, is_written_by_parts }
import ./fixed { Fixed }
import ./refusals { refuse_if_lossy, refuse_if_recursive, refuse_skipping }
import ./service { Codec, Service }

pub fn packed_codec<S: Service of Packable>() -> Codec<S> {
  Codec {
    request: coder(),
    clock: coder(),
    key: coder(),
    value: coder(),
    answer: coder(),
    put_lookup: put_both_at,
  }
}

fn coder<T: Packable + Bytes<bytes.Anywhere>>() -> Coder<T> {
  // However T is packed, the follower uses Stet's format to compare values that hold a NaN, and the
  // values of repeated lookups.
  refuse_if_lossy<T>()
  Coder { put: put_at, get: get_at, end_if_written: end_if_at, compares_by_bytes: T.is_lossless }
}

inline fn get_at<T: Packable>(input: [u8], edit at: Size) -> T? { T.unpack(input, edit at) }

inline fn end_if_at<T: Packable>(value: T, _scratch: [u8], input: [u8], at: Size) -> Size? {
  value.end_if_packed(input, at)
}

inline fn put_at<T: Packable>(value: T, edit buffer: List<u8>, at: Size) -> Size? {
  end = value.pack(edit buffer, at) catch _ { return put_after_growing(value, edit buffer, at) }
  if end > buffer.size { buffer.grow_to(end, 0) }  // A value may take no bytes.
  end
}

inline fn put_both_at<A: Packable, B: Packable>(
  first: A,
  second: B,
  edit buffer: List<u8>,
  at: Size,
) -> Size? {
  middle = first.pack(edit buffer, at) catch _ { try put_after_growing(first, edit buffer, at) }
  put_at(second, edit buffer, middle)
}

fn put_after_growing<T: Packable>(value: T, edit buffer: List<u8>, at: Size) -> Size? {
  loop {
    buffer.grow_to(max(buffer.size * 2, at + 64), 0)
    return value.pack(edit buffer, at) catch problem {
      if problem is :too_deep { return none }
      continue
    }
  }
}

pub type PackError = no_room | too_deep

pub trait Packable: Owned reads, builds {
  // Writes it from `at` on, and returns where it ends.
  pack(self, edit out: [u8], at: Size) -> Size fails PackError uses nothing

  // Reads what `pack` wrote at `at`, and moves `at` past it. Other bytes may give none.
  unpack(input: [u8], edit at: Size) -> Self? uses nothing

  // `at` has a packed value of this type. If it's this one, returns where it ends.
  end_if_packed(self, input: [u8], at: Size) -> Size? uses nothing

  // This becomes a Coder's `compares_by_bytes`, and has nothing to do with a stand-in's promise. It
  // can't be renamed, since a program that writes a Packable by hand may give it or read it.
  const is_lossless: Bool = true
}

inline fn end_in(out: [u8], at: Size, size: Size) -> Size {
  if at + size > out.size { fail PackError.no_room }
  at + size
}

// ## Numbers

every Fixed is Packable {
  inline fn pack(self, edit out: [u8], at: Size) -> Size {
    end = end_in(out, at, Self.width)
    fixed.store(self, edit out, at)
    end
  }

  inline fn unpack(input: [u8], edit at: Size) -> Self? {
    value = try fixed.load<Self>(input, at)
    at += Self.width
    value
  }

  inline fn end_if_packed(self, input: [u8], at: Size) -> Size? {
    packed = try fixed.load<Self>(input, at)
    if packed.to_word() == @to_word() { at + Self.width } else { none }
  }
}

// An Int takes four bytes if it's narrow. Otherwise those hold this, and eight more follow.
const wide_mark = -(1 << 31)

inline fn is_narrow(number: Int) -> Bool { -(1 << 30) <= number < 1 << 30 }

Int is Packable {
  inline fn pack(self, edit out: [u8], at: Size) -> Size {
    if is_narrow(self) {
      end = end_in(out, at, 4)
      out.store_le32(at, u32.wrap(self))
      return end
    }

    end = end_in(out, at, 12)
    out.store_le32(at, u32.wrap(wide_mark))
    out.store_le64(at + 4, u64.wrap(self))
    end
  }

  inline fn unpack(input: [u8], edit at: Size) -> Int? { unpack_int(input, edit at) }

  inline fn end_if_packed(self, input: [u8], at: Size) -> Size? {
    if is_narrow(self) {
      return if input.le32(at) == u32.wrap(self) { at + 4 } else { none }
    }

    var end: Size = at
    if unpack_int(input, edit end) == self { end } else { none }
  }
}

inline fn unpack_int(input: [u8], edit at: Size) -> Int? {
  narrow = Int(i32.wrap(try input.le32(at)))
  at += 4
  if narrow != wide_mark { return narrow }

  wide = Int.wrap(try input.le64(at))
  at += 8
  wide
}

every Decimal is Packable {
  inline fn pack(self, edit out: [u8], at: Size) -> Size { Int(@units).pack(edit out, at) }

  inline fn unpack(input: [u8], edit at: Size) -> Self? {
    Self.units(try unpack_int(input, edit at))
  }

  inline fn end_if_packed(self, input: [u8], at: Size) -> Size? {
    Int(@units).end_if_packed(input, at)
  }
}

// A size or a case's position takes one byte if it's less than this. Otherwise an Int follows.
const long_count: u8 = 255

inline fn pack_count(count: Size, edit out: [u8], at: Size) -> Size {
  if count < long_count { return Packable.pack(u8(count), edit out, at) }

  Int(count).pack(edit out, Packable.pack(long_count, edit out, at))
}

inline fn unpack_count(input: [u8], edit at: Size) -> Size? {
  count = try input.get(at)
  at += 1
  if count < long_count { return count }

  Size.of(try unpack_int(input, edit at))
}

inline fn end_if_count(count: Size, input: [u8], at: Size) -> Size? {
  if count < long_count {
    return if input.get(at) == count { at + 1 } else { none }
  }

  var end: Size = at
  if unpack_count(input, edit end) == count { end } else { none }
}

// ## Texts and lists

Text is Packable {
  inline fn pack(self, edit out: [u8], at: Size) -> Size { pack_bytes(@bytes, edit out, at) }

  inline fn unpack(input: [u8], edit at: Size) -> Text? {
    (try unpack_bytes(input, edit at)).utf8()
  }

  inline fn end_if_packed(self, input: [u8], at: Size) -> Size? { end_if_bytes(@bytes, input, at) }
}

inline fn pack_bytes(run: [u8], edit out: [u8], at: Size) -> Size {
  start = pack_count(run.size, edit out, at)
  end = end_in(out, start, run.size)
  out[start..end].copy_from(run)
  end
}

inline fn unpack_bytes(input: [u8], edit at: Size) -> [u8]? {
  size = try unpack_count(input, edit at)
  run = try input.slice(at, at + size)
  at += size
  run
}

inline fn end_if_bytes(run: [u8], input: [u8], at: Size) -> Size? {
  start = try end_if_count(run.size, input, at)
  end = start + run.size
  if input.slice(start, end) == run { end } else { none }
}

List<T: Packable> is Packable {
  is_lossless = T.is_lossless

  fn pack(self, edit out: [u8], at: Size) -> Size {
    var end: Size = pack_count(@size, edit out, at)
    for item in self { end = item.pack(edit out, end) }
    end
  }

  fn unpack(input: [u8], edit at: Size) -> List<T>? {
    count = try unpack_count(input, edit at)
    var items = List<T>(), end: Size = at
    items.reserve_exact(min(count, input.size))
    for _ in 0..count { items.push(try T.unpack(input, edit end)) }
    at = end
    items
  }

  fn end_if_packed(self, input: [u8], at: Size) -> Size? {
    var end: Size = try end_if_count(@size, input, at)
    for item in self { end = try item.end_if_packed(input, end) }
    end
  }
}

// ## Types that have parts

every record of Packable is Packable {
  is_lossless = {
    refuse_if_recursive(Self.facts.name, Self.facts.nests)
    if Self.facts.skipped.first() is some(field) { refuse_skipping(Self.facts.name, field) }
    var all = true
    for _<F> in Self { all = all and F.is_lossless }
    all
  }

  inline fn pack(self, edit out: [u8], at: Size) -> Size {
    var end: Size = at
    for part in Self { end = self[part].pack(edit out, end) }
    end
  }

  inline fn unpack(input: [u8], edit at: Size) -> Self? {
    some(Self { for _<F> => try F.unpack(input, edit at) }) catch _ { none }
  }

  inline fn end_if_packed(self, input: [u8], at: Size) -> Size? {
    var end: Size = at
    for part in Self { end = try self[part].end_if_packed(input, end) }
    end
  }
}

every wrapper of Packable is Packable {
  is_lossless = {
    refuse_if_recursive(Self.facts.name, Self.facts.nests)
    var all = true
    for _<F> in Self { all = all and F.is_lossless }
    all
  }

  inline fn pack(self, edit out: [u8], at: Size) -> Size {
    var end: Size = at
    for part in Self { end = self[part].pack(edit out, end) }
    end
  }

  inline fn unpack(input: [u8], edit at: Size) -> Self? {
    some(Self { for _<F> => try F.unpack(input, edit at) }) catch _ { none }
  }

  inline fn end_if_packed(self, input: [u8], at: Size) -> Size? {
    var end: Size = at
    for part in Self { end = try self[part].end_if_packed(input, end) }
    end
  }
}

every variant of Packable is Packable {
  is_lossless = {
    refuse_if_recursive(Self.facts.name, Self.facts.nests)
    var all = true
    for case in Self {
      for _<F> in case { all = all and F.is_lossless }
    }

    all
  }

  inline fn pack(self, edit out: [u8], at: Size) -> Size {
    match self {
      for case(values) => {
        var end: Size = pack_count(case.index, edit out, at)
        for part in case { end = values[part].pack(edit out, end) }
        end
      }
    }
  }

  inline fn unpack(input: [u8], edit at: Size) -> Self? {
    match Int(try unpack_count(input, edit at)) {
      for case in Self => some(case { for _<F> => try F.unpack(input, edit at) })
      else => none
    }
  }

  inline fn end_if_packed(self, input: [u8], at: Size) -> Size? {
    match self {
      for case(values) => {
        var end: Size = try end_if_count(case.index, input, at)
        for part in case { end = try values[part].end_if_packed(input, end) }
        end
      }
    }
  }
}

// Such as a Map, or a record with private fields. It's packed as a run of bytes in Stet's format.
every other Bytes<bytes.Anywhere> is Packable {
  is_lossless = {
    refuse_if_lossy<Self>()
    is_written_by_parts<Self>
  }

  fn pack(self, edit out: [u8], at: Size) -> Size {
    pack_bytes(encoded(self) else fail PackError.too_deep, edit out, at)
  }

  fn unpack(input: [u8], edit at: Size) -> Self? {
    bytes.try_decode<Self>(try unpack_bytes(input, edit at))
  }

  fn end_if_packed(self, input: [u8], at: Size) -> Size? {
    end_if_bytes(try encoded(self), input, at)
  }
}
