// The types whose values are always packed in the same number of bytes.

pub trait Fixed: Plain {
  // This is 1, 2, 4 or 8, and only that many of a word's low bytes count.
  const width: Size
  to_word(self) -> u64 uses nothing
  from_word(word: u64) -> Self? uses nothing
}

pub inline fn store<T: Fixed>(value: T, edit out: [u8], at: Size) {
  word = value.to_word()
  match T.width {
    1 => out[at] = u8.wrap(word)
    2 => out.store_le16(at, u16.wrap(word))
    4 => out.store_le32(at, u32.wrap(word))
    else => out.store_le64(at, word)
  }
}

pub inline fn load<T: Fixed>(input: [u8], at: Size) -> T? {
  T.from_word(match T.width {
    1 => try input.get(at)
    2 => try input.le16(at)
    4 => try input.le32(at)
    else => try input.le64(at)
  })
}

Bool is Fixed {
  width = 1

  fn to_word(self) -> u64 { u64(Int(self)) }

  fn from_word(word: u64) -> Bool? { word == 1 }
}

Char is Fixed {
  width = 4

  fn to_word(self) -> u64 { u64(Int(self)) }

  fn from_word(word: u64) -> Char? { Char.of(u32.wrap(word)) }
}

u8 is Fixed {
  width = 1

  fn to_word(self) -> u64 { self }

  fn from_word(word: u64) -> u8? { u8.wrap(word) }
}

u16 is Fixed {
  width = 2

  fn to_word(self) -> u64 { self }

  fn from_word(word: u64) -> u16? { u16.wrap(word) }
}

u32 is Fixed {
  width = 4

  fn to_word(self) -> u64 { self }

  fn from_word(word: u64) -> u32? { u32.wrap(word) }
}

u64 is Fixed {
  width = 8

  fn to_word(self) -> u64 { self }

  fn from_word(word: u64) -> u64? { word }
}

i8 is Fixed {
  width = 1

  fn to_word(self) -> u64 { u64.wrap(self) }

  fn from_word(word: u64) -> i8? { i8.wrap(word) }
}

i16 is Fixed {
  width = 2

  fn to_word(self) -> u64 { u64.wrap(self) }

  fn from_word(word: u64) -> i16? { i16.wrap(word) }
}

i32 is Fixed {
  width = 4

  fn to_word(self) -> u64 { u64.wrap(self) }

  fn from_word(word: u64) -> i32? { i32.wrap(word) }
}

F32 is Fixed {
  width = 4

  fn to_word(self) -> u64 { @bits() }

  fn from_word(word: u64) -> F32? { F32.from_bits(u32.wrap(word)) }
}

F64 is Fixed {
  width = 8

  fn to_word(self) -> u64 { @bits() }

  fn from_word(word: u64) -> F64? { F64.from_bits(word) }
}

Moment is Fixed {
  width = 8

  fn to_word(self) -> u64 { u64.wrap(@micros()) }

  fn from_word(word: u64) -> Moment? { Moment.checked_from_micros(Int.wrap(word)) }
}
