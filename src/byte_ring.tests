import ./helpers { record_sized }

test "bytes that wrap around the ring's end come out in order" {
  var ring = ByteRing.new(block_size + 4), out: Block = new_block()
  expect ring.push(List.filled(block_size, u8('a')) + "bc".bytes)
  expect ring.pop_into(edit out) == Span { end: block_size }
  expect ring.push(List.filled(block_size - 3, u8('d')) + "efg".bytes)
  expect ring.pop_into(edit out) == Span { end: block_size }
  expect out.starts_with("bcd") and out.ends_with("de")
  expect ring.pop_into(edit out) == Span { end: 2 }
  expect out.starts_with("fg")
}

test "a push that doesn't fit adds nothing" {
  var ring = ByteRing.new(4)
  expect ring.push("abc")
  expect not ring.push("de")
  expect ring.size == 3
}

test "it acts as a plain list does" (extra_room: u16, pushes: [u16?; 8]) {
  capacity = 2 * Int(extra_room) + 1
  var ring = ByteRing.new(capacity), plain = List<u8>(), out: Block = new_block()
  for turn, push in pushes {
    if push is some(size) {
      run = "{turn}bcdefghijklmnopqrstuvw".repeat(size / 23 + 1).bytes[..size]
      fits = plain.size + size <= capacity
      expect ring.push(run) == fits
      if fits { plain.extend(run) }
    } else {
      count = min(plain.size, block_size)
      expect ring.pop_into(edit out) == Span { end: count } and out[..count] == plain[..count]
      plain.remove_range(0, count)
    }
  }
}

// ## Dropping records

fn ring_of(capacity: Size, sizes: [Int]) -> ByteRing {
  var ring = ByteRing.new(capacity, may_drop: true)
  for mark, size in sizes { expect ring.push(record_sized(size, mark)) }
  ring
}

test "a record is dropped whole, wherever the end of a block cuts it or its header" {
  // Each byte of this header but the last is in use.
  size = 0x01_02_03 + 4
  var ring = ring_of(4 * block_size, [block_size - each(0..=5), size, 9]), out: Block = new_block()
  expect ring.drop_oldest()
  expect ring.drop_oldest()
  taken = ring.pop_into(edit out)
  expect out[taken.start..taken.end] == record_sized(9, 2)
  expect ring.pop_into(edit out) == Span { end: 0 }
}

test "a drop takes just the rest of a record that the reader has a part of" {
  // The reader's blocks end inside the second record's header or its body.
  (first_size, blocks_read, rest) =
    each((block_size - 2, 1, 2 * block_size - 2), (10, 1, block_size + 10), (10, 2, 10))
  var ring = ring_of(4 * block_size, [first_size, 2 * block_size, 9]), out: Block = new_block()
  for _ in 0..blocks_read { _ = ring.pop_into(edit out) }
  expect ring.size == rest + 9
  expect ring.drop_oldest()
  expect ring.size == 9
}

test "the newest bytes stay behind when the reader takes a block that a drop began in" {
  var ring = ring_of(block_size, [100, block_size - 100]), out: Block = new_block()
  expect ring.drop_oldest()
  expect ring.push(record_sized(100, 7))
  expect ring.pop_into(edit out) == Span { start: 100, end: block_size }
  expect out[100..] == record_sized(block_size - 100, 1)
  expect ring.pop_into(edit out) == Span { end: 100 } and out.starts_with(record_sized(100, 7))
}

test "bytes that aren't a record aren't dropped" {
  var ring = ByteRing.new(8, may_drop: true)
  expect ring.push(each("abc", "abcdefg"))
  size = ring.size
  expect ring.push_over_oldest(record_sized(8)) is none and ring.size == size
}
