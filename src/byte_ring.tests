test "bytes that wrap around the ring's end come out in order" {
  var ring = ByteRing.new(block_size + 4), out: Block = new_block()
  expect ring.push(List.filled(block_size, u8('a')) + "bc".bytes)
  expect ring.pop_into(edit out) == block_size
  expect ring.push(List.filled(block_size - 3, u8('d')) + "efg".bytes)
  expect ring.pop_into(edit out) == block_size
  expect out.starts_with("bcd") and out.ends_with("de")
  expect ring.pop_into(edit out) == 2
  expect out.starts_with("fg")
}

test "a push that doesn't fit adds nothing" {
  var ring = ByteRing.new(4)
  expect ring.push("abc")
  expect not ring.push("de")
  expect ring.size == 3
}

test "it acts as a plain list does" (extra_room: u16, pushes: [u16?; 8]) {
  capacity = 2 * Int(extra_room) + 1
  var ring = ByteRing.new(capacity), plain = List<u8>(), out: Block = new_block()
  for turn, push in pushes {
    if push is some(size) {
      run = "{turn}bcdefghijklmnopqrstuvw".repeat(size / 23 + 1).bytes[..size]
      fits = plain.size + size <= capacity
      expect ring.push(run) == fits
      if fits { plain.extend(run) }
    } else {
      count = min(plain.size, block_size)
      expect ring.pop_into(edit out) == count and out[..count] == plain[..count]
      plain.remove_range(0, count)
    }
  }
}
