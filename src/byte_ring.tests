test "bytes that wrap around the buffer's end come out in order" {
  var ring = ByteRing.new(4), out = [u8(0); 4]
  expect ring.push("abc")
  expect ring.pop_into(edit out[..2]) == 2
  expect ring.push("def")
  expect ring.pop_into(edit out) == 4
  expect out[..] == "cdef".bytes
}

test "a push that doesn't fit adds nothing" {
  var ring = ByteRing.new(4)
  expect ring.push("abc")
  expect not ring.push("de")
  expect ring.size == 3
}
