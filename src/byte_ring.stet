// A queue of bytes in one buffer that never grows.

// This runs under the lock that the leader takes, where a panic would end the process.
must not panic

pub type ByteRing { buffer: List<u8>, start: Size, pub readonly size: Size }
  where start < buffer.size, size <= buffer.size

// The queued bytes, oldest first.
pub spec fn ByteRing.contents(self) -> [u8] { (@buffer + @buffer)[@start..@start + @size] }

pub fn ByteRing.new(capacity: Size) -> ByteRing {
  require capacity > 0
  claim result.capacity() == capacity and result.size == 0

  // Zeros would be mapped lazily, and the leader would then pay for the page faults.
  ByteRing { buffer: List.filled(capacity, u8(0xff)), start: 0, size: 0 }
}

pub fn ByteRing.capacity(self) -> Size { @buffer.size }

// Adds all of `bytes`, or returns false and adds none of them.
pub fn ByteRing.push(edit self, bytes: [u8]) -> Bool {
  claim result == (old @size + bytes.size <= @capacity())
  claim if result { @contents() == (old self).contents() + bytes } else { self == old self }
  claim @capacity() == (old self).capacity()

  if bytes.size > @buffer.size - @size { return false }

  end = @position_after(@size)
  before_wrap = min(bytes.size, @buffer.size - end)
  @buffer[end..end + before_wrap].copy_from(bytes[..before_wrap])
  @buffer[..bytes.size - before_wrap].copy_from(bytes[before_wrap..])
  @size += bytes.size
  true
}

// Moves as many of the oldest bytes as fit to the front of `out`, and returns their number.
pub fn ByteRing.pop_into(edit self, edit out: [u8]) -> Size {
  claim result == min(old @size, out.size)
  claim out[..result] == (old self).contents()[..result]
  claim @contents() == (old self).contents()[result..]
  claim @capacity() == (old self).capacity()

  count = min(@size, out.size)
  before_wrap = min(count, @buffer.size - @start)
  out[..before_wrap].copy_from(@buffer[@start..@start + before_wrap])
  out[before_wrap..count].copy_from(@buffer[..count - before_wrap])
  @start = @position_after(count)
  @size -= count
  count
}

pub fn ByteRing.clear(edit self) { @size = 0 }

fn ByteRing.position_after(self, count: Size) -> Size {
  require count <= @buffer.size

  position = @start + count
  if position < @buffer.size { position } else { position - @buffer.size }
}
