// A queue of bytes in a ring of blocks that never grows. Its reader trades an empty block for a
// full one, so that it copies nothing while a writer waits.

// This runs under the lock that the leader takes, where a panic would end the process.
must not panic

pub const block_size = 32 << 10

const cache_line = 64
const max_prefetch = 1024

pub type Block = List<u8> where it.size == block_size

// Zeros might be mapped lazily, and the leader would then pay for the page faults.
pub fn new_block() -> Block { List.filled(block_size, u8(0xff)) }

// The oldest byte is always at the start of block `first`.
pub type ByteRing { blocks: List<Block>, first: Size, limit: Size, pub readonly size: Size }
  where first < blocks.size, size <= limit, limit <= blocks.size * block_size

// The queued bytes, oldest first.
pub spec fn ByteRing.contents(self) -> [u8] {
  List.filled_by(@size, at => @blocks[@block_after(at / block_size)][at % block_size])
}

pub fn ByteRing.new(capacity: Size) -> ByteRing {
  require capacity > 0
  claim result.capacity() == capacity and result.size == 0

  blocks = List.filled_by(capacity.ceil_div(block_size), _ => new_block())
  ByteRing { blocks, first: 0, limit: capacity, size: 0 }
}

pub fn ByteRing.capacity(self) -> Size { @limit }

// Adds all of `bytes`, or returns false and adds none of them.
pub fn ByteRing.push(edit self, bytes: [u8]) -> Bool {
  claim result == (old @size + bytes.size <= @capacity())
  claim if result { @contents() == (old self).contents() + bytes } else { self == old self }
  claim @capacity() == (old self).capacity()

  if bytes.size > @limit - @size { return false }

  var done = 0
  while done < bytes.size {
    start = @size % block_size
    count = min(bytes.size - done, block_size - start)
    last = @block_after(@size / block_size)
    @blocks[last][start..start + count].copy_from(bytes[done..done + count])
    @size += count
    done += count

    // The next push would otherwise wait for memory. In a fuller ring, this only holds the lock
    // longer, since the block is still in the reader's cache.
    if @size < @limit / 2 {
      prefetch(@blocks[last], start + count, min(count, max_prefetch))
    }
  }

  true
}

// Trades `out` for the block with the oldest bytes, and returns their number.
pub fn ByteRing.pop_into(edit self, edit out: Block) -> Size {
  claim result == min(old @size, out.size)
  claim out[..result] == (old self).contents()[..result]
  claim @contents() == (old self).contents()[result..]
  claim @capacity() == (old self).capacity()

  // It only touches one block, however large the ring is.
  claim @blocks == (old @blocks).with_item_at(old @first, old out)

  count = min(@size, block_size)
  swap(edit out, edit @blocks[@first])
  @size -= count
  @first = @block_after(1)
  count
}

pub fn ByteRing.clear(edit self) {
  claim @size == 0 and @blocks == old @blocks

  @size = 0
}

fn ByteRing.block_after(self, count: Size) -> Size {
  require count <= @blocks.size

  position = @first + count
  if position < @blocks.size { position } else { position - @blocks.size }
}

inline fn prefetch(block: [u8], from: Size, count: Size) {
  for ahead in 0..count by cache_line { block.prefetch(from + cache_line + ahead) }
}
