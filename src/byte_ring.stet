// A queue of bytes in a ring of blocks that never grows. Its reader trades an empty block for a
// full one, so that it copies nothing while a writer waits. If each push is a record, the oldest
// can be dropped, even once the reader has a part of it.

// This runs under the lock that the leader takes, where a panic would end the process.
must not panic

pub const block_size = 32 << 10

const header_size = 4
const cache_line = 64
const max_prefetch = 1024

pub type Block = List<u8> where it.size == block_size

// Zeros might be mapped lazily, and the leader would then pay for the page faults.
pub fn new_block() -> Block { List.filled(block_size, u8(0xff)) }

// The oldest byte is at `start` in block `first`. That's the start of the block, except after a
// drop.
pub type ByteRing {
  blocks: List<Block>,
  // For each block that's filled to its end, how many bytes of its last record lie beyond it. This
  // saves walking through a block's records as the reader takes it.
  overhangs: List<Size>,
  first: Size = 0,
  start: Size = 0,
  limit: Size,
  pub readonly size: Size = 0,
  // How many of the oldest bytes are the rest of a record that the reader has a part of.
  pub readonly cut_size: Size = 0,
  // Whether a record has been dropped since the reader last took a block.
  pub readonly has_dropped: Bool = false,
  pub readonly may_drop: Bool,
}
  where first < blocks.size,
    overhangs.size == blocks.size,
    size <= limit,
    start < block_size,
    may_drop or start == 0,
    limit + Int(may_drop) * block_size <= blocks.size * block_size

// Where the bytes are in a block that the reader has taken. If they follow a drop, they begin with
// a new record, and the rest of any that the reader has a part of will never come.
pub data Taken { start: Size = 0, end: Size, follows_drop: Bool = false }
  where start <= end, end <= block_size

// The queued bytes, oldest first.
pub spec fn ByteRing.contents(self) -> [u8] { List.filled_by(@size, at => @byte(at)) }

pub fn ByteRing.new(capacity: Size, may_drop: Bool = false) -> ByteRing {
  require capacity > 0
  claim result.capacity() == capacity and result.size == 0

  // A drop leaves a gap at the start of the first block. The newest bytes can't wrap around into
  // that, since the reader takes the whole block, so they need a spare one.
  count = capacity.ceil_div(block_size) + Int(may_drop)
  blocks = List.filled_by(count, _ => new_block())
  ByteRing { blocks, overhangs: List.filled(count, 0), limit: capacity, may_drop }
}

pub fn ByteRing.capacity(self) -> Size { @limit }

// Adds all of `bytes`, or returns false and adds none of them.
pub fn ByteRing.push(edit self, bytes: [u8]) -> Bool {
  claim result == (old @size + bytes.size <= @capacity())
  claim if result { @contents() == (old self).contents() + bytes } else { self == old self }
  claim @capacity() == (old self).capacity()

  if bytes.size > @limit - @size { return false }

  var done = 0
  while done < bytes.size {
    end = @start + @size
    start = end % block_size
    count = min(bytes.size - done, block_size - start)
    last = @block_after(end / block_size)
    @blocks[last][start..start + count].copy_from(bytes[done..done + count])
    @size += count
    done += count
    if start + count == block_size { @overhangs[last] = bytes.size - done }

    // The next push would otherwise wait for memory. In a fuller ring, this only holds the lock
    // longer, since the block is still in the reader's cache.
    if @size < @limit / 2 {
      prefetch(@blocks[last], start + count, min(count, max_prefetch))
    }
  }

  true
}

// Trades `out` for the block with the oldest bytes.
pub fn ByteRing.pop_into(edit self, edit out: Block) -> Taken {
  claim result.end == min(result.start + old @size, out.size)
  claim out[result.start..result.end] + @contents() == (old self).contents()
  claim @capacity() == (old self).capacity()

  // It only touches one block, however large the ring is.
  claim @blocks == (old @blocks).with_item_at(old @first, old out)

  end = min(@start + @size, block_size)
  taken = Taken { start: @start, end, follows_drop: replace(edit @has_dropped, false) }
  swap(edit out, edit @blocks[@first])
  @size -= end - @start
  @cut_size = if @size == 0 { 0 } else { @overhangs[@first] }
  @first = @block_after(1)
  @start = 0
  taken
}

// Drops the oldest records until `wanted` bytes are free, and returns their number.
pub fn ByteRing.make_room(edit self, wanted: Size) -> Size {
  require @may_drop and wanted <= @capacity()

  var dropped: Size = 0
  while @size + wanted > @limit {
    @drop_oldest()
    dropped += 1
  }

  // The next drops read these bytes and later pushes overwrite them. In a ring that's larger than
  // the cache, both would otherwise wait for memory.
  if dropped > 0 {
    prefetch(@blocks[@first], @start + max_prefetch, min(wanted, max_prefetch))
  }

  dropped
}

// Drops the oldest record, or what's left of it. This reads only its header.
fn ByteRing.drop_oldest(edit self) {
  require @may_drop and @size > 0

  count = if @cut_size > 0 { @cut_size } else { header_size + @first_header() }
  end = @start + count
  @first = @block_after(end / block_size)
  @start = end % block_size
  @size -= count
  @cut_size = 0
  @has_dropped = true
}

pub fn ByteRing.clear(edit self) {
  claim @size == 0 and @blocks == old @blocks

  @size = 0
  @cut_size = 0
}

// It may lie across two blocks.
fn ByteRing.first_header(self) -> u32 {
  if @blocks[@first].le32(@start) is some(header) { return header }

  u32(@byte(0)) | u32(@byte(1)) << 8 | u32(@byte(2)) << 16 | u32(@byte(3)) << 24
}

fn ByteRing.byte(self, at: Size) -> u8 {
  require at < @size

  position = @start + at
  @blocks[@block_after(position / block_size)][position % block_size]
}

fn ByteRing.block_after(self, count: Size) -> Size {
  require count <= @blocks.size

  position = @first + count
  if position < @blocks.size { position } else { position - @blocks.size }
}

inline fn prefetch(block: [u8], from: Size, count: Size) {
  for ahead in 0..count by cache_line { block.prefetch(from + cache_line + ahead) }
}
