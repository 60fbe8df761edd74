// A queue of bytes in a ring of blocks that never grows. Its reader trades an empty block for a
// full one, so that it copies nothing while a writer waits. If each push is a record, the oldest
// can be dropped, even once the reader has a part of it.

// This runs under the lock that the leader takes, where a panic would end the process.
must not panic

part proofs/byte_ring

import ./framing {
  adding_keeps_boundaries, are_records, end_of_oldest, first_record_size, is_record,
  taking_keeps_boundaries, to_boundary,
}

pub const block_size = 32 << 10

// Enough for the largest `Capacity`, and a spare.
const max_blocks = (1 << 32) / block_size + 1

// A record begins with the size of the rest of it, in 32 bits.
pub const header_size = 4

const cache_line = 64
const max_prefetch = 1024

pub type Block = List<u8> where it.size == block_size

// Zeros might be mapped lazily, and the leader would then pay for the page faults.
pub fn new_block() -> Block { List.filled(block_size, u8(0xff)) }

// If a block's first queued byte is partway through a record, `carried` is how much of that record
// is left from there. So the reader can take a block without walking through its records.
type Slot { block: Block, carried: Size = 0 }

// A drop leaves a gap at the start of the first block. The newest bytes can't wrap around into
// that, since the reader takes the whole block, so a ring that may drop has a spare one.
pub type ByteRing {
  slots: List<Slot>,
  // Where the oldest byte is, counting through all the blocks. That's the start of a block, except
  // after a drop.
  front: Size,
  pub readonly size: Size,
  // This shares a word with `may_drop`, which keeps a Ring to 128 bytes.
  limit: u32,
  pub readonly may_drop: Bool,
}
  where front / block_size < slots.size,
    slots.size <= max_blocks,
    size <= limit,
    limit + (if may_drop { block_size } else { 0 }) <= slots.size * block_size,
    may_drop or front % block_size == 0

// Where the bytes are in a block that the reader has taken.
pub data Span { start: Size = 0, end: Size } where start <= end, end <= block_size

// The queued bytes, oldest first.
pub spec fn ByteRing.contents(self) -> [u8] { List.filled_by(@size, at => @byte(at)) }

// How many of the oldest bytes are the rest of a record that the reader has a part of.
pub spec fn ByteRing.cut_size(self) -> Int {
  if @size == 0 { 0 } else { @carried_at(0) }
}

// How many bytes there are from `at` to where the next record starts.
pub spec fn ByteRing.rest_at(self, at: Int) -> Int { to_boundary(@after_cut(), at - @cut_size()) }

// Whether whole records follow the cut one, and each slot's `carried` is right.
pub spec fn ByteRing.is_framed(self) -> Bool {
  @cut_size() <= @size
    and are_records(@after_cut())
    and (@starts_block(0) or @carried_at(0) == 0)
    and every at in 0..@size {
      if @starts_block(at) { @carried_at(at) == @rest_at(at) }
    }
}

spec fn ByteRing.after_cut(self) -> [u8] { @contents()[min(@cut_size(), @size)..] }

spec fn ByteRing.starts_block(self, at: Int) -> Bool { (@front + at) % block_size == 0 }

spec fn ByteRing.carried_at(self, at: Int) -> Int {
  if 0 <= at <= @size { @slots[@slot_at(at)].carried } else { 0 }
}

pub fn ByteRing.new(capacity: Size, may_drop: Bool = false) -> ByteRing {
  require 0 < capacity < 1 << 32
  claim result.capacity() == capacity and result.size == 0
  claim result.may_drop == may_drop and result.is_framed()

  count = capacity.ceil_div(block_size) + Int(may_drop)
  slots = List.filled_by(count, _ => Slot { block: new_block() })
  ByteRing { slots, front: 0, size: 0, limit: u32(capacity), may_drop }
}

pub fn ByteRing.capacity(self) -> Size { @limit }

// Adds all of `bytes`, or returns false and adds none of them.
pub inline fn ByteRing.push(edit self, bytes: [u8]) -> Bool {
  claim result == (old @size + bytes.size <= @capacity())
  claim if result { @contents() == (old self).contents() + bytes } else { self == old self }
  claim @capacity() == (old self).capacity() and @may_drop == old @may_drop
  claim if (old self).is_framed() and is_record(bytes) {
    @is_framed() and @cut_size() == (old self).cut_size()
  }

  if bytes.size > @limit - @size { return false }

  spec before = self
  var done = 0
  while done < bytes.size {
    invariant @has_pushed(before, bytes, done)

    start = (@front + @size) % block_size
    count = min(bytes.size - done, block_size - start)
    last = @slot_at(@size)
    @slots[last].block[start..start + count].copy_from(bytes[done..done + count])
    if start == 0 {
      @slots[last].carried = if done == 0 { 0 } else { bytes.size - done }
    }

    @size += count
    done += count

    // The next push would otherwise wait for memory. In a fuller ring, this only holds the lock
    // longer, since the block is still in the reader's cache.
    if @size < @limit / 2 {
      prefetch(@slots[last].block, start + count, min(count, max_prefetch))
    }
  }

  proof pushing_keeps_frames(before, self, bytes)
  true
}

// Trades `out` for the block with the oldest bytes.
pub fn ByteRing.pop_into(edit self, edit out: Block) -> Span {
  claim result.start < out.size and (@may_drop or result.start == 0)
  claim result.end == min(result.start + old @size, out.size)
  claim out[result.start..result.end] + @contents() == (old self).contents()
  claim @capacity() == (old self).capacity() and @may_drop == old @may_drop
  claim if (old self).is_framed() {
    @is_framed() and @cut_size() == (old self).rest_at(result.end - result.start)
  }

  // It only touches one block, however large the ring is.
  spec traded = (old self).slot_at(0)

  claim @slots == (old @slots).with_item_at(traded, Slot { ..(old @slots)[traded], block: old out })

  spec before = self
  start = @front % block_size
  end = min(start + @size, block_size)
  first = @slot_at(0)
  swap(edit out, edit @slots[first].block)
  @size -= end - start
  @front = @slot_at(block_size - start) * block_size
  prove if before.is_framed() { @is_framed() and @cut_size() == before.rest_at(end - start) } by {
    removing_keeps_frames(before, self, end - start)
  }

  Span { start, end }
}

// Drops the oldest records until there's room for `record`, adds it, and returns their number.
// Returns none if it comes to bytes that aren't a record.
pub fn ByteRing.push_over_oldest(edit self, record: [u8]) -> Size? {
  require @may_drop and record.size <= @capacity()

  spec held = (old self).contents()
  spec cut = (old self).cut_size()
  spec was_framed = (old self).is_framed()

  claim if was_framed and is_record(record) and held.size + record.size > @capacity() {
    result is some(count)
      and @contents() == held[end_of_oldest(held, cut, count)..] + record
      and held.size - end_of_oldest(held, cut, count - 1) + record.size > @capacity()
      and @is_framed()
      and @cut_size() == 0
  }

  claim @capacity() == (old self).capacity() and @may_drop

  var dropped: Size = 0
  while @size + record.size > @limit {
    invariant if was_framed {
      @is_framed()
        and @contents() == held[end_of_oldest(held, cut, dropped)..]
        and @cut_size() == if dropped == 0 { cut } else { 0 }
    }

    // Each drop so far was needed.
    invariant if was_framed and dropped > 0 {
      held.size - end_of_oldest(held, cut, dropped - 1) + record.size > @limit
    }

    decreases @size

    if not @drop_oldest() { return none }
    dropped += 1
  }

  // The next drops read these bytes and later pushes overwrite them. In a ring that's larger than
  // the cache, both would otherwise wait for memory.
  ahead = @front % block_size + max_prefetch
  prefetch(@slots[@slot_at(0)].block, ahead, min(record.size, max_prefetch))
  _ = @push(record)
  dropped
}

// The size of the oldest record, or of what's left of it. This reads only its header.
pub inline fn ByteRing.oldest_size(self) -> Int {
  claim if @is_framed() {
    result == if @cut_size() > 0 { @cut_size() } else { first_record_size(@contents()) }
  }

  if @size == 0 { return 0 }

  carried = @slots[@slot_at(0)].carried
  if carried == 0 and @size >= header_size { header_size + Int(@first_header()) } else { carried }
}

// Drops the oldest record, or what's left of it, and returns false if there isn't one.
fn ByteRing.drop_oldest(edit self) -> Bool {
  require @may_drop

  spec held = (old self).contents()
  spec cut = (old self).cut_size()

  claim if (old self).is_framed() and held.size > 0 {
    result
      and @contents() == held[if cut > 0 { cut } else { first_record_size(held) }..]
      and @is_framed()
      and @cut_size() == 0
  }

  claim if result { @size < old @size }
  claim @capacity() == (old self).capacity() and @may_drop

  spec before = self
  count = @oldest_size()
  if not (0 < count <= @size) { return false }

  first = @slot_at(count)
  @front = first * block_size + (@front + count) % block_size
  @size -= count
  @slots[first].carried = 0
  prove if before.is_framed() { @is_framed() and @cut_size() == 0 } by {
    removing_keeps_frames(before, self, count)
  }

  true
}

pub fn ByteRing.clear(edit self) {
  claim @size == 0 and @slots == old @slots
  claim if (old self).is_framed() { @is_framed() }

  @size = 0
}

// It may lie across two blocks.
fn ByteRing.first_header(self) -> u32 {
  require @size >= header_size
  claim result == little_endian(@contents()[..header_size])

  if @slots[@slot_at(0)].block.le32(@front % block_size) is some(header) { return header }

  u32(@byte(0)) | u32(@byte(1)) << 8 | u32(@byte(2)) << 16 | u32(@byte(3)) << 24
}

fn ByteRing.byte(self, at: Size) -> u8 {
  require at < @size

  @slots[@slot_at(at)].block[(@front + at) % block_size]
}

// The slot that's `at` bytes past the oldest byte.
fn ByteRing.slot_at(self, at: Size) -> Size {
  require @front % block_size + at <= @slots.size * block_size

  position = (@front + at) / block_size
  if position < @slots.size { position } else { position - @slots.size }
}

inline fn prefetch(block: [u8], from: Size, count: Size) {
  for ahead in 0..count by cache_line { block.prefetch(from + cache_line + ahead) }
}
