// Why a ByteRing always knows where its records begin.

part of byte_ring

// Whether this is `before`, with the first `done` of `bytes` added.
spec fn ByteRing.has_pushed(self, before: ByteRing, bytes: [u8], done: Int) -> Bool {
  0 <= done <= bytes.size
    and @size == before.size + done
    and @front == before.front
    and @slots.size == before.slots.size
    and @contents() == before.contents() + bytes[..done]
    and (@starts_block(0) or @carried_at(0) == before.carried_at(0))
    and every at in 0..@size {
      if @starts_block(at) {
        @carried_at(at)
          == if at < before.size {
            before.carried_at(at)
          } else if at == before.size {
            0
          } else {
            before.size + bytes.size - at
          }
      }
    }
}

proof fn pushing_keeps_frames(before: ByteRing, after: ByteRing, record: [u8]) {
  require after.has_pushed(before, record, record.size)
  claim if before.is_framed() and is_record(record) {
    after.is_framed() and after.cut_size() == before.cut_size()
  }

  if before.is_framed() and is_record(record) {
    // The record goes after the whole ones, so no earlier boundary moves.
    prove after.after_cut() == before.after_cut() + record
    adding_keeps_boundaries(before.after_cut(), record, 0)
    taking_keeps_boundaries(before.after_cut(), before.after_cut().size, before.after_cut().size)
    prove every at in 0..after.size {
      if after.starts_block(at) { after.carried_at(at) == after.rest_at(at) }
    } by {
      adding_keeps_boundaries(before.after_cut(), record, at - before.cut_size())
    }
  }
}

// Whether this is `before`, without its oldest `count` bytes.
spec fn ByteRing.has_removed(self, before: ByteRing, count: Int) -> Bool {
  0 <= count <= before.size
    and @size == before.size - count
    and @contents() == before.contents()[count..]
    and every at in 1..@size {
      if @starts_block(at) {
        before.starts_block(count + at) and @carried_at(at) == before.carried_at(count + at)
      }
    }
}

proof fn removing_keeps_frames(before: ByteRing, after: ByteRing, count: Int) {
  require before.is_framed(), after.has_removed(before, count)
  require after.size == 0 or after.carried_at(0) == before.rest_at(count)
  require after.starts_block(0) or after.carried_at(0) == 0
  claim after.is_framed() and after.cut_size() == before.rest_at(count)

  from = count - before.cut_size()
  taking_keeps_boundaries(before.after_cut(), from, from)
  prove every at in 0..after.size {
    if after.starts_block(at) { after.carried_at(at) == after.rest_at(at) }
  } by {
    taking_keeps_boundaries(before.after_cut(), from, from + at)
  }
}
