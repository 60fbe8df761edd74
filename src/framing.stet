// How a stream of bytes divides into records. This is only for claims.

// A record is a 32-bit length, and then that many bytes. This is 0 if there isn't a whole one.
pub spec fn first_record_size(stream: [u8]) -> Int {
  claim result == 0 or 4 <= result <= stream.size

  if stream.size < 4 { return 0 }
  size = 4 + little_endian(stream[..4])
  if size <= stream.size { size } else { 0 }
}

pub spec fn is_record(bytes: [u8]) -> Bool {
  bytes.size > 0 and first_record_size(bytes) == bytes.size
}

pub spec fn record_count(stream: [u8]) -> Int {
  decreases stream.size
  claim result >= 0

  size = first_record_size(stream)
  if size == 0 { 0 } else { 1 + record_count(stream[size..]) }
}

// What follows the last whole record.
pub spec fn leftover(stream: [u8]) -> [u8] {
  decreases stream.size

  size = first_record_size(stream)
  if size == 0 { stream } else { leftover(stream[size..]) }
}

pub proof fn a_record_is_read_whole(record: [u8], later: [u8]) {
  require is_record(record)

  // It ends where it was written to, whatever follows it, and no part of it passes for a record.
  claim first_record_size(record + later) == record.size
  claim every size in 0..record.size { first_record_size(record[..size]) == 0 }
  claim record_count(record + later) == 1 + record_count(later)
}

// It makes no difference where the ring's blocks cut the stream.
pub proof fn cuts_lose_no_record(early: [u8], late: [u8]) {
  decreases early.size
  claim record_count(early + late) == record_count(early) + record_count(leftover(early) + late)
  claim leftover(early + late) == leftover(leftover(early) + late)

  size = first_record_size(early)
  if size > 0 { cuts_lose_no_record(early[size..], late) }
}

// ## Dropping records

pub spec fn are_records(stream: [u8]) -> Bool { leftover(stream).size == 0 }

// How many bytes there are from `at` to the next place where a record starts or the last one ends.
pub spec fn to_boundary(stream: [u8], at: Int) -> Int {
  decreases stream.size
  claim result >= 0

  size = first_record_size(stream)
  if at <= 0 { -at } else if size == 0 { 0 } else { to_boundary(stream[size..], at - size) }
}

// Where the oldest `count` records end, if the first `cut` bytes are the rest of one.
pub spec fn end_of_oldest(stream: [u8], cut: Int, count: Int) -> Int {
  decreases max(count, 0)
  claim 0 <= result <= stream.size

  if count <= 0 { return 0 }
  if count == 1 and 0 < cut <= stream.size { return cut }
  start = end_of_oldest(stream, cut, count - 1)
  start + first_record_size(stream[start..])
}

pub proof fn adding_keeps_boundaries(stream: [u8], record: [u8], at: Int) {
  require are_records(stream), is_record(record), at < stream.size + record.size
  decreases stream.size
  claim are_records(stream + record)
  claim to_boundary(stream + record, at)
    == if at <= stream.size { to_boundary(stream, at) } else { stream.size + record.size - at }

  size = first_record_size(stream)
  if size > 0 { adding_keeps_boundaries(stream[size..], record, at - size) }
}

// Taking the bytes up to `from` leaves the rest of one record, and then whole ones.
pub proof fn taking_keeps_boundaries(stream: [u8], from: Int, at: Int) {
  require are_records(stream), from <= stream.size, from <= at
  decreases stream.size

  spec next = from + to_boundary(stream, from)

  claim 0 <= next <= stream.size and are_records(stream[next..])
  claim to_boundary(stream[next..], at - next) == to_boundary(stream, at)

  size = first_record_size(stream)
  if from > 0 and size > 0 {
    taking_keeps_boundaries(stream[size..], from - size, at - size)
  }
}
