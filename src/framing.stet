// How a stream of bytes divides into records. This is only for claims.

// A record is a 32-bit length, and then that many bytes. This is 0 if there isn't a whole one.
pub spec fn first_record_size(stream: [u8]) -> Int {
  claim result == 0 or 4 <= result <= stream.size

  if stream.size < 4 { return 0 }
  size = 4 + little_endian(stream[..4])
  if size <= stream.size { size } else { 0 }
}

pub spec fn is_record(bytes: [u8]) -> Bool {
  bytes.size > 0 and first_record_size(bytes) == bytes.size
}

pub spec fn record_count(stream: [u8]) -> Int {
  decreases stream.size
  claim result >= 0

  size = first_record_size(stream)
  if size == 0 { 0 } else { 1 + record_count(stream[size..]) }
}

// What follows the last whole record.
pub spec fn leftover(stream: [u8]) -> [u8] {
  decreases stream.size

  size = first_record_size(stream)
  if size == 0 { stream } else { leftover(stream[size..]) }
}

pub proof fn a_record_is_read_whole(record: [u8], later: [u8]) {
  require is_record(record)

  // It ends where it was written to, whatever follows it, and no part of it passes for a record.
  claim first_record_size(record + later) == record.size
  claim every size in 0..record.size { first_record_size(record[..size]) == 0 }
  claim record_count(record + later) == 1 + record_count(later)
}

// It makes no difference where the ring's blocks cut the stream.
pub proof fn cuts_lose_no_record(early: [u8], late: [u8]) {
  decreases early.size
  claim record_count(early + late) == record_count(early) + record_count(leftover(early) + late)
  claim leftover(early + late) == leftover(leftover(early) + late)

  size = first_record_size(early)
  if size > 0 { cuts_lose_no_record(early[size..], late) }
}
