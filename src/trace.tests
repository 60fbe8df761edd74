import ./helpers { Doubles, record_of }

test "records read back as they were written" (traces: List<Trace<Doubles>>) {
  var writer = RecordWriter<Doubles>.new(1 << 30), stream = List<u8>(), at = 0
  for written in traces {
    stream.append(record_of(written, edit writer) else panic("it fits"))
  }

  for written in traces {
    expect next_record(stream, edit at) is some(body) and Trace<Doubles>.decode(body) == written
  }

  expect at == stream.size
}

test "part of a record is never read" (written: Trace<Doubles>) {
  var writer = RecordWriter<Doubles>.new(1 << 30), at = 0
  record = record_of(written, edit writer) else panic("it fits")
  for size in 0..record.size { expect next_record(record[..size], edit at) is none }
  expect at == 0
}

test "a record may be exactly as large as the limit" (written: Trace<Doubles>) {
  var roomy = RecordWriter<Doubles>.new(1 << 30)
  record = record_of(written, edit roomy) else panic("it fits")
  var exact = RecordWriter<Doubles>.new(u32(record.size))
  var short = RecordWriter<Doubles>.new(u32(record.size - 1))
  expect record_of(written, edit exact) == record
  expect record_of(written, edit short) is none
}

test "the buffer stops growing once a record is too large" {
  var writer = RecordWriter<Doubles>.new(20)
  writer.begin(0)
  for _ in 0..1000 { writer.add_lookup(1, 2) }
  expect writer.buffer.size <= 22
}

test "a body with a missing or unknown tag isn't a trace" {
  expect Trace<Doubles>.decode([6]) is none
  expect Trace<Doubles>.decode([6, 9, 6]) is none
}
