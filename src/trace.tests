import bytes
import ./helpers { Doubles, PackedDoubles, record_of, stream_of }
import ./packed { packed_codec }

// Its lookups may be too long for their tags, and its requests and answers take no bytes.
data PackedTexts {}
data Nothing is bytes.Bytes {}

PackedTexts is Service {
  Request = Nothing
  Key = Text
  Value = List<Int>
  Answer = Nothing

  fn shadow_codec() -> Codec<PackedTexts> { packed_codec() }

  fn now(self) -> Moment { Clock.now() }

  fn lookup(self, _key: Text) -> List<Int> { [] }
}

fn check_reading_back<S: Service of Equal>(traces: [Trace<S>]) {
  stream = stream_of(traces)
  var at = 0
  for written in traces {
    expect has_record(stream, at)
    body = next_record(stream, edit at) else panic("it has a record")
    expect Trace<S>.decode(body) == written
    expect Trace<S>.decode(body + [0]) is none
    check_passing_over<S>(body, written.steps.size)
  }

  expect at == stream.size
}

// Screening finds the steps by their tags, and has to find them where decoding does.
fn check_passing_over<S: Service>(body: [u8], steps: Size) {
  codec = S.shadow_codec()
  var at: Size = 0
  expect codec.request.get(body, edit at) is not none
  for _ in 0..steps {
    end = end_of_step(codec, body, at)
    expect Step<S>.decode(codec, body, edit at) is not none and end == at
  }

  expect end_of_step(codec, body, at) is none
}

test "records read back as they were written" (traces: List<Trace<Doubles>>) {
  check_reading_back(traces)
}

test "packed records read back as they were written" (
  numbers: List<Trace<PackedDoubles>>,
  texts: List<Trace<PackedTexts>>,
) {
  check_reading_back(numbers)
  check_reading_back(texts)
}

test "lookups read back on both sides of the longest that a tag can measure" {
  steps: List<Step<PackedTexts>> = List.filled_by(300, size => :lookup("k".repeat(size), [size]))
  check_reading_back([Trace<PackedTexts> { request: Nothing {}, steps, answer: Nothing {} }])
}

fn check_parts<S: Service>(written: Trace<S>) {
  record = stream_of([written])
  var at = 0
  for size in 0..record.size {
    expect not has_record(record[..size], 0) and next_record(record[..size], edit at) is none
  }

  expect at == 0
}

test "part of a record is never read" (plain: Trace<Doubles>, packed: Trace<PackedDoubles>) {
  check_parts(plain)
  check_parts(packed)
}

fn check_limit<S: Service>(written: Trace<S>) {
  record = stream_of([written])
  var exact = RecordWriter<S>.new(u32(record.size))
  expect record_of(written, edit exact) == record
  for max_size in max(record.size - 40, 0)..record.size {
    var short = RecordWriter<S>.new(u32(max_size))
    expect record_of(written, edit short) is none
  }
}

test "a record may be exactly as large as the limit" (
  plain: Trace<Doubles>,
  numbers: Trace<PackedDoubles>,
  texts: Trace<PackedTexts>,
) {
  check_limit(plain)
  check_limit(numbers)
  check_limit(texts)
}

test "the buffer stops growing once a record is too large" {
  var writer = RecordWriter<Doubles>.new(20), packed = RecordWriter<PackedDoubles>.new(20)
  writer.begin(0)
  packed.begin(0)
  for _ in 0..1000 {
    writer.add_lookup(1, 2)
    packed.add_lookup(1, 2)
  }

  expect writer.buffer.size <= 22
  expect packed.buffer.size == header_size + 64  // That's the least that it grows by.
}

test "a body with a missing or unknown tag isn't a trace" {
  expect Trace<Doubles>.decode([6]) is none
  expect Trace<Doubles>.decode([6, 9, 6]) is none
}
