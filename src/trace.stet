// What the live version did for one request, and how that's written in the ring.
//
// A record is a 32-bit length, the request, each step after a tag, and the answer after a tag. The
// values are written as bytes, so the ring's memory is fixed and no allocation crosses threads.

import ./byte_ring { header_size }
import ./framing { first_record_size, is_record }
import ./service { Codec, Service }

const clock_tag: u8 = 0
const answer_tag: u8 = 1

// A lookup's tag is this plus the size of its key and value, so that a reader can pass over them.
// If that doesn't fit in a byte, it's just this.
const lookup_tag: u8 = 2

pub fn is_clock(tag: u8) -> Bool { tag == clock_tag }

pub fn is_answer(tag: u8) -> Bool { tag == answer_tag }

// What code asked of its inputs.
pub type Call<S: Service> = clock | lookup(S.Key)

// A call that the live version made, with what it got.
pub type Step<S: Service> = clock(Moment) | lookup(S.Key, S.Value)

pub data Trace<S: Service> { request: S.Request, steps: List<Step<S>>, answer: S.Answer }

// A lookup that the follower made, since the candidate asked for it and the live version didn't.
pub data Fetched<S: Service> { key: S.Key, value: S.Value }

// Builds one record at a time in a buffer that it reuses. It gives up on a record that passes
// `max_size`, so that a runaway request doesn't take more and more of the leader's memory.
pub type RecordWriter<S: Service> {
  codec: Codec<S>,
  max_size: u32,
  buffer: List<u8> = [],
  size: u32 = 0,
  fits: Bool = true,
}

pub fn RecordWriter.new(max_size: u32) -> RecordWriter<S> {
  RecordWriter { codec: S.shadow_codec(), max_size }
}

pub fn RecordWriter.begin(edit self, request: S.Request) {
  @fits = true
  @advance_to(@codec.request.put(request, edit @buffer, header_size))
}

pub fn RecordWriter.add_clock(edit self, reading: Moment) {
  if @fits {
    @end_tagged(clock_tag, @codec.clock.put(reading, edit @buffer, Int(@size) + 1))
  }
}

pub inline fn RecordWriter.add_lookup(edit self, key: S.Key, value: S.Value) {
  if @fits { @advance_to(@put_lookup(key, value)) }
}

pub fn RecordWriter.finish(edit self, answer: S.Answer) {
  claim if @record() is some(bytes) { is_record(bytes) and bytes.size <= @max_size }

  if @fits {
    @end_tagged(answer_tag, @codec.answer.put(answer, edit @buffer, Int(@size) + 1))
  }

  if @fits { @buffer.store_le32(0, @size - header_size) }
}

// The finished record, or none if it was too large or too deep to write.
pub fn RecordWriter.record(self) -> [u8]? {
  if @fits { @buffer[..@size] } else { none }
}

// Call this once a value has been put after the place for its tag.
fn RecordWriter.end_tagged(edit self, tag: u8, end: Size?) {
  if end is not none { @buffer[@size] = tag }
  @advance_to(end)
}

inline fn RecordWriter.put_lookup(edit self, key: S.Key, value: S.Value) -> Size? {
  start = Int(@size)
  if start == @max_size { return none }

  end = try @codec.put_lookup(key, value, edit @buffer, start + 1)
  @buffer[start] = u8.of(end - (start + 1) + lookup_tag) else lookup_tag
  end
}

inline fn RecordWriter.advance_to(edit self, end: Size?) {
  if end is some(size) and size <= @max_size { @size = u32(size) } else { @fits = false }
}

// Returns the body of the record that starts at `at`, and moves `at` past it. Returns none if
// `stream` ends before the record does.
pub fn next_record(stream: [u8], edit at: Int) -> [u8]? {
  claim if 0 <= old at <= stream.size {
    size = first_record_size(stream[old at..])
    at == old at + size and (result is none) == (size == 0)
  }

  claim if result is some(found) { found == stream[old at + header_size..at] }

  end = at + header_size + try stream.le32(at)
  body = try stream.slice(at + header_size, end)
  at = end
  body
}

pub fn has_record(stream: [u8], at: Int) -> Bool {
  claim if 0 <= at <= stream.size { result == (first_record_size(stream[at..]) > 0) }

  stream.le32(at) is some(size) and at + header_size + size <= stream.size
}

// Returns none if `body` isn't a trace, as happens if a service's type doesn't read back from its
// bytes.
pub fn Trace.decode(body: [u8]) -> Trace<S>? {
  codec = S.shadow_codec()
  var at: Size = 0, steps = List<Step<S>>()
  request = try codec.request.get(body, edit at)
  while not is_answer(try body.get(at)) { steps.push(try Step<S>.decode(codec, body, edit at)) }

  at += 1
  answer = try codec.answer.get(body, edit at)
  if at == body.size { Trace { request, steps, answer } } else { none }
}

// Reads the step whose tag is at `at`, and moves `at` past it.
internal fn Step.decode(codec: Codec<S>, body: [u8], edit at: Size) -> Step<S>? {
  require at < body.size

  tag = body[at]
  at += 1
  if is_clock(tag) { return :clock(try codec.clock.get(body, edit at)) }

  key = try codec.key.get(body, edit at)
  :lookup(key, try codec.value.get(body, edit at))
}

// Reads what was asked in the step whose tag is at `start`.
internal fn Call.decode(codec: Codec<S>, body: [u8], start: Size) -> Call<S>? {
  if is_clock(body[start]) { return :clock }

  var at: Size = start + 1
  :lookup(try codec.key.get(body, edit at))
}

// Returns none if the tag at `start` is the answer's, or the step has to be read and can't be.
pub inline fn end_of_step<S: Service>(codec: Codec<S>, body: [u8], start: Size) -> Size? {
  require start < body.size

  tag = body[start]
  if tag > lookup_tag { return start + 1 + (tag - lookup_tag) }
  if is_answer(tag) { return none }

  var end: Size = start
  _ = try Step<S>.decode(codec, body, edit end)
  end
}
