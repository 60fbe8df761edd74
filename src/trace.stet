// What the live version did for one request, and how that's written in the ring.
//
// A record is a 32-bit length, the request, each step after a tag, and the answer after a tag. The
// values are in Stet's binary format, so the ring's memory is fixed and no allocation crosses
// threads.

import bytes { Bytes }
import ./service { Service }

const header_size = 4
const clock_tag: u8 = 0
const lookup_tag: u8 = 1
const answer_tag: u8 = 2

// What code asked of its inputs.
pub type Call<S: Service> = clock | lookup(S.Key)

// A call that the live version made, with what it got.
pub type Step<S: Service> = clock(Moment) | lookup(S.Key, S.Value)

pub data Trace<S: Service> { request: S.Request, steps: List<Step<S>>, answer: S.Answer }

// Builds one record at a time in a buffer that it reuses. It gives up on a record that passes
// `max_size`, so that a runaway request doesn't take more and more of the leader's memory.
pub type RecordWriter<S: Service> { max_size: u32, buffer: List<u8>, fits: Bool = true }

pub fn RecordWriter.new(max_size: u32) -> RecordWriter<S> {
  RecordWriter { max_size, buffer: List.filled(header_size, u8(0)) }
}

pub fn RecordWriter.begin(edit self, request: S.Request) {
  @buffer.truncate(header_size)
  @fits = true
  @put(request)
}

pub fn RecordWriter.add_clock(edit self, reading: Moment) {
  @put_tag(clock_tag)
  @put(reading)
}

pub fn RecordWriter.add_lookup(edit self, key: S.Key, value: S.Value) {
  @put_tag(lookup_tag)
  @put(key)
  @put(value)
}

pub fn RecordWriter.finish(edit self, answer: S.Answer) {
  @put_tag(answer_tag)
  @put(answer)
  if @fits { @buffer.store_le32(0, u32(@buffer.size - header_size)) }
}

// The finished record, or none if it was too large or too deep to write.
pub fn RecordWriter.record(self) -> [u8]? {
  if @fits { @buffer[..] } else { none }
}

fn RecordWriter.put_tag(edit self, tag: u8) {
  if @fits { @buffer.push(tag) }
}

fn RecordWriter.put<S, T: Bytes<bytes.Anywhere>>(edit self, value: T) {
  if not @fits { return }
  bytes.encode_deep_to(value, edit @buffer) catch _ { @fits = false }
  if @buffer.size > @max_size { @fits = false }
}

// Returns the body of the record that starts at `at`, and moves `at` past it. Returns none if
// `stream` ends before the record does.
pub fn next_record(stream: [u8], edit at: Int) -> [u8]? {
  end = at + header_size + try stream.le32(at)
  body = try stream.slice(at + header_size, end)
  at = end
  body
}

// Returns none if `body` isn't a trace, as happens if a service's type doesn't read back from its
// bytes.
pub fn Trace.decode(body: [u8]) -> Trace<S>? {
  var at = 0, steps = List<Step<S>>()
  request = try bytes.try_decode_at<S.Request>(body, edit at)
  loop {
    tag = try body.get(at)
    at += 1
    match tag {
      trace.clock_tag => steps.push(:clock(try bytes.try_decode_at<Moment>(body, edit at)))
      trace.lookup_tag => {
        key = try bytes.try_decode_at<S.Key>(body, edit at)
        steps.push(:lookup(key, try bytes.try_decode_at<S.Value>(body, edit at)))
      }
      trace.answer_tag => break
      else => return none
    }
  }

  Trace { request, steps, answer: try bytes.try_decode<S.Answer>(body[at..]) }
}
