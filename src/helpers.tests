import /test/helpers/codecs { codec_for, packed, unpacked }
import /test/helpers/trouble { hang }
import ./judge { judge_request }
import ./limits { Limits }
import ./replay { Halted, Replay }
import ./rules { Rules }
import ./service { Codec, Inputs, Service }
import ./trace { RecordWriter, Trace }
import ./trial { Trial }
import ./verdict { Verdict }

// Looking up a number gives its double, and the clock is the test's.
pub data Doubling<packing> {}

pub Doubling<packing> is Service {
  Request = Int
  Key = Int
  Value = Int
  Answer = Int

  fn shadow_codec() -> Codec<Self> { codec_for<Self, packing>() }

  fn now(self) -> Moment { Clock.now() }

  fn lookup(self, key: Int) -> Int { key * 2 }
}

pub type Doubles = Doubling<unpacked>
pub type PackedDoubles = Doubling<packed>

pub fn any_pair(_a: Int, _b: Int) -> Bool { true }

pub fn any_key(_key: Int) -> Bool { true }

pub fn is_key(key: Int, wanted: Int) -> Bool { key == wanted }

pub fn broken_pair(_a: Int, _b: Int) -> Bool { panic("a bad rule") }

pub fn broken_key<K>(_key: K) -> Bool { panic("a bad rule") }

pub fn hanging_key(_key: Int) -> Bool { hang() > 0 }

pub fn sum_of_lookups(count: Int, edit inputs: any Inputs<Doubles>) -> Int {
  var sum = 0
  for key in 1..=count { sum += inputs.lookup(key) }
  sum
}

pub fn record_of<S: Service>(written: Trace<S>, edit writer: RecordWriter<S>) -> List<u8>? {
  writer.begin(written.request)
  for step in written.steps {
    match step {
      :clock(reading) => writer.add_clock(reading)
      :lookup(key, value) => writer.add_lookup(key, value)
    }
  }

  writer.finish(written.answer)
  writer.record()
}

// A record of `size` bytes in all, whose body counts up from `mark`.
pub fn record_sized(size: Int, mark: Int = 0) -> List<u8> {
  var record = List<u8>()
  record.put_le32(u32(size - 4))
  for at in 0..size - 4 { record.push(u8((mark + at) % 251)) }
  record
}

pub fn stream_of<S: Service>(traces: [Trace<S>]) -> List<u8> {
  var writer = RecordWriter<S>.new(1 << 30), stream = List<u8>()
  for written in traces {
    stream.append(record_of(written, edit writer) else panic("it fits"))
  }

  stream
}

// Judges a request with no rule on fetching.
internal fn verdict_on<S: Service>(
  recorded: Trace<S>,
  rules: Rules<S>,
  limits: Limits,
  candidate: pure fn(S.Request, edit Replay<S>) -> S.Answer fails Halted,
) -> Verdict<S> {
  var trial = Trial.new(recorded, rules, limits)
  judge_request(edit trial, candidate)
}
