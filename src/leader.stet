// The leader runs the live version, and records what it reads and answers.

import ./ring { Ring }
import ./service { Inputs, Service }
import ./trace { RecordWriter }

// Serves one request at a time, so give each task its own. It allocates nothing once its buffer has
// grown to the size of a record.
pub unique type Leader<S: Service> { recorder: Recorder<S> }

pub fn Leader.new(ring: port Ring<S>, take service: S) -> Leader<S> {
  Leader { recorder: Recorder { service, writer: RecordWriter.new(u32(ring.capacity())) } }
}

// Returns what `live` answers. The record is built outside the ring and offered to it once, at the
// end, so a request that panics or is still waiting for a lookup leaves nothing there.
pub fn Leader.serve(
  edit self,
  ring: port Ring<S>,
  request: S.Request,
  live: fn(S.Request, edit Recorder<S>) -> S.Answer,
) -> S.Answer {
  @recorder.writer.begin(request)
  answer = live(request, edit @recorder)
  @recorder.writer.finish(answer)
  ring.publish(@recorder.writer.record())
  answer
}

// The live version's inputs, which come from the service.
pub unique type Recorder<S: Service> { service: S, writer: RecordWriter<S> }

pub Recorder<S> is Inputs<S> {
  fn now(edit self) -> Moment {
    reading = @service.now()
    @writer.add_clock(reading)
    reading
  }

  fn lookup(edit self, key: S.Key) -> S.Value {
    value = @service.lookup(key)
    @writer.add_lookup(key, value)
    value
  }
}
