// Reads a record that's to be judged by itself.

import tasks
import ./limits { Interrupted, Limits }
import ./service { Service }
import ./trace { Trace }

// A generous guess at what a record grows to.
internal const decoded_bytes_per_byte = 64

internal type Decoded<S: Service> = trace(Trace<S>) | unreadable | undecided

// A service's types may have code of their own for reading, so this is kept to the limits too. The
// memory that the trace takes isn't the candidate's, and is allowed on top.
internal fn read_trace<S: Service>(body: [u8], limits: Limits) -> Decoded<S> {
  recorded = limits.with_more_memory(body.size * decoded_bytes_per_byte)
      .isolate(() => Trace<S>.decode(body)) catch tasks.StopReport(stop) {
    match stop.reason {
      :panic => none
      :cpu | :memory => return :undecided
      :canceled | :shutdown => fail Interrupted {}
    }
  }

  :trace(recorded else return :unreadable)
}
