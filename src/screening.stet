// Passes the requests that plainly match, a batch at a time, and leaves the rest to be judged.

import tasks
import ./limits { Limits }
import ./reading { decoded_bytes_per_byte }
import ./replay { Halted, Replay }
import ./rules { Rules }
import ./service { Service }
import ./trace { next_record }

// This keeps slow requests from adding up to the limit on CPU time, or holding up a cancel.
const screening_time = 1ms

// The first `count` records of a stream, which all match but for those at these positions.
internal data Screened { count: Size = 0, doubtful: List<Size> = [] }

// Replays as many of the records in `stream` as `screening_time` allows, and at least one. They're
// isolated together, since that can cost more than a replay. Returns none if they were stopped,
// which says nothing about any one of them.
internal fn screen<S: Service>(
  stream: [u8],
  rules: Rules<S>,
  limits: Limits,
  candidate: pure fn(S.Request, edit Replay<S>) -> S.Answer fails Halted,
) -> Screened? {
  some(limits.brief().isolate_without_yielding(() => tasks.limit_waits(screening_time, () => {
    var inputs = Replay<S>.quick(rules, limits.max_comparisons), screened = Screened {}, at = 0
    while next_record(stream, edit at) is some(body) {
      // Decoding a record that large might use up the candidate's memory.
      if body.size > limits.memory / decoded_bytes_per_byte
          or not inputs.matches_quickly(body, candidate) {
        screened.doubtful.push(screened.count)
      }

      // To read the clock after every replay would slow the quick ones.
      screened.count += 1
      if screened.count.is_power_of_two() and tasks.deadline_left() == 0s { break }
    }

    screened
  }))) catch tasks.StopReport(_) {
    none
  }
}
