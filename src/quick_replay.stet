// Answers a candidate's calls straight from a record's bytes, and decodes only what it has to.
//
// Each call gets the earliest unused step that answers it. This only finds out whether that gives a
// match, and leaves every other request to trace_replay.stet.

import ./pairing { may_leave_out, may_swap_calls }
import ./rules { Rules }
import ./service { Codec, Service }
import ./trace { Call, Step }

// A set of steps is a bit for each place in a window. In a longer record, the window moves on once
// all of its steps are used.
const window_size = 64

type Place = Int where 0 <= it < window_size

pub unique type QuickReplay<S: Service> {
  codec: Codec<S>,
  rules: read Rules<S>,
  max_comparisons: Size,
  body: [u8] = [],
  // Where each step in the window starts, and where the last one ends.
  starts: [u32; window_size] = [0; window_size],
  window_end: Size = 0,
  unused_clocks: u64 = 0,
  unused_lookups: u64 = 0,
  used: u64 = 0,
  // The steps whose calls have been decoded for the rules, and where each is in `calls`.
  decoded: u64 = 0,
  call_positions: [u8; window_size] = [0; window_size],
  calls: List<Call<S>> = [],
  // The most that a TraceReplay could have counted, so that what's undecided there can't match
  // here.
  comparisons: Size = 0,
  has_parted: Bool = false,
  scratch: List<u8> = [],
  // The number of steps in the window, and the one that the latest call was given.
  step_count: ProofOnly<Size> = proof_only(0),
  latest: ProofOnly<Place> = proof_only(0),
}
  // Each step in the window is in just one of the three sets.
  claim (@unused_clocks & @unused_lookups) == 0
    and ((@unused_clocks | @unused_lookups) & @used) == 0
  claim every place in 0..window_size {
    has(@unused_clocks | @unused_lookups | @used, place) == (place < @step_count)
  }
  claim every place in 0..window_size {
    if has(@unused_clocks | @unused_lookups, place) {
      @body.get(@starts[place]) is some(tag) and trace.is_clock(tag) == has(@unused_clocks, place)
    }
  }
  // Each step starts where the one before it ends.
  claim @step_count <= window_size and every place in 0..@step_count {
    @starts[place] < @body.size
      and trace.end_of_step(@codec, @body, @starts[place])
        == if place + 1 < @step_count { Int(@starts[place + 1]) } else { @window_end }
  }
  // No decoded call is left over from another window.
  claim every place in 0..window_size {
    if has(@decoded, place) {
      @call_positions[place] < @calls.size
        and Call<S>.decode(@codec, @body, @starts[place]) is some(call)
        and identical(call, @calls[@call_positions[place]])
    }
  }
  claim every method except [begin] {
    if old @has_parted { @has_parted }
  }

spec fn has(steps: u64, place: Int) -> Bool {
  0 <= place < window_size and (steps >> place) & 1 == 1
}

// Whether one more step has been used since `before`, in the same window unless that was used up.
spec fn QuickReplay.took_one(self, before: QuickReplay<S>) -> Bool {
  has(@used, @latest)
    and if before.used == u64.max_value() {
      @starts[0] == before.window_end
        and every place in 0..window_size { has(@used, place) == (place == @latest) }
    } else {
      @starts == before.starts
        and @window_end == before.window_end
        and not has(before.used, @latest)
        and every place in 0..window_size {
          has(@used, place) == (place == @latest or has(before.used, place))
        }
    }
}

// Whether the rules let `call` come after each used step that was recorded later than its own.
spec fn QuickReplay.is_in_order(self, call: Call<S>) -> Bool {
  every later in @latest + 1..window_size {
    if has(@used, later) {
      Call<S>.decode(@codec, @body, @starts[later]) is some(other)
        and may_swap_calls(@rules, call, other)
    }
  }
}

pub fn QuickReplay.new(rules: Rules<S>, max_comparisons: Size) -> QuickReplay<S> {
  QuickReplay { codec: S.shadow_codec(), rules, max_comparisons }
}

// Starts on another record, and returns its request.
pub fn QuickReplay.begin(edit self, body: [u8]) -> S.Request? {
  from body
  claim if result is not none { @body == body and @used == 0 }

  var at: Size = 0
  request = try @codec.request.get(body, edit at)
  @empty_window()
  @body = body
  @window_end = at
  @comparisons = 0
  @has_parted = false
  if @fill_window() { some(request) } else { none }
}

pub fn QuickReplay.now(edit self) -> Moment? {
  claim if result is not none {
    @took_one(old self) and @is_in_order(:clock) and trace.is_clock(@body[@starts[@latest]])
  }

  if @unused_clocks == 0 and not (@move_window() and @unused_clocks != 0) { return none }

  place = @unused_clocks.trailing_zeros()
  if not @use(
    place,
    (rules, later) => later is :lookup(key) and rules.is_independent_of_clock(key),
  ) {
    return none
  }

  var at: Size = Int(@starts[place]) + 1
  @codec.clock.get(@body, edit at)
}

pub inline fn QuickReplay.lookup(edit self, key: S.Key) -> S.Value? {
  claim if result is not none {
    @took_one(old self)
      and @is_in_order(:lookup(key))
      and not trace.is_clock(@body[@starts[@latest]])
      and @codec.key.end_if_same(key, @scratch, @body, Int(@starts[@latest]) + 1) is not none
  }

  if @unused_lookups == 0 and not @move_window() { return none }

  @codec.key.prepare(key, edit @scratch)
  (place, value_at) = try @find_lookup(key)
  is_allowed = @use(place, (rules, later) => match later {
    :clock => rules.is_independent_of_clock(key)
    :lookup(other) => rules.allow_swapping_keys(key, other)
  })

  if not is_allowed { return none }

  var at: Size = value_at
  @codec.value.get(@body, edit at)
}

// Call this when a call had no answer, so that a candidate can't match by carrying on.
pub fn QuickReplay.part(edit self) { @has_parted = true }

// Whether the candidate gave the live answer, and the rules cover what it left out.
pub fn QuickReplay.ends_with(edit self, answer: S.Answer) -> Bool {
  claim if result {
    not @has_parted
      and trace.is_answer(@body[@window_end])
      and @codec.answer.end_if_same(answer, @scratch, @body, @window_end + 1) == @body.size
  }

  claim if result {
    every place in 0..window_size {
      place >= @step_count or has(@used, place) or @may_leave(place)
    }
  }

  if @has_parted or not trace.is_answer(@body[@window_end]) { return false }

  var unused = @unused_clocks | @unused_lookups
  while unused != 0 {
    invariant every place in 0..window_size {
      place >= @step_count or has(@used, place) or has(unused, place) or @may_leave(place)
    }

    step = step_at(@codec, @body, @starts[take_first(edit unused)]) else return false
    if not @rules.allow_skipping(step) { return false }
  }

  @codec.answer.prepare(answer, edit @scratch)
  @codec.answer.end_if_same(answer, @scratch, @body, @window_end + 1) == @body.size
}

spec fn QuickReplay.may_leave(self, place: Place) -> Bool {
  step_at(@codec, @body, @starts[place]) is some(step) and may_leave_out(@rules, step)
}

inline fn step_at<S: Service>(codec: Codec<S>, body: [u8], start: Size) -> Step<S>? {
  var at: Size = start
  Step<S>.decode(codec, body, edit at)
}

// The first unused lookup of `key`, and where its value starts.
inline fn QuickReplay.find_lookup(self, key: S.Key) -> (Place, Size)? {
  claim if result is some((place, end)) {
    has(@unused_lookups, place)
      and @codec.key.end_if_same(key, @scratch, @body, Int(@starts[place]) + 1) == end
  }

  var untried = @unused_lookups
  while untried != 0 {
    invariant every place in 0..window_size {
      if has(untried, place) { has(@unused_lookups, place) }
    }

    place = take_first(edit untried)
    key_at = Int(@starts[place]) + 1
    if @codec.key.end_if_same(key, @scratch, @body, key_at) is some(end) { return (place, end) }
  }

  none
}

// Marks a step as used, and returns whether it may follow each used one that was recorded after it.
inline fn QuickReplay.use(
  edit self,
  place: Place,
  may_follow: fn(Rules<S>, Call<S>) -> Bool,
) -> Bool {
  proved require has(@unused_clocks | @unused_lookups, place)
  claim @latest == place and @used == old @used | (u64(1) << place)
  claim if result {
    every later in place + 1..window_size {
      if has(@used, later) {
        Call<S>.decode(@codec, @body, @starts[later]) is some(other) and may_follow(@rules, other)
      }
    }
  }

  var later = @used & (u64.max_value() <<% place)
  bit = u64(1) << place
  @used |= bit
  @unused_clocks &= ~bit
  @unused_lookups &= ~bit
  @latest = proof_only(place)
  while later != 0 {
    invariant every done in place + 1..window_size {
      if has(@used, done) and not has(later, done) {
        Call<S>.decode(@codec, @body, @starts[done]) is some(call) and may_follow(@rules, call)
      }
    }

    other = take_first(edit later)
    if (@decoded >> other) & 1 == 0 and not @decode_call(other) { return false }
    if not may_follow(@rules, @calls[@call_positions[other]]) { return false }
  }

  true
}

fn QuickReplay.decode_call(edit self, place: Place) -> Bool {
  claim if result { has(@decoded, place) }

  call = Call<S>.decode(@codec, @body, @starts[place]) else return false
  @decoded |= u64(1) << place
  @call_positions[place] = u8(@calls.size)
  @calls.push(call)
  true
}

fn QuickReplay.move_window(edit self) -> Bool {
  if @used != u64.max_value() { return false }
  @empty_window()
  @fill_window()
}

inline fn QuickReplay.empty_window(edit self) {
  @unused_clocks = 0
  @unused_lookups = 0
  @used = 0
  @decoded = 0
  @calls.clear()
  @step_count = proof_only(0)
}

// Returns false if a step is unreadable, or the replay could pass its limit on comparisons.
fn QuickReplay.fill_window(edit self) -> Bool {
  proved require @step_count == 0 and @decoded == 0
  claim @used == 0
  claim if result and @step_count > 0 { @starts[0] == old @window_end }

  body = @body
  var at: Size = @window_end, clocks: u64 = 0, next_bit: u64 = 1, count = 0
  while count < window_size and not trace.is_answer(body[at]) {
    invariant 0 <= count <= window_size
      and if count == 0 { at == @window_end } else { @starts[0] == @window_end }
    invariant next_bit == if count < window_size { 1 << count } else { 0 }
    invariant every place in 0..window_size {
      if place < count {
        body.get(@starts[place]) is some(tag) and trace.is_clock(tag) == has(clocks, place)
      } else {
        not has(clocks, place)
      }
    }

    invariant every place in 0..count {
      @starts[place] < body.size
        and trace.end_of_step(@codec, body, @starts[place])
          == if place + 1 < count { Int(@starts[place + 1]) } else { at }
    }

    @starts[count] = u32(at)
    if trace.is_clock(body[at]) { clocks |= next_bit }
    at = trace.end_of_step(@codec, body, at) else return false
    next_bit = next_bit <<% 1
    count += 1
  }

  @window_end = at
  @unused_clocks = clocks
  @unused_lookups = (next_bit -% 1) ^ clocks  // After a full window, the 0 wraps to all ones.
  @step_count = proof_only(count)
  @comparisons += 2 * count * count
  @comparisons <= @max_comparisons
}

inline fn take_first(edit steps: u64) -> Place {
  require steps != 0
  claim has(old steps, result)
  claim every place in 0..window_size {
    has(steps, place) == (has(old steps, place) and place != result)
  }

  place = steps.trailing_zeros()
  steps &= steps - 1
  place
}
