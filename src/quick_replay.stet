// Answers a candidate's calls straight from a record's bytes, and decodes only what it has to.
//
// Each call gets the earliest unused step that answers it. This only finds out whether that gives a
// match, and leaves every other request to trace_replay.stet.

import ./rules { Rules }
import ./service { Codec, Service }
import ./trace { Call, Step }

// A set of steps is a bit for each place in a window. In a longer record, the window moves on once
// all of its steps are used.
const window_size = 64

type Place = Int where 0 <= it < window_size

pub unique type QuickReplay<S: Service> {
  codec: Codec<S>,
  rules: read Rules<S>,
  max_comparisons: Size,
  body: [u8] = [],
  // Where each step in the window starts, and where the last one ends.
  starts: [u32; window_size] = [0; window_size],
  window_end: Size = 0,
  unused_clocks: u64 = 0,
  unused_lookups: u64 = 0,
  used: u64 = 0,
  // The steps whose calls have been decoded for the rules, and where each is in `calls`.
  decoded: u64 = 0,
  call_positions: [u8; window_size] = [0; window_size],
  calls: List<Call<S>> = [],
  // The most that a TraceReplay could have counted, so that what's undecided there can't match
  // here.
  comparisons: Size = 0,
  has_parted: Bool = false,
  scratch: List<u8> = [],
}

pub fn QuickReplay.new(rules: Rules<S>, max_comparisons: Size) -> QuickReplay<S> {
  QuickReplay { codec: S.shadow_codec(), rules, max_comparisons }
}

// Starts on another record, and returns its request.
pub fn QuickReplay.begin(edit self, body: [u8]) -> S.Request? {
  from body

  var at: Size = 0
  request = try @codec.request.get(body, edit at)
  @body = body
  @window_end = at
  @comparisons = 0
  @has_parted = false
  if @fill_window() { some(request) } else { none }
}

pub fn QuickReplay.now(edit self) -> Moment? {
  while @unused_clocks == 0 {
    if not @move_window() { return none }
  }

  place = take_first(edit @unused_clocks)
  if not @use(
    place,
    (rules, later) => later is :lookup(key) and rules.is_independent_of_clock(key),
  ) {
    return none
  }

  var at: Size = Int(@starts[place]) + 1
  @codec.clock.get(@body, edit at)
}

pub inline fn QuickReplay.lookup(edit self, key: S.Key) -> S.Value? {
  if @unused_lookups == 0 and not @move_window() { return none }

  @codec.key.prepare(key, edit @scratch)
  (place, value_at) = try @find_lookup(key)
  @unused_lookups ^= u64(1) << place
  is_allowed = @use(place, (rules, later) => match later {
    :clock => rules.is_independent_of_clock(key)
    :lookup(other) => rules.allow_swapping_keys(key, other)
  })

  if not is_allowed { return none }

  var at: Size = value_at
  @codec.value.get(@body, edit at)
}

// Call this when a call had no answer, so that a candidate can't match by carrying on.
pub fn QuickReplay.part(edit self) { @has_parted = true }

// Whether the candidate gave the live answer, and the rules cover what it left out.
pub fn QuickReplay.ends_with(edit self, answer: S.Answer) -> Bool {
  if @has_parted or not trace.is_answer(@body[@window_end]) { return false }

  var unused = @unused_clocks | @unused_lookups
  while unused != 0 {
    var at: Size = @starts[take_first(edit unused)]
    step = Step<S>.decode(@codec, @body, edit at) else return false
    if not @rules.allow_skipping(step) { return false }
  }

  @codec.answer.prepare(answer, edit @scratch)
  @codec.answer.end_if_same(answer, @scratch, @body, @window_end + 1) == @body.size
}

// The first unused lookup of `key`, and where its value starts.
inline fn QuickReplay.find_lookup(self, key: S.Key) -> (Place, Size)? {
  var untried = @unused_lookups
  while untried != 0 {
    place = take_first(edit untried)
    key_at = Int(@starts[place]) + 1
    if @codec.key.end_if_same(key, @scratch, @body, key_at) is some(end) { return (place, end) }
  }

  none
}

// Marks a step as used, and returns whether it may follow each used one that was recorded after it.
inline fn QuickReplay.use(
  edit self,
  place: Place,
  may_follow: fn(Rules<S>, Call<S>) -> Bool,
) -> Bool {
  var later = @used & (u64.max_value() <<% place)
  @used |= u64(1) << place
  while later != 0 {
    other = take_first(edit later)
    if (@decoded >> other) & 1 == 0 and not @decode_call(other) { return false }
    if not may_follow(@rules, @calls[@call_positions[other]]) { return false }
  }

  true
}

fn QuickReplay.decode_call(edit self, place: Place) -> Bool {
  call = Call<S>.decode(@codec, @body, @starts[place]) else return false
  @decoded |= u64(1) << place
  @call_positions[place] = u8(@calls.size)
  @calls.push(call)
  true
}

fn QuickReplay.move_window(edit self) -> Bool { @used == u64.max_value() and @fill_window() }

// Returns false if a step is unreadable, or the replay could pass its limit on comparisons.
fn QuickReplay.fill_window(edit self) -> Bool {
  body = @body
  var at: Size = @window_end, clocks: u64 = 0, next_bit: u64 = 1, count = 0
  while count < window_size and not trace.is_answer(body[at]) {
    @starts[count] = u32(at)
    if trace.is_clock(body[at]) { clocks |= next_bit }
    at = trace.end_of_step(@codec, body, at) else return false
    next_bit = next_bit <<% 1
    count += 1
  }

  @window_end = at
  @unused_clocks = clocks
  @unused_lookups = (next_bit -% 1) ^ clocks  // After a full window, the 0 wraps to all ones.
  @used = 0
  @decoded = 0
  @calls.clear()
  @comparisons += 2 * count * count
  @comparisons <= @max_comparisons
}

inline fn take_first(edit steps: u64) -> Place {
  require steps != 0

  place = steps.trailing_zeros()
  steps &= steps - 1
  place
}
