// Answers a candidate's calls straight from a record's bytes, and decodes only what it has to.
//
// Each call gets the earliest unused step that answers it. This only finds out whether that gives a
// match, and leaves every other request to trace_replay.stet.

import ./codec
import ./rules { Rules }
import ./service { Service }
import ./trace { Call, Step }

pub unique type QuickReplay<S: Service> {
  rules: read Rules<S>,
  max_comparisons: Size,
  body: [u8] = [],
  // The steps that start before `next`. The first `used` of them have answered a call. Those are in
  // the recorded order, and so are the rest.
  seen: List<SeenStep> = [],
  used: Size = 0,
  next: Size = 0,
  // The calls that have been decoded for the rules.
  calls: List<Call<S>> = [],
  // This is never less than a TraceReplay's count, so what's undecided there doesn't match here.
  comparisons: Size = 0,
  has_parted: Bool = false,
  scratch: List<u8> = [],
}

// `call` is a position in `calls`.
data SeenStep { start: u32, call: u32 = not_decoded }

const not_decoded = u32.max_value()

pub fn QuickReplay.new(rules: Rules<S>, max_comparisons: Size) -> QuickReplay<S> {
  QuickReplay { rules, max_comparisons }
}

// Starts on another record, and returns its request.
pub fn QuickReplay.begin(edit self, body: [u8]) -> S.Request? {
  from body

  var at: Size = 0
  request = try codec.get<S.Codec, S.Request>(body, edit at)
  @body = body
  @seen.clear()
  @used = 0
  @next = at
  @calls.clear()
  @comparisons = 0
  @has_parted = false
  some(request)
}

pub fn QuickReplay.now(edit self) -> Moment? {
  var at: Size = try @pair(
    (replay, start) => if trace.is_clock(replay.body[start]) { start + 1 } else { none },
    (rules, later) => later is :lookup(key) and rules.is_independent_of_clock(key),
  )
  codec.get<S.Codec, Moment>(@body, edit at)
}

pub inline fn QuickReplay.lookup(edit self, key: S.Key) -> S.Value? {
  codec.prepare<S.Codec, S.Key>(key, edit @scratch)
  var at: Size = try @pair(
    (replay, start) => if trace.is_lookup(replay.body[start]) {
      codec.end_if_same<S.Codec, S.Key>(key, replay.scratch, replay.body, start + 1)
    } else {
      none
    },
    (rules, later) => match later {
      :clock => rules.is_independent_of_clock(key)
      :lookup(other) => rules.allow_swapping_keys(key, other)
    },
  )
  codec.get<S.Codec, S.Value>(@body, edit at)
}

// Call this when a call had no answer, so that a candidate can't match by carrying on.
pub fn QuickReplay.part(edit self) { @has_parted = true }

// Whether the candidate gave the live answer, and the rules cover what it left out.
pub fn QuickReplay.ends_with(edit self, answer: S.Answer) -> Bool {
  if @has_parted { return false }
  while not trace.is_answer(@body[@next]) {
    if not @see_next() { return false }
  }

  for unused in @seen[@used..] {
    var at: Size = unused.start
    step = Step<S>.decode(@body, edit at) else return false
    if not @rules.allow_skipping(step) { return false }
  }

  codec.prepare<S.Codec, S.Answer>(answer, edit @scratch)
  codec.end_if_same<S.Codec, S.Answer>(answer, @scratch, @body, @next + 1) == @body.size
}

// Uses up the first unused step for which `value_at` finds a position, and returns that.
inline fn QuickReplay.pair(
  edit self,
  value_at: fn(QuickReplay<S>, Size) -> Size?,
  may_follow: fn(Rules<S>, Call<S>) -> Bool,
) -> Size? {
  if @has_parted or @comparisons > @max_comparisons { return none }

  seen_before = @seen.size
  var place = @used
  loop {
    if place == @seen.size and not @see_next() { return none }
    step = @seen[place]
    at = value_at(self, step.start) else {
      place += 1
      continue
    }

    @comparisons += place - @used + 1 + (if place < seen_before { seen_before } else { 0 })

    // To sort the step in among the used ones moves it past just those that it swaps with.
    while place > @used {
      @seen[place] = @seen[place - 1]
      place -= 1
    }

    while place > 0 and @seen[place - 1].start > step.start {
      if @seen[place - 1].call == not_decoded and not @decode_call(place - 1) { return none }
      later = @seen[place - 1]
      if not may_follow(@rules, @calls[later.call]) { return none }
      @seen[place] = later
      place -= 1
    }

    @seen[place] = step
    @used += 1
    return at
  }
}

// Returns false if there are no more steps, or the next is unreadable.
inline fn QuickReplay.see_next(edit self) -> Bool {
  end = trace.end_of_step<S>(@body, @next) else return false
  @seen.push(SeenStep { start: u32(@next) })
  @next = end
  true
}

fn QuickReplay.decode_call(edit self, place: Size) -> Bool {
  call = Call<S>.decode(@body, @seen[place].start) else return false
  @seen[place].call = u32(@calls.size)
  @calls.push(call)
  true
}
