// Runs a candidate once, and answers its calls from what the live version recorded.

import ./divergence { Difference }
import ./quick_replay { QuickReplay }
import ./rules { Rules }
import ./service { Inputs, Service }
import ./trace { Fetched, Trace }
import ./trace_replay { TraceReplay }

// The failure that ends a candidate whose call can't be answered. Catching it hides nothing.
pub data Halted {}

// How one replay ended.
internal type Outcome<S: Service> =
  | matched
  | parted(Difference<S>)
  // A call could be given either of two values, and the plan doesn't say which.
  | forked
  // After this many calls, it asked for a key that's neither in the record nor fetched.
  | new_key(Size, S.Key)
  // The replay was cut short through no fault of the candidate's.
  | gave_up
  // It was stopped because other work held most of the process's memory.
  | crowded_out

// What a replay does at a key that's neither in the record nor fetched.
internal type AtNewKey =
  // There's no rule on fetching, so that's a difference.
  | parts
  // It halts, so that the key can be fetched for the next replay. A pure candidate can't wait.
  | asks
  // A candidate can catch a halt, but not these. Each shows whether a replay that was stopped in
  // the other way, or for time, had come to such a key.
  | panics
  | runs_out_of_memory

// What `runs_out_of_memory` asks for. The runtime refuses it without touching any.
internal const impossible_memory = 1 << 41

internal data Plan<S: Service> {
  // For each fork in turn, whether to move on to the later step. If this is none, each call gets
  // the earliest step that's allowed.
  choices: [Bool]?,
  max_comparisons: Size,
  // Whether to panic on passing that, where a halt that the candidate can catch won't do.
  panics_at_limit: Bool = false,
  fetched: [Fetched<S>] = [],
  at_new_key: AtNewKey = :parts,
}

internal fn Plan.allows_extras(self, rules: Rules<S>) -> Bool {
  @at_new_key is not :parts or rules.declare_repeats()
}

internal fn Plan.may_halt_for_fetch(self) -> Bool { @at_new_key is :asks }

// Whether a replay could pass `max_comparisons`. Each call goes over the steps at most four times,
// and with choices, once more for each repeat. A repeated or fetched key may be asked for any
// number of times.
internal fn Plan.may_give_up(self, steps: Size, rules: Rules<S>) -> Bool {
  passes = if @choices is none { 4 } else { 4 + steps }
  rules.declare_repeats() or not @fetched.is_empty() or steps > (@max_comparisons / passes).isqrt()
}

internal fn run_candidate<S: Service>(
  trace: Trace<S>,
  rules: Rules<S>,
  plan: Plan<S>,
  candidate: pure fn(S.Request, edit Replay<S>) -> S.Answer fails Halted,
) -> Outcome<S> {
  var inputs = Replay<S> { source: :trace(TraceReplay.new(trace.steps, rules, plan)) }
  answer: S.Answer? = some(candidate(trace.request, edit inputs)) catch _ { none }
  :trace(ended) = inputs.source else panic("a replay keeps its source")
  ended.outcome(answer, trace.answer)
}

// Ends the replay after this many turns. The candidate has the first, and the follower has one to
// answer each call and one to judge the answer.
internal fn run_turns<S: Service>(
  trace: Trace<S>,
  rules: Rules<S>,
  plan: Plan<S>,
  turns: Size,
  candidate: pure fn(S.Request, edit Replay<S>) -> S.Answer fails Halted,
) -> Outcome<S> {
  var inputs = Replay<S> { source: :in_turns(TraceReplay.new(trace.steps, rules, plan), turns) }
  answer: S.Answer? = some(candidate(trace.request, edit inputs)) catch _ { none }
  :in_turns(ended, left) = inputs.source else panic("a replay keeps its source")
  if left == 0 or (left == 1 and answer is not none) { return :gave_up }
  ended.outcome(answer, trace.answer)
}

// The two take turns, and the candidate's is number 1.
internal fn is_followers_turn(turn: Int) -> Bool { turn % 2 == 0 }

// The candidate's inputs, which come from the record.
pub unique type Replay<S: Service> { source: Source<S> }

type Source<S: Service> =
  | quick(QuickReplay<S>)
  | trace(TraceReplay<S>)
  // This has the turns that are left. To count them in every replay would slow those that match.
  | in_turns(TraceReplay<S>, Size)

// Makes inputs for `matches_quickly`, which keep their buffers from one record to the next.
internal fn Replay.quick(rules: Rules<S>, max_comparisons: Size) -> Replay<S> {
  Replay { source: :quick(QuickReplay.new(rules, max_comparisons)) }
}

// If this is true, the request matches. Otherwise it has yet to be judged.
internal fn Replay.matches_quickly(
  edit self,
  body: [u8],
  candidate: pure fn(S.Request, edit Replay<S>) -> S.Answer fails Halted,
) -> Bool {
  from body, candidate

  :quick(fresh) = edit @source else panic("only quick inputs can take a record")
  request = fresh.begin(body) else return false
  answer = candidate(request, edit self) catch _ { return false }
  :quick(ended) = edit @source else panic("a replay keeps its source")
  ended.ends_with(answer)
}

pub Replay<S> is Inputs<S> {
  fn now(edit self) -> Moment fails Halted {
    match edit @source {
      :quick(quick) => quick.now() else halt(edit quick)
      :trace(decoded) => decoded.now()
      :in_turns(decoded, left) => take_turn(edit left, () => decoded.now())
    }
  }

  fn lookup(edit self, key: S.Key) -> S.Value fails Halted {
    match edit @source {
      :quick(quick) => quick.lookup(key) else halt(edit quick)
      :trace(decoded) => decoded.lookup(key)
      :in_turns(decoded, left) => take_turn(edit left, () => decoded.lookup(key))
    }
  }
}

// Ends the candidate's turn, and then the one in which the follower answers its call.
fn take_turn<R>(edit turns_left: Size, answer: fn() -> R fails Halted) -> R {
  end_turn(edit turns_left)
  value = answer()
  end_turn(edit turns_left)
  value
}

fn end_turn(edit turns_left: Size) {
  if turns_left > 0 { turns_left -= 1 }
  if turns_left == 0 { fail Halted {} }
}

fn halt<S: Service>(edit quick: QuickReplay<S>) -> never {
  quick.part()
  fail Halted {}
}
