# Notes

## Open questions
- Should `system.FileTime` be refused? Its fields are public, so code can give it a `subsecond_nanos` outside the range that the type asks for, and that's carried into the seconds as it's written. Every FileTime that Stet's own functions make reads back, so today it's accepted, and README.md takes such code on trust.

## Rules that must always hold
1. Only the leader's answer ever reaches the caller, whatever the candidate does.
2. The leader never waits for ring space. It may wait for the ring's short lock.
3. A request is replayed whole or dropped whole.
4. A difference covered by a declared rule is never called a divergence.
5. A difference that no rule covers is never called a match.
6. Every finished request is counted once as matching, diverging or skipped, however many replays and fetches it takes.
7. A rule's panic is never called a divergence, or a match.
8. Every undecided request whose record was read is handed over once, unless that call itself is lost, and it's counted once, as skipped.
9. A key that's in the record is never fetched. Any other is fetched only if the candidate asks for it and its rule allows, and at most once for a request.
10. A fetch that fails is never held against the candidate, and never reaches the caller.
11. A request that's waiting in the ring is only dropped to make room for a newer one, and only if the ring was made to drop its oldest. It's never reported, and nothing is fetched for it.
12. Making room takes no longer in a larger ring.
13. With the memory free that README.md asks for, shadowing never costs a caller an answer, and a right candidate within its limits never diverges.
14. No verdict is wrong because a record lost part of a value, except through code that README.md says is taken on trust.
15. By the time that a request is reported, it and all those judged before it are in the counts. Any other verdict is counted within 1 s, plus the time spent on the one request that's being judged then.
16. The follower keeps judging, however fast long requests come.

## Other rules
- Unless it was made to drop its oldest, a full ring drops the newest request. A smaller one that comes later may still fit.
- A request that the follower has taken only a part of is still waiting in the ring, so it's dropped first, and whole. It's only kept if the follower's last read gave it nothing to judge.
- A request whose record is larger than the ring, or has a value nested too deeply to write, is answered and skipped. It drops nothing, and nor does one that finishes after the ring is closed.
- A request whose record panics as the follower reads it is skipped as unreadable. If reading it, or comparing its keys, passes the limits, it's skipped as undecided.
- A `Packable` line that skips a field is refused even if no service packs that type.
- A request on which the live version panics never finishes, so it isn't counted.
- A candidate that looks a recorded key up more often than the live version did diverges, unless that key may be repeated. A fetched key may be asked for again without that rule.
- All the pairings of a request share its fetched values and its limits on fetching, and a report lists them all. A fetch that failed counts toward those limits, and isn't listed or tried again.
- A key that the rule refuses is a divergence, even once the limits on fetching are used up.
- Nothing is fetched for a call that the candidate would only come to if a faulty rule allowed everything. That request is undecided.
- The rule on fetching has the limits to itself each time that it's asked, and its time isn't part of `fetch_time`.
- Two lookups of one key may swap only if the key is declared independent of itself. Two clock readings never swap.
- A request that diverges may be replayed several times, so a candidate's panic may be logged more than once. It's reported once, with the difference that's found when each call gets the earliest value that the rules allow.
- A request is only called out of time or memory after a replay by itself, in which the rules aren't asked and few steps are compared. If only that work passed a limit, or that replay would compare too many steps, the request is skipped as undecided. A batch that passes a limit, or 1 s of CPU time, is logged by the runtime, and its requests are then replayed one at a time.
- A request that has several allowed values to try is skipped as undecided if a try runs out of time, since each might take as long, or if one runs out of memory and no other matches.
- A candidate that panics on a request with very many allowed values to try, such as ten readings of a clock that may be skipped, is skipped as undecided unless one try matches. It may have caught a `Halted` where the follower stopped to choose, so it only diverges once every way has been tried.
- After a replay panics, each rule but the one on fetching is asked about all of the request's keys, for up to 1 s. So the log may show a rule's panic that no call needed.
- A request whose earliest pairing comes to a rule that panics is undecided, even if the candidate would have gone wrong afterward. It still matches if another pairing does without that answer.
- If the live version repeated a call, or made over about 1,500, the rules are asked about each step before any other pairing is tried. If one panics there, a request that didn't match at first is undecided, unless the candidate panicked by itself.
- Requests are judged and counted in the ring's order. So one that screening has passed stays pending until those before it have their verdicts.
- A report of a divergence that panics, passes the limits or is still running when `drain_time` ends is lost, and its request still counts as diverging.
- A follower that's canceled closes its ring. Starting a second follower on a ring panics.
