# Notes

## Rules that must always hold
1. Only the leader's answer ever reaches the caller, whatever the candidate or a fetch does.
2. The leader never waits for ring space, and making room takes no longer in a larger ring. It may wait for the ring's short lock.
3. A request is replayed whole or dropped whole. One that's waiting is only dropped to make room for a newer one, and only if the ring was made to drop its oldest. It's then never reported, and nothing is fetched for it.
4. The follower keeps judging, however fast long requests come.
5. A difference covered by a declared rule is never called a divergence, and one that no rule covers is never called a match.
6. A rule's panic is never called a divergence or a match, and a fetch that fails is never held against the candidate.
7. No verdict is wrong because a record lost part of a value, except through code that README.md says is taken on trust.
8. Every finished request is counted once as matching, diverging or skipped, however many replays and fetches it takes. A dropped or undecided one counts as skipped. Each undecided one whose record was read is handed over once, unless that call itself is lost.
9. By the time that a request is reported, it and all those judged before it are in the counts. Any other verdict is counted within 1 s, plus the time spent on the one request that's being judged then.
10. A key that's in the record is never fetched. Any other is fetched only if the candidate asks for it and its rule allows, and at most once for a request.
11. With the memory free that README.md asks for, shadowing never costs a caller an answer, and a right candidate within its limits never diverges.

## Other rules

### Serving
- After a full ring has skipped a request, a smaller one that comes later may still fit.
- A request with a value that's nested too deeply to write is answered, drops nothing, and is skipped as too large.
- A request on which the live version panics never finishes, so it isn't counted.
- A `Packable` line that skips a field is refused even if no service packs that type.

### Following
- Requests are judged and counted in the ring's order. So one that screening has passed stays pending until those before it have their verdicts.
- A follower that's canceled closes its ring.
- Two lookups of one key may swap only if the key is declared independent of itself. Two clock readings never swap.
- A request that diverges is reported once, with the difference that's found when each call gets the earliest value that the rules allow.

### Limits
- A request is only called out of time or memory after a replay by itself, in which the rules aren't asked and few steps are compared. If that replay would compare too many steps, or comparing the record's keys with each other passes a limit, the request is undecided.
- A batch that passes a limit as it's screened, or 1 s of CPU time, is logged by the runtime, and its requests are then replayed one at a time.
- A request that has several allowed values to try is undecided if a try runs out of time, since each might take as long, or if one runs out of memory and no other matches.

### Faulty rules
- After a replay panics, each rule but the one on fetching is asked about all of the request's keys. So the log may show a rule's panic that no call needed.
- A request whose earliest pairing comes to a rule that panics is undecided, even if the candidate would have gone wrong afterward. It still matches if another pairing does without that answer.
- If the live version repeated a call, or made over about 1,500, the rules are asked about each step before any other pairing is tried. If one panics there, a request that didn't match at first is undecided, unless the candidate panicked by itself.
- Nothing is fetched for a call that the candidate would only come to if a faulty rule allowed everything. That request is undecided.

### Fetching
- A fetched key may be asked for again without a rule on repeats.
- All the pairings of a request share its fetched values and its limits on fetching, and a report lists them all. A fetch that failed counts toward those limits, and isn't listed or tried again.
- A key that the rule refuses is a divergence, even once the limits on fetching are used up.
- The rule on fetching has the limits to itself each time that it's asked, and its time isn't part of `fetch_time`.
