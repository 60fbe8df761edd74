# Notes

## Open questions
- **Is a candidate that hangs a divergence?** The spec doesn't say. One that panics, or passes its limit on CPU time or memory, is reported as diverging, so that a team that watches that count doesn't ship it. Where the follower can't be sure that the rules don't cover the request, rule 4 wins and it's skipped as undecided, so watch that count too.
- **Do rules cover the clock?** The spec only names lookups. So no lookup moves past a clock reading, and no reading is skipped, unless a rule of its own says so.
- **May the leader wait for a lock?** The spec only rules out waiting for space. The ring has one lock, which the follower holds to trade a block or add to the counts, and never while the candidate runs. Counters that need no lock are only open to a package that's trusted with all of its program's rights.
- **Should a wrong answer be reported when the search can't finish?** Rule 4 wins, so it's skipped as undecided, with no report. With `may_skip_clock`, that happens once both versions read the clock ten times. It also hides one among about 5,000 lookups that may be skipped or swap with themselves, and a candidate that retries a halted call forever. The alternative is to hand these to `report`, marked as unsure.
- **May a skip excuse using the wrong repeat?** With `may_skip_clock`, a candidate that prices by the first of two readings matches a live version that used the second. The alternative is to give each call only its earliest value, which would report candidates that rightly drop the first.
- **Should the leader check what it records?** It doesn't, so a stand-in that's wrongly declared lossless, or a lossy one from another package, still gives wrong verdicts. Reading each value back would catch that, but would slow the leader, and a reader's panic would reach the caller, as a writer's does now.
- **Should recording have a limit of its own?** A lookup that returns a shared table of two million names costs the leader 20 ms in each request, which is then skipped as too large. Stet's encoder can't be stopped partway, so the alternative is to stop recording for a while after that happens.

## Rules that must always hold
1. Only the leader's answer ever reaches the caller, whatever the candidate does.
2. The leader never waits for ring space.
3. A request is replayed whole or dropped whole.
4. A difference covered by a declared rule is never called a divergence.
5. A difference that no rule covers is never called a match.
6. Every finished request is counted once as matching, diverging or skipped.
7. A rule's panic is never called a divergence, or a match.
8. Every undecided request whose record was read is handed over once, unless that call itself is lost, and it's counted once, as skipped.

## Other rules
- A full ring drops the newest request. A smaller one that comes later may still fit.
- A request whose record is larger than the ring, or has a value nested too deeply to write, is answered and skipped.
- A request whose record panics as the follower reads it is skipped as unreadable. If reading it, or comparing its keys, passes the limits, it's skipped as undecided.
- A request on which the live version panics never finishes, so it isn't counted.
- A candidate that makes a lookup more often than the live version did diverges, since the record has no value for the repeat.
- Two lookups of one key may swap only if the key is declared independent of itself. Two clock readings never swap.
- A request that diverges may be replayed several times, so a candidate's panic may be logged more than once. It's reported once, with the difference that's found when each call gets the earliest value that the rules allow.
- A request is only called out of time or memory after a replay by itself, in which the rules aren't asked and few steps are compared. If only that work passed a limit, or that replay would compare too many steps, the request is skipped as undecided. A batch that passes a limit, or 1 s of CPU time, is logged by the runtime, and its requests are then replayed one at a time.
- A request that has several allowed values to try is skipped as undecided if a try runs out of time, since each might take as long, or if one runs out of memory and no other matches.
- A candidate that panics on a request with very many allowed values to try, such as ten readings of a clock that may be skipped, is skipped as undecided unless one try matches. It may have caught a `Halted` where the follower stopped to choose, so it only diverges once every way has been tried.
- After a replay panics, each rule is asked about all of the request's keys, for up to 1 s. So the log may show a rule's panic that no call needed.
- A request whose earliest pairing comes to a rule that panics is undecided, even if the candidate would have gone wrong afterward. It still matches if another pairing does without that answer.
- A report that panics, passes the limits or is still running when `drain_time` ends is lost, and its request still counts as diverging.
- A follower that's canceled closes its ring. Starting a second follower on a ring panics.
