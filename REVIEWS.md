# Reviews

## 2027-01-08, at a00dbc3

### Bugs, worst first

**1. The counts show no divergences for minutes after they've been reported.**
- Input: README's example service and live fare, a ring of 1 MiB and a default `Follower`. Serve 1 to 1,000 km, and then start the follower, with the ring still open. The candidate makes the live lookups and then loops forever. Another thread reads `counts()`.
- Right answer: README says that the counts "can be read at any time", and that a request "is `pending` until it has a verdict". So once 59 divergences have been reported, about 59 are diverging and 941 pending.
- What it did: after 30, 60, 90 and 120 s, `report` had been called 14, 29, 44 and 59 times. Each time, the counts were "1000 finished: 0 matching, 0 diverging, 0 skipped, 1000 pending". They were only right once the ring was closed and `follow` returned. A team that watches `diverging` sees a broken candidate as clean.
- It doesn't take a hang. With 600 requests, a fetch of 20 ms for each and a candidate that's a cent out, the counts still had 0 diverging and 600 pending at the 600th report, 12 s in.

**2. The package's own code panics as it judges a request (minor).**
- Input: the live version looks up `base` and reads the clock twice, 2 ms apart. The rules are `may_skip_clock`, `may_repeat` for `base`, and an `is_independent_of_clock` that panics on `base`, which no call needs. `max_comparisons` is 100, and `airport/0` may be fetched. The candidate looks up `base` 30 times and reads the clock once. It panics if it got the first reading, and otherwise looks up `airport/0`.
- Right answer: the request is undecided, and the log shows only the candidate's panic and the rule's, since README sends a team there to find the fault.
- What it did: the request was undecided and the follower went on, but the log also had "task stopped: Where at …/src/blame.stet:97 (not a valid Size)", and then the same for line 104 over and over.

### For the owner to decide

These follow from what README.md or NOTES.md says, but could hurt a user.

- **With `:drop_oldest`, large requests can keep the follower from judging any.** Three leaders served requests of 1 MB flat out, through a ring of 4 MiB, with a right candidate. In 10 s, 92,107 finished and none was judged until serving stopped. A default ring judged 26,303. Two leaders did the same, and with requests of 100 KB, three left 2,392 judged against 122,413. At 3,000 requests of 1 MB a second, the two rings were close. NOTES.md says that a request which the follower has a part of is dropped first, but nothing warns of this.
- **With `:drop_oldest`, a slow fetch still gives stale requests** (NOTES.md's open question). With records of about 40 bytes, a ring of 1 MiB, 5,000 requests a second and a fetch of 50 ms, a judged request was 14 s old at the median and 38 s at most, over a minute's run. The ticket complained of 14 s.
- **A `FromText` that loses a part gives a false divergence, with no warning.** README says that it's taken on trust. A looked-up price of 1205 mills that prints as whole cents made the live code diverge from itself: "3: the candidate answered 3600 instead of 3615".
- **A lookup that may be both skipped and repeated can still diverge.** The live version looks up `base`, `per_km` and `base`, and both rules allow `base`. A candidate that asks for `per_km` and `base` matches. If it then asks for `base` once more, it diverges, with "asked for base (step 0) after base (step 2)". README's rule that recorded lookups are used up first allows that.

### What else was tried

All of it was from programs that import the package. It found no other bug.

- Both kinds of ring, from 40 bytes to 400 KB and on each side of 32 KiB, with three leaders and requests of up to 70 KB: 72 runs of 15,000. Every report was whole and in its leader's order, and the counts added up. One request of 300 MB matched.
- The live code as its own candidate, with both codecs, on NaNs, -0.0, the ends of Int, i128, Decimal, Duration and Moment, long texts, Maps, Sets, SortedMaps, empty records and `json.AsText`. The packed codec doesn't compile for a value of `Int??` or `List<Int??>`, which README's list of refused types leaves out.
- Answers, keys and fetched values nested up to ten million deep, and a candidate that recurses two million deep.
- A `drain_time` that ends in the middle of a long search. It held to within 0.1 s. A `poll_interval` longer than `drain_time` can leave an idle follower's last requests skipped as closed.
- README's first example and the one that fetches, through `stet release`, and `stet prove deps`. README's timings weren't measured again.

## 2027-01-08, a second review, at 2874d92

The code hasn't changed since the review above, so its findings stand.

### Bugs, worst first

**1. Near the process's limit on memory, shadowing stops live requests, and a right candidate diverges.**
- Input: `STET_MEMORY=64M`, README's example service, a ring of 1 MiB and a default `Follower` on its own thread. The live fare also builds 40 lists of 1 MiB and adds them up, and the candidate is the same code. Serve 500 requests, with 2 ms between them, each in a `tasks.isolated` with no limits, to stand for a server's request.
- Right answer: all 500 callers get their answers, as they do with no follower, since README promises not to affect "anyone's answer". None diverges, since the candidate is the live code and stays within its 64 MiB. Those that there's no memory to replay are skipped.
- What it did: in four runs, the runtime stopped 183 to 224 of the live requests for memory, so their callers got no answer. Each run also had 2 to 4 divergences, as in "40: the candidate ran out of memory".
- It's rarer with more room. With a limit of 256 MB, 150 of it held by the program, three runs lost 4, 2 and 0 live requests, and with 512 MB, none. With a limit of 128 MB, 60 of it held and live requests of 20, a candidate that hoards memory cost 3 of 500. With no follower, none of these lost any. README doesn't say how much memory to leave free.

**2. A `json.RawJson` loses its whitespace in the record, which gives wrong verdicts both ways.**
- Input: a service with `Answer = json.RawJson` and the default codec. The live version looks up the text `{"base": 250}`, with that space, and returns `RawJson.read_json` of it. The candidate is the same function.
- Right answer: it matches, or the type is refused as it's compiled. This is a type of Stet's own, and the team wrote no stand-in or format for it.
- What it did: 1 diverging. The caller got `{"base": 250}`, but the report gives the live answer as `{"base":250}`. A candidate that strips the space matched, though its answer isn't `==` to the caller's. A `RawJson` field of the request lost its spaces too.
- A space or a newline between tokens also gives a false divergence with the packed codec. With both codecs, so does a `half.F16` that's a NaN with its sign set (bits 0xfe00), used as the key and the answer.

**3. With the packed codec, two kinds of type that README says are refused compile, and a wrong fare matches.**
- Input: the example's `shadow_codec` line, and the answer `data Fare { total: Int, tip: Int = 0 }` with `Fare is Bytes, shadow.Packable { skip tip }`. The live version answers a total of 250 and a tip of 100, and the candidate 250 and 900.
- A second input: the answer `data Quote { cents: Int, surge: F64 }` with `Quote is Bytes`, and a `StandIn` of `(cents / 100, surge)` that doesn't say `is_lossless`. The surge is a NaN in both versions. The live one answers 1205 cents, and the candidate 1299.
- Right answer: neither compiles, since "the compiler refuses one that skips a field, and a `StandIn` of yours that doesn't say `is_lossless = true`". Failing that, both diverge (NOTES.md's rule 5).
- What it did: the program passed `stet release`, and each gave "1 finished: 1 matching, 0 diverging". The second diverges if the surge is 1.5. The default codec refuses both kinds.

### For the owner to decide

- **One wrong request can hold the follower for most of a minute.** `cpu` limits each replay, and not the search. With default `Limits`, `may_skip_clock`, ten readings and a fare that takes 0.1 s, a candidate that's a cent out took 45 s to be called undecided. Nothing else is judged meanwhile.
- **A report that waits has no time limit while the ring is open.** One that slept for an hour, as a send to a dead server might, held the follower at the first of 99 requests until the ring was closed 5 s later. The other 98 were skipped. A fetch has `fetch_time` for this.
- **Two followers on one thread spoil each other's verdicts.** Beside another ring's hung candidate, a right candidate with a fetch of 1 ms had two of three requests "undecided because a fetch took too long". shadow.stet only asks for a thread that serves no requests.

### What else was tried

All of it was from programs that import the package. It found no other bug.

- About 100,000 requests of 7 to 200 steps, on each side of screening's windows, built from a known pairing under random rules, with ties, skips, swaps, repeats, fetches and panics at a halt. No covered one diverged, and no uncovered one matched. They were hard on purpose, and two in five were undecided.
- With both codecs: a NaN in a `Frozen`, a `Box`, a Map or a Deque, `BitSet`, `SortedSet`, `Timestamp`, a field of `Int??`, and an optional field with a default. With the default codec, `json.Tree` and `json.Unknown`.
- Five seconds flat out of a candidate, a fetch or a report that always panics while it holds a `Frozen`. Memory didn't grow, and the log stayed under 25 KB.
- Shutdown with a hung candidate, rule or report. It passed `drain_time` by at most 1.9 s.
- A right candidate that takes 0.65 s, or 50 MiB, beside seven busy threads on four cores. It matched.
- `cpu`, `memory`, `fetch_time` and `max_comparisons` at zero and at their largest. A right candidate never diverged. With a `fetch_time` of 0.5 or 1 ms, about one request in a thousand with three instant fetches was undecided.
