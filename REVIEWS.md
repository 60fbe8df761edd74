# Reviews

## 2027-01-08, at a00dbc3

### Bugs, worst first

**1. The counts show no divergences for minutes after they've been reported.**
- Input: README's example service and live fare, a ring of 1 MiB and a default `Follower`. Serve 1 to 1,000 km, and then start the follower, with the ring still open. The candidate makes the live lookups and then loops forever. Another thread reads `counts()`.
- Right answer: README says that the counts "can be read at any time", and that a request "is `pending` until it has a verdict". So once 59 divergences have been reported, about 59 are diverging and 941 pending.
- What it did: after 30, 60, 90 and 120 s, `report` had been called 14, 29, 44 and 59 times. Each time, the counts were "1000 finished: 0 matching, 0 diverging, 0 skipped, 1000 pending". They were only right once the ring was closed and `follow` returned. A team that watches `diverging` sees a broken candidate as clean.
- It doesn't take a hang. With 600 requests, a fetch of 20 ms for each and a candidate that's a cent out, the counts still had 0 diverging and 600 pending at the 600th report, 12 s in.

**2. The package's own code panics as it judges a request (minor).**
- Input: the live version looks up `base` and reads the clock twice, 2 ms apart. The rules are `may_skip_clock`, `may_repeat` for `base`, and an `is_independent_of_clock` that panics on `base`, which no call needs. `max_comparisons` is 100, and `airport/0` may be fetched. The candidate looks up `base` 30 times and reads the clock once. It panics if it got the first reading, and otherwise looks up `airport/0`.
- Right answer: the request is undecided, and the log shows only the candidate's panic and the rule's, since README sends a team there to find the fault.
- What it did: the request was undecided and the follower went on, but the log also had "task stopped: Where at …/src/blame.stet:97 (not a valid Size)", and then the same for line 104 over and over.

### For the owner to decide

These follow from what README.md or NOTES.md says, but could hurt a user.

- **With `:drop_oldest`, large requests can keep the follower from judging any.** Three leaders served requests of 1 MB flat out, through a ring of 4 MiB, with a right candidate. In 10 s, 92,107 finished and none was judged until serving stopped. A default ring judged 26,303. Two leaders did the same, and with requests of 100 KB, three left 2,392 judged against 122,413. At 3,000 requests of 1 MB a second, the two rings were close. NOTES.md says that a request which the follower has a part of is dropped first, but nothing warns of this.
- **With `:drop_oldest`, a slow fetch still gives stale requests** (NOTES.md's open question). With records of about 40 bytes, a ring of 1 MiB, 5,000 requests a second and a fetch of 50 ms, a judged request was 14 s old at the median and 38 s at most, over a minute's run. The ticket complained of 14 s.
- **A `FromText` that loses a part gives a false divergence, with no warning.** README says that it's taken on trust. A looked-up price of 1205 mills that prints as whole cents made the live code diverge from itself: "3: the candidate answered 3600 instead of 3615".
- **A lookup that may be both skipped and repeated can still diverge.** The live version looks up `base`, `per_km` and `base`, and both rules allow `base`. A candidate that asks for `per_km` and `base` matches. If it then asks for `base` once more, it diverges, with "asked for base (step 0) after base (step 2)". README's rule that recorded lookups are used up first allows that.

### What else was tried

All of it was from programs that import the package. It found no other bug.

- Both kinds of ring, from 40 bytes to 400 KB and on each side of 32 KiB, with three leaders and requests of up to 70 KB: 72 runs of 15,000. Every report was whole and in its leader's order, and the counts added up. One request of 300 MB matched.
- The live code as its own candidate, with both codecs, on NaNs, -0.0, the ends of Int, i128, Decimal, Duration and Moment, long texts, Maps, Sets, SortedMaps, empty records and `json.AsText`. The packed codec doesn't compile for a value of `Int??` or `List<Int??>`, which README's list of refused types leaves out.
- Answers, keys and fetched values nested up to ten million deep, and a candidate that recurses two million deep.
- A `drain_time` that ends in the middle of a long search. It held to within 0.1 s. A `poll_interval` longer than `drain_time` can leave an idle follower's last requests skipped as closed.
- README's first example and the one that fetches, through `stet release`, and `stet prove deps`. README's timings weren't measured again.
