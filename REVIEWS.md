# Reviews

## 2027-01-07, at 9d06095
One small bug, which delays an early result. I found none in final results, drops or retractions.

### What I tried
All of it was from programs that import the package.

- 30,000 random streams against a new model that keeps every event and shares no slices. They mixed
  every shape and trigger with drops, sources, ties, clocks set back, and restarts from JSON and
  bytes with a new lateness or trigger. Times were near 1970, 2027, the years 0 and 10000, and both
  ends of a Moment's range. Every answer and output matched, in order. (The model numbers periods
  as the code does, so it couldn't see the bug below.)
- Checkpoints with odd keys and values: none, empty text, NUL, the largest Ints, tuples, sets, NaN
  and infinity. All came back exactly, as did an older checkpoint inside a record of the user's.
  Bytes that were cut short were always refused.
- A million keys, a million windows of one key and 500,000 sources, reversed or shuffled. No stage
  took over 10 s. Dropping a million Text keys at random took 3 to 7 s, and the process shrank from
  as much as 1.4 GB to 60 MB.
- Releasing an importer, and proving an importer's claim with floats and a set in its accumulator.

### Bug
**Changing `every_period` in a checkpoint can skip a periodic result** (minor). Times are seconds
from the start of 1970.

- Input: `:tumbling(1h)` with `every_period: 10s`. Clock 15. Add 1 at 5. Take a checkpoint, set its
  `every_period` to 20s, and restore it. Clock 25.
- Right answer: the early result 0..3600 = 1. README.md allows the change, the window has changed,
  and going from 15 to 25 enters another period of either length. A stream that has 20s from the
  start gives that result.
- It gave: nothing at 25 or 39, and the result only at 40.

I only saw a skip with a clock that counts from about 0, as those in README.md do. With a real date
I saw the reverse: clock 1799280015, the same change, and then clock 1799280016 gives an early
result, though it enters no new period of either length.

### For the owner to decide
README.md or NOTES.md names each of these gaps, or the rule behind it. I tried them, and each could
hurt a user.

1. **One wrong clock time can stall the watermark.** Open east and west with timeouts of 60. West
   reports 8, clock 0, east reports 25, and then clock 1,000,000 by mistake. West goes idle, so the
   watermark jumps to 25 and an event at 9 is too late. If east then dies, it doesn't go idle until
   the clock is back at 1,000,060. After 100,000 s of right clock times and reports from west, the
   watermark was still 25. Opening east again would mend it, but README.md only warns of wrong event
   times. Should setting the clock back start a silence again?
2. **Once all sources are idle, the first to report decides the watermark.** With east at 25 and
   west at 8, both idle, a report from east makes an event at 9 too late. The spare source only
   helps a caller who notices the outage before passing on that report.
3. **One report or watermark far in the future makes every real event too late,** for good. They're
   handed back, so none is lost silently. Is an optional limit on a leap wanted?
4. **Raising the lateness of an older checkpoint can bill a window twice, with no warning.** With
   `:tumbling(10s)`, the version at d444c89 gave final 0..10 = 1 at watermark 10, and was saved.
   Restored with a lateness of 30s, it accepted 4 at 6, and gave a second final 0..10 = 4.
5. **A checkpoint from before a drop brings the key back,** and it's then billed, unless the caller
   replays the drop. A drop that's made by hand isn't likely to be in the input that's replayed.
6. **A damaged value is restored without complaint.** With `"value":100` changed to 900 in the JSON,
   the final result was 900.

## 2027-01-07, a second review, at db08927
I found no new bug. The code hasn't changed since the review above, and its bug is still there.

### What I tried
All of it was from programs that import the package, and looked where that review didn't.

- Every history of six steps for one key, 137 million in all, over six shapes that are 1 to 3
  microseconds long. A step was an event, a watermark, a clock time, a drop, or a restart that
  changed the lateness or turned one trigger on or off. I applied the outputs to a table after each.
  Every result's value, final result, retraction and drop's answer was right, and no checkpoint was
  refused. This didn't judge when early results come.
- 357 mixes of shape, trigger and pattern of calls, with a list as the accumulator, at 25,000 and
  200,000 steps. They had backlogs, sessions joined at random, keys dropped as others came in, keys
  that differ only in their high bits, and outputs left waiting. None took over 2.1 s, and the only
  one that grew with the square of its input was copying a list, as in 12 below.
- 300,000 checkpoints with random lengths, timeouts and origins, from a microsecond to the largest
  allowed. Also nested optionals, empty records, fields with defaults, Decimals, i128s, Moments, Maps
  and tiny floats as keys or values, read from bytes and by JSON's plain, strict and saved readers.
  All came back equal.
- Eight tasks that add to one shared stream, a `make` with a bound argument, and a drop in one of two
  copies of a stream. All gave the right totals.
- Three rounds of adding and dropping a million keys. The process stayed at 120 to 275 MB just after
  each, didn't grow from round to round, and fell to under 5 MB once it had slept for 3 s.

### More for the owner to decide
README.md or NOTES.md names each of these gaps, or the rule behind it. Times are seconds from the
start of 1970, values are summed, and windows are `:tumbling(10s)` unless it says otherwise.

7. **Going back to an older version can bill a window twice, with no warning.** Add 1 at 5, and
   watermark 10 gives final 0..10 = 1. Raise the lateness to 30s, restore, and save as JSON. This
   version hands back 4 at 6. The one at d444c89 read that JSON, accepted the event, and gave a
   second final 0..10 = 4. README.md says that it ignores the cutoff, but not what that costs.
8. **A changed `shape` can be restored without complaint, and give wrong final results.** README.md
   says to leave it alone, but it's beside the two options that may be changed. Add 1 at 5 and 2 at
   15, take final 0..10 = 1 at watermark 10, and restore as `:hopping(20s, 10s)`. Final 0..20 was 2,
   where its events make 3. With `:session(10s)`, add 1 at 0 and 2 at 8, restore as `:session(5s)`,
   and add 4 at 17. The final result was 0..22 = 7, which neither gap gives. Should it be refused?
9. **One key whose merge panics stops every key, and not in the call that brought the bad event.**
   With `:hopping(10s, 5s)`, the largest Int at 2 and 1 at 7 were both accepted. Watermark 10 then
   overflowed in the user's merge, and did so again after a restart, so another key's result never
   came. Dropping the key mended it, but the panic doesn't say which key it is. README.md only says
   that the proofs cover calls that return.
10. **A clock time that's too early can idle a healthy source,** the reverse of 1 above. Open east
    and west with timeouts of 60. West reports 8, clock 0 as from a machine that has just started,
    east reports 25, and then the right clock time, in 2027. West went idle at once, the watermark
    jumped to 25, and an event at 9 was too late.
11. **Opening a source again without its timeout removes the timeout.** README.md says to pass it
    again, but the advice for an outage makes this an easy slip. After `open_source("west")`, a dead
    west still held the watermark at 8 after 100,000 s of clock times and reports from east.
12. **A list with a frequent trigger takes quadratic time.** One session that keeps a list of Texts,
    with `every_events: 1`, took 3 s for 10,000 events and 59 s for 40,000. README.md mentions the
    copy under "What's only tested", but not under "Cost".
13. **A trigger that's turned on can leave a quiet window unreported until it's final.** With
    `:tumbling(24h)`, add 1 at 5, and restore with `every_period: 10s`. A hundred periods gave no
    result. Only NOTES.md says so, and README.md's table promises one for a window that has changed.
