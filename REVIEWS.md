# Reviews

## 2027-01-07, at 9d06095
One small bug, which delays an early result. I found none in final results, drops or retractions.

### What I tried
All of it was from programs that import the package.

- 30,000 random streams against a new model that keeps every event and shares no slices. They mixed
  every shape and trigger with drops, sources, ties, clocks set back, and restarts from JSON and
  bytes with a new lateness or trigger. Times were near 1970, 2027, the years 0 and 10000, and both
  ends of a Moment's range. Every answer and output matched, in order. (The model numbers periods
  as the code does, so it couldn't see the bug below.)
- Checkpoints with odd keys and values: none, empty text, NUL, the largest Ints, tuples, sets, NaN
  and infinity. All came back exactly, as did an older checkpoint inside a record of the user's.
  Bytes that were cut short were always refused.
- A million keys, a million windows of one key and 500,000 sources, reversed or shuffled. No stage
  took over 10 s. Dropping a million Text keys at random took 3 to 7 s, and the process shrank from
  as much as 1.4 GB to 60 MB.
- Releasing an importer, and proving an importer's claim with floats and a set in its accumulator.

### Bug
**Changing `every_period` in a checkpoint can skip a periodic result** (minor). Times are seconds
from the start of 1970.

- Input: `:tumbling(1h)` with `every_period: 10s`. Clock 15. Add 1 at 5. Take a checkpoint, set its
  `every_period` to 20s, and restore it. Clock 25.
- Right answer: the early result 0..3600 = 1. README.md allows the change, the window has changed,
  and going from 15 to 25 enters another period of either length. A stream that has 20s from the
  start gives that result.
- It gave: nothing at 25 or 39, and the result only at 40.

I only saw a skip with a clock that counts from about 0, as those in README.md do. With a real date
I saw the reverse: clock 1799280015, the same change, and then clock 1799280016 gives an early
result, though it enters no new period of either length.

### For the owner to decide
README.md or NOTES.md names each of these gaps, or the rule behind it. I tried them, and each could
hurt a user.

1. **One wrong clock time can stall the watermark.** Open east and west with timeouts of 60. West
   reports 8, clock 0, east reports 25, and then clock 1,000,000 by mistake. West goes idle, so the
   watermark jumps to 25 and an event at 9 is too late. If east then dies, it doesn't go idle until
   the clock is back at 1,000,060. After 100,000 s of right clock times and reports from west, the
   watermark was still 25. Opening east again would mend it, but README.md only warns of wrong event
   times. Should setting the clock back start a silence again?
2. **Once all sources are idle, the first to report decides the watermark.** With east at 25 and
   west at 8, both idle, a report from east makes an event at 9 too late. The spare source only
   helps a caller who notices the outage before passing on that report.
3. **One report or watermark far in the future makes every real event too late,** for good. They're
   handed back, so none is lost silently. Is an optional limit on a leap wanted?
4. **Raising the lateness of an older checkpoint can bill a window twice, with no warning.** With
   `:tumbling(10s)`, the version at d444c89 gave final 0..10 = 1 at watermark 10, and was saved.
   Restored with a lateness of 30s, it accepted 4 at 6, and gave a second final 0..10 = 4.
5. **A checkpoint from before a drop brings the key back,** and it's then billed, unless the caller
   replays the drop. A drop that's made by hand isn't likely to be in the input that's replayed.
6. **A damaged value is restored without complaint.** With `"value":100` changed to 900 in the JSON,
   the final result was 900.
