# Notes

## Open questions
- **Should an unchanged older checkpoint go on missing the events from before its trigger was turned
  on?** The ticket says that unchanged checkpoints go on as before. But such a one can't be told
  from an older one whose trigger has just been turned on, so rule 14 wins, and all of its events
  count. It may then give an early or late result sooner than it would have. No other unchanged one
  differs.

## Rules that must always hold
1. **Arrival order doesn't change my totals.** If merging is associative and commutative, the final
   results are those of sorting and grouping the accepted events in one batch, leaving each out of
   any window that a drop discarded.
2. **No event is silently lost.** Each is counted in all of its windows, handed back, or counted
   once in the answer of the drop that discards its open windows. One that's before the cutoff is
   handed back and changes nothing.
3. **Final means final.** However often the lateness changes, each window with an accepted event
   gets exactly one final result, and nothing after it, unless a drop discards it while it's open.
   A drop never touches a final result, even one that's waiting to be taken.
4. **Nothing is counted twice.** Applying every output in order leaves just the latest results. A
   retraction repeats exactly a result that's standing, and comes before what replaces it.
5. **A restart goes unnoticed.** Windows restored from an unchanged checkpoint give the same
   outputs, in the same order, as if nothing had stopped. That includes when sources go idle.
6. **Memory follows the open windows and sources.** Nothing is kept for a finished or discarded
   window, a key that has no open one or a closed source, and a source takes no more for reporting
   often. A drop gives memory back without waiting for the watermark.
7. **A time that was once too late is always too late.** The cutoff never goes back, across any
   number of restarts.
8. **A checkpoint is refused if I change its shape or origin,** unless it's an older one that
   doesn't record them. A genuine one is never refused because its lateness or its trigger was
   changed.
9. **The watermark waits for the slowest active source.** Unless I advance it myself or finish, it
   never moves while an active source has no progress, or to a time beyond an active source's.
10. **Sources only decide the watermark.** They give the outputs that advancing it directly would,
    and never pull it back.
11. **A dropped event never comes back.** No result that's made after a drop includes an event that
    was added for that key before it, with or without a restart.
12. **A drop only affects its own key.** It changes no other key's outputs, or their order.
13. **A wrong clock time can't keep a dead source active.** After any wrong clock times, a silent
    source with a timeout goes idle once the clock has run steadily for a few timeouts.
14. **A new period reports every change.** However I've changed the trigger, it reports every open
    window that has had an event since its last result.

## Other rules
- One watermark gives its final results first, and then its on-time results, each in order of their
  windows' ends. A window that becomes final in that call gives no on-time result.
- One event gives its windows' results in order of their ends. `advance_clock` goes key by key, and
  gives each key's in that order. The retractions before a result, and those of a drop, are in order
  of their starts.
- Keys that are due together go in the order that they came in. A key whose windows have all
  finished, or that was dropped, counts as new when it comes back.
- Periods are counted from the start of 1970, whatever the `origin`. Setting the clock back into
  another period starts one.
- A merged session's count for `every_events` is the sum of its parts' unreported events.
- An event that's too late is reported as that, even if it's also between windows or out of range.
- The message for `:too_late` speaks of the allowed lateness, even if the event is only too late
  under an earlier, shorter one.
- If a checkpoint's trigger is changed, its standing results are kept.
- A changed origin is refused even for sessions, which don't use it. If the shape was changed too,
  that's the reason given. Either comes before any other problem.
- `restore` checks that a checkpoint's slices, results and counts are for windows that are open,
  given its shape and the cutoff that it was saved with. It refuses a standing result whose count
  is below 1, and passes waiting outputs on as they are.
- After `finish`, opening a source is refused as `:finished`, and reporting for or closing one as
  `:not_open`. `finish` closes all the sources at once, so it gives no on-time result.
- Sources' names are compared exactly, and may be empty. A source that's opened while it's open
  keeps its place in the list.
- `restore` also refuses a checkpoint that has a source though its stream has finished. It doesn't
  count as hearing from any source, and never moves the watermark.
