# Notes

## Rules that must always hold
1. **Arrival order doesn't change my totals.** If merging is associative and commutative, the final
   results are those of sorting and grouping the accepted events in one batch, leaving each out of
   any window that a drop discarded.
2. **No event is silently lost.** Each is counted in all of its windows, handed back, or counted
   once in the answer of the drop that discards its open windows. One that's before the cutoff is
   handed back and changes nothing.
3. **Final means final.** The cutoff never goes back, across any number of restarts and changes of
   lateness, so a time that was once too late is always too late. Each window with an accepted event
   gets exactly one final result, and nothing after it, unless a drop discards it while it's open.
4. **Nothing is counted twice.** Applying every output in order leaves just the latest results. A
   retraction repeats exactly a result that's standing, and comes before what replaces it.
5. **A restart goes unnoticed.** Windows restored from an unchanged checkpoint give the same
   outputs, in the same order, as if nothing had stopped. That includes when sources go idle. An
   older checkpoint counts all of its events, even those that the version which saved it had missed.
6. **A checkpoint is refused if I change its shape or origin,** unless it's an older one that
   doesn't record them. A genuine one is never refused because its lateness or its trigger was
   changed.
7. **A new period reports every change.** However I've changed the trigger, it reports every open
   window that has had an event since its last result.
8. **Memory follows the open windows and sources.** Nothing is kept for a finished or discarded
   window, a key that has no open one or a closed source, and a source takes no more for reporting
   often. A drop gives memory back without waiting for the watermark.
9. **Sources only decide the watermark, and it waits for the slowest active one.** They give the
   outputs that advancing it directly would, and never pull it back. Unless I advance it myself or
   finish, it never moves while an active source has no progress, or to a time beyond an active
   source's.
10. **A wrong clock time can't keep a dead source active.** After any wrong clock times, a silent
    source with a timeout goes idle once the clock has run steadily for a few timeouts.
11. **A drop discards its key's open windows for good, and nothing else.** No result that's made
    after it includes an event that was added for that key before it, with or without a restart. It
    never touches a final result, even one that's waiting to be taken, and it changes no other key's
    outputs, or their order.

## Other rules
- One watermark gives its final results first, and then its on-time results, each in order of their
  windows' ends. One event gives its windows' results in that order too. `advance_clock` goes key by
  key, and gives each key's in that order. The retractions before a result, and those of a drop, are
  in order of their starts.
- Keys that are due together go in the order that they came in. A key whose windows have all
  finished, or that was dropped, counts as new when it comes back.
- Periods are counted from the start of 1970, whatever the `origin`.
- A merged session's count for `every_events` is the sum of its parts' unreported events.
- `finish` closes all the sources at once, so it gives no on-time result.
- Sources' names are compared exactly, and may be empty. A source that's opened while it's open
  keeps its place in the list.
- `restore` reports a changed shape before a changed origin, and either before any other problem. A
  changed origin is refused even for sessions, which don't use it.
- `restore` judges which windows are open by the cutoff that the checkpoint was saved with. It also
  refuses a standing result whose count is below 1, and a source in a stream that has finished. It
  doesn't check the waiting outputs.
