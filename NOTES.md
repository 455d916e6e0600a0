# Notes

## Open questions
- **Should there be a call that opens several sources at once?** If all are idle, opening the fastest
  again takes the watermark to its progress before the slower ones can be opened (as in the sources
  ticket's case 4), and their events may then be too late. For now, README.md says to open idle
  sources slowest first.

## Rules that must always hold
1. **Arrival order doesn't change my totals.** If merging is associative and commutative, the final
   results are those of sorting and grouping the accepted events in one batch.
2. **No event is silently lost.** Each is either counted in all of its windows or handed back. One
   that's before the cutoff is handed back and changes nothing.
3. **Final means final.** However often the lateness changes, each window with an accepted event
   gets exactly one final result, and nothing after it.
4. **Nothing is counted twice.** Applying every output in order leaves just the latest results. A
   retraction repeats exactly a result that's standing, and comes before what replaces it.
5. **A restart goes unnoticed.** Windows restored from an unchanged checkpoint give the same
   outputs, in the same order, as if nothing had stopped. That includes when sources go idle.
6. **Memory follows the open windows and sources.** Nothing is kept for a finished window, a key
   that has no open one or a closed source, and a source takes no more for reporting often.
7. **A time that was once too late is always too late.** The cutoff never goes back, across any
   number of restarts.
8. **A genuine checkpoint is never refused** because its lateness or its trigger was changed.
9. **The watermark waits for the slowest active source.** Unless I advance it myself or finish, it
   never moves while an active source has no progress, or to a time beyond an active source's.
10. **Sources only decide the watermark.** They give the outputs that advancing it directly would,
    and never pull it back.

## Other rules
- One watermark gives its final results first, and then its on-time results, each in order of their
  windows' ends. A window that becomes final in that call gives no on-time result.
- One event gives its windows' results in order of their ends. `advance_clock` goes key by key, and
  gives each key's in that order. The retractions before a result are in order of their starts.
- Keys that are due together go in the order that they came in. A key whose windows have all
  finished counts as new when it comes back.
- The first call of `advance_clock` starts a period, and so does one that sets the clock back into
  another period. Periods are counted from the start of 1970, whatever the `origin`.
- A merged session's count for `every_events` is the sum of its parts' unreported events.
- An event that's too late is reported as that, even if it's also between windows or out of range.
- The message for `:too_late` speaks of the allowed lateness, even if the event is only too late
  under an earlier, shorter one.
- If a checkpoint's trigger is changed, its standing results and unreported counts are kept. A
  trigger that's turned on may not count the events from before.
- `restore` checks that a checkpoint's slices, results and counts are for windows that are open,
  given its shape and the cutoff that it was saved with. It passes waiting outputs on as they are.
- After `finish`, opening a source is refused as `:finished`, and reporting for or closing one as
  `:not_open`. `finish` closes all the sources at once, so it gives no on-time result.
- Sources' names are compared exactly, and may be empty. A source that's opened while it's open
  keeps its place in the list.
- A clock time that's earlier than the start of a source's silence doesn't start it again.
- `restore` also refuses a checkpoint that has a source though its stream has finished. It doesn't
  count as hearing from any source, and never moves the watermark.
