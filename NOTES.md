# Notes

## Open questions
- The spec doesn't say whether lateness is measured from an event's time or from its window's end.
  It speaks of "an event behind the watermark", so it's the event's own time. Such an event is
  handed back even if its window is still open. (Flink and Beam would count it.)
- The spec doesn't say whether two events that are exactly one gap apart share a session. They
  don't. Otherwise an event that's just within the allowed lateness could join a finished session.
- May a user change `allowed_lateness` at a restart? `restore` can't tell that it was raised, and a
  finished window can then give a second, partial final result, so README.md says not to. To allow
  it, a checkpoint would have to record how far windows have closed, which changes its format.
- Should `restore` refuse more of what `checkpoint` couldn't have made? It accepts a standing result
  or an unreported count with more events than its window has, and a `:late` result for a window
  that hasn't ended. Neither changes a final result.
- Do very fine hops have to be fast? Each result merges its window's slices afresh. Keeping partial
  totals would avoid that, but would hold several copies of each accumulator.
- Should a watermark be allowed to leap any distance? It is, so one that's taken from an event with a
  bad time makes every key's later events too late, for good. The alternative is an optional limit.

## Rules that must always hold
1. **Arrival order doesn't change my totals.** If merging is associative and commutative, the final
   results are those of sorting and grouping the accepted events in one batch.
2. **No event is silently lost.** Each is either counted in all of its windows or handed back. One
   that's behind the watermark by more than the allowed lateness is handed back and changes nothing.
3. **Final means final.** Each window with an event gets one final result, and nothing after it.
4. **Nothing is counted twice.** Applying every output in order leaves just the latest results. A
   retraction repeats exactly a result that's standing, and comes before what replaces it.
5. **A restart goes unnoticed.** Windows restored from a checkpoint give the same outputs, in the
   same order, as if nothing had stopped.
6. **Memory follows the open windows.** Nothing is kept for a finished window, or for a key that has
   no open one.

## Other rules
- One watermark gives its final results first, and then its on-time results, each in order of their
  windows' ends. A window that becomes final in that call gives no on-time result.
- One event gives its windows' results in order of their ends. `advance_clock` goes key by key, and
  gives each key's in that order. The retractions before a result are in order of their starts.
- Keys that are due together go in the order that they came in. A key whose windows have all
  finished counts as new when it comes back.
- The first call of `advance_clock` starts a period, and so does one that sets the clock back into
  another period. Periods are counted from the start of 1970, whatever the `origin`.
- A merged session's count for `every_events` is the sum of its parts' unreported events.
- An event that's too late is reported as that, even if it's also between windows or out of range.
- If a checkpoint's trigger is changed, its standing results and unreported counts are kept. A
  trigger that's turned on may not count the events from before.
- `restore` checks that a checkpoint's slices, results and counts are for windows that are open,
  given its options and watermark. It doesn't check that values or counts agree, and passes
  waiting outputs on as they are.
