# windows

This Stet package adds up timestamped events that arrive out of order. A billing service could total
each customer's usage by the hour with it, and a wildlife study could group sightings into visits.

It groups each key's events into *windows* of time, and keeps an *accumulator*, such as a total, in
their place. You supply a function that makes one from an event, and a function that merges two. You
also advance a *watermark*, which says that earlier events should have arrived by now, so that their
windows can give their results. If your merge is associative and commutative, the final results are
those of sorting and grouping the accepted events in one batch, whatever order they arrived in.

That rule is [proved](#whats-proved-and-whats-only-tested) for each result's key, window and number
of events. The merged values, the order of the outputs and when early results come are only tested.

## A first example
Add the package to your project with `stet add PATH/TO/windows acme/windows`, using any scope for
`acme`. It reads no clock and no file, so it needs no grants. Then save this as src/main.stet, and
run `stet run src/main.stet`. It totals a customer's bytes by the hour, and allows a call to be ten
minutes late.

```stet
import acme/windows { Options, Windows }

data Call { customer: Text, minute: Int, bytes: Int }

fn bytes_of(call: Call) -> Int { call.bytes }             // Makes one event's accumulator.
fn add_bytes(edit total: Int, more: Int) { total += more }  // Merges two.

fn main() {
  options = Options { shape: :tumbling(1h), allowed_lateness: 10m }
  var usage = Windows<Text, Call, Int>.new(options, bytes_of, add_bytes)

  for (minute, bytes) in [(5, 100), (65, 7), (58, 20), (80, 2), (59, 3)] {
    call = Call { customer: "ann", minute, bytes }
    time = Moment.epoch() + minute * 1m
    if usage.add(call.customer, time, call) is :handed_back(missed, reason) {
      Console.print("minute {missed.minute}: {reason}")
    }

    usage.advance_watermark(time)
    print_outputs(edit usage)
  }

  usage.finish()
  print_outputs(edit usage)
}

fn print_outputs(edit usage: Windows<Text, Call, Int>) {
  for output in usage.take_outputs() {
    match output {
      :result(hour) => Console.print("{hour.key} {hour.window.start}: {hour.value}")
      :retraction(hour) => Console.print("withdraw {hour.key} {hour.window.start}: {hour.value}")
    }
  }
}
```
```text
ann 1970-01-01T00:00:00.000Z: 120
minute 59: too_late
ann 1970-01-01T01:00:00.000Z: 9
```

The call at minute 58 is late but still counts, and the one at minute 59 comes after its hour is
final. demo/visits.stet goes on to sessions, retractions and a restart.

## Calls
| Call | What it does |
|-|-|
| `Windows<Key, Event, Acc>.new(options, make, merge)` | Starts with no events. A key is anything that a Map takes. |
| `add(key, time, event)` | Returns `:accepted`, or `:handed_back(event, reason)` having changed nothing. |
| `drop_key(key)` | Discards the key's open windows, and returns how many events were in them. |
| `advance_watermark(time)` | Says that earlier events should have arrived by now. It never goes back. |
| `advance_clock(now)` | Supplies the time for idle timeouts, and for the trigger `every_period`. |
| `open_source(name, timeout)` | Opens a source for the watermark to follow. The idle timeout is optional. |
| `report_progress(name, time)` | Says that a source's earlier events should have arrived by now. It never goes back. |
| `close_source(name)` | Forgets a source. Its name may be opened again as a new one. |
| `sources()` | Lists the open sources, oldest first, each with its `name`, `progress`, `timeout` and `is_idle`. |
| `finish()` | Ends the stream, and so closes every source and makes every window final. |
| `take_outputs()` | Removes and returns the results and retractions that are waiting. |
| `checkpoint()` | Returns all of the state as plain data. |
| `Windows.restore(checkpoint, make, merge)` | Continues from one, or fails with `BadCheckpoint`. |
| `watermark()`, `key_count()` | Return the watermark, and the number of keys with an open window. |

## Windows and lateness
| `shape` | Its windows |
|-|-|
| `:tumbling(1h)` | They follow one another. One starts at `origin`, which by default is the start of 1970. |
| `:hopping(1h, 5m)` | They're an hour long, and start every five minutes from `origin`. |
| `:session(10m)` | Each runs from an event until ten minutes have passed with no other for that key. |

A window includes its start and not its end, and one with no events gives nothing. Events that are
exactly one gap apart are in different sessions.

The *cutoff* is the latest time that the watermark less `allowed_lateness` (by default 0s) has ever
reached. A window is final once the cutoff reaches its end. An event is handed back for the first of
these reasons that applies:

- It's `:too_late` if it's before the cutoff, even if its window is open, or comes after `finish`.
- It's `:between_windows` if it's in the gap that's left by a hop longer than the size.
- It's `:out_of_range` if a Moment can't hold one of its windows, some 18,000 years from 1970.

**One watermark serves all keys.** If you take it from your events, as the example does, check their
times first, since one that's far in the future would make all the others too late.

**A merge that panics stops every key until its own is dropped.** It may panic in a later call than
the one that added the event, since hopping windows are merged again when they give a result. The
panic doesn't name the key, and it comes back after a restart unless you drop that key.

Timeouts, and lengths and counts in `Options`, are ranged types, so one that's out of range panics
where it's made. Use `Length.of(duration)`, `Lateness.of` or `Count.of` for a value from outside.

## Early results and retractions
Every window gives exactly one result whose `timing` is `:final`, unless you drop its key first. By
default that's all, and nothing is retracted. For more, set any of these, as in
`trigger: Trigger { every_events: 100 }`.

| Trigger | A window gives a result |
|-|-|
| `on_watermark: true` | When the watermark reaches its end (`:on_time`), unless that makes it final, and for each event after that. |
| `every_events: 100` | When it has had 100 events since its last result. |
| `every_period: 10s` | When `advance_clock` enters another 10 seconds, if it has changed since its last result. |

A clock time starts a period if it's the stream's first, or is in another period than the last one
that you supplied. That goes by the length that's set now, even if the trigger was off then.

Apart from `:on_time` and `:final`, a result is `:early` if the watermark hasn't reached its
window's end, and otherwise `:late`.

Just before each result come the retractions of those that it replaces, even if a final value is
the same as the last. A retraction repeats its result exactly, so you can delete its key and window
from a table, or subtract its value from a total. When an event joins two sessions, their results
are replaced at once. A session that only grows keeps its last result until it gives the next.

## Dropping a key
If a key turns out to be junk, such as a test account or a stuck sensor, call `drop_key`. Its open
windows are discarded at once, and give no final result. The call returns how many events were in
them, counting each once. If the key has no open window, it returns 0 and changes nothing.

- **Early, on-time and late results that stand for those windows are retracted** in that call, and
  nothing replaces them. So applying the outputs leaves nothing of the discarded windows.
- **Final results stay,** even those that you haven't taken yet. With hopping windows, an event may
  be both in a final result and in the number that's returned.
- **The key isn't banned.** A later event is accepted or handed back as usual, and starts afresh, as
  for a key that has just come in.

Other keys, the watermark, the cutoff and the sources stay as they are. A checkpoint from before the
drop still has the key, so if you restore one and replay your input, replay the drop in its place.

## Sources
If your events come from several collectors, open a source for each and report its progress. The
watermark then waits for the slowest, but not forever for a dead one. Events don't name a source.

```stet
import acme/windows { Options, Windows }

fn itself(bytes: Int) -> Int { bytes }
fn add_bytes(edit total: Int, more: Int) { total += more }
fn at(minute: Int) -> Moment { Moment.epoch() + minute * 1m }

fn main() {
  var usage = Windows<Text, Int, Int>.new(Options { shape: :tumbling(1h) }, itself, add_bytes)
  for name in ["east", "west"] { usage.open_source(name, timeout: 30m) }

  // Each call has the minute that it arrives, its source, its own minute and its bytes. West is
  // 20 minutes behind, and then dies.
  calls = [(50, "east", 50, 100), (70, "east", 70, 7), (75, "west", 55, 20), (105, "east", 105, 2)]
  for (now, name, minute, bytes) in calls {
    if usage.add("ann", at(minute), bytes) is :handed_back(_, reason) {
      Console.print("minute {minute}: {reason}")
    }

    usage.report_progress(name, at(minute))
    usage.advance_clock(at(now))
    for output in usage.take_outputs() {
      if output is :result(hour) { Console.print("minute {now}: bill {hour.key} for {hour.value}") }
    }
  }

  for source in usage.sources() {
    if source.is_idle { Console.print("{source.name} is idle") }
  }
}
```
```text
minute 105: bill ann for 120
west is idle
```

Whenever the sources change, the watermark advances to the earliest progress among the active ones,
with the same outputs as if you had advanced it. It stays where it is if that time is earlier, if an
active source has no progress, or if none is active. `advance_watermark` overrides the sources.

A source is heard from whenever it's opened or reports, even with no new progress, and that makes it
active. Its silence is counted from the next time that you give `advance_clock`, and it goes idle
when you give one that's at least its timeout later. With no timeout it never does. Sources that
time out in one call go idle together, then the watermark advances, and any periodic results follow.

A clock time that's at least a source's timeout *before* the start of its silence cancels that
silence, which is counted afresh from the next clock time. So one time that's far in the future
can't keep a dead source active. A smaller step back changes nothing, and an idle source stays idle.

Opening a source after `finish` fails with the `SourceRefusal` `:finished`, and reporting for or
closing one that isn't open fails with `:not_open`. A call that fails changes nothing.

- **Open all of your sources before any of them reports.** The watermark only waits for those that
  are open, so an early report could make the others' events too late.
- **After an outage, open them all again before you supply the clock,** so that your downtime isn't
  counted as their silence. Opening one that's already open keeps its progress and replaces its
  timeout, so pass that again.
- **If all of your sources are idle,** the first to be heard from takes the watermark to its own
  progress. So open a spare source under an unused name, which holds the watermark still, then open
  the others again, and then close the spare.
- **A leap forward can't be told from real silence,** so it may idle a healthy source, as when you
  correct a clock that was too early. The watermark may then pass that source, and make its events
  too late. So just before you supply the corrected time, open each source that isn't idle again,
  with the name and timeout that `sources()` lists.

## Checkpoints
A `Checkpoint<Key, Acc>` can be written as JSON or bytes if your two types can. It holds the
options, the sources, and any outputs that you hadn't taken. Save it together with your position in
the input. Outputs that you took after it will be given again when you replay that input, so apply
them in the same transaction as the save, or make applying them safe to repeat.

You may change a checkpoint's `allowed_lateness`, its `trigger` or both before you restore it:

    var saved = usage.checkpoint()
    saved.options.allowed_lateness = 30m
    usage = Windows<Text, Call, Int>.restore(saved, bytes_of, add_bytes)

- **A longer lateness** takes effect gradually. The cutoff stays where it was until the watermark
  less the new lateness passes it, so a time that was too late stays too late.
- **A shorter lateness** takes effect at the restore. Windows that it makes final give their
  retractions and final results then, after any outputs that were waiting, and in the order that a
  watermark would give them. They're released, and the watermark doesn't move.
- **A new count or period** goes by all of a window's events since its last result, whichever
  triggers were on when they came. Turning one on gives no result by itself, and a window that
  already has enough events gives its result at its next event.

**You can't change its `shape` or `origin`.** If either differs at all from what it was saved with,
`restore` fails with the problem `:changed_shape` or `:changed_origin`, even if there are no keys or
the windows would be the same. For other windows, finish the stream and start a new one.

**Leave the rest of a checkpoint as it is,** including `saved_with`. `cutoff_lag` is how far the
cutoff is behind the watermark, so altering either of those can repeat or lose a final result.
`restore` refuses a key or source that's there twice, and anything that isn't for an open window. It
doesn't check that all values, counts and timings are possible, so keep a checksum if your storage
may damage one.

If you have checkpoints from an earlier version, read [Older checkpoints](#older-checkpoints) too.

## Cost
Memory follows the open windows and sources, and the outputs that you haven't taken. Events and
reports aren't kept.

Overlapping windows share slices of time, so an event is merged once, and a result merges the
window's slices that have events: about size / hop at most, or twice that if the hop doesn't divide
the size. The triggers `every_events` and `every_period` also count each event in all of its
windows, and turning one on visits each open window once. bench/main.stet measured these times for
each of 30 million events over 1,000 keys, outputs included:

| Shape | No trigger | `every_events: 100` |
|-|-|-|
| `:tumbling(1m)` | 60 ns | 80 ns |
| `:hopping(1h, 1m)` | 130 ns | 1,200 ns |
| `:session(2s)` | 200 ns | 260 ns |

- **A very fine hop is slow.** With an event each second, one key's day of `:hopping(24h, 1s)` takes
  10 s, and that grows with the square of size / hop.
- **A list with a frequent trigger takes quadratic time,** since each result before the final one
  copies the accumulator. With `every_events: 1`, a session that kept a list of Texts took 3 s for
  10,000 events, and 59 s for 40,000.
- **Sources are cheap.** In bench/sensors.stet, 100,000 sources make a million reports, each
  followed by a clock time, in 3 s and 40 MB. With three sources, a report and a clock time take
  250 ns. But `sources()` copies and sorts them all, so don't call it for every report. And once the
  clock has gone back by a source's timeout, reports take up to half as long again, until a restart.
- **A drop visits only its own key,** apart from shrinking the table of keys now and then. In
  bench/drops.stet, a million drops take under a second in the order that the keys came in, and
  about 5 s in a random order.

## What's proved, and what's only tested
`stet prove --thorough` checks the proofs, whose terms are defined in rules.stet. Your project only
proves them again if a claim of your own relies on this package, which takes a few minutes
(slow/relying.sh). These limits apply to all of them:

- They're checked with Int keys, events and accumulators, and with the types in the demos and
  benchmarks.
- They cover calls that return. That the package's own checks never panic is only tested. One of
  those runs for each event that a tumbling or hopping window counts for a trigger, and the proofs
  rely on it: it checks that SortedMap visited no count past the event's last window.
- They're about each result's key, window and `count`, and not its `value` or the outputs' order.
- A *restart* means restoring a checkpoint that this version made, with at most its lateness and
  trigger changed.

### Proved
- **Events.** An event is handed back as too late exactly when it's before the cutoff, or the stream
  has finished. Any other is accepted exactly when it has a window, and none that's out of range.
  One that's handed back comes back as it was, and changes nothing. One that's accepted is counted
  once in each window that has its time, and in no other window or key. A key's sessions never
  overlap, and an event joins just those that it's less than a gap from.
- **The watermark.** Advancing it sets it to the later of the two times, and doesn't undo `finish`.
  Each call and each restart leaves the cutoff at the later of where it was and the watermark less
  the lateness, so a time that was once too late is always too late.
- **Final results.** Once every time in an open window is too late, the call that made it so gives
  it one final result, which counts all of its events. No other is ever given. After `finish`, the
  final results have the windows and counts that one batch of the accepted events would give, once
  each. This holds for any mix of events, drops, watermarks, sources, clock times and restarts, with
  the outputs taken at the end. A dropped key's earlier events count only in the windows that were
  already final, and its later ones are a new batch.
- **Other results.** The one function that makes results only gives an early, on-time or late one
  for an open window, with a count of all its events so far. That *stands* until it's retracted. If
  you apply all of a call's outputs, a window's new result is the only one left standing for it, and
  none stands after `finish`. A retraction repeats a result exactly, and never a final one.
- **Drops.** A drop discards all of its key's open windows. Every other key keeps its windows, its
  standing results and its place in the order, and the watermark, cutoff, sources and waiting
  outputs stay. The only new outputs retract the key's standing results, once each. It returns 0
  exactly when the key has no open window, and then changes nothing.
- **Following sources.** Opening, reporting, closing and a clock time each leave the watermark at
  the later of where it was and the active sources' earliest progress. It stays if none is active,
  or one has no progress. Only `advance_watermark` and `finish` can move it past an active source's
  progress, or move it while an active source has none.
- **Calls about a source.** Opening and reporting make it active and never take its progress back.
  Those and closing change no other source, and `finish` leaves none. Opening is refused exactly
  when the stream has finished, and the other two exactly when the source isn't open. A refused call
  changes nothing.
- **Timeouts.** A clock time starts the silence of each source with a timeout that was just heard
  from. It idles exactly those that have been silent for their timeout, cancels exactly the silences
  that began at least a timeout after it, and wakes no source. Whatever times came before, take any
  run of clock times that don't go back, with no other call in it. A silent source with a timeout
  goes idle by two timeouts after the run's second time.
- **Checkpoints.** A checkpoint has the options, watermark, cutoff, last clock time and waiting
  outputs, and each open source once, with its progress, timeout and silence. It has the keys in
  order, each with its open windows' values and counts, its standing results and, if a count or a
  period is set, how many events are still to be reported. One that has a source twice is refused,
  and so is one that this version made if its shape or origin was changed.
- **Restarts.** A restart brings back exactly what was saved, with two exceptions. A shorter
  lateness may move the cutoff, which closes windows as a watermark does. And going from neither a
  count nor a period to one, or back, replaces the numbers of events still to be reported. Either
  way, the rules above go on holding.
- **Release.** Between calls, every key that's kept has an open window, and all of its values,
  counts and standing results belong to open windows. `finish` leaves no key.

### Only tested
`stet test --thorough --scripts` runs the tests. Generated streams, for every shape and mix of
triggers, are checked after each step. Examples and the scripts in test/ check the rest.

- **Values.** Each result's value is merged from its window's events. Final values match a batch
  model, in any arrival order, and at both ends of a Moment's range.
- **Triggers.** Results and retractions are exactly those that a model calls for, with its timings
  and in its order, however the trigger is changed. A new period leaves every window showing all of
  its events. Outputs keep their values and order while they wait to be taken.
- **Drops.** A drop's answer counts each discarded event once. No later result has an event from
  before it, and the other keys' later outputs keep their values and order.
- **Sources.** What `sources()` shows, its order and which refusal a call gives match a model. The
  outputs are those of a stream whose watermark that model advances, with or without restarts.
- **Restarts.** A checkpoint reads back from JSON or bytes, and `restore` accepts it after any
  change of lateness or trigger. The numbers still to be reported are worked out rightly, and the
  later outputs are just as if nothing had stopped. Today's format is pinned, byte for byte in
  binary.
- **Refusals.** `restore` refuses a checkpoint for each `Problem`, and gives the right one.
- **Memory.** A key is cleared from the lists for `on_watermark` and `every_period`. Long streams,
  bursts of keys, backlogs of one key's windows and repeated reports stay within a bound. Closed
  sources and dropped keys give their memory back, though the watermark never moves.
- **Time.** A million reports from 100,000 sources take seconds, and so do a million drops. It takes
  about linear time to keep setting the clock back among 100,000 sources, to turn a trigger on for
  186,000 overlapping windows, or to grow a session's list forwards or backwards with no trigger.

## Older checkpoints
Skip this section unless you have checkpoints from an earlier version of this package, or may go
back to one. Every earlier format still opens, from JSON or bytes, though restarting from one is
only tested. The safe course is to restore it unchanged, supply a clock time, and save it again
before you change any option.

- **One whose `saved_with` is none doesn't record its shape or origin.** A change to those is only
  refused if what it keeps doesn't fit the new windows, and may otherwise give wrong final results.
  It's protected once you've restored it and saved it again.
- **It has no `clock` either,** and at most the number of its last `period`. If you change its
  `every_period`, or turn that on or off, the first clock time under the new length may skip or add
  a periodic result, unless you took the safe course first.
- **Its events are counted again** if it has a count or a period, which visits each open window
  once. That includes events from before the trigger was turned on, so it may give an early or late
  result sooner than the version that saved it would have.
- **One whose `cutoff_lag` is none must be restored and saved before you change its lateness.** It
  doesn't record a cutoff, so that's taken from its watermark and lateness as they stand, and
  changing the lateness first could repeat or lose a final result.
- **The proved rules on the cutoff and on final results don't hold** if you make that change of
  lateness, or change an older checkpoint's shape or origin.
- **One from before there were sources** opens with none.

Older versions of this package can't read the newer bytes, even with no sources. In JSON they ignore
the sources, cutoff or clock time that they don't know of. So **going back to an older version after
raising the lateness can give a window's final result twice.** A version that ignores the cutoff may
accept an event for a window that's already final.
