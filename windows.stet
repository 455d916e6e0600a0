// Keyed tumbling, hopping and session windows over events that arrive out of order.

pub module

part checkpoint/formats
part checkpoint/load
part checkpoint/refusals
part checkpoint/restore
part checkpoint/save
part checkpoint/types
part options
part outputs
part proofs/sessions
part proofs/state
part proofs/streams
part publishing
part rules
part sources
part state
part triggers

import bytes { Bytes }
import json { Json }
import sorted { SortedMap }
import time { Seconds }
import ./grid { Grid, Span, Time }
import ./layout as layouts { Layout }
import ./peak { Peak }
import ./reports { Reports }
import ./roster as rosters { Roster, Status }
import ./schedule { Alarm, Schedule }
import ./slices as slicing { Joined, Slices, Total }

// Groups events by key into windows, and keeps an accumulator in place of the events.
//
// The state is a record of its own, so that rules which only hold between calls can be claimed
// here.
pub type Windows<K: Key + Owned + Copy, Event: Owned + Copy, Acc: Owned + Copy> {
  state: State<K, Event, Acc>,

  // Sources only decide the watermark, so the state knows nothing of them.
  roster: Roster,
}
  // No window's end can be missed, since each key's alarm is set in time for it.
  claim @state.is_settled()

  // Finished windows release their memory.
  claim @state.keeps_only_open_windows()

  // The cutoff keeps up with the watermark, and never goes back.
  claim @state.cutoff >= @state.mark - @state.options.allowed_lateness.micros()
  claim every pub method {
    @state.cutoff == max(old @state.cutoff, @state.mark - @state.options.allowed_lateness.micros())
  }

  // Unless it's advanced directly, the watermark never overtakes an active source.
  claim every pub method except [advance_watermark, finish] {
    @watermark() == (old self).watermark() or @waits_for_active_sources()
  }

  // The last clock time is never forgotten.
  claim every pub method except [advance_clock] { @state.clock == old @state.clock }

  claim @watermark() != :finished or @roster.is_empty()

// `make` returns the accumulator of a single event, and `merge` adds its second argument to its
// first. Results don't depend on arrival order, provided that `merge` is associative and
// commutative.
pub fn Windows.new(
  options: Options,
  take make: fn(Event) -> Acc,
  take merge: fn(edit Acc, Acc),
) -> Windows<K, Event, Acc> {
  claim result.key_count() == 0 and result.state.outputs.is_empty()
  claim result.watermark() == :not_set and result.state.options == options
  claim result.roster.is_empty()

  Windows { state: State.new(options, make, merge), roster: Roster.new() }
}

// Counts an event in each of its key's windows that has this time, or else hands it back and
// changes nothing.
pub fn Windows.add(edit self, key: read K, time: Moment, event: Event) -> Admission<Event> {
  claim (result is :handed_back(_, :too_late)) == (old self).is_too_late(time.micros())
  claim (result == :accepted) == (old @state).can_accept(time.micros())
  claim if result == :accepted { @state.has_counted(old @state, key, time.micros()) }
  claim has_same_finals(@state.outputs, old @state.outputs) and @state.is_balanced(old @state)
  claim if result is :handed_back(returned, _) {
    identical(returned, event) and identical(self, old self)
  }

  if @state.refusal(time) is some(reason) { return :handed_back(event, reason) }
  @state.insert(key, time.micros(), @state.make(event))
  :accepted
}

// Discards a key's open windows, and returns how many events were in them, counting each once. They
// give no final result, and any results that they have standing are retracted. The key's next event
// starts afresh.
pub fn Windows.drop_key(edit self, key: read K) -> Int {
  claim result == (old @state).slices_of(key).count_in(all_time)
  claim (result > 0) == any window: Span { (old @state).is_open(key, window) }
  claim if result == 0 { identical(self, old self) }
  claim @state.has_dropped(old @state, key) and @state.is_balanced(old @state)
  claim @watermark() == (old self).watermark() and @state.cutoff == old @state.cutoff
  claim identical(@roster, old @roster)

  @state.drop_key(key)
}

// Says that events before this time should have arrived by now. Open windows that end at least the
// allowed lateness before it give their final results, in order of their ends, and are released. A
// watermark never goes back, so an earlier time does nothing. This doesn't wait for any source.
pub fn Windows.advance_watermark(edit self, time: Moment) {
  claim match (old self).watermark() {
    :not_set => @watermark() == :at(time)
    :at(mark) => @watermark() == :at(max(mark, time))
    :finished => @watermark() == :finished
  }

  claim @state.has_raised_cutoff(old @state) and identical(@roster, old @roster)
  claim @state.has_closed(old @state) and @state.is_balanced(old @state)

  @state.advance(time.micros())
}

// Tells the windows the time, which may be set back. Sources that have timed out all go idle, and
// the watermark then follows the rest. That's the only way in which the clock closes a window.
//
// The trigger `every_period` comes last. Periods are counted from the start of 1970. If this is the
// stream's first clock time, or the last was in another period of the length that's set now, each
// window that has had an event since its last result gives one.
pub inline fn Windows.advance_clock(edit self, now: Moment) {
  claim @roster.has_seen_clock(old @roster, now) and @has_followed_sources(old @state)
  claim if @watermark() == (old self).watermark() { @state.has_only_reported(old @state) }
  claim @state.clock == now

  // This test and `inline` keep the call cheap for a stream that has no sources.
  if not @roster.is_empty() { @time_out_sources(now) }
  @state.advance_clock(now)
}

// Ends the stream. Every source is closed, every open window gives its final result, and any
// further event is too late.
pub fn Windows.finish(edit self) {
  claim @watermark() == :finished and @key_count() == 0 and @roster.is_empty()
  claim @state.has_closed(old @state) and @state.is_balanced(old @state)

  @roster = Roster.new()
  @state.advance(stream_end)
  proof finished_has_no_keys(@state)
}

// Removes and returns the outputs that are waiting, oldest first.
pub fn Windows.take_outputs(edit self) -> List<Output<K, Acc>> {
  claim identical(result, old @state.outputs) and @state.outputs.is_empty()
  claim identical(@state.lanes, old @state.lanes) and @watermark() == (old self).watermark()

  replace(edit @state.outputs, [])
}

pub fn Windows.watermark(self) -> Watermark { @state.watermark() }

// The number of keys that have an open window.
pub fn Windows.key_count(self) -> Int { @state.lanes.size }

// For claims: whether this time, in microseconds, is before the cutoff, or the stream has finished.
pub spec fn Windows.is_too_late(self, time: Int) -> Bool { @state.is_too_late(time) }
