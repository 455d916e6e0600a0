// Keyed tumbling, hopping and session windows over events that arrive out of order.

pub module

part checkpoint, options, outputs, triggers

import bytes { Bytes }
import json { Json }
import sorted { SortedMap }
import time { Seconds }
import ./engine/grid { Grid, Span, Time }
import ./engine/layout { Layout }
import ./engine/reports { Reports }
import ./engine/schedule { Alarm, Schedule }
import ./engine/slices { Joined, Slices, Total }

// The watermark before the first one is given, and after the stream has finished. No allowed
// lateness is long enough to bring either within the range of a Moment.
const stream_start = -(1 << 61)
const stream_end = 1 << 61

// A watermark in microseconds.
type Mark = Int where it == stream_start or it == stream_end or -(1 << 59) <= it <= 1 << 59

fn Watermark.mark(self) -> Mark {
  match self {
    :not_set => stream_start
    :at(time) => time.micros()
    :finished => stream_end
  }
}

// Groups events by key into windows, and keeps an accumulator in place of the events.
pub type Windows<K: Key + Owned + Copy, Event: Owned + Copy, Acc: Owned + Copy> {
  options: Options,
  layout: Layout,
  make: fn(Event) -> Acc,
  merge: fn(edit Acc, Acc),
  mark: Mark,
  lanes: Map<K, Lane<K, Acc>>,
  next_rank: Int,

  // The most lanes that a watermark has found since their table was last shrunk.
  most_lanes: Size,

  // Each key's alarm is at or before the end of its first open window. It isn't put back when a
  // session grows, since most events would then have to move it.
  closing: Schedule<K>,

  // The same for its first window that the watermark hasn't reached, if that's a trigger.
  ending: Schedule<K>,

  // For `every_period`, the clock's last period, and each key with unreported events by its rank.
  period: Int?,
  changed: SortedMap<Int, K>,
  outputs: List<Output<K, Acc>>,
}
  claim @layout == @options.layout()
  claim every _, lane in @lanes { @layout.fits(lane.slices) }

// All that's kept for a key. It's dropped with the key's last open window.
type Lane<K: Owned + Copy, Acc: Owned + Copy> {
  // Keys that are due together give their outputs in this order, which is the order they came in.
  rank: Int,
  slices: Slices<Acc>,
  reports: Reports<Result<K, Acc>>,
  closing: Alarm,
  ending: Alarm,
}

// `make` returns the accumulator of a single event, and `merge` adds its second argument to its
// first. Results don't depend on arrival order, provided that `merge` is associative and
// commutative.
pub fn Windows.new(
  options: Options,
  take make: fn(Event) -> Acc,
  take merge: fn(edit Acc, Acc),
) -> Windows<K, Event, Acc> {
  Windows {
    options,
    layout: options.layout(),
    make,
    merge,
    mark: stream_start,
    lanes: Map(),
    next_rank: 0,
    most_lanes: 0,
    closing: Schedule.new(),
    ending: Schedule.new(),
    period: none,
    changed: SortedMap.new(),
    outputs: [],
  }
}

// Counts an event in each of its key's windows that has this time, or else hands it back and
// changes nothing.
pub fn Windows.add(edit self, key: read K, time: Moment, event: Event) -> Admission<Event> {
  claim (result is :handed_back(_, :too_late)) == (old self).is_too_late(time.micros())
  claim (result == :accepted) == (old self).can_accept(time.micros())
  claim if result == :accepted { @has_counted(old self, key, time.micros()) }
  claim if result is :handed_back(returned, _) {
    identical(returned, event) and identical(self, old self)
  }

  if @refusal(time) is some(reason) { return :handed_back(event, reason) }
  @insert(key, time.micros(), @make(event))
  :accepted
}

// Says that events before this time should have arrived by now. Windows that end at least the
// allowed lateness before it give their final results, in order of their ends, and are released. A
// watermark never goes back, so an earlier time does nothing.
pub fn Windows.advance_watermark(edit self, time: Moment) {
  claim match (old self).watermark() {
    :not_set => @watermark() == :at(time)
    :at(mark) => @watermark() == :at(max(mark, time))
    :finished => @watermark() == :finished
  }

  @advance(time.micros())
}

// Ends the stream. Every open window gives its final result, and any further event is too late.
pub fn Windows.finish(edit self) {
  claim @watermark() == :finished

  @advance(stream_end)
}

// Removes and returns the outputs that are waiting, oldest first.
pub fn Windows.take_outputs(edit self) -> List<Output<K, Acc>> { replace(edit @outputs, []) }

pub fn Windows.watermark(self) -> Watermark {
  if Moment.checked_from_micros(@mark) is some(time) { return :at(time) }
  if @mark < 0 { :not_set } else { :finished }
}

// The number of keys that have an open window.
pub fn Windows.key_count(self) -> Int { @lanes.size }

// The spec's rule for lateness, for claims. The time is in microseconds.
pub spec fn Windows.is_too_late(self, time: Int) -> Bool {
  match @watermark() {
    :not_set => false
    :at(mark) => mark.micros() - time > @options.allowed_lateness.micros()
    :finished => true
  }
}

// Whether an event at this time is in time, has a window, and has none that's out of range.
spec fn Windows.can_accept(self, time: Int) -> Bool {
  not @is_too_late(time)
    and (any window: Span { @layout.opens(time, window) })
    and every window: Span {
      if @layout.opens(time, window) { is_in_range(window) }
    }
}

spec fn Windows.slices_of(self, key: K) -> Slices<Acc> {
  if @lanes.get(key) is some(lane) { lane.slices } else { Slices.new() }
}

// Whether an event has been counted once in each of its windows, and under no other key.
spec fn Windows.has_counted(self, before: Windows<K, Event, Acc>, key: K, time: Int) -> Bool {
  @layout.has_counted(before.slices_of(key), @slices_of(key), time) and every other: K {
    other == key or identical(@slices_of(other), before.slices_of(other))
  }
}

spec fn Windows.has_same_events(self, before: Windows<K, Event, Acc>) -> Bool {
  every key: K { identical(@slices_of(key), before.slices_of(key)) }
}

// Events before this time are too late, so a window that ends by it can't change.
fn Windows.horizon(self) -> Time { @mark - @options.allowed_lateness.micros() }

fn Windows.refusal(self, time: Moment) -> Reason? {
  claim (result is none) == @can_accept(time.micros())

  if time.micros() < @horizon() { return :too_late }
  reach = @layout.reach(time.micros()) else return :between_windows
  if window_of(reach) is none { :out_of_range } else { none }
}

// Returns the position of a key's lane, which lasts until any lane is dropped.
fn Windows.open_lane(edit self, key: read K) -> Int {
  claim @lanes.position(key) == result
  claim @has_same_events(old self)

  if @lanes.position(key) is some(position) { return position }
  rank = @next_rank
  @next_rank += 1
  alarm = Alarm.new(rank)
  lane = Lane<K, Acc> {
    rank,
    slices: Slices.new(),
    reports: Reports.new(),
    closing: alarm,
    ending: alarm,
  }

  @lanes.position_or_insert(key, lane)
}

fn Windows.lane_of(self, key: read K) -> Int {
  @lanes.position(key) else panic("a scheduled key has a lane")
}

// Returns a lane's first window that has an event and ends after this time.
fn Windows.next_window(self, position: Int, time: Time) -> Span? {
  @layout.next_window(@lanes.value_at(position).slices, time)
}

fn Windows.insert(edit self, key: read K, time: Time, take value: Acc) {
  claim @has_counted(old self, key, time)

  position = @open_lane(key)
  @note_change(key, position)
  edit slices = @lanes.value_at(position).slices
  match @layout {
    :grid(grid) => {
      first = grid.first_ending_after(time)
      if slices.add(grid.slice_at(time), value, @merge) {
        ahead = grid.first_ending_after(max(time, @mark))
        @set_alarms(key, position, first.end, if ahead.start <= time { ahead.end } else { none })
      }

      @trigger_grid(position, grid, first, time)
    }
    :sessions(gap) => {
      joined = slices.join(Span { start: time, end: time + gap }, value, @merge)
      end = joined.session.end
      @set_alarms(key, position, end, if end > @mark { end } else { none })
      @trigger_session(position, joined)
    }
  }
}

// Takes the end of an event's first window, and of its first that the watermark hasn't reached.
fn Windows.set_alarms(edit self, key: read K, position: Int, first_end: Int, unreached_end: Int?) {
  claim @has_same_events(old self)

  edit lane = @lanes.value_at(position)
  @closing.bring_forward(edit lane.closing, key, first_end)
  if @options.trigger.on_watermark and unreached_end is some(end) {
    @ending.bring_forward(edit lane.ending, key, end)
  }
}

fn Windows.advance(edit self, mark: Mark) {
  claim @mark == max(old @mark, mark)

  if mark <= @mark { return }
  @mark = mark
  @most_lanes = max(@most_lanes, @lanes.size)

  // Closing comes first, so that a window doesn't give a result only to retract it in this call.
  while @closing.pop_due(@horizon()) is some(due) { @close(due.key, due.time) }
  while @ending.pop_due(@mark) is some(due) { @report_on_time(due.key, due.time) }

  // A Map keeps its capacity, so a burst of keys would otherwise hold its memory for good.
  if @lanes.size * 4 < @most_lanes {
    @lanes.shrink_to_fit()
    @most_lanes = @lanes.size
  }
}

// Gives the final result of the key's window that ends at this time, unless it has grown.
fn Windows.close(edit self, key: read K, end: Time) {
  proved require @is_too_late(end - 1)

  position = @lane_of(key)
  var next = @next_window(position, end - 1)
  if next is some(window) and window.end == end {
    total = @lanes.value_at(position).slices.close(window, @layout.starts(window).end, @merge)
    @publish(position, window, total, :final)
    next = @next_window(position, end)
  }

  edit lane = @lanes.value_at(position)
  if next is some(window) { return @closing.set(edit lane.closing, key, window.end) }
  @ending.cancel(edit lane.ending)
  _ = @changed.remove(lane.rank)
  @lanes.swap_remove(key)
}
