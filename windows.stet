// Keyed tumbling, hopping and session windows over events that arrive out of order.

pub module

part options, outputs

import ./engine/grid { Grid, Span, Time }
import ./engine/layout { Layout }
import ./engine/schedule { Alarm, Schedule }
import ./engine/slices { Slices }

// The watermark before the first one is given, and after the stream has finished. No allowed
// lateness is long enough to bring either within the range of a Moment.
const stream_start = -(1 << 61)
const stream_end = 1 << 61

type Watermark = Int where stream_start <= it <= stream_end

// Groups events by key into windows, and keeps an accumulator in place of the events.
pub type Windows<K: Key + Owned + Copy, Event: Owned + Copy, Acc: Owned + Copy> {
  options: Options,
  layout: Layout,
  make: fn(Event) -> Acc,
  merge: fn(edit Acc, Acc),
  mark: Watermark,
  lanes: Map<K, Lane<Acc>>,
  next_rank: Int,

  // Each key's alarm is at or before the end of its first open window. It isn't put back when a
  // session grows, since most events would then have to move it.
  closing: Schedule<K>,
  outputs: List<Output<K, Acc>>,
}

// All that's kept for a key. It's dropped with the key's last open window.
type Lane<Acc: Owned + Copy> { slices: Slices<Acc>, closing: Alarm }

// `make` returns the accumulator of a single event, and `merge` adds its second argument to its
// first. Results don't depend on arrival order, provided that `merge` is associative and
// commutative.
pub fn Windows.new(
  options: Options,
  take make: fn(Event) -> Acc,
  take merge: fn(edit Acc, Acc),
) -> Windows<K, Event, Acc> {
  Windows {
    options,
    layout: options.layout(),
    make,
    merge,
    mark: stream_start,
    lanes: Map(),
    next_rank: 0,
    closing: Schedule.new(),
    outputs: [],
  }
}

// Counts an event in each of its key's windows that has this time, or else hands it back and
// changes nothing.
pub fn Windows.add(edit self, key: read K, time: Moment, event: Event) -> Admission<Event> {
  if @refusal(time) is some(reason) { return :handed_back(event, reason) }
  @insert(key, time.micros(), @make(event))
  :accepted
}

// Says that events before this time should have arrived by now. Windows that end at least the
// allowed lateness before it give their final results, in order of their ends, and are released. A
// watermark never goes back, so an earlier time does nothing.
pub fn Windows.advance_watermark(edit self, time: Moment) { @advance(time.micros()) }

// Ends the stream. Every open window gives its final result, and any further event is too late.
pub fn Windows.finish(edit self) { @advance(stream_end) }

// Removes and returns the outputs that are waiting, oldest first.
pub fn Windows.take_outputs(edit self) -> List<Output<K, Acc>> { replace(edit @outputs, []) }

// The number of keys that have an open window.
pub fn Windows.key_count(self) -> Int { @lanes.size }

// Events before this time are too late, so a window that ends by it can't change.
fn Windows.horizon(self) -> Time { @mark - @options.allowed_lateness.micros() }

fn Windows.refusal(self, time: Moment) -> Reason? {
  if time.micros() < @horizon() { return :too_late }
  reach = @layout.reach(time.micros()) else return :between_windows
  if window_of(reach) is none { :out_of_range } else { none }
}

fn Windows.insert(edit self, key: read K, time: Time, take value: Acc) {
  edit lane = @lanes.get_or_insert_by(key, () => {
    @next_rank += 1
    Lane { slices: Slices.new(), closing: Alarm.new(@next_rank) }
  })

  match @layout {
    :grid(grid) => if lane.slices.add(grid.slice_at(time), value, @merge) {
      @closing.bring_forward(edit lane.closing, key, grid.first_ending_after(time).end)
    }
    :sessions(gap) => {
      session = lane.slices.join(Span { start: time, end: time + gap }, value, @merge)
      @closing.bring_forward(edit lane.closing, key, session.end)
    }
  }
}

fn Windows.advance(edit self, mark: Watermark) {
  if mark <= @mark { return }
  @mark = mark
  while @closing.pop_due(@horizon()) is some(due) { @close(due.key, due.time) }
}

// Gives the final result of the key's window that ends at this time, unless it has grown.
fn Windows.close(edit self, key: read K, end: Time) {
  edit lane = @lanes.get(key) else panic("a key with an alarm has a lane")
  span = @layout.next_window(lane.slices, end - 1) else panic("a lane has an open window")
  if span.end > end { return @closing.set(edit lane.closing, key, span.end) }

  total = lane.slices.close(span, @layout.next_start(span), @merge)
  window = window_of(span) else panic("an accepted event's windows are in range")
  @outputs.push(:result(Result { key, window, count: total.count, value: take total.value }))

  if @layout.next_window(lane.slices, end) is some(next) {
    @closing.set(edit lane.closing, key, next.end)
  } else {
    @lanes.swap_remove(key)
  }
}
