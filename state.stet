// What a Windows holds, and how events are added to it, windows are closed and keys are dropped.

part of windows

// The watermark before the first one is given, and after the stream has finished. No allowed
// lateness is long enough to bring either within the range of a Moment.
const stream_start = -(1 << 61)
const stream_end = 1 << 61

const all_time = Span { start: stream_start, end: stream_end }

// A watermark in microseconds.
type Mark = Int where it == stream_start or it == stream_end or -(1 << 59) <= it <= 1 << 59

fn Watermark.mark(self) -> Mark {
  match self {
    :not_set => stream_start
    :at(time) => time.micros()
    :finished => stream_end
  }
}

type State<K: Key + Owned + Copy, Event: Owned + Copy, Acc: Owned + Copy> {
  options: Options,
  layout: Layout,
  make: fn(Event) -> Acc,
  merge: fn(edit Acc, Acc),
  mark: Mark,

  // The latest time that the watermark less the allowed lateness has ever reached. Events before it
  // are too late, so a window that ends by it can't change.
  cutoff: Time,
  lanes: Map<K, Lane<K, Acc>>,
  lanes_peak: Peak,
  next_rank: Int,

  // Each key's alarm is at or before the end of its first open window. It isn't put back when a
  // session grows, since most events would then have to move it.
  closing: Schedule<K>,

  // The same for its first window that the watermark hasn't reached, if that's a trigger.
  ending: Schedule<K>,

  // The last time that was supplied, whatever the trigger was then.
  clock: Moment?,

  // For `every_period`, each key with unreported events by its rank.
  changed: SortedMap<Int, K>,
  outputs: List<Output<K, Acc>>,
}
  // The cutoff is behind the watermark by some Lateness, so a checkpoint can hold it exactly.
  claim 0 <= @mark - @cutoff <= 1 << 60 and @cutoff >= stream_start

  claim @layout == @options.layout()
  claim every _, lane in @lanes { @layout.fits(lane.slices) }

  // A result stands under its own key and start, and a final one never does.
  claim every key, lane in @lanes {
    every start: Int {
      if lane.reports.standing_at(start) is some(given) {
        given.key == key and given.window.start.micros() == start and given.timing != :final
      }
    }
  }

  // No two keys share a rank, and the schedule has nothing but their alarms.
  claim every _, lane in @lanes { lane.rank == lane.closing.rank < @next_rank }
  claim every key, lane in @lanes {
    every other_key, other in @lanes { key == other_key or lane.closing.rank != other.closing.rank }
  }
  claim every time: Int {
    every rank: Int {
      if @closing.key_at(time, rank) is some(key) {
        @lanes.get(key) is some(lane) and lane.closing.time == time and lane.closing.rank == rank
      }
    }
  }

// All that's kept for a key. It's removed with the key's last open window.
type Lane<K: Owned + Copy, Acc: Owned + Copy> {
  // Keys that are due together give their outputs in this order, which is the order they came in.
  rank: Int,
  slices: Slices<Acc>,
  reports: Reports<Result<K, Acc>>,
  closing: Alarm,
  ending: Alarm,
}

fn State.new(
  options: Options,
  take make: fn(Event) -> Acc,
  take merge: fn(edit Acc, Acc),
) -> State<K, Event, Acc> {
  claim result.lanes.is_empty() and result.options == options

  State {
    options,
    layout: options.layout(),
    make,
    merge,
    mark: stream_start,
    cutoff: stream_start,
    lanes: Map(),
    lanes_peak: Peak.new(),
    next_rank: 0,
    closing: Schedule.new(),
    ending: Schedule.new(),
    clock: none,
    changed: SortedMap.new(),
    outputs: [],
  }
}

fn State.watermark(self) -> Watermark {
  if Moment.checked_from_micros(@mark) is some(time) { return :at(time) }
  if @mark < 0 { :not_set } else { :finished }
}

fn State.refusal(self, time: Moment) -> Reason? {
  claim (result is none) == @can_accept(time.micros())

  if time.micros() < @cutoff { return :too_late }
  reach = @layout.reach(time.micros()) else return :between_windows
  if Window.checked_from_span(reach) is none { :out_of_range } else { none }
}

// Returns the position of a key's lane, which lasts until any lane is removed.
fn State.open_lane(edit self, key: read K) -> Int {
  claim @lanes.position(key) == result and @rank_of(key) == (old self).rank_of(key)
  claim @differs_only_at(old self, key) and identical(@slices_of(key), (old self).slices_of(key))
  claim @alarm_of(key) == (old self).alarm_of(key)
    and identical(@reports_of(key), (old self).reports_of(key))

  if @lanes.position(key) is some(position) { return position }
  rank = @next_rank
  @next_rank += 1
  alarm = Alarm.new(rank)
  lane = Lane<K, Acc> {
    rank,
    slices: Slices.new(),
    reports: Reports.new(),
    closing: alarm,
    ending: alarm,
  }

  @lanes.position_or_insert(key, lane)
}

fn State.lane_of(self, key: read K) -> Int {
  @lanes.position(key) else panic("a scheduled key has a lane")
}

// Returns a lane's first window that has an event and ends after this time.
fn State.next_window(self, position: Int, time: Time) -> Span? {
  @layout.next_window(@lanes.value_at(position).slices, time)
}

fn State.insert(edit self, key: read K, time: Time, take value: Acc) {
  proved require @is_settled() and @can_accept(time)
  claim @is_settled() and has_same_finals(@outputs, old @outputs) and @is_balanced(old self)
  claim @has_counted(old self, key, time)

  match @layout {
    :grid(grid) => @insert_in_grid(key, grid, time, value)
    :sessions(gap) => @insert_in_session(key, Span { start: time, end: time + gap }, value)
  }
}

fn State.insert_in_grid(edit self, key: read K, grid: Grid, time: Time, take value: Acc) {
  proved require @is_settled() and @layout == :grid(grid) and @can_accept(time)
  claim @is_settled() and has_same_finals(@outputs, old @outputs) and @is_balanced(old self)
  claim @has_counted(old self, key, time)

  spec before = @slices_of(key)
  position = @open_lane(key)
  @note_change(key, position)
  first = grid.first_ending_after(time)
  slice = grid.slice_at(time)
  proof layouts.slice_is_new_or_same(@layout, before, slice)
  edit slices = @lanes.value_at(position).slices
  is_new = slices.add(slice, value, @merge)
  spec after = slices
  proof layouts.grid_grows(@layout, before, after, time)
  prove @layout.has_counted(before, after, time) and @layout.fits(after)
  prove if not is_new {
    (old self).alarm_of(key) is some(alarm) and alarm <= first.end
  }

  if is_new {
    ahead = grid.first_ending_after(max(time, @mark))
    @set_alarms(key, position, first.end, if ahead.start <= time { ahead.end } else { none })
  }

  proof event_keeps_settled(old self, self, key, first)
  @trigger_grid(position, grid, first, time)
}

// Takes the session that the event would have by itself.
fn State.insert_in_session(edit self, key: read K, own: Span, take value: Acc) {
  proved require @is_settled() and @layout is :sessions(_) and @layout.opens(own.start, own)
  proved require own.is_in_range() and own.start >= @cutoff
  claim @is_settled() and has_same_finals(@outputs, old @outputs) and @is_balanced(old self)
  claim @has_counted(old self, key, own.start)

  spec before = @slices_of(key)
  position = @open_lane(key)
  @note_change(key, position)
  edit slices = @lanes.value_at(position).slices
  joined = slices.join(own, value, @merge)
  spec after = slices
  proof layouts.session_grows(@layout, before, after, own, joined.session)
  prove @layout.has_counted(before, after, own.start) and @layout.fits(after)
  end = joined.session.end
  @set_alarms(key, position, end, if end > @mark { end } else { none })
  proof event_keeps_settled(old self, self, key, joined.session)
  @trigger_session(position, joined)
}

// Takes the end of an event's first window, and of its first that the watermark hasn't reached.
fn State.set_alarms(edit self, key: read K, position: Int, first_end: Int, unreached_end: Int?) {
  proved require @lanes.position(key) == position and @are_alarms_listed()
  claim @lanes.position(key) == position and @are_alarms_listed()
  claim @rank_of(key) == (old self).rank_of(key)
  claim @differs_only_at(old self, key) and identical(@slices_of(key), (old self).slices_of(key))
  claim @alarm_of(key) == min((old self).alarm_of(key) else first_end, first_end)
  claim identical(@reports_of(key), (old self).reports_of(key))

  edit lane = @lanes.value_at(position)
  @closing.bring_forward(edit lane.closing, key, first_end)
  if @options.trigger.on_watermark and unreached_end is some(end) {
    @ending.bring_forward(edit lane.ending, key, end)
  }
}

// Moves the watermark up to this mark, and the cutoff up to the allowed lateness before it.
fn State.advance(edit self, mark: Mark) {
  proved require @is_settled()
  claim @mark == max(old @mark, mark) and @is_settled()
  claim @cutoff == max(old @cutoff, mark - @options.allowed_lateness.micros())
  claim @has_closed(old self) and @is_balanced(old self)
  claim if @mark == old @mark and @cutoff == old @cutoff { identical(self, old self) }

  proof open_windows_are_pending(self)
  cutoff = mark - @options.allowed_lateness.micros()
  if mark <= @mark and cutoff <= @cutoff { return }
  @mark = max(@mark, mark)
  @cutoff = max(@cutoff, cutoff)
  keys_before = @lanes.size

  // Closing comes first, so that a window doesn't give a result only to retract it in this call.
  while @closing.pop_due(@cutoff) is some(due) {
    invariant @are_alarms_listed() and every key: K { @is_scheduled(key) }
    invariant @has_closed_some(old self) and @is_balanced(old self)

    @close(due.key, due.time)
  }

  spec closed = self
  proof open_windows_are_pending(closed)
  prove closed.has_closed(old self)
  while @ending.pop_due(@mark) is some(due) {
    invariant @has_only_reported(closed)

    @report_on_time(due.key, due.time)
  }

  // Trimming as each key goes would rebuild the table several times when many finish together.
  @lanes_peak.trim(edit @lanes, removed: keys_before - @lanes.size)
}

// Between calls every slice is part of an open window, and an event is in just one slice. So the
// slices' events are those of the open windows, once each.
fn State.drop_key(edit self, key: read K) -> Int {
  proved require @is_settled()
  claim result == (old self).slices_of(key).count_in(all_time)
  claim @is_settled() and @has_dropped(old self, key) and @is_balanced(old self)
  claim if not (old @lanes).has(key) { identical(self, old self) }

  position = @lanes.position(key) else return 0
  events = @lanes.value_at(position).slices.event_count()
  prove events == @slices_of(key).count_in(all_time)
  @retract_all(key, position)
  spec retracted = self
  @closing.cancel(edit @lanes.value_at(position).closing)
  @remove_lane(key, position)
  proof removal_keeps_settled(retracted, self, key)
  spec removed = self
  @lanes_peak.trim(edit @lanes, removed: 1)
  prove every other: K { identical(@lanes.get(other), removed.lanes.get(other)) }
  events
}

// Gives the final result of the key's window that ends at this time, unless it has grown.
fn State.close(edit self, key: read K, end: Time) {
  proved require @is_too_late(end - 1) and @alarm_of(key) == end and @is_scheduled(key)
  proved require every other: K { other == key or @is_listed(other) }
  proved require every rank: Int { not identical(@closing.key_at(end, rank), some(key)) }
  claim @are_alarms_listed() and @is_scheduled(key) and @differs_only_at(old self, key)
  claim @has_closed_some(old self) and @is_balanced(old self)

  position = @lane_of(key)
  var next = @next_window(position, end - 1)
  if next is some(window) and window.end == end {
    @give_final(key, position, window)
    next = @next_window(position, end)
  } else {
    proof layouts.slices_last_until_next(@layout, @slices_of(key), end, end + 1)
  }

  // Either way, all that the key has left is for windows that end later.
  prove @has_passed(old self, key, end)
  spec passed = self
  match next {
    some(window) => @move_alarm(key, position, window.end)
    none => @remove_lane(key, position)
  }

  proof alarm_moves_on(old self, passed, self, key, end, next)
  prove every other: K {
    every window: Span {
      other == key or @pending_count(other, window) == (old self).pending_count(other, window)
    }
  }
}

fn State.give_final(edit self, key: read K, position: Int, window: Span) {
  proved require @lanes.position(key) == position and @layout.has_window(@slices_of(key), window)
  proved require @is_too_late(window.end - 1)
    and @alarm_of(key) == window.end
    and @is_scheduled(key)
  claim @lanes.position(key) == position and @differs_only_at(old self, key)
  claim @lanes.get(key)?.closing == (old @lanes).get(key)?.closing
  claim @has_passed(old self, key, window.end) and @is_balanced(old self)
  claim has_final_if(
    @outputs,
    old @outputs,
    true,
    key,
    window,
    (old self).slices_of(key).count_in(window),
  )

  spec before = @slices_of(key)
  proof layouts.ends_differ(@layout, before, window)
  proof layouts.earliest_comes_first(@layout, before, window)
  edit slices = @lanes.value_at(position).slices
  keep_from = @layout.starts(window).end
  total = slices.close(window, keep_from, @merge)
  proof layouts.later_windows_stay(@layout, before, slices, window, keep_from)
  proof lane_keeps_balance(old self, self, key)
  @publish(position, window, total, :final)
}

// Sets the alarm of a key that has just been taken from the closing schedule.
fn State.move_alarm(edit self, key: read K, position: Int, next_end: Int) {
  proved require @lanes.position(key) == position and @is_only_unlisted(key)
  claim @are_alarms_listed() and @differs_only_at(old self, key) and @alarm_of(key) == next_end
  claim identical(@slices_of(key), (old self).slices_of(key))
    and identical(@reports_of(key), (old self).reports_of(key))

  @closing.set(edit @lanes.value_at(position).closing, key, next_end)
}

// Forgets a key that has just been taken from the closing schedule.
fn State.remove_lane(edit self, key: read K, position: Int) {
  proved require @lanes.position(key) == position and @is_only_unlisted(key)
  claim @are_alarms_listed() and @differs_only_at(old self, key) and not @lanes.has(key)

  edit lane = @lanes.value_at(position)
  @ending.cancel(edit lane.ending)
  _ = @changed.remove(lane.rank)
  @lanes.swap_remove(key)
}
