// Decides when a window gives a result before its final one, and counts the events that it has had
// since its last.

part of windows

// Records the time. If it starts a period, each window that has changed gives a result.
fn State.advance_clock(edit self, now: Moment) {
  proved require @is_settled()
  claim @has_only_reported(old self) and @clock == now

  last = replace(edit @clock, now)
  length = @options.trigger.every_period else return
  if last is some(time) and period_of(time, length) == period_of(now, length) { return }

  while @changed.pop_first() is some(entry) {
    invariant @has_only_reported(old self)

    position = @lane_of(entry.value)
    starts = @lanes.value_at(position).reports.unreported.keys()
    prove every start in starts {
      @layout.is_needed(@slices_of(entry.value), start, @cutoff + 1)
    }

    for start in starts {
      @report_change(position, @layout.window_from(@lanes.value_at(position).slices, start))
    }
  }
}

fn period_of(time: Moment, length: Length) -> Int { time.micros().floor_div(length.micros()) }

// Lists a key for the clock's next period. This has to come before its event is counted.
fn State.note_change(edit self, key: read K, position: Int) {
  if @options.trigger.every_period is none { return }
  lane = @lanes.value_at(position)
  if lane.reports.unreported.is_empty() { _ = @changed.put(lane.rank, key) }
}

// Replaces the counts of unreported events with those that the trigger needs.
fn State.recount(edit self) {
  proved require @is_settled()
  claim @has_only_recounted(old self)

  for position in 0..@lanes.size { @recount_key(copy @lanes.key_at(position), position) }
}

// A window's last result stands until its next, so its unreported events are those that the
// standing one lacks.
fn State.recount_key(edit self, key: read K, position: Int) {
  proved require @is_settled() and @lanes.position(key) == position
  claim @has_only_recounted(old self)

  @lanes.value_at(position).reports.clear_count(all_time)
  proof counts_keep_settled(old self, self, key)
  if not @options.trigger.counts_events() { return }

  // Each window's events are found from the last one's, so overlapping doesn't make this slow.
  var last = Span { start: stream_start, end: stream_start }, events = 0
  while @next_window(position, max(last.end, @cutoff)) is some(window) {
    invariant @has_only_recounted(old self)

    spec before = self
    lane = @lanes.value_at(position)
    events += lane.slices.events_in(Span { start: last.end, end: window.end })
    events -= lane.slices.events_in(Span { start: last.start, end: window.start })
    reported = lane.reports.first_standing(@layout.starts(window))?.count else 0
    if events > reported {
      @note_change(key, position)
      _ = @lanes.value_at(position).reports.set_count(window.start, events - reported)
      proof counts_keep_settled(before, self, key)
    }

    last = window
  }
}

// Whether each event in this window revises its result at once.
fn State.is_revising(self, window: Span) -> Bool {
  @options.trigger.on_watermark and window.end <= @mark
}

// Gives the results that are due because an event was added at this time, from its first window on.
fn State.trigger_grid(edit self, position: Int, grid: Grid, first: Span, time: Time) {
  proved require @is_settled()
    and @layout == :grid(grid)
    and grid.is_window(first)
    and first.has(time)
  proved require every window: Span {
    if grid.is_window(window) and window.has(time) { @is_open_at(position, window) }
  }

  claim @has_only_reported(old self)

  var window = first
  while window.start <= time and @is_revising(window) {
    invariant @has_only_reported(old self) and grid.is_window(window) and window.end > time

    @report_change(position, window)
    window = grid.window_from(grid.next_start(window.start))
  }

  if not @options.trigger.counts_events() { return }
  starts = Span { start: window.start, end: time + 1 }
  limit = @options.trigger.every_events
  prove every start: Int {
    if starts.has(start) and grid.is_start(start) { @is_open_at(position, grid.window_from(start)) }
  }

  spec revised = self
  due = @lanes.value_at(position).reports.count_in_run(starts, grid, limit)
  proof counts_keep_settled(revised, self, @lanes.key_at(position))
  for start in due {
    invariant @has_only_reported(old self)

    @report_change(position, grid.window_from(start))
  }
}

// Gives a result if one is due because an event was added to this session.
fn State.trigger_session(edit self, position: Int, joined: Joined) {
  proved require @is_settled() and @is_open_at(position, joined.session)
  claim @has_only_reported(old self)

  edit reports = @lanes.value_at(position).reports
  has_enough = @options.trigger.counts_events()
    and reports.count_in_session(joined.session, @options.trigger.every_events)
  is_outdated = joined.is_bridge and reports.has_standing(joined.session)
  proof counts_keep_settled(old self, self, @lanes.key_at(position))
  if has_enough or is_outdated or @is_revising(joined.session) {
    @report_change(position, joined.session)
  }
}

fn State.report_change(edit self, position: Int, window: Span) {
  proved require @is_settled() and @is_open_at(position, window)
  claim @has_only_reported(old self)

  @report(position, window, if window.end > @mark { :early } else { :late })
}

// Reports the key's window that ends at this time, unless it has grown or closed.
fn State.report_on_time(edit self, key: read K, end: Time) {
  proved require @is_settled()
  claim @has_only_reported(old self)

  position = @lane_of(key)
  var next = @next_window(position, max(end - 1, @cutoff))
  if next is some(window) and window.end == end {
    @report(position, window, :on_time)
    next = @next_window(position, end)
  }

  edit lane = @lanes.value_at(position)
  match next {
    some(window) => @ending.set(edit lane.ending, key, window.end)
    none => @ending.cancel(edit lane.ending)
  }
}

fn State.report(edit self, position: Int, window: Span, timing: Timing) {
  proved require timing != :final and @is_settled() and @is_open_at(position, window)
  claim @has_only_reported(old self)

  @publish(position, window, @lanes.value_at(position).slices.total(window, @merge), timing)
}
