// When results are given before a window is final, and how they're replaced.

part of windows

// Tells the windows the time, which may be set back. Sources that have timed out all go idle, and
// the watermark then follows the rest. That's the only way in which the clock closes a window.
//
// The trigger `every_period` comes last. Periods are counted from the start of 1970. If this is the
// stream's first clock time, or the last was in another period of the length that's set now, each
// window that has had an event since its last result gives one.
pub inline fn Windows.advance_clock(edit self, now: Moment) {
  claim @roster.has_seen_clock(old @roster, now) and @has_followed_sources(old @state)
  claim if @watermark() == (old self).watermark() { @state.has_only_reported(old @state) }
  claim @state.clock == now

  // This test and `inline` keep the call cheap for a stream that has no sources.
  if not @roster.is_empty() { @time_out_sources(now) }
  @state.advance_clock(now)
}

fn State.advance_clock(edit self, now: Moment) {
  proved require @is_settled()
  claim @has_only_reported(old self) and @clock == now

  last = replace(edit @clock, now)
  length = @options.trigger.every_period else return
  if last is some(time) and period_of(time, length) == period_of(now, length) { return }

  while @changed.pop_first() is some(entry) {
    invariant @has_only_reported(old self)

    position = @lane_of(entry.value)
    starts = @lanes.value_at(position).reports.unreported.keys()
    prove every start in starts {
      @layout.is_needed(@slices_of(entry.value), start, @cutoff + 1)
    }

    for start in starts {
      @report_change(position, @layout.window_from(@lanes.value_at(position).slices, start))
    }
  }
}

fn period_of(time: Moment, length: Length) -> Int { time.micros().floor_div(length.micros()) }

// Lists a key for the clock's next period. This has to come before its event is counted.
fn State.note_change(edit self, key: read K, position: Int) {
  if @options.trigger.every_period is none { return }
  lane = @lanes.value_at(position)
  if lane.reports.unreported.is_empty() { _ = @changed.put(lane.rank, key) }
}

// Replaces the counts of unreported events with those that the trigger needs.
fn State.recount(edit self) {
  proved require @is_settled()
  claim @has_only_recounted(old self)

  for position in 0..@lanes.size { @recount_key(copy @lanes.key_at(position), position) }
}

// A window's last result stands until its next, so its unreported events are those that the
// standing one lacks.
fn State.recount_key(edit self, key: read K, position: Int) {
  proved require @is_settled() and @lanes.position(key) == position
  claim @has_only_recounted(old self)

  @lanes.value_at(position).reports.clear_count(all_time)
  proof counts_keep_settled(old self, self, key)
  if not @options.trigger.counts_events() { return }

  // Each window's events are found from the last one's, so overlapping doesn't make this slow.
  var last = Span { start: stream_start, end: stream_start }, events = 0
  while @next_window(position, max(last.end, @cutoff)) is some(window) {
    invariant @has_only_recounted(old self)

    spec before = self
    lane = @lanes.value_at(position)
    events += lane.slices.events_in(Span { start: last.end, end: window.end })
    events -= lane.slices.events_in(Span { start: last.start, end: window.start })
    reported = lane.reports.first_standing(@layout.starts(window))?.count else 0
    if events > reported {
      @note_change(key, position)
      _ = @lanes.value_at(position).reports.set_count(window.start, events - reported)
      proof counts_keep_settled(before, self, key)
    }

    last = window
  }
}

// Whether each event in this window revises its result at once.
fn State.is_revising(self, window: Span) -> Bool {
  @options.trigger.on_watermark and window.end <= @mark
}

// Gives the results that are due because an event was added at this time, from its first window on.
fn State.trigger_grid(edit self, position: Int, grid: Grid, first: Span, time: Time) {
  proved require @is_settled()
    and @layout == :grid(grid)
    and grid.is_window(first)
    and first.has(time)
  proved require every window: Span {
    if grid.is_window(window) and window.has(time) { @is_open_at(position, window) }
  }

  claim @has_only_reported(old self)

  var window = first
  while window.start <= time and @is_revising(window) {
    invariant @has_only_reported(old self) and grid.is_window(window) and window.end > time

    @report_change(position, window)
    window = grid.window_from(grid.next_start(window.start))
  }

  if not @options.trigger.counts_events() { return }
  starts = Span { start: window.start, end: time + 1 }
  limit = @options.trigger.every_events
  prove every start: Int {
    if starts.has(start) and grid.is_start(start) { @is_open_at(position, grid.window_from(start)) }
  }

  spec revised = self
  due = @lanes.value_at(position).reports.count_in_run(starts, grid, limit)
  proof counts_keep_settled(revised, self, @lanes.key_at(position))
  for start in due {
    invariant @has_only_reported(old self)

    @report_change(position, grid.window_from(start))
  }
}

// Gives a result if one is due because an event was added to this session.
fn State.trigger_session(edit self, position: Int, joined: Joined) {
  proved require @is_settled() and @is_open_at(position, joined.session)
  claim @has_only_reported(old self)

  edit reports = @lanes.value_at(position).reports
  has_enough = @options.trigger.counts_events()
    and reports.count_in_session(joined.session, @options.trigger.every_events)
  is_outdated = joined.is_bridge and reports.has_standing(joined.session)
  proof counts_keep_settled(old self, self, @lanes.key_at(position))
  if has_enough or is_outdated or @is_revising(joined.session) {
    @report_change(position, joined.session)
  }
}

fn State.report_change(edit self, position: Int, window: Span) {
  proved require @is_settled() and @is_open_at(position, window)
  claim @has_only_reported(old self)

  @report(position, window, if window.end > @mark { :early } else { :late })
}

// Reports the key's window that ends at this time, unless it has grown or closed.
fn State.report_on_time(edit self, key: read K, end: Time) {
  proved require @is_settled()
  claim @has_only_reported(old self)

  position = @lane_of(key)
  var next = @next_window(position, max(end - 1, @cutoff))
  if next is some(window) and window.end == end {
    @report(position, window, :on_time)
    next = @next_window(position, end)
  }

  edit lane = @lanes.value_at(position)
  match next {
    some(window) => @ending.set(edit lane.ending, key, window.end)
    none => @ending.cancel(edit lane.ending)
  }
}

fn State.report(edit self, position: Int, window: Span, timing: Timing) {
  proved require timing != :final and @is_settled() and @is_open_at(position, window)
  claim @has_only_reported(old self)

  @publish(position, window, @lanes.value_at(position).slices.total(window, @merge), timing)
}

// Every output is made here: a result, after the retractions of those that it replaces.
fn State.publish(edit self, position: Int, span: Span, take total: Total<Acc>, timing: Timing) {
  // A result is never called final while an event could still be accepted in its window.
  proved require timing != :final or @is_too_late(span.end - 1)

  // Any other is for an open window, and has all of its events so far.
  proved require 0 <= position < @lanes.size and span.start < span.end
  proved require timing == :final
    or (@is_open_at(position, span)
      and total.count == @slices_of(@lanes.key_at(position)).count_in(span))
  claim @has_same_events(old self) and @differs_only_at(old self, @lanes.key_at(position))
  claim @is_balanced(old self)
  claim @outputs.last() is some(:result(last))
    and last.key == @lanes.key_at(position)
    and last.window.span() == span
    and last.count == old total.count
    and last.timing == timing
  claim every start: Int {
    if @lanes.value_at(position).reports.keeps(start) {
      if @layout.is_named(span, start) {
        timing != :final and start == span.start
      } else {
        (old @lanes).value_at(position).reports.keeps(start)
      }
    }
  }

  claim has_final_if(
    @outputs,
    old @outputs,
    timing == :final,
    @lanes.key_at(position),
    span,
    old total.count,
  )

  given = Result {
    key: copy @lanes.key_at(position),
    window: Window.from_span(span),
    count: total.count,
    value: take total.value,
    timing,
  }

  edit reports = @lanes.value_at(position).reports
  starts = @layout.starts(span)
  reports.clear_count(starts)
  retract(edit reports, edit @outputs, starts)
  give(edit reports, edit @outputs, given)
  proof lane_keeps_balance(old self, self, @lanes.key_at(position))
}

// Retracts a window's standing results, earliest first.
fn retract<K: Key + Owned + Copy, Acc: Owned + Copy>(
  edit reports: Reports<Result<K, Acc>>,
  edit outputs: List<Output<K, Acc>>,
  starts: Span,
) {
  proved require stand_at_their_starts(reports)
  claim identical(reports.unreported, old reports.unreported)
  claim has_same_finals(outputs, old outputs)
    and are_in_step(outputs, reports, old outputs, old reports)
  claim every key: K {
    if stand_under(old reports, key) { has_only_retracted(outputs, old outputs, key) }
  }

  claim every start: Int {
    identical(
      reports.standing_at(start),
      if starts.has(start) { none } else { (old reports).standing_at(start) },
    )
  }

  while reports.withdraw(starts) is some(replaced) {
    invariant identical(reports.unreported, old reports.unreported)
    invariant has_same_finals(outputs, old outputs)
      and are_in_step(outputs, reports, old outputs, old reports)
    invariant every key: K {
      if stand_under(old reports, key) { has_only_retracted(outputs, old outputs, key) }
    }

    invariant every start: Int {
      identical(reports.standing_at(start), (old reports).standing_at(start))
        or (starts.has(start) and reports.standing_at(start) is none)
    }

    outputs.push(:retraction(replaced))
  }
}

// Gives a result, which then stands unless it's final.
fn give<K: Key + Owned + Copy, Acc: Owned + Copy>(
  edit reports: Reports<Result<K, Acc>>,
  edit outputs: List<Output<K, Acc>>,
  take given: Result<K, Acc>,
) {
  spec start = old given.window.start.micros()

  proved require reports.standing_at(given.window.start.micros()) is none
  claim identical(reports.unreported, old reports.unreported)
  claim are_in_step(outputs, reports, old outputs, old reports)
  claim outputs.last() is some(:result(last)) and identical(last, old given)
  claim has_final_if(
    outputs,
    old outputs,
    old given.timing == :final,
    old given.key,
    old given.window.span(),
    old given.count,
  )
  claim every other: Int {
    identical(
      reports.standing_at(other),
      if other == start and old given.timing != :final {
        some(old given)
      } else {
        (old reports).standing_at(other)
      },
    )
  }

  if given.timing != :final { reports.stand(given.window.start.micros(), given) }
  outputs.push(:result(given))
}
