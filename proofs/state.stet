// The terms and lemmas that only the proofs use. Nothing here is compiled.

part of windows

spec fn State.has_same_events(self, before: State<K, Event, Acc>) -> Bool {
  @lanes.size == before.lanes.size
    and (every position in 0..@lanes.size {
      @lanes.key_at(position) == before.lanes.key_at(position)
    })
    and every key: K {
      @lanes.position(key) == before.lanes.position(key)
        and identical(@slices_of(key), before.slices_of(key))
        and @lanes.get(key)?.closing == before.lanes.get(key)?.closing
    }
}

spec fn State.differs_only_at(self, before: State<K, Event, Acc>, key: K) -> Bool {
  every other: K {
    other == key or identical(@lanes.get(other), before.lanes.get(other))
  }
}

spec fn State.reports_of(self, key: K) -> Reports<Result<K, Acc>> {
  if @lanes.get(key) is some(lane) { lane.reports } else { Reports.new() }
}

// Whether the lane at this position has an event in this window, which can still take more.
spec fn State.is_open_at(self, position: Int, window: Span) -> Bool {
  0 <= position < @lanes.size
    and @layout.has_window(@slices_of(@lanes.key_at(position)), window)
    and window.end > @cutoff
}

spec fn State.alarm_of(self, key: K) -> Int? {
  if @lanes.get(key) is some(lane) { lane.closing.time } else { none }
}

// Whether the key's alarm is in the schedule, if it's set.
spec fn State.is_listed(self, key: K) -> Bool {
  if @lanes.get(key) is some(lane) and lane.closing.time is some(time) {
    identical(@closing.key_at(time, lane.closing.rank), some(key))
  }
}

spec fn State.are_alarms_listed(self) -> Bool {
  every key: K { @is_listed(key) }
}

// Whether this key isn't in the schedule at all, and every other's alarm is.
spec fn State.is_only_unlisted(self, key: K) -> Bool {
  (every other: K { other == key or @is_listed(other) }) and every time: Int {
    every rank: Int { not identical(@closing.key_at(time, rank), some(key)) }
  }
}

spec fn State.is_scheduled(self, key: K) -> Bool {
  if @lanes.get(key) is some(lane) {
    lane.closing.time is some(alarm)
      and @layout.is_due_at(lane.slices, alarm, @cutoff)
      and every start: Int {
        if lane.reports.keeps(start) { @layout.is_needed(lane.slices, start, alarm) }
      }
  }
}

// What holds between calls: every key has an alarm, which isn't due yet.
spec fn State.is_settled(self) -> Bool {
  @are_alarms_listed() and every key: K {
    @is_scheduled(key) and if @alarm_of(key) is some(alarm) { alarm > @cutoff }
  }
}

proof fn settled_keys_are_open<K: Key + Owned + Copy, Event: Owned + Copy, Acc: Owned + Copy>(
  state: State<K, Event, Acc>,
) {
  about state.keeps_only_open_windows()
  claim if state.is_settled() { state.keeps_only_open_windows() }

  prove every key, lane in state.lanes {
    if state.is_settled() {
      (any window: Span { state.is_open(key, window) })
        and (every start: Int {
          if lane.reports.keeps(start) {
            state.layout.is_needed(lane.slices, start, state.cutoff + 1)
          }
        })
        and state.layout.all_last_until(lane.slices, state.cutoff + 1)
    }
  } by {
    if state.is_settled() and lane.closing.time is some(alarm) {
      layouts.undue_slices_are_open(state.layout, lane.slices, alarm, state.cutoff)
    }
  }
}

// The number of events in one of the key's windows, or 0 if its alarm has moved past that.
spec fn State.pending_count(self, key: K, window: Span) -> Int {
  opaque

  claim result >= 0

  if @layout.has_window(@slices_of(key), window)
      and @alarm_of(key) is some(alarm)
      and window.end >= alarm {
    @slices_of(key).count_in(window)
  } else {
    0
  }
}

// Whether the only windows that have stopped pending are past the cutoff, and gave a final result.
spec fn State.has_closed_some(self, before: State<K, Event, Acc>) -> Bool {
  every key: K {
    every window: Span {
      events = before.pending_count(key, window)
      is_closed = @pending_count(key, window) != events
      (if is_closed { @pending_count(key, window) == 0 and window.end <= @cutoff })
        and every count: Int {
          finals(@outputs, key, window, count)
            == finals(before.outputs, key, window, count)
              + if is_closed and count == events { 1 } else { 0 }
        }
    }
  }
}

proof fn open_windows_are_pending<K: Key + Owned + Copy, Event: Owned + Copy, Acc: Owned + Copy>(
  state: State<K, Event, Acc>,
) {
  require state.is_settled()
  claim every key: K {
    every window: Span {
      state.pending_count(key, window) == state.open_count(key, window)
        and if state.pending_count(key, window) > 0 { window.is_in_range() }
    }
  }

  prove every key: K {
    every window: Span {
      if state.layout.has_window(state.slices_of(key), window) { window.is_in_range() }
    }
  }
}

spec fn stand_at_their_starts<K: Owned + Copy, Acc: Owned + Copy>(
  reports: Reports<Result<K, Acc>>,
) -> Bool {
  every start: Int {
    if reports.standing_at(start) is some(given) { given.window.start.micros() == start }
  }
}

spec fn stand_under<K: Key + Owned + Copy, Acc: Owned + Copy>(
  reports: Reports<Result<K, Acc>>,
  key: K,
) -> Bool {
  every start: Int {
    if reports.standing_at(start) is some(given) { given.key == key }
  }
}

// `is_balanced`, for one key's results.
spec fn are_in_step<K: Key + Owned + Copy, Acc: Owned + Copy>(
  outputs: [Output<K, Acc>],
  reports: Reports<Result<K, Acc>>,
  old_outputs: [Output<K, Acc>],
  old_reports: Reports<Result<K, Acc>>,
) -> Bool {
  every given: Result<K, Acc> {
    times_shown(outputs, given) - times_shown(old_outputs, given)
      == times_standing(reports.standing, given) - times_standing(old_reports.standing, given)
  }
}

// Whether the only new final result is this one, or there's none if `is_final` is false.
spec fn has_final_if<K: Key + Owned + Copy, Acc: Owned + Copy>(
  now: [Output<K, Acc>],
  before: [Output<K, Acc>],
  is_final: Bool,
  own_key: K,
  own_window: Span,
  own_count: Int,
) -> Bool {
  every key: K {
    every window: Span {
      every count: Int {
        is_new = is_final and key == own_key and window == own_window and count == own_count
        finals(now, key, window, count)
          == finals(before, key, window, count) + if is_new { 1 } else { 0 }
      }
    }
  }
}

// A lane has no other key's results.
proof fn lane_keeps_balance<K: Key + Owned + Copy, Event: Owned + Copy, Acc: Owned + Copy>(
  before: State<K, Event, Acc>,
  after: State<K, Event, Acc>,
  key: K,
) {
  require after.differs_only_at(before, key)
  require are_in_step(after.outputs, after.reports_of(key), before.outputs, before.reports_of(key))
  claim after.is_balanced(before)

  prove every given: Result<K, Acc> {
    if given.key != key {
      times_standing(after.reports_of(key).standing, given) == 0
        and times_standing(before.reports_of(key).standing, given) == 0
    }
  }
}

// Counting events in a key's open windows breaks no rule.
proof fn counts_keep_settled<K: Key + Owned + Copy, Event: Owned + Copy, Acc: Owned + Copy>(
  before: State<K, Event, Acc>,
  after: State<K, Event, Acc>,
  key: K,
) {
  require before.is_settled()
    and after.options == before.options
    and after.mark == before.mark
    and after.cutoff == before.cutoff
  require identical(after.closing, before.closing) and identical(after.outputs, before.outputs)
  require after.has_same_events(before) and after.differs_only_at(before, key)
  require identical(after.reports_of(key).standing, before.reports_of(key).standing)
  require every start: Int {
    if after.reports_of(key).has_count(start) {
      before.reports_of(key).has_count(start)
        or before.layout.is_needed(before.slices_of(key), start, before.cutoff + 1)
    }
  }

  claim after.has_only_reported(before)

  lane_keeps_balance(before, after, key)
}

// Nor does adding an event, if the key's alarm is brought forward to its first window's end.
proof fn event_keeps_settled<K: Key + Owned + Copy, Event: Owned + Copy, Acc: Owned + Copy>(
  before: State<K, Event, Acc>,
  after: State<K, Event, Acc>,
  key: K,
  first: Span,
) {
  require before.is_settled()
    and after.options == before.options
    and after.mark == before.mark
    and after.cutoff == before.cutoff
  require after.differs_only_at(before, key) and identical(after.outputs, before.outputs)
  require identical(after.reports_of(key), before.reports_of(key))
  require before.layout.has_grown(before.slices_of(key), after.slices_of(key), first)
  require first.end > before.cutoff and after.are_alarms_listed()
  require after.alarm_of(key) == min(before.alarm_of(key) else first.end, first.end)
  claim after.is_settled() and after.is_balanced(before)

  layouts.alarm_covers_event(
    before.layout,
    before.slices_of(key),
    after.slices_of(key),
    first,
    before.alarm_of(key),
    before.cutoff,
  )
}

// Whether the key has lost nothing but its windows that end by this time.
spec fn State.has_passed(self, before: State<K, Event, Acc>, key: K, end: Int) -> Bool {
  slices = @slices_of(key)
  @layout.all_last_until(slices, end + 1)
    and (every start: Int {
      if @reports_of(key).keeps(start) { @layout.is_needed(slices, start, end + 1) }
    })
    and every window: Span {
      if window.end > end {
        @layout.has_window(slices, window) == @layout.has_window(before.slices_of(key), window)
          and if @layout.has_window(slices, window) {
            slices.count_in(window) == before.slices_of(key).count_in(window)
          }
      }
    }
}

// Once a key has passed its alarm's time, moving that to its next window's end loses no window.
proof fn alarm_moves_on<K: Key + Owned + Copy, Event: Owned + Copy, Acc: Owned + Copy>(
  before: State<K, Event, Acc>,
  passed: State<K, Event, Acc>,
  after: State<K, Event, Acc>,
  key: K,
  end: Int,
  next: Span?,
) {
  spec slices = passed.slices_of(key)

  require before.options == passed.options == after.options
    and before.mark == passed.mark == after.mark
    and before.cutoff == passed.cutoff == after.cutoff
  require before.alarm_of(key) == end
    and end <= before.cutoff
    and passed.has_passed(before, key, end)
  require after.differs_only_at(passed, key) and identical(after.outputs, passed.outputs)
  require every window: Span {
    if passed.layout.has_window(slices, window) and window.end > end {
      next is some(first) and first.end <= window.end
    }
  }

  require if next is some(first) {
    passed.layout.has_window(slices, first)
      and first.end > end
      and after.alarm_of(key) == first.end
      and identical(after.slices_of(key), slices)
      and identical(after.reports_of(key), passed.reports_of(key))
  } else {
    not after.lanes.has(key)
  }

  claim after.is_scheduled(key) and after.is_balanced(passed)
  claim every window: Span {
    after.pending_count(key, window)
      == if window.end == end { 0 } else { before.pending_count(key, window) }
  }

  if next is some(first) {
    layouts.slices_last_until_next(passed.layout, slices, end + 1, first.end)
  }
}

// Removing a key that has no standing result breaks no rule.
proof fn removal_keeps_settled<K: Key + Owned + Copy, Event: Owned + Copy, Acc: Owned + Copy>(
  before: State<K, Event, Acc>,
  after: State<K, Event, Acc>,
  key: K,
) {
  require before.is_settled() and after.options == before.options and after.cutoff == before.cutoff
  require after.differs_only_at(before, key) and identical(after.outputs, before.outputs)
  require after.are_alarms_listed() and not after.lanes.has(key)
  require every start: Int { before.reports_of(key).standing_at(start) is none }
  claim after.is_settled() and after.is_balanced(before)
}

proof fn finished_has_no_keys<K: Key + Owned + Copy, Event: Owned + Copy, Acc: Owned + Copy>(
  state: State<K, Event, Acc>,
) {
  require state.keeps_only_open_windows() and state.watermark() == :finished
  claim state.lanes.is_empty()
}
