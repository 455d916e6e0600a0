// The terms and lemmas that only the proofs use. Nothing here is compiled.

part of windows

spec fn State.has_same_events(self, before: State<K, Event, Acc>) -> Bool {
  @lanes.size == before.lanes.size
    and (every position in 0..@lanes.size {
      @lanes.key_at(position) == before.lanes.key_at(position)
    })
    and every key: K {
      @lanes.position(key) == before.lanes.position(key)
        and identical(@slices_of(key), before.slices_of(key))
        and @lanes.get(key)?.closing == before.lanes.get(key)?.closing
    }
}

spec fn State.differs_only_at(self, before: State<K, Event, Acc>, key: K) -> Bool {
  every other: K {
    other == key or identical(@lanes.get(other), before.lanes.get(other))
  }
}

spec fn State.reports_of(self, key: K) -> Reports<Result<K, Acc>> {
  if @lanes.get(key) is some(lane) { lane.reports } else { Reports.new() }
}

// Whether the lane at this position has an event in this window, which can still take more.
spec fn State.is_open_at(self, position: Int, window: Span) -> Bool {
  0 <= position < @lanes.size
    and @layout.has_window(@slices_of(@lanes.key_at(position)), window)
    and window.end > @horizon()
}

spec fn State.alarm_of(self, key: K) -> Int? {
  if @lanes.get(key) is some(lane) { lane.closing.time } else { none }
}

// Whether the key's alarm is in the schedule, if it's set.
spec fn State.is_listed(self, key: K) -> Bool {
  if @lanes.get(key) is some(lane) and lane.closing.time is some(time) {
    identical(@closing.key_at(time, lane.closing.rank), some(key))
  }
}

spec fn State.are_alarms_listed(self) -> Bool {
  every key: K { @is_listed(key) }
}

spec fn State.is_scheduled(self, key: K) -> Bool {
  if @lanes.get(key) is some(lane) {
    lane.closing.time is some(alarm)
      and @layout.is_due_at(lane.slices, alarm, @horizon())
      and every start: Int {
        if lane.reports.keeps(start) { @layout.is_needed(lane.slices, start, alarm) }
      }
  }
}

// What holds between calls: every key has an alarm, which isn't due yet.
spec fn State.is_settled(self) -> Bool {
  @are_alarms_listed() and every key: K {
    @is_scheduled(key) and if @alarm_of(key) is some(alarm) { alarm > @horizon() }
  }
}

proof fn settled_keys_are_open<K: Key + Owned + Copy, Event: Owned + Copy, Acc: Owned + Copy>(
  state: State<K, Event, Acc>,
) {
  about state.keeps_only_open_windows()
  claim if state.is_settled() { state.keeps_only_open_windows() }

  prove every key, lane in state.lanes {
    if state.is_settled() {
      (any window: Span { state.is_open(key, window) })
        and (every start: Int {
          if lane.reports.keeps(start) {
            state.layout.is_needed(lane.slices, start, state.horizon() + 1)
          }
        })
        and state.layout.all_last_until(lane.slices, state.horizon() + 1)
    }
  } by {
    if state.is_settled() and lane.closing.time is some(alarm) {
      layouts.undue_slices_are_open(state.layout, lane.slices, alarm, state.horizon())
    }
  }
}

// The number of events in one of the key's windows, or 0 if its alarm has moved past that.
spec fn State.pending_count(self, key: K, window: Span) -> Int {
  opaque

  claim result >= 0

  if @layout.has_window(@slices_of(key), window)
      and @alarm_of(key) is some(alarm)
      and window.end >= alarm {
    @slices_of(key).count_in(window)
  } else {
    0
  }
}

// Whether the only windows that have stopped pending are past the horizon, and gave a final result.
spec fn State.has_closed_some(self, before: State<K, Event, Acc>) -> Bool {
  every key: K {
    every window: Span {
      events = before.pending_count(key, window)
      is_closed = @pending_count(key, window) != events
      (if is_closed {
        @pending_count(key, window) == 0 and window.end <= @horizon()
      })
        and every count: Int {
          finals(@outputs, key, window, count)
            == finals(before.outputs, key, window, count)
              + if is_closed and count == events { 1 } else { 0 }
        }
    }
  }
}

proof fn open_windows_are_pending<K: Key + Owned + Copy, Event: Owned + Copy, Acc: Owned + Copy>(
  state: State<K, Event, Acc>,
) {
  require state.is_settled()
  claim every key: K {
    every window: Span {
      state.pending_count(key, window) == state.open_count(key, window)
        and if state.pending_count(key, window) > 0 { window.is_in_range() }
    }
  }

  prove every key: K {
    every window: Span {
      if state.layout.has_window(state.slices_of(key), window) { window.is_in_range() }
    }
  } by {
    layouts.windows_are_in_range(state.layout, state.slices_of(key))
  }
}
