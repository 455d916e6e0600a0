// The terms that the claims are written in. Nothing here is compiled, and times are in
// microseconds.

part of windows

// Whether this time is before the cutoff, or the stream has finished.
spec fn State.is_too_late(self, time: Int) -> Bool {
  match @watermark() {
    :not_set => false
    :at(_) => time < @cutoff
    :finished => true
  }
}

// Whether this time is behind the watermark by more than the lateness that's allowed now.
spec fn State.exceeds_lateness(self, time: Int) -> Bool {
  match @watermark() {
    :not_set => false
    :at(mark) => mark.micros() - time > @options.allowed_lateness.micros()
    :finished => true
  }
}

// Whether the times that are too late are those that were, and those that exceed the lateness.
spec fn State.has_raised_cutoff(self, before: State<K, Event, Acc>) -> Bool {
  every time: Int {
    @is_too_late(time) == (before.is_too_late(time) or @exceeds_lateness(time))
  }
}

// Whether every active source has progress, and the watermark isn't beyond it.
spec fn Windows.waits_for_active_sources(self) -> Bool {
  every name: Text {
    if @roster.get(name) is some(status) and status.silence != :idle {
      status.progress is some(progress) and @watermark() is :at(mark) and mark <= progress
    }
  }
}

// Whether the watermark is at the later of where it was and the active sources' earliest progress,
// and windows have closed as if it had been advanced directly.
spec fn Windows.has_followed_sources(self, before: State<K, Event, Acc>) -> Bool {
  @state.mark == max(before.mark, @roster.slowest()?.micros() else before.mark)
    and @state.has_closed(before)
    and @state.is_balanced(before)
}

// Whether an event at this time is in time, has a window, and has none that's out of range.
spec fn State.can_accept(self, time: Int) -> Bool {
  not @is_too_late(time)
    and (any window: Span { @layout.opens(time, window) })
    and every window: Span {
      if @layout.opens(time, window) { window.is_in_range() }
    }
}

spec fn State.slices_of(self, key: K) -> Slices<Acc> {
  if @lanes.get(key) is some(lane) { lane.slices } else { Slices.new() }
}

// Whether an event has been counted once in each of its windows, and under no other key.
spec fn State.has_counted(self, before: State<K, Event, Acc>, key: K, time: Int) -> Bool {
  @layout.has_counted(before.slices_of(key), @slices_of(key), time) and every other: K {
    other == key or identical(@slices_of(other), before.slices_of(other))
  }
}

// Whether the key has an event in this window, and the window can still take more.
spec fn State.is_open(self, key: K, window: Span) -> Bool {
  @layout.has_window(@slices_of(key), window) and not @is_too_late(window.end - 1)
}

// Whether every key has an open window, and every slice, standing result and count is for one.
spec fn State.keeps_only_open_windows(self) -> Bool {
  opaque
  every key, lane in @lanes {
    (any window: Span { @is_open(key, window) })
      and (every start: Int {
        if lane.reports.keeps(start) { @layout.is_needed(lane.slices, start, @cutoff + 1) }
      })
      and @layout.all_last_until(lane.slices, @cutoff + 1)
  }
}

// The number of events in one of the key's windows, or 0 if it isn't open.
spec fn State.open_count(self, key: K, window: Span) -> Int {
  if @is_open(key, window) { @slices_of(key).count_in(window) } else { 0 }
}

// How many of the outputs are a final result for this key and window, with this count.
spec fn finals<K: Key + Owned + Copy, Acc: Owned + Copy>(
  outputs: [Output<K, Acc>],
  key: K,
  window: Span,
  count: Int,
) -> Int {
  opaque
  outputs.count(output => {
    output is :result(given)
      and given.timing == :final
      and given.key == key
      and given.window.start.micros() == window.start
      and given.window.end.micros() == window.end
      and given.count == count
  })
}

spec fn has_same_finals<K: Key + Owned + Copy, Acc: Owned + Copy>(
  now: [Output<K, Acc>],
  before: [Output<K, Acc>],
) -> Bool {
  every key: K {
    every window: Span {
      every count: Int {
        finals(now, key, window, count) == finals(before, key, window, count)
      }
    }
  }
}

// Whether each open window that's now too late has given one final result, with all of its events,
// and there's no other. The windows that are left have the events that they had.
spec fn State.has_closed(self, before: State<K, Event, Acc>) -> Bool {
  every key: K {
    every window: Span {
      events = before.open_count(key, window)
      is_over = @is_too_late(window.end - 1)
      @open_count(key, window) == (if is_over { 0 } else { events }) and every count: Int {
        finals(@outputs, key, window, count)
          == finals(before.outputs, key, window, count)
            + if is_over and count == events and events > 0 { 1 } else { 0 }
      }
    }
  }
}

// Whether nothing is kept for this key, every other has all that it had, and the only new outputs
// are retractions of this key's results.
spec fn State.has_dropped(self, before: State<K, Event, Acc>, key: K) -> Bool {
  not @lanes.has(key)
    and @differs_only_at(before, key)
    and has_same_finals(@outputs, before.outputs)
    and has_only_retracted(@outputs, before.outputs, key)
}

spec fn has_only_retracted<K: Key + Owned + Copy, Acc: Owned + Copy>(
  now: [Output<K, Acc>],
  before: [Output<K, Acc>],
  key: K,
) -> Bool {
  now.size >= before.size
    and identical(now[..before.size], before)
    and every output in now[before.size..] { output is :retraction(given) and given.key == key }
}

// Whether all that has happened is that results which aren't final were given and retracted.
spec fn State.has_only_reported(self, before: State<K, Event, Acc>) -> Bool {
  @is_settled()
    and @has_same_events(before)
    and has_same_finals(@outputs, before.outputs)
    and @is_balanced(before)
}

// Whether nothing has changed but the counts of unreported events.
spec fn State.has_only_recounted(self, before: State<K, Event, Acc>) -> Bool {
  @has_only_reported(before) and identical(@outputs, before.outputs) and every key: K {
    @rank_of(key) == before.rank_of(key)
      and identical(@reports_of(key).standing, before.reports_of(key).standing)
  }
}

// How many more times the outputs give this result than retract it, if it isn't final. A retraction
// of a final result would make this negative.
spec fn times_shown<K: Key + Owned + Copy, Acc: Owned + Copy>(
  outputs: [Output<K, Acc>],
  given: Result<K, Acc>,
) -> Int {
  opaque
  outputs.count(
    output => output is :result(other) and identical(other, given) and other.timing != :final
  ) - outputs.count(output => output is :retraction(other) and identical(other, given))
}

spec fn times_standing<K: Key + Owned + Copy, Acc: Owned + Copy>(
  standing: SortedMap<Int, Result<K, Acc>>,
  given: Result<K, Acc>,
) -> Int {
  opaque
  if identical(standing.value_of(given.window.start.micros()), some(given)) { 1 } else { 0 }
}

// Whether applying the new outputs to the results that were standing leaves those that are now.
spec fn State.is_balanced(self, before: State<K, Event, Acc>) -> Bool {
  every given: Result<K, Acc> {
    times_shown(@outputs, given) - times_shown(before.outputs, given)
      == times_standing(@reports_of(given.key).standing, given)
        - times_standing(before.reports_of(given.key).standing, given)
  }
}

// Whether the checkpoint has exactly what the state has, with the keys in the order of their ranks.
// The schedules aren't compared, since they're worked out from the rest.
spec fn State.is_saved_in(self, saved: Checkpoint<K, Acc>) -> Bool {
  @options == saved.options
    and @watermark() == saved.watermark
    and @cutoff == saved.header().cutoff
    and @clock == saved.header().clock
    and identical(@outputs, saved.outputs)
    and @has_keys(saved.keys)
}

spec fn State.has_keys(self, keys: [SavedKey<K, Acc>]) -> Bool {
  (every saved in keys {
    @lanes.get(saved.key) is some(lane) and lane.is_saved_in(saved)
  })
    and (every key, _ in @lanes {
      any saved in keys { saved.key == key }
    })
    and every later in 0..keys.size {
      every earlier in 0..later { @rank_of(keys[earlier].key) < @rank_of(keys[later].key) }
    }
}

spec fn State.rank_of(self, key: K) -> Int {
  if @lanes.get(key) is some(lane) { lane.rank } else { @next_rank }
}

spec fn Lane.is_saved_in(self, saved: SavedKey<K, Acc>) -> Bool {
  opaque
  has_slices(@slices, saved.slices)
    and has_standing(@reports, saved.standing)
    and has_counts(@reports, saved.unreported)
}

spec fn has_slices<Acc: Owned + Copy>(slices: Slices<Acc>, list: [SavedSlice<Acc>]) -> Bool {
  (every saved in list {
    slices.slice_at(saved.span.start.micros()) is some(slice)
      and slice.end == saved.span.end.micros()
      and slice.total.count == saved.count
      and identical(slice.total.value, saved.value)
  })
    and every start: Int {
      slices.slice_at(start) is none or any saved in list { saved.span.start.micros() == start }
    }
}

spec fn has_standing<K: Owned + Copy, Acc: Owned + Copy>(
  reports: Reports<Result<K, Acc>>,
  list: [Result<K, Acc>],
) -> Bool {
  (every saved in list {
    identical(reports.standing_at(saved.window.start.micros()), some(saved))
  })
    and every start: Int {
      reports.standing_at(start) is none
        or any saved in list { saved.window.start.micros() == start }
    }
}

spec fn has_counts<K: Owned + Copy, Acc: Owned + Copy>(
  reports: Reports<Result<K, Acc>>,
  list: [Unreported],
) -> Bool {
  (every saved in list { reports.count_at(saved.start.micros()) == saved.count })
    and every start: Int {
      reports.count_at(start) is none or any saved in list { saved.start.micros() == start }
    }
}
