// The terms that the claims are written in. Nothing here is compiled, and times are in
// microseconds.

part of windows

// The spec's rule for lateness.
spec fn State.is_too_late(self, time: Int) -> Bool {
  match @watermark() {
    :not_set => false
    :at(mark) => mark.micros() - time > @options.allowed_lateness.micros()
    :finished => true
  }
}

// Whether an event at this time is in time, has a window, and has none that's out of range.
spec fn State.can_accept(self, time: Int) -> Bool {
  not @is_too_late(time)
    and (any window: Span { @layout.opens(time, window) })
    and every window: Span {
      if @layout.opens(time, window) { window.is_in_range() }
    }
}

spec fn State.slices_of(self, key: K) -> Slices<Acc> {
  if @lanes.get(key) is some(lane) { lane.slices } else { Slices.new() }
}

// Whether an event has been counted once in each of its windows, and under no other key.
spec fn State.has_counted(self, before: State<K, Event, Acc>, key: K, time: Int) -> Bool {
  @layout.has_counted(before.slices_of(key), @slices_of(key), time) and every other: K {
    other == key or identical(@slices_of(other), before.slices_of(other))
  }
}

// Whether the key has an event in this window, and the window can still take more.
spec fn State.is_open(self, key: K, window: Span) -> Bool {
  @layout.has_window(@slices_of(key), window) and not @is_too_late(window.end - 1)
}

// Whether every key has an open window, and every slice is part of one.
spec fn State.keeps_only_open_windows(self) -> Bool {
  opaque
  every key, lane in @lanes {
    (any window: Span { @is_open(key, window) })
      and @layout.all_last_until(lane.slices, @horizon() + 1)
  }
}
