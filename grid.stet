// Where tumbling and hopping windows lie.
//
// Times here are microseconds in a plain Int, because a Moment's arithmetic clamps at the ends of
// its range, which would give two windows the same bounds.

// The range of a Duration that's longer than nothing.
internal type Length = Int where 1 <= it <= 1 << 60

// Any Moment, with room on each side for a watermark's limits and the allowed lateness.
internal type Time = Int where -(1 << 62) <= it <= 1 << 62

// Includes its start, and not its end.
internal data Span { start: Int, end: Int }

internal spec fn Span.has(self, time: Int) -> Bool { @start <= time < @end }

internal spec fn Span.holds(self, other: Span) -> Bool {
  @start <= other.start and other.end <= @end
}

internal spec fn Span.overlaps(self, other: Span) -> Bool {
  @start < other.end and other.start < @end
}

// Whether a Moment can hold the span's bounds.
internal spec fn Span.is_in_range(self) -> Bool {
  @start.abs() <= 1 << 59 and @end.abs() <= 1 << 59
}

// A window of this size starts at the phase, and at every hop before and after it.
internal data Grid { size: Length, hop: Length, phase: Int } where 0 <= phase < hop

// Returns the grid that has a window starting at `origin`.
internal fn Grid.through(origin: Time, size: Length, hop: Length) -> Grid {
  claim result.size == size and result.hop == hop and result.is_start(origin)

  Grid { size, hop, phase: origin.floor_mod(hop) }
}

internal fn Grid.window_from(self, start: Int) -> Span { Span { start, end: start + @size } }

internal fn Grid.next_start(self, start: Int) -> Int {
  claim result == start + @hop and @is_start(result) == @is_start(start)

  start + @hop
}

// Returns the last window that starts at or before this time. It may have ended already, if the
// grid has gaps.
internal fn Grid.last_started(self, time: Time) -> Span {
  claim @is_window(result) and result.start <= time < result.start + @hop

  @window_from(time - (time - @phase).floor_mod(@hop))
}

// Returns the first window that ends after this time.
internal fn Grid.first_ending_after(self, time: Time) -> Span {
  claim @is_window(result) and result.end - @hop <= time < result.end

  end = time - (time - @phase - @size).floor_mod(@hop) + @hop
  Span { start: end - @size, end }
}

// Returns the slice that has this time. Time is cut into slices at every window's start and end, so
// each window is a run of whole slices, and there are at most two slices for each hop.
internal fn Grid.slice_at(self, time: Time) -> Span {
  claim result.start <= time < result.end
  claim @is_slice(result.start, result.end)

  last_start = @last_started(time).start
  next_end = @first_ending_after(time).end
  Span { start: max(last_start, next_end - @hop), end: min(last_start + @hop, next_end) }
}

internal spec fn Grid.is_start(self, time: Int) -> Bool {
  opaque
  (time - @phase).floor_mod(@hop) == 0
}

internal spec fn Grid.is_window(self, span: Span) -> Bool {
  @is_start(span.start) and span.end == span.start + @size
}

// Whether a window starts or ends at this time.
internal spec fn Grid.is_bound(self, time: Int) -> Bool {
  opaque
  @is_start(time) or @is_start(time - @size)
}

// Whether these are neighboring bounds.
internal spec fn Grid.is_slice(self, start: Int, end: Int) -> Bool {
  opaque
  start < end and @is_bound(start) and @is_bound(end) and every time: Int {
    if @is_bound(time) { time <= start or end <= time }
  }
}

internal proof fn starts_are_a_hop_apart(grid: Grid, earlier: Int, later: Int) {
  about grid.is_start(earlier), grid.is_start(later)
  claim if grid.is_start(earlier) and earlier < later <= earlier + grid.hop {
    grid.is_start(later) == (later == earlier + grid.hop)
  }
}

// Sharing never puts an event in the wrong window: one that has the event's time has all of its
// slice, and any other has none of it.
internal proof fn windows_hold_whole_slices(grid: Grid, window: Span, time: Time) {
  require grid.is_window(window)

  spec slice = grid.slice_at(time)
  claim if window.start <= time < window.end {
    window.start <= slice.start and slice.end <= window.end
  } else {
    slice.end <= window.start or window.end <= slice.start
  }
}

// Slices don't overlap, so a slice's start is enough to name it.
internal proof fn slices_are_apart(grid: Grid, time: Time, other: Time) {
  spec slice = grid.slice_at(time)
  claim if slice.start <= other < slice.end { grid.slice_at(other) == slice }
}
