// The terms and lemmas of layout.stet's claims. Nothing here is compiled.

part of layout

// Whether an event at this time would open this window, if its key had no others.
internal spec fn Layout.opens(self, time: Int, window: Span) -> Bool {
  match self {
    :grid(grid) => grid.is_window(window) and window.has(time)
    :sessions(gap) => window.start == time and window.end == time + gap
  }
}

// Whether events could have made these slices.
internal spec fn Layout.fits<Acc: Owned + Copy>(self, slices: Slices<Acc>) -> Bool {
  every start: Int {
    if slices.end_of(start) is some(end) { @is_slice(start, end) and @is_in_range(start, end) }
  }
}

internal spec fn Layout.is_slice(self, start: Int, end: Int) -> Bool {
  match self {
    :grid(grid) => grid.is_slice(start, end)
      and any window: Span { grid.is_window(window) and window.has(start) }
    :sessions(gap) => end - start >= gap
  }
}

// Whether all of a slice's windows are in range.
internal spec fn Layout.is_in_range(self, start: Int, end: Int) -> Bool {
  match self {
    :grid(grid) => every window: Span {
      if grid.is_window(window) and window.has(start) { window.is_in_range() }
    }
    :sessions(_) => start.abs() <= 1 << 59 and end.abs() <= 1 << 59
  }
}

// Whether one more event is counted in each window that has this time, and in no other.
internal spec fn Layout.has_counted<Acc: Owned + Copy>(
  self,
  before: Slices<Acc>,
  after: Slices<Acc>,
  time: Int,
) -> Bool {
  opaque
  match self {
    :grid(grid) => every window: Span {
      if grid.is_window(window) {
        after.count_in(window) == before.count_in(window) + if window.has(time) { 1 } else { 0 }
      }
    }
    :sessions(_) => any own: Span {
      @opens(time, own) and any session: Span { after.has_joined(before, own, session) }
    }
  }
}

// Whether this is one of the layout's windows, and has an event.
internal spec fn Layout.has_window<Acc: Owned + Copy>(
  self,
  slices: Slices<Acc>,
  window: Span,
) -> Bool {
  opaque
  match self {
    :grid(grid) => grid.is_window(window)
      and any start: Int { slices.has(start) and window.has(start) }
    :sessions(_) => slices.end_of(window.start) == window.end
  }
}

// Whether a slice is part of a window that ends at this time or later.
internal spec fn Layout.lasts_until(self, start: Int, end: Int, time: Int) -> Bool {
  match self {
    :grid(grid) => any window: Span {
      grid.is_window(window) and window.has(start) and window.end >= time
    }
    :sessions(_) => end >= time
  }
}

internal spec fn Layout.all_last_until<Acc: Owned + Copy>(
  self,
  slices: Slices<Acc>,
  time: Int,
) -> Bool {
  opaque
  every start: Int {
    if slices.end_of(start) is some(end) { @lasts_until(start, end, time) }
  }
}

// Whether an alarm at this time comes soon enough for every window that ends after the cutoff, and
// the slices are just those of the windows that are still to close, of which there's at least one.
internal spec fn Layout.is_due_at<Acc: Owned + Copy>(
  self,
  slices: Slices<Acc>,
  alarm: Int,
  cutoff: Int,
) -> Bool {
  opaque
  (any window: Span { @has_window(slices, window) and window.end >= alarm })
    and @all_last_until(slices, alarm)
    and every window: Span {
      if @has_window(slices, window) { window.end <= cutoff or window.end >= alarm }
    }
}

// If no window ends between two times, a slice that lasts until one lasts until the other.
internal proof fn slices_last_until_next<Acc: Owned + Copy>(
  layout: Layout,
  slices: Slices<Acc>,
  time: Int,
  later: Int,
) {
  require layout.all_last_until(slices, time)
  require every window: Span {
    if layout.has_window(slices, window) { window.end < time or window.end >= later }
  }

  claim layout.all_last_until(slices, later)

  prove every start: Int {
    if layout is :sessions(_) and slices.end_of(start) is some(end) {
      layout.has_window(slices, Span { start, end })
    }
  }
}

// Whether a result or a count that's kept at this start is this window's.
internal spec fn Layout.is_named(self, window: Span, start: Int) -> Bool {
  if self is :grid(_) { start == window.start } else { window.has(start) }
}

// Whether what's kept at this start is for a window that has an event, and ends at this time or
// later.
internal spec fn Layout.is_needed<Acc: Owned + Copy>(
  self,
  slices: Slices<Acc>,
  start: Int,
  time: Int,
) -> Bool {
  any window: Span {
    @has_window(slices, window) and window.end >= time and @is_named(window, start)
  }
}

// Whether the slices have changed only within an event's windows, of which this is the first.
internal spec fn Layout.has_grown<Acc: Owned + Copy>(
  self,
  before: Slices<Acc>,
  after: Slices<Acc>,
  first: Span,
) -> Bool {
  opaque
  @has_window(after, first)
    and (every window: Span {
      if @has_window(before, window) {
        @has_window(after, window) or (self is :sessions(_) and first.holds(window))
      }
    })
    and (every window: Span {
      if @has_window(after, window) { @has_window(before, window) or window.end >= first.end }
    })
    and every start: Int {
      if after.end_of(start) is some(end) {
        before.end_of(start) == end or @lasts_until(start, end, first.end)
      }
    }
}

internal proof fn grid_grows<Acc: Owned + Copy>(
  layout: Layout,
  before: Slices<Acc>,
  after: Slices<Acc>,
  time: Time,
) {
  require layout is :grid(grid)
    and grid.first_ending_after(time).has(time)
    and after.differs_at(before, grid.slice_at(time).start, 1)
    and after.end_of(grid.slice_at(time).start) == grid.slice_at(time).end
  claim layout is :grid(grid) and every window: Span {
    if grid.is_window(window) and window.has(time) { layout.has_window(after, window) }
  }

  claim layout is :grid(grid) and layout.has_grown(before, after, grid.first_ending_after(time))
  claim layout is :grid(grid)
    and if before.has(grid.slice_at(time).start) {
      layout.has_window(before, grid.first_ending_after(time))
    }
}

internal proof fn session_grows<Acc: Owned + Copy>(
  layout: Layout,
  before: Slices<Acc>,
  after: Slices<Acc>,
  own: Span,
  session: Span,
) {
  require layout is :sessions(_) and after.has_joined(before, own, session)
  claim layout.has_grown(before, after, session)
}

// Bringing a key's alarm forward to the end of an event's first window keeps it soon enough.
internal proof fn alarm_covers_event<Acc: Owned + Copy>(
  layout: Layout,
  before: Slices<Acc>,
  after: Slices<Acc>,
  first: Span,
  alarm: Int?,
  cutoff: Int,
) {
  require layout.has_grown(before, after, first)
  require if alarm is some(time) {
    layout.is_due_at(before, time, cutoff)
  } else {
    every start: Int { not before.has(start) }
  }

  claim layout.is_due_at(after, min(alarm else first.end, first.end), cutoff)
  claim every start: Int {
    if alarm is some(time) and layout.is_needed(before, start, time) {
      layout.is_needed(after, start, min(time, first.end))
    }
  }
}

internal proof fn windows_are_in_range<Acc: Owned + Copy>(layout: Layout, slices: Slices<Acc>) {
  require layout.fits(slices)
  claim every window: Span {
    if layout.has_window(slices, window) { window.is_in_range() }
  }
}

// Nothing is kept past the cutoff while a key's alarm isn't due.
internal proof fn undue_slices_are_open<Acc: Owned + Copy>(
  layout: Layout,
  slices: Slices<Acc>,
  alarm: Int,
  cutoff: Int,
) {
  require layout.fits(slices) and layout.is_due_at(slices, alarm, cutoff) and alarm > cutoff
  claim layout.all_last_until(slices, cutoff + 1)
  claim any window: Span {
    layout.has_window(slices, window) and window.is_in_range() and window.end > cutoff
  }
}

// An event's slice is either new and apart from the others, or one of them.
internal proof fn slice_is_new_or_same<Acc: Owned + Copy>(
  layout: Layout,
  slices: Slices<Acc>,
  span: Span,
) {
  require layout.fits(slices) and layout is :grid(grid) and grid.is_slice(span.start, span.end)
  claim every start: Int {
    if slices.overlaps(start, span) { start == span.start and slices.end_of(start) == span.end }
  }
}

internal proof fn ends_differ<Acc: Owned + Copy>(
  layout: Layout,
  slices: Slices<Acc>,
  window: Span,
) {
  require layout.has_window(slices, window)
  claim every other: Span {
    if layout.has_window(slices, other) and other.end == window.end { other == window }
  }
}

// The earliest window that's still to close has the first slice.
internal proof fn earliest_comes_first<Acc: Owned + Copy>(
  layout: Layout,
  slices: Slices<Acc>,
  window: Span,
) {
  require layout.has_window(slices, window) and layout.all_last_until(slices, window.end)
  claim slices.count_in(window) > 0
  claim every start: Int {
    if slices.has(start) { start >= window.start }
  }
}

// Releasing the slices that only the earliest window has leaves the later windows whole.
internal proof fn later_windows_stay<Acc: Owned + Copy>(
  layout: Layout,
  before: Slices<Acc>,
  after: Slices<Acc>,
  window: Span,
  keep_from: Int,
) {
  require layout.fits(before) and layout.has_window(before, window) and window.is_in_range()
  require layout.all_last_until(before, window.end) and after.has_released(before, keep_from)
  require keep_from == if layout is :grid(grid) { window.start + grid.hop } else { window.end }
  claim layout.fits(after) and layout.all_last_until(after, window.end + 1)
  claim every later: Span {
    if later.end > window.end {
      layout.has_window(after, later) == layout.has_window(before, later)
        and if layout.has_window(after, later) { after.count_in(later) == before.count_in(later) }
    }
  }

  prove if layout is :grid(grid) {
    grid.is_window(Span { start: keep_from, end: keep_from + grid.size })
  }
}
