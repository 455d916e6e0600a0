// What differs between the kinds of window.

part proofs/layout

import ./grid { Grid, Length, Span, Time }
import ./slices { Slices }

internal type Layout = grid(Grid) | sessions(gap: Length)

// Returns the span of the windows that an event at this time would open, or none if it's in a gap
// between them.
internal fn Layout.reach(self, time: Time) -> Span? {
  claim if result is some(reach) {
    (any first: Span { @opens(time, first) and first.start == reach.start })
      and any last: Span { @opens(time, last) and last.end == reach.end }
  }

  claim every window: Span {
    if @opens(time, window) {
      result is some(reach) and reach.start <= window.start and window.end <= reach.end
    }
  }

  match self {
    :grid(grid) => {
      end = grid.last_started(time).end
      if time < end { Span { start: grid.first_ending_after(time).start, end } } else { none }
    }
    :sessions(gap) => Span { start: time, end: time + gap }
  }
}

// Returns the span of the windows that cover a slice, or none if no events could make that slice.
internal fn Layout.slice_reach(self, slice: Span) -> Span? {
  claim if result is some(reach) {
    @is_slice(slice.start, slice.end)
      and @lasts_until(slice.start, slice.end, reach.end)
      and if reach.is_in_range() { @is_in_range(slice.start, slice.end) }
  }

  match self {
    :grid(grid) => if grid.slice_at(slice.start) == slice { @reach(slice.start) } else { none }
    :sessions(gap) => if slice.end - slice.start >= gap { slice } else { none }
  }
}

// Returns the open window that has this start.
internal fn Layout.window_from<Acc: Owned + Copy>(self, slices: Slices<Acc>, start: Int) -> Span {
  claim every window: Span {
    if @has_window(slices, window) and @is_named(window, start) {
      @has_window(slices, result) and result.end >= window.end
    }
  }

  match self {
    :grid(grid) => grid.window_from(start)
    :sessions(_) => slices.first_from(start) else panic("a session starts here")
  }
}

// Returns the first window that has an event and ends after this time.
internal fn Layout.next_window<Acc: Owned + Copy>(self, slices: Slices<Acc>, time: Time) -> Span? {
  proved require @fits(slices)
  claim if result is some(next) { @has_window(slices, next) and next.end > time }
  claim every window: Span {
    if @has_window(slices, window) and window.end > time {
      result is some(next) and (next == window or next.end < window.end)
    }
  }

  match self {
    :grid(grid) => {
      slice = try slices.first_from(grid.first_ending_after(time).start)
      grid.first_ending_after(max(time, slice.start))
    }
    :sessions(_) => if slices.last_until(time) is some(session) and session.end > time {
      session
    } else {
      slices.first_from(time + 1)
    }
  }
}

// Returns the times from this window's start until the next one could start. No later window has a
// slice among them, and a session's include the start of each session that it has grown from.
internal fn Layout.starts(self, window: Span) -> Span {
  claim every start: Int {
    if @is_named(window, start) { result.has(start) }
  }

  match self {
    :grid(grid) => Span { start: window.start, end: window.start + grid.hop }
    :sessions(_) => window
  }
}
