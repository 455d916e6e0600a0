// What differs between the kinds of window.

import ./grid { Grid, Length, Span, Time }
import ./slices { Slices }

pub type Layout = grid(Grid) | sessions(gap: Length)

// Returns the span of the windows that an event at this time would open, or none if it's in a gap
// between them.
pub fn Layout.reach(self, time: Time) -> Span? {
  claim if result is some(reach) {
    (any first: Span { @opens(time, first) and first.start == reach.start })
      and any last: Span { @opens(time, last) and last.end == reach.end }
  }

  claim every window: Span {
    if @opens(time, window) {
      result is some(reach) and reach.start <= window.start and window.end <= reach.end
    }
  }

  match self {
    :grid(grid) => {
      last = grid.last_started(time)
      if time >= last.end { return none }
      first = grid.first_ending_after(time)
      prove @opens(time, first) and @opens(time, last)
      Span { start: first.start, end: last.end }
    }
    :sessions(gap) => {
      session = Span { start: time, end: time + gap }
      prove @opens(time, session)
      session
    }
  }
}

// Returns the span of the windows that cover a slice, or none if no events could make that slice.
pub fn Layout.slice_reach(self, slice: Span) -> Span? {
  claim if result is not none { @is_slice(slice.start, slice.end) }

  match self {
    :grid(grid) => if grid.slice_at(slice.start) == slice { @reach(slice.start) } else { none }
    :sessions(gap) => if slice.end - slice.start >= gap { slice } else { none }
  }
}

// Returns the open window that has this start.
pub fn Layout.window_from<Acc: Owned + Copy>(self, slices: Slices<Acc>, start: Int) -> Span {
  match self {
    :grid(grid) => grid.window_from(start)
    :sessions(_) => slices.first_from(start) else panic("a session starts here")
  }
}

// Returns the first window that has an event and ends after this time.
pub fn Layout.next_window<Acc: Owned + Copy>(self, slices: Slices<Acc>, time: Time) -> Span? {
  match self {
    :grid(grid) => {
      slice = try slices.first_from(grid.first_ending_after(time).start)
      grid.first_ending_after(max(time, slice.start))
    }
    :sessions(_) => if slices.last_until(time) is some(session) and session.end > time {
      session
    } else {
      slices.first_from(time + 1)
    }
  }
}

// Returns the times from this window's start until the next one could start. No later window has a
// slice among them, and a session's include the start of each session that it has grown from.
pub fn Layout.starts(self, window: Span) -> Span {
  match self {
    :grid(grid) => Span { start: window.start, end: window.start + grid.hop }
    :sessions(_) => window
  }
}

// Whether an event at this time would open this window, if its key had no others.
pub spec fn Layout.opens(self, time: Int, window: Span) -> Bool {
  match self {
    :grid(grid) => grid.is_window(window) and window.has(time)
    :sessions(gap) => window.start == time and window.end == time + gap
  }
}

// Whether events could have made these slices.
pub spec fn Layout.fits<Acc: Owned + Copy>(self, slices: Slices<Acc>) -> Bool {
  every start: Int {
    if slices.end_of(start) is some(end) { @is_slice(start, end) }
  }
}

pub spec fn Layout.is_slice(self, start: Int, end: Int) -> Bool {
  match self {
    :grid(grid) => grid.is_slice(start, end)
    :sessions(gap) => end - start >= gap
  }
}

// Whether one more event is counted in each window that has this time, and in no other.
pub spec fn Layout.has_counted<Acc: Owned + Copy>(
  self,
  before: Slices<Acc>,
  after: Slices<Acc>,
  time: Int,
) -> Bool {
  opaque
  match self {
    :grid(grid) => every window: Span {
      if grid.is_window(window) {
        after.count_in(window) == before.count_in(window) + if window.has(time) { 1 } else { 0 }
      }
    }
    :sessions(_) => any own: Span {
      @opens(time, own) and any session: Span { after.has_joined(before, own, session) }
    }
  }
}
