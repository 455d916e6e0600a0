// One key's events, merged into slices of time that don't overlap. An event is merged once, however
// many windows cover it, and a window's total is merged from its slices when it's needed. A
// session is a single slice.

import sorted { SortedMap }
import ./grid { Span }

// Some events' accumulator, and how many they are.
pub data Total<Acc: Owned + Copy> { count: Int, value: Acc }

pub data Slice<Acc: Owned + Copy> { end: Int, total: Total<Acc> }

pub type Slices<Acc: Owned + Copy> { by_start: SortedMap<Int, Slice<Acc>> }

// The session that an event ended up in, and whether it joined two that were apart.
pub data Joined { session: Span, is_bridge: Bool }

fn Total.absorb(edit self, other: Total<Acc>, merge: fn(edit Acc, Acc)) {
  @count += other.count
  merge(edit @value, other.value)
}

// The smaller total is merged into the larger, so that a session which keeps a list isn't copied
// each time that it grows backwards.
fn Total.combine(edit self, take other: Total<Acc>, merge: fn(edit Acc, Acc)) {
  var smaller = other
  if smaller.count > @count { swap(edit self, edit smaller) }
  @absorb(smaller, merge)
}

pub fn Slices.new() -> Slices<Acc> { Slices { by_start: SortedMap.new() } }

// Adds an event's value to a slice of a grid. Returns true if the slice is new.
pub fn Slices.add(edit self, span: Span, take value: Acc, merge: fn(edit Acc, Acc)) -> Bool {
  total = Total { count: 1, value }
  if edit @by_start.get(span.start) is some(slice) {
    slice.total.absorb(total, merge)
    return false
  }

  _ = @by_start.put(span.start, Slice { end: span.end, total })
  true
}

// Adds an event's value as a session with this span, and joins it to those that it overlaps. No
// session is shorter than this one, so it overlaps at most two.
pub fn Slices.join(edit self, span: Span, take value: Acc, merge: fn(edit Acc, Acc)) -> Joined {
  var total = Total { count: 1, value }, end = span.end
  if @first_from(span.start + 1) is some(later) and later.start < span.end {
    slice = @by_start.remove(later.start) else panic("the slice was just found")
    total.combine(take slice.total, merge)
    end = later.end
  }

  if @last_until(span.start) is some(earlier) and earlier.end > span.start {
    edit slice = @by_start.get(earlier.start) else panic("the slice was just found")
    is_bridge = total.count > 1
    slice.total.combine(total, merge)
    slice.end = max(slice.end, end)
    return Joined { session: Span { start: earlier.start, end: slice.end }, is_bridge }
  }

  _ = @by_start.put(span.start, Slice { end, total })
  Joined { session: Span { start: span.start, end }, is_bridge: false }
}

// Adds a slice after all of the others, or returns false if it doesn't belong there.
pub fn Slices.append(edit self, span: Span, take total: Total<Acc>) -> Bool {
  if @by_start.last() is some(last) and last.value.end > span.start { return false }
  _ = @by_start.put(span.start, Slice { end: span.end, total })
  true
}

pub fn Slices.map<Acc: Owned + Copy, R: Owned>(self, f: fn(Span, Total<Acc>) -> R) -> List<R> {
  @by_start.iter().map((start, slice) => f(Span { start, end: slice.end }, slice.total))
}

// Returns the last slice that starts at or before this time.
pub fn Slices.last_until(self, time: Int) -> Span? {
  var earlier = @by_start.iter().at_most(time).descending()
  entry = try earlier.next()
  Span { start: entry.key, end: entry.value.end }
}

// Returns the first slice that starts at or after this time.
pub fn Slices.first_from(self, time: Int) -> Span? {
  var later = @by_start.iter().at_least(time)
  entry = try later.next()
  Span { start: entry.key, end: entry.value.end }
}

// Merges the slices of a window that has an event.
pub fn Slices.total(self, window: Span, merge: fn(edit Acc, Acc)) -> Total<Acc> {
  var inside = @by_start.iter().at_least(window.start).less_than(window.end)
  first = inside.next() else panic("an open window has an event")
  var total = copy first.value.total
  while inside.next() is some(entry) { total.absorb(entry.value.total, merge) }
  total
}

// Merges a window's slices, and releases those that start before `keep_from`. The window has to be
// the earliest that has an event.
pub fn Slices.close(
  edit self,
  window: Span,
  keep_from: Int,
  merge: fn(edit Acc, Acc),
) -> Total<Acc> {
  // The first slice is moved if it can be, so a window that shares nothing is never copied.
  first = @by_start.first() else panic("an open window has an event")
  start = first.key
  var total = if start < keep_from { @pop_first() } else { first.value.total }
  for entry in @by_start.iter().greater_than(start).less_than(window.end) {
    total.absorb(entry.value.total, merge)
  }

  while @by_start.first() is some(entry) and entry.key < keep_from { _ = @pop_first() }
  total
}

fn Slices.pop_first(edit self) -> Total<Acc> {
  entry = @by_start.pop_first() else panic("there's a first slice")
  take entry.value.total
}
