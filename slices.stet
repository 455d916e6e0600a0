// One key's events, merged into slices of time that don't overlap. An event is merged once, however
// many windows cover it, and a window's total is merged from its slices when it's needed. A
// session is a single slice.

part proofs/slices

import sorted { Entry, Iter, SortedMap }
import ./grid { Span }
import ./peak { Peak }

// Some events' accumulator, and how many they are.
internal data Total<Acc: Owned + Copy> { count: Int, value: Acc }

internal data Slice<Acc: Owned + Copy> { end: Int, total: Total<Acc> }

internal type Slices<Acc: Owned + Copy> { by_start: SortedMap<Int, Slice<Acc>>, peak: Peak }
  claim @by_start.is_valid()
  claim every entry in @by_start.entries() {
    entry.key < entry.value.end and entry.value.total.count > 0
  }

  // Slices don't overlap, and so a key's sessions stay apart.
  claim every start: Int {
    every later: Int {
      if @end_of(start) is some(end) and @has(later) and start < later { end <= later }
    }
  }

// The session that an event ended up in, and whether it joined two that were apart.
internal data Joined { session: Span, is_bridge: Bool }

fn Total.absorb(edit self, other: Total<Acc>, merge: fn(edit Acc, Acc)) {
  claim @count == old @count + other.count

  @count += other.count
  merge(edit @value, other.value)
}

fn Total.absorb_all(edit self, slices: Iter<Int, Slice<Acc>>, merge: fn(edit Acc, Acc)) {
  proved require slices.is_valid() and not slices.is_reversed()
  claim @count == old @count + events_of(slices.entries())

  for entry in slices { @absorb(entry.value.total, merge) }
}

// The smaller total is merged into the larger, so that a session which keeps a list isn't copied
// each time that it grows backwards.
fn Total.combine(edit self, take other: Total<Acc>, merge: fn(edit Acc, Acc)) {
  claim @count == old @count + old other.count

  var smaller = other
  if smaller.count > @count { swap(edit self, edit smaller) }
  @absorb(smaller, merge)
}

internal fn Slices.new() -> Slices<Acc> {
  claim every start: Int { not result.has(start) and result.slice_at(start) is none }
  claim every window: Span { result.count_in(window) == 0 }

  Slices { by_start: SortedMap.new(), peak: Peak.new() }
}

// Adds an event's value to a slice of a grid. Returns true if the slice is new.
internal fn Slices.add(edit self, span: Span, take value: Acc, merge: fn(edit Acc, Acc)) -> Bool {
  proved require span.start < span.end
  proved require every start: Int {
    if @overlaps(start, span) { start == span.start and @end_of(start) == span.end }
  }

  claim result == not (old self).has(span.start)
  claim @end_of(span.start) == span.end
  claim @differs_at(old self, span.start, 1)

  prove if @has(span.start) { @overlaps(span.start, span) }
  total = Total { count: 1, value }
  if edit @by_start.get(span.start) is some(slice) {
    slice.total.absorb(total, merge)
    return false
  }

  @insert(span, total)
  true
}

// Adds an event's value as a session with this span, and joins it to those that it overlaps. No
// session is shorter than this one, so it overlaps at most two.
internal fn Slices.join(
  edit self,
  span: Span,
  take value: Acc,
  merge: fn(edit Acc, Acc),
) -> Joined {
  proved require span.start < span.end
  proved require every start: Int {
    if @end_of(start) is some(end) { end - start >= span.end - span.start }
  }

  claim @has_joined(old self, span, result.session)

  var total = Total { count: 1, value }, end = span.end
  if @first_from(span.start + 1) is some(later) and later.start < span.end {
    total.combine(@remove(later.start), merge)
    end = later.end
  }

  if @last_until(span.start) is some(earlier) and earlier.end > span.start {
    joined = Joined {
      session: Span { ..earlier, end: max(earlier.end, end) },
      is_bridge: total.count > 1,
    }

    @grow(joined.session, total, merge)
    return joined
  }

  session = Span { ..span, end }
  @insert(session, total)
  Joined { session, is_bridge: false }
}

fn Slices.insert(edit self, span: Span, take total: Total<Acc>) {
  proved require span.start < span.end and total.count > 0
  proved require every start: Int { not @overlaps(start, span) }
  claim @end_of(span.start) == span.end and not (old self).has(span.start)
  claim @differs_at(old self, span.start, old total.count)
  claim @has_gained(old self, span, old total)

  _ = @by_start.put(span.start, Slice { end: span.end, total })
}

// Adds a total to the slice that has this span's start, and gives it the span's end.
fn Slices.grow(edit self, span: Span, take total: Total<Acc>, merge: fn(edit Acc, Acc)) {
  proved require span.start < span.end and total.count > 0
  proved require every start: Int {
    if @has(start) { not span.start < start < span.end }
  }

  claim @end_of(span.start) == span.end
  claim @differs_at(old self, span.start, old total.count)

  edit slice = @by_start.get(span.start) else panic("the slice was just found")
  slice.total.combine(total, merge)
  slice.end = span.end
}

fn Slices.remove(edit self, start: Int) -> Total<Acc> {
  claim result.count > 0 and not @has(start)
  claim @differs_at(old self, start, -result.count)

  slice = @by_start.remove(start) else panic("the slice was just found")
  @peak.trim_sorted(edit @by_start, removed: 1)
  take slice.total
}

// Adds a slice after all of the others, or returns false if it doesn't belong there.
internal fn Slices.append(edit self, span: Span, take total: Total<Acc>) -> Bool {
  proved require span.start < span.end and total.count > 0
  claim if result {
    @end_of(span.start) == span.end and @has_gained(old self, span, old total)
  }

  claim every start: Int {
    (result and start == span.start) or @end_of(start) == (old self).end_of(start)
  }

  if @by_start.last() is some(last) and last.value.end > span.start { return false }
  @insert(span, total)
  true
}

internal fn Slices.map<Acc: Owned + Copy, R: Owned>(self, f: fn(Span, Total<Acc>) -> R) -> List<R> {
  @by_start.iter().map((start, slice) => f(Span { start, end: slice.end }, slice.total))
}

internal fn Slices.event_count(self) -> Int {
  claim every window: Span {
    if (every start: Int { not @has(start) or window.has(start) }) { result == @count_in(window) }
  }

  var count = 0
  for entry in @by_start.iter() {
    invariant count + events_of(_rest.entries()) == events_of(@entries())

    count += entry.value.total.count
  }

  prove every entry in @entries() { @has(entry.key) }
  count
}

// Returns the number of events in the slices that start in this span.
internal fn Slices.events_in(self, span: Span) -> Int {
  var count = 0
  for entry in @by_start.iter().at_least(span.start).less_than(span.end) {
    count += entry.value.total.count
  }

  count
}

// Returns the last slice that starts at or before this time.
internal fn Slices.last_until(self, time: Int) -> Span? {
  claim if result is some(found) { @end_of(found.start) == found.end and found.start <= time }
  claim every start: Int {
    if @has(start) and start <= time { result is some(found) and start <= found.start }
  }

  var earlier = @by_start.iter().at_most(time).descending()
  entry = try earlier.next()
  Span { start: entry.key, end: entry.value.end }
}

// Returns the first slice that starts at or after this time.
internal fn Slices.first_from(self, time: Int) -> Span? {
  claim if result is some(found) { @end_of(found.start) == found.end and found.start >= time }
  claim every start: Int {
    if @has(start) and start >= time { result is some(found) and found.start <= start }
  }

  var later = @by_start.iter().at_least(time)
  entry = try later.next()
  Span { start: entry.key, end: entry.value.end }
}

// Merges the slices of a window that has an event.
internal fn Slices.total(self, window: Span, merge: fn(edit Acc, Acc)) -> Total<Acc> {
  claim result.count == @count_in(window)

  var inside = @by_start.iter().at_least(window.start).less_than(window.end)
  proof range_has_the_events(@by_start.entries(), window.start, window.end)
  first = inside.next() else panic("an open window has an event")
  var total = copy first.value.total
  total.absorb_all(inside, merge)
  total
}

// Merges a window's slices, and releases those that start before `keep_from`. The window has to be
// the earliest that has an event.
internal fn Slices.close(
  edit self,
  window: Span,
  keep_from: Int,
  merge: fn(edit Acc, Acc),
) -> Total<Acc> {
  proved require @count_in(window) > 0
  proved require every start: Int {
    if @has(start) { start >= window.start }
  }

  claim result.count == (old self).count_in(window)
  claim @has_released(old self, keep_from)

  // The first slice is moved if it can be, so a window that shares nothing is never copied.
  first = @by_start.first() else panic("an open window has an event")
  first_start = first.key
  proof range_has_the_events(@by_start.entries(), first_start + 1, window.end)
  prove @count_in(window)
    == first.value.total.count + events_between(@by_start.entries(), first_start + 1, window.end)
  spec rest = @by_start.entries()[1..]
  prove identical(sorted.entries_from(@by_start.entries(), first_start + 1), rest)
  var total = if first_start < keep_from { @pop_first() } else { first.value.total }
  later = @by_start.iter().greater_than(first_start)
  proof sorted.ranges_split_at_key(@by_start.entries(), sorted.wrap_key([], first_start))
  prove identical(later.entries(), rest)
  total.absorb_all(later.less_than(window.end), merge)
  @release(keep_from)
  total
}

// This is apart from `close` for importers' proofs, which read that one's body and not its claims.
fn Slices.release(edit self, keep_from: Int) {
  claim @has_released(old self, keep_from)

  while @by_start.first() is some(entry) and entry.key < keep_from {
    invariant every start: Int {
      start < keep_from or @end_of(start) == (old self).end_of(start)
    }

    invariant every next: Span {
      if next.start >= keep_from { @count_in(next) == (old self).count_in(next) }
    }

    _ = @pop_first()
  }
}

fn Slices.pop_first(edit self) -> Total<Acc> {
  entry = @by_start.pop_first() else panic("there's a first slice")
  @peak.trim_sorted(edit @by_start, removed: 1)
  take entry.value.total
}
