// The terms and lemmas of slices.stet's claims. Nothing here is compiled.

part of slices

internal spec fn Slices.entries(self) -> List<Entry<Int, Slice<Acc>>> { @by_start.entries() }
internal spec fn Slices.slice_at(self, start: Int) -> Slice<Acc>? { @by_start.value_of(start) }

// The end of the slice that has this start, if there is one.
internal spec fn Slices.end_of(self, start: Int) -> Int? {
  opaque
  @by_start.value_of(start)?.end
}

internal spec fn Slices.has(self, start: Int) -> Bool { @end_of(start) is not none }

internal spec fn Slices.overlaps(self, start: Int, span: Span) -> Bool {
  @end_of(start) is some(end) and start < span.end and span.start < end
}

// The number of events in the slices that start in this window.
internal spec fn Slices.count_in(self, window: Span) -> Int {
  opaque
  events_between(@by_start.entries(), window.start, window.end)
}

spec fn events_of<Acc: Owned + Copy>(entries: [Entry<Int, Slice<Acc>>]) -> Int {
  entries.sum(entry => entry.value.total.count)
}

spec fn events_between<Acc: Owned + Copy>(
  entries: [Entry<Int, Slice<Acc>>],
  low: Int,
  high: Int,
) -> Int {
  entries.sum(entry => if low <= entry.key < high { entry.value.total.count } else { 0 })
}

proof fn range_has_the_events<Acc: Owned + Copy>(
  entries: [Entry<Int, Slice<Acc>>],
  low: Int,
  high: Int,
) {
  require sorted.is_ascending(entries)
  claim events_between(entries, low, high)
    == events_of(sorted.entries_below(sorted.entries_from(entries, low), high))

  spec from = sorted.entries_from(entries, low)
  spec below = sorted.entries_below(entries, low)
  spec above = sorted.entries_from(from, high)
  sorted.ranges_split_at_key(entries, sorted.wrap_key([], low))
  sorted.ranges_split_at_key(from, sorted.wrap_key([], high))
  prove events_between(below, low, high) == 0
  prove events_between(above, low, high) == 0
}

// A window has events exactly if a slice starts in it.
internal proof fn counts_show_slices<Acc: Owned + Copy>(slices: Slices<Acc>, window: Span) {
  about slices.count_in(window)
  claim slices.count_in(window) >= 0
  claim (slices.count_in(window) > 0) == any start: Int { slices.has(start) and window.has(start) }
}

// Whether only the slice at this start has changed, by this many events.
internal spec fn Slices.differs_at(self, before: Slices<Acc>, start: Int, added: Int) -> Bool {
  (every other: Int { other == start or @end_of(other) == before.end_of(other) })
    and every window: Span {
      @count_in(window) == before.count_in(window) + if window.has(start) { added } else { 0 }
    }
}

// Whether this slice is new, and the others are as they were.
internal spec fn Slices.has_gained(
  self,
  before: Slices<Acc>,
  span: Span,
  total: Total<Acc>,
) -> Bool {
  before.slice_at(span.start) is none
    and @slice_at(span.start) is some(slice)
    and slice.end == span.end
    and identical(slice.total, total)
    and every start: Int {
      start == span.start or identical(@slice_at(start), before.slice_at(start))
    }
}

// Whether just the slices that start before this time have gone.
internal spec fn Slices.has_released(self, before: Slices<Acc>, keep_from: Int) -> Bool {
  (every start: Int {
    @end_of(start) == if start < keep_from { none } else { before.end_of(start) }
  })
    and every next: Span {
      if next.start >= keep_from { @count_in(next) == before.count_in(next) }
    }
}

// Whether `joined` is the smallest span that holds this one and every slice that overlaps it.
internal spec fn Slices.joins_into(self, span: Span, joined: Span) -> Bool {
  joined.holds(span)
    and (every start: Int {
      if @overlaps(start, span) {
        joined.start <= start and @end_of(start) is some(end) and end <= joined.end
      }
    })
    and (joined.start == span.start or @overlaps(joined.start, span))
    and (joined.end == span.end
      or any start: Int { @overlaps(start, span) and @end_of(start) == joined.end })
}

// Whether one event with this span has been added, in a session that replaces those it overlaps.
internal spec fn Slices.has_joined(self, before: Slices<Acc>, span: Span, session: Span) -> Bool {
  before.joins_into(span, session)
    and @end_of(session.start) == session.end
    and (every start: Int {
      if start != session.start {
        @end_of(start) == if session.has(start) { none } else { before.end_of(start) }
      }
    })
    and every window: Span {
      if window.holds(session) {
        @count_in(window) == before.count_in(window) + 1
      } else if not window.overlaps(session) {
        @count_in(window) == before.count_in(window)
      }
    }
}

internal proof fn counts_split<Acc: Owned + Copy>(
  slices: Slices<Acc>,
  whole: Span,
  first: Span,
  rest: Span,
) {
  require whole.start == first.start <= first.end
    and first.end == rest.start <= rest.end == whole.end
  claim slices.count_in(whole) == slices.count_in(first) + slices.count_in(rest)
}

// Slices that agree at every start have the same events in every window.
internal proof fn same_slices_count_alike<Acc: Owned + Copy>(one: Slices<Acc>, other: Slices<Acc>) {
  require every start: Int { identical(one.slice_at(start), other.slice_at(start)) }
  claim every start: Int { one.end_of(start) == other.end_of(start) }
  claim every window: Span { one.count_in(window) == other.count_in(window) }

  prove every entry in one.entries() { identical(other.slice_at(entry.key), some(entry.value)) }
  prove every entry in other.entries() { identical(one.slice_at(entry.key), some(entry.value)) }

  same_members_sorted(one.entries(), other.entries(), (a, b) => a.key < b.key)
}
