// Why joining sessions one event at a time gives those of a batch. Nothing here is compiled.

part of windows

// Whether this time is after one of the key's events, by less than the gap.
spec fn is_mid_session<K: Key + Owned + Copy>(
  accepted: [Accepted<K>],
  key: K,
  gap: Int,
  time: Int,
) -> Bool {
  opaque
  any event in accepted { event.key == key and event.time < time < event.time + gap }
}

// Whether the window runs from one break in the key's events to the next.
spec fn is_session<K: Key + Owned + Copy>(
  accepted: [Accepted<K>],
  key: K,
  gap: Int,
  window: Span,
) -> Bool {
  opaque
  window.start < window.end
    and not is_mid_session(accepted, key, gap, window.start)
    and not is_mid_session(accepted, key, gap, window.end)
    and every time: Int {
      if window.start < time < window.end { is_mid_session(accepted, key, gap, time) }
    }
}

spec fn has_sessions<K: Key + Owned + Copy>(accepted: [Accepted<K>], key: K, gap: Int) -> Bool {
  opaque
  every event in accepted {
    if event.key == key {
      any window: Span {
        is_session(accepted, key, gap, window)
          and window.start <= event.time
          and event.time + gap <= window.end
      }
    }
  }
}

// Whether the slices are sessions with the right counts, and include all that end after this time.
spec fn are_sessions<K: Key + Owned + Copy, Acc: Owned + Copy>(
  slices: Slices<Acc>,
  accepted: [Accepted<K>],
  key: K,
  gap: Int,
  time: Int,
) -> Bool {
  every window: Span {
    if slices.end_of(window.start) == window.end {
      is_session(accepted, key, gap, window)
        and slices.count_in(window) == events_in(accepted, key, window)
    } else if is_session(accepted, key, gap, window) and window.end > time {
      events_in(accepted, key, window) == 0
    }
  }
}

proof fn sessions_are_apart<K: Key + Owned + Copy>(
  accepted: [Accepted<K>],
  key: K,
  gap: Int,
  one: Span,
  other: Span,
) {
  about is_session(accepted, key, gap, one), is_session(accepted, key, gap, other)
  claim if is_session(accepted, key, gap, one)
      and is_session(accepted, key, gap, other)
      and one.overlaps(other) {
    one == other
  }
}

proof fn events_show<K: Key + Owned + Copy>(accepted: [Accepted<K>], key: K, window: Span) {
  about events_in(accepted, key, window)
  claim events_in(accepted, key, window) >= 0
  claim (events_in(accepted, key, window) > 0)
    == any event in accepted { event.key == key and window.has(event.time) }
}

proof fn one_more_event<K: Key + Owned + Copy>(
  accepted: [Accepted<K>],
  added: Accepted<K>,
  gap: Int,
) {
  claim every key: K {
    every time: Int {
      is_mid_session(accepted + [added], key, gap, time)
        == (is_mid_session(accepted, key, gap, time)
          or (key == added.key and added.time < time < added.time + gap))
    }
  }

  claim every key: K {
    every window: Span {
      events_in(accepted + [added], key, window)
        == events_in(accepted, key, window)
          + if key == added.key and window.has(added.time) { 1 } else { 0 }
    }
  }
}

// Slices that each have the right count have the right count together.
proof fn counts_add_up<K: Key + Owned + Copy, Acc: Owned + Copy>(
  slices: Slices<Acc>,
  accepted: [Accepted<K>],
  key: K,
  whole: Span,
) {
  require every window: Span {
    if slices.end_of(window.start) == window.end and whole.has(window.start) {
      window.end <= whole.end and slices.count_in(window) == events_in(accepted, key, window)
    }
  }

  require every event in accepted {
    if event.key == key and whole.has(event.time) {
      any start: Int {
        whole.start <= start <= event.time
          and slices.end_of(start) is some(end)
          and event.time < end
      }
    }
  }

  decreases max(whole.end - whole.start, 0)
  claim slices.count_in(whole) == events_in(accepted, key, whole)

  if whole.start < whole.end {
    spec first = Span { ..whole, end: slices.end_of(whole.start) else (whole.start + 1) }
    spec rest = Span { ..whole, start: first.end }
    prove slices.count_in(first) == events_in(accepted, key, first)
    counts_add_up(slices, accepted, key, rest)
    slicing.counts_split(slices, whole, first, rest)
  }
}

proof fn join_makes_a_session<K: Key + Owned + Copy, Acc: Owned + Copy>(
  before: Slices<Acc>,
  accepted: [Accepted<K>],
  added: Accepted<K>,
  gap: Int,
  own: Span,
  joined: Span,
) {
  spec key = added.key
  spec all = accepted + [added]

  require gap > 0
    and own.start == added.time
    and own.end == added.time + gap
    and before.joins_into(own, joined)
  require has_sessions(accepted, key, gap) and are_sessions(before, accepted, key, gap, added.time)

  claim is_session(all, key, gap, joined)
    and before.count_in(joined) == events_in(accepted, key, joined)
  claim every window: Span {
    if is_session(accepted, key, gap, window)
        and events_in(accepted, key, window) > 0
        and window.overlaps(joined) {
      window.overlaps(own) and joined.holds(window) and before.end_of(window.start) == window.end
    }
  }

  one_more_event(accepted, added, gap)
  prove every start: Int {
    if before.end_of(start) is some(end) { is_session(accepted, key, gap, Span { start, end }) }
  }

  prove every time: Int {
    if is_mid_session(accepted, key, gap, time) {
      any window: Span {
        is_session(accepted, key, gap, window)
          and events_in(accepted, key, window) > 0
          and window.start < time < window.end
      }
    }
  }

  prove every window: Span {
    if is_session(accepted, key, gap, window)
        and events_in(accepted, key, window) > 0
        and window.overlaps(joined) {
      window.overlaps(own) and joined.holds(window) and before.end_of(window.start) == window.end
    }
  }

  counts_add_up(before, accepted, key, joined)
}

// An event changes only the sessions of its key that it's in.
proof fn other_sessions_stay<K: Key + Owned + Copy>(
  accepted: [Accepted<K>],
  added: Accepted<K>,
  gap: Int,
) {
  claim every key: K {
    every window: Span {
      if key != added.key or window.end <= added.time or added.time + gap <= window.start {
        is_session(accepted + [added], key, gap, window) == is_session(accepted, key, gap, window)
      }
    }
  }
}

proof fn join_matches_batch<K: Key + Owned + Copy, Event: Owned + Copy, Acc: Owned + Copy>(
  before: State<K, Event, Acc>,
  after: State<K, Event, Acc>,
  accepted: [Accepted<K>],
  drops: [Drop<K>],
  added: Accepted<K>,
  gap: Int,
  own: Span,
  joined: Span,
) {
  spec key = added.key
  spec all = accepted + [added]

  require before.layout is :sessions(micros)
    and micros == gap
    and before.layout.opens(added.time, own)
  require after.options == before.options
    and after.mark == before.mark
    and after.cutoff == before.cutoff
    and not before.is_too_late(added.time)
  require after.slices_of(key).has_joined(before.slices_of(key), own, joined)
  require every other: K {
    other == key or identical(after.slices_of(other), before.slices_of(other))
  }

  require has_same_finals(after.outputs, before.outputs)
  require before.keeps_only_open_windows()
    and before.matches_batch(accepted, drops)
    and every other: K { has_sessions(accepted, other, gap) }

  claim after.matches_batch(all, drops) and every other: K { has_sessions(all, other, gap) }

  layouts.windows_are_in_range(before.layout, before.slices_of(key))
  prove every window: Span {
    if before.slices_of(key).end_of(window.start) == window.end {
      before.is_open(key, window) and before.open_count(key, window) > 0
    }
  }

  join_makes_a_session(before.slices_of(key), accepted, added, gap, own, joined)
  one_more_event(accepted, added, gap)
  other_sessions_stay(accepted, added, gap)
  prove after.open_count(key, joined) == batch_count(before.layout, all, key, joined)
  prove every other: K {
    every window: Span {
      if other != key or not window.overlaps(joined) {
        after.open_count(other, window) == before.open_count(other, window)
          and batch_count(before.layout, all, other, window)
            == batch_count(before.layout, accepted, other, window)
      }
    }
  }

  prove every window: Span {
    if window.overlaps(joined) and window != joined {
      after.open_count(key, window) == 0
        and batch_count(before.layout, all, key, window) == 0
        and if before.is_too_late(window.end - 1) {
          batch_count(before.layout, accepted, key, window) == 0
        }
    }
  }
}
