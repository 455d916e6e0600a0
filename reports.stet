// What a user has been told so far about one key's open windows.
//
// A window is named by a range of starts (Layout.starts), since a session takes over from all those
// that it has grown from.

import sorted { SortedMap }
import ./grid { Grid, Span }
import ./peak { Peak }

internal type Reports<Result: Owned + Copy> {
  // A result is standing from when it's given until it's retracted.
  pub readonly standing: SortedMap<Int, Result>,
  standing_peak: Peak,

  // How many events a window has had since its last result, if any. They're only counted while a
  // trigger needs it, and are worked out again when one is turned on.
  pub readonly unreported: SortedMap<Int, Int>,
  unreported_peak: Peak,
}
  claim @standing.is_valid() and @unreported.is_valid()

internal fn Reports.new() -> Reports<Result> {
  claim every start: Int {
    result.standing_at(start) is none and not result.has_count(start)
  }

  Reports {
    standing: SortedMap.new(),
    standing_peak: Peak.new(),
    unreported: SortedMap.new(),
    unreported_peak: Peak.new(),
  }
}

// Counts one more event in a run of windows that start a hop apart, in one pass. Returns the start
// of each that has now reached the limit, in order.
internal fn Reports.count_in_run(edit self, starts: Span, grid: Grid, limit: Int?) -> List<Int> {
  proved require grid.is_start(starts.start)
  claim every start in result { starts.has(start) and grid.is_start(start) }
  claim every start: Int {
    if @has_count(start) {
      (old self).has_count(start) or (starts.has(start) and grid.is_start(start))
    }
  }

  var due = List<Int>(), missing = List<Int>(), next = starts.start
  @unreported.update_range(starts.start, starts.end, (start, edit count) => {
    invariant are_starts_before(grid, starts.start, next, due)
    invariant are_starts_before(grid, starts.start, next, missing)

    while next < start {
      missing.push(next)
      next = grid.next_start(next)
    }

    count += 1
    if limit is some(most) and count >= most { due.push(next) }
    next = grid.next_start(next)
  })

  // `update_range` doesn't claim which entries it visits, so the proof rests on this test.
  if next > starts.start and next - grid.hop >= starts.end { panic("only the run is visited") }
  proof same_keys_have_values(@unreported, old @unreported)
  while next < starts.end {
    invariant next >= starts.start and grid.is_start(next) and are_starts(grid, starts, missing)

    missing.push(next)
    next = grid.next_start(next)
  }

  for start in missing { _ = @unreported.put(start, 1) }
  if limit == 1 { (due + missing).sorted() } else { due }
}

// Counts one more event in a session, which takes over the counts of those that it has grown from.
// Returns true if it has now reached the limit.
internal fn Reports.count_in_session(edit self, session: Span, limit: Int?) -> Bool {
  claim every start: Int {
    if @has_count(start) { (old self).has_count(start) or start == session.start }
  }

  var added = 1
  later = Span { ..session, start: session.start + 1 }
  while pop_in(edit @unreported, edit @unreported_peak, later) is some(inherited) {
    invariant @unreported.is_valid() and every start: Int {
      if @has_count(start) { (old self).has_count(start) }
    }

    added += inherited
  }

  edit count = @unreported.get_or_insert(session.start, 0)
  count += added
  limit is some(most) and count >= most
}

// Sets a window's number of unreported events. Returns false if it already had one.
internal fn Reports.set_count(edit self, start: Int, count: Int) -> Bool {
  claim result == not (old self).has_count(start)
  claim every other: Int {
    @count_at(other) == if other == start { some(count) } else { (old self).count_at(other) }
  }

  @unreported.put(start, count) is none
}

internal fn Reports.has_standing(self, starts: Span) -> Bool {
  claim every start: Int {
    if starts.has(start) and @standing_at(start) is not none { result }
  }

  first_in(@standing, starts) is not none
}

// Returns the earliest of a window's standing results.
internal fn Reports.first_standing(self, starts: Span) -> read Result? {
  @standing.get(try first_in(@standing, starts))
}

internal fn Reports.stand(edit self, start: Int, take given: Result) {
  claim every other: Int {
    identical(
      @standing_at(other),
      if other == start { some(old given) } else { (old self).standing_at(other) },
    )
  }

  _ = @standing.put(start, given)
}

// Forgets a window's unreported events.
internal fn Reports.clear_count(edit self, starts: Span) {
  claim every start: Int {
    @has_count(start) == ((old self).has_count(start) and not starts.has(start))
  }

  while pop_in(edit @unreported, edit @unreported_peak, starts) is not none {
    invariant @unreported.is_valid() and every start: Int {
      if starts.has(start) {
        if @has_count(start) { (old self).has_count(start) }
      } else {
        @has_count(start) == (old self).has_count(start)
      }
    }
  }
}

// Removes and returns the earliest of a window's standing results.
internal fn Reports.withdraw(edit self, starts: Span) -> Result? {
  claim if result is some(given) {
    any start: Int {
      starts.has(start)
        and identical((old self).standing_at(start), some(given))
        and every other: Int {
          identical(
            @standing_at(other),
            if other == start { none } else { (old self).standing_at(other) },
          )
        }
    }
  } else {
    identical(self, old self) and every start: Int {
      if starts.has(start) { @standing_at(start) is none }
    }
  }

  pop_in(edit @standing, edit @standing_peak, starts)
}

fn first_in<V: Owned>(map: SortedMap<Int, V>, starts: Span) -> Int? {
  proved require map.is_valid()
  claim if result is some(first) { starts.has(first) and map.value_of(first) is not none }
  claim every start: Int {
    if starts.has(start) and map.value_of(start) is not none { result is not none }
  }

  var inside = map.iter().at_least(starts.start).less_than(starts.end)
  (try inside.next()).key
}

fn pop_in<V: Owned>(edit map: SortedMap<Int, V>, edit peak: Peak, starts: Span) -> V? {
  proved require map.is_valid()

  value = map.remove(try first_in(map, starts))
  peak.trim_sorted(edit map, removed: 1)
  value
}

internal spec fn Reports.standing_at(self, start: Int) -> Result? { @standing.value_of(start) }
internal spec fn Reports.count_at(self, start: Int) -> Int? { @unreported.value_of(start) }
internal spec fn Reports.has_count(self, start: Int) -> Bool { @count_at(start) is not none }

// Whether anything is kept for the window that has this start.
internal spec fn Reports.keeps(self, start: Int) -> Bool {
  @standing_at(start) is not none or @has_count(start)
}

spec fn are_starts(grid: Grid, range: Span, times: [Int]) -> Bool {
  every time in times { range.has(time) and grid.is_start(time) }
}

proof fn same_keys_have_values(now: SortedMap<Int, Int>, before: SortedMap<Int, Int>) {
  require sorted.keys_of(now.entries()) == sorted.keys_of(before.entries())
  claim every start: Int {
    now.value_of(start) is none or before.value_of(start) is not none
  }

  prove now.entries().size == before.entries().size
  prove every i in 0..now.entries().size { now.entries()[i].key == before.entries()[i].key } by {
    prove sorted.keys_of(now.entries())[i].key == now.entries()[i].key
    prove sorted.keys_of(before.entries())[i].key == before.entries()[i].key
  }
}

spec fn are_starts_before(grid: Grid, first: Int, next: Int, times: [Int]) -> Bool {
  first <= next
    and grid.is_start(next)
    and every time in times { first <= time <= next - grid.hop and grid.is_start(time) }
}
