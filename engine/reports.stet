// What a user has been told so far about one key's open windows.
//
// A window is named by a range of starts (Layout.starts), since a session takes over from all those
// that it has grown from.

import sorted { SortedMap }
import ./grid { Span }

pub type Reports<Result: Owned + Copy> {
  // A result is standing from when it's given until it's retracted.
  pub readonly standing: SortedMap<Int, Result>,

  // How many events a window has had since its last result, if any. They're only counted for the
  // triggers that need it.
  pub readonly unreported: SortedMap<Int, Int>,
}

pub fn Reports.new() -> Reports<Result> {
  Reports { standing: SortedMap.new(), unreported: SortedMap.new() }
}

// Counts one more event in a run of windows that start a hop apart, in one pass. Returns the start
// of each that has now reached the limit, in order.
pub fn Reports.count_in_run(edit self, starts: Span, hop: Int, limit: Int?) -> List<Int> {
  var due = List<Int>(), missing = List<Int>(), next = starts.start
  @unreported.update_range(starts.start, starts.end, (start, edit count) => {
    while next < start {
      missing.push(next)
      next += hop
    }

    next = start + hop
    count += 1
    if limit is some(most) and count >= most { due.push(start) }
  })

  while next < starts.end {
    missing.push(next)
    next += hop
  }

  for start in missing { _ = @unreported.put(start, 1) }
  if limit == 1 { (due + missing).sorted() } else { due }
}

// Counts one more event in a session, which takes over the counts of those that it has grown from.
// Returns true if it has now reached the limit.
pub fn Reports.count_in_session(edit self, session: Span, limit: Int?) -> Bool {
  var added = 1
  later = Span { ..session, start: session.start + 1 }
  while pop_in(edit @unreported, later) is some(inherited) { added += inherited }

  edit count = @unreported.get_or_insert(session.start, 0)
  count += added
  limit is some(most) and count >= most
}

// Returns false if the window already had a count.
pub fn Reports.restore_count(edit self, start: Int, count: Int) -> Bool {
  @unreported.put(start, count) is none
}

pub fn Reports.has_standing(self, starts: Span) -> Bool { first_in(@standing, starts) is not none }

pub fn Reports.stand(edit self, start: Int, take given: Result) { _ = @standing.put(start, given) }

// Forgets a window's unreported events.
pub fn Reports.clear_count(edit self, starts: Span) {
  while pop_in(edit @unreported, starts) is not none {}
}

// Removes and returns the earliest of a window's standing results.
pub fn Reports.withdraw(edit self, starts: Span) -> Result? { pop_in(edit @standing, starts) }

fn first_in<V: Owned>(map: SortedMap<Int, V>, starts: Span) -> Int? {
  var inside = map.iter().at_least(starts.start).less_than(starts.end)
  (try inside.next()).key
}

fn pop_in<V: Owned>(edit map: SortedMap<Int, V>, starts: Span) -> V? {
  map.remove(try first_in(map, starts))
}
