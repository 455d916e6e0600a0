// What a user has been told so far about one key's open windows.
//
// A window is named by a range of starts (Layout.starts), since a session takes over from all those
// that it has grown from.

import sorted { SortedMap }
import ./grid { Span }

pub type Reports<Result: Owned + Copy> {
  // A result is standing from when it's given until it's retracted.
  pub readonly standing: SortedMap<Int, Result>,

  // How many events a window has had since its last result, if any. They're only counted for the
  // triggers that need it.
  pub readonly unreported: SortedMap<Int, Int>,
}

pub fn Reports.new() -> Reports<Result> {
  Reports { standing: SortedMap.new(), unreported: SortedMap.new() }
}

// Counts one more event in a window, and returns how many it hasn't reported.
pub fn Reports.count_event(edit self, start: Int) -> Int {
  edit count = @unreported.get_or_insert(start, 0)
  count += 1
  count
}

// Gives a session the unreported events of those that it has grown from.
pub fn Reports.inherit(edit self, session: Span) {
  while pop_in(edit @unreported, Span { ..session, start: session.start + 1 }) is some(count) {
    @unreported.get_or_insert(session.start, 0) += count
  }
}

// Returns false if the window already had a count.
pub fn Reports.restore_count(edit self, start: Int, count: Int) -> Bool {
  @unreported.put(start, count) is none
}

pub fn Reports.has_standing(self, starts: Span) -> Bool { first_in(@standing, starts) is not none }

pub fn Reports.stand(edit self, start: Int, take given: Result) { _ = @standing.put(start, given) }

// Forgets a window, and passes each of its standing results to `retract`.
pub fn Reports.withdraw(edit self, starts: Span, retract: fn(take Result)) {
  _ = @unreported.remove(starts.start)
  while pop_in(edit @standing, starts) is some(given) { retract(given) }
}

fn first_in<V: Owned>(map: SortedMap<Int, V>, starts: Span) -> Int? {
  var inside = map.iter().at_least(starts.start).less_than(starts.end)
  (try inside.next()).key
}

fn pop_in<V: Owned>(edit map: SortedMap<Int, V>, starts: Span) -> V? {
  map.remove(try first_in(map, starts))
}
