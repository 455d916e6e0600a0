// What a user has been told so far about one key's open windows.
//
// A window is named by a range of starts (Layout.starts), since a session takes over from all those
// that it has grown from.

import sorted { SortedMap }
import ./grid { Span }

// A result is standing from when it's given until it's retracted.
pub type Reports<Result: Owned + Copy> { standing: SortedMap<Int, Result> }

pub fn Reports.new() -> Reports<Result> { Reports { standing: SortedMap.new() } }

pub fn Reports.has_standing(self, starts: Span) -> Bool { first_in(@standing, starts) is not none }

pub fn Reports.stand(edit self, start: Int, take given: Result) { _ = @standing.put(start, given) }

// Forgets a window, and passes each of its standing results to `retract`.
pub fn Reports.withdraw(edit self, starts: Span, retract: fn(take Result)) {
  while pop_in(edit @standing, starts) is some(given) { retract(given) }
}

fn first_in<V: Owned>(map: SortedMap<Int, V>, starts: Span) -> Int? {
  var inside = map.iter().at_least(starts.start).less_than(starts.end)
  (try inside.next()).key
}

fn pop_in<V: Owned>(edit map: SortedMap<Int, V>, starts: Span) -> V? {
  map.remove(try first_in(map, starts))
}
