// Examples of results before the final one, and of their retractions.

import windows { Options, Trigger }
import ./helpers { add, at, sums, taken, tens }

const on_watermark = Trigger { on_watermark: true }

test "a late event revises the result that was given on time" {
  var totals = sums(Options { ..tens, allowed_lateness: 5s, trigger: on_watermark })
  add(edit totals, "a", 1, 1)
  totals.advance_watermark(at(10))
  expect taken(edit totals) == ["a 0..10 = 1 on_time"]
  add(edit totals, "a", 9, 2)
  expect taken(edit totals) == ["retract a 0..10 = 1 on_time", "a 0..10 = 3 late"]
  totals.advance_watermark(at(15))
  expect taken(edit totals) == ["retract a 0..10 = 3 late", "a 0..10 = 3"]
}

test "a watermark that passes the lateness too gives only the final result" {
  var totals = sums(Options { ..tens, allowed_lateness: 5s, trigger: on_watermark })
  add(edit totals, "a", 1, 1)
  totals.advance_watermark(at(15))
  expect taken(edit totals) == ["a 0..10 = 1"]
}

test "sessions that merge have both of their results retracted" {
  var totals = sums(Options { shape: :session(10s), allowed_lateness: 1m, trigger: on_watermark })
  add(edit totals, "a", 0, 1)
  add(edit totals, "a", 18, 2)
  totals.advance_watermark(at(30))
  expect taken(edit totals) == ["a 0..10 = 1 on_time", "a 18..28 = 2 on_time"]
  add(edit totals, "a", 9, 4)
  expect taken(edit totals)
    == ["retract a 0..10 = 1 on_time", "retract a 18..28 = 2 on_time", "a 0..28 = 7 late"]
}

test "a session that grows past the watermark keeps its result until the next" {
  var totals = sums(Options { shape: :session(10s), allowed_lateness: 1m, trigger: on_watermark })
  add(edit totals, "a", 0, 1)
  totals.advance_watermark(at(12))
  add(edit totals, "a", 9, 2)
  expect taken(edit totals) == ["a 0..10 = 1 on_time"]
  totals.advance_watermark(at(19))
  expect taken(edit totals) == ["retract a 0..10 = 1 on_time", "a 0..19 = 3 on_time"]
}

test "each overlapping window counts its own events" {
  var totals = sums(Options { shape: :hopping(10s, 5s), trigger: Trigger { every_events: 2 } })
  add(edit totals, "a", 4, 1)
  expect taken(edit totals).is_empty()
  add(edit totals, "a", 5, 2)
  expect taken(edit totals) == ["a 0..10 = 3 early"]
  add(edit totals, "a", 6, 4)
  expect taken(edit totals) == ["a 5..15 = 6 early"]
  add(edit totals, "a", 0, 8)
  expect taken(edit totals)
    == ["a -5..5 = 9 early", "retract a 0..10 = 3 early", "a 0..10 = 15 early"]
}

test "a merge replaces a standing result at once, before the count is reached" {
  var totals = sums(Options { shape: :session(10s), trigger: Trigger { every_events: 3 } })
  for second in 0..3 { add(edit totals, "a", second, 1) }
  add(edit totals, "a", 18, 10)
  expect taken(edit totals) == ["a 0..12 = 3 early"]
  add(edit totals, "a", 10, 100)
  expect taken(edit totals) == ["retract a 0..12 = 3 early", "a 0..28 = 113 early"]
}

test "a merged session counts the unreported events of both its parts" {
  var totals = sums(Options { shape: :session(10s), trigger: Trigger { every_events: 4 } })
  for (second, amount) in [(0, 1), (1, 2), (18, 4)] { add(edit totals, "a", second, amount) }
  expect taken(edit totals).is_empty()
  add(edit totals, "a", 9, 8)
  expect taken(edit totals) == ["a 0..28 = 15 early"]
}

test "each period of the clock reports just the windows that have changed" {
  var totals = sums(Options { ..tens, trigger: Trigger { every_period: 1m } })
  totals.advance_clock(at(6000))
  add(edit totals, "a", 1, 1)
  add(edit totals, "b", 1, 2)
  totals.advance_clock(at(6059))
  expect taken(edit totals).is_empty()
  totals.advance_clock(at(6060))
  expect taken(edit totals) == ["a 0..10 = 1 early", "b 0..10 = 2 early"]

  // A clock that's set back doesn't hold results up.
  add(edit totals, "b", 2, 4)
  totals.advance_clock(at(0))
  expect taken(edit totals) == ["retract b 0..10 = 2 early", "b 0..10 = 6 early"]
}

test "periods are counted from the start of 1970, whatever the origin" {
  trigger = Trigger { every_period: 10s }
  var totals = sums(Options { shape: :tumbling(1h), origin: at(7), trigger })
  totals.advance_clock(at(5))
  add(edit totals, "a", 8, 1)
  for second in [7, 9] { totals.advance_clock(at(second)) }
  expect taken(edit totals).is_empty()
  totals.advance_clock(at(10))
  expect taken(edit totals) == ["a 7..3607 = 1 early"]
}

test "a period's results come key by key, and each key's in order of their ends" {
  trigger = Trigger { every_period: 10s }
  var totals = sums(Options { ..tens, allowed_lateness: 1m, trigger })
  totals.advance_clock(at(0))
  add(edit totals, "b", 25, 1)
  add(edit totals, "a", 5, 2)
  add(edit totals, "b", 6, 4)
  totals.advance_watermark(at(12))
  expect taken(edit totals).is_empty()
  totals.advance_clock(at(10))
  expect taken(edit totals) == ["b 0..10 = 4 late", "b 20..30 = 1 early", "a 0..10 = 2 late"]
}
