// Examples of tumbling and hopping windows.

import windows { Options, Reason }
import ./helpers { add, add_too_late, at, sums, taken, tens }

test "tumbling windows close in order of their ends, each key apart" {
  var totals = sums(tens)
  add(edit totals, "a", 10, 1)
  add(edit totals, "b", 3, 2)
  add(edit totals, "a", 9, 4)
  add(edit totals, "a", 0, 8)
  add(edit totals, "b", -1, 16)
  totals.advance_watermark(at(9))
  expect taken(edit totals) == ["b -10..0 = 16"]
  totals.advance_watermark(at(10))
  expect taken(edit totals) == ["a 0..10 = 12", "b 0..10 = 2"]
  expect totals.key_count() == 1
  totals.finish()
  expect taken(edit totals) == ["a 10..20 = 1"]
  expect totals.key_count() == 0
}

test "a key whose windows have all finished comes back as a new one" {
  var totals = sums(tens)
  add(edit totals, "a", 5, 1)
  add(edit totals, "b", 15, 2)
  totals.advance_watermark(at(10))
  expect taken(edit totals) == ["a 0..10 = 1"]
  add(edit totals, "a", 16, 4)
  totals.advance_watermark(at(20))
  expect taken(edit totals) == ["b 10..20 = 2", "a 10..20 = 4"]
}

test "an event counts in each hopping window that covers it, and empty ones are skipped" {
  var totals = sums(Options { shape: :hopping(10s, 4s) })
  add(edit totals, "a", 1000, 4)
  add(edit totals, "a", 10, 2)
  add(edit totals, "a", 9, 1)
  totals.finish()
  expect taken(edit totals) == [
    "a 0..10 = 1",
    "a 4..14 = 3",
    "a 8..18 = 3",
    "a 992..1002 = 4",
    "a 996..1006 = 4",
    "a 1000..1010 = 4",
  ]
}

test "the origin moves the grid" {
  var totals = sums(Options { ..tens, origin: at(103) })
  add(edit totals, "a", 2, 1)
  add(edit totals, "a", 3, 2)
  totals.finish()
  expect taken(edit totals) == ["a -7..3 = 1", "a 3..13 = 2"]
}

test "an event may be late by the allowed lateness, and no more" {
  var totals = sums(Options { ..tens, allowed_lateness: 5s })
  totals.advance_watermark(at(12))
  totals.advance_watermark(at(0))
  add(edit totals, "a", 7, 1)
  expect totals.add("a", at(7) - 1us, 2) == :handed_back(2, :too_late)
  totals.advance_watermark(at(15) - 1us)
  expect taken(edit totals).is_empty()
  totals.advance_watermark(at(15))
  expect taken(edit totals) == ["a 0..10 = 1"]
}

test "an event between two windows is handed back" {
  var totals = sums(Options { shape: :hopping(2s, 10s) })
  expect totals.add("a", at(2), 1) == :handed_back(1, :between_windows)
  expect totals.key_count() == 0
}

test "an event that's both too late and between windows is handed back as too late" {
  var totals = sums(Options { shape: :hopping(2s, 10s) })
  totals.advance_watermark(at(10))
  add_too_late(edit totals, 5, 1)
  expect totals.add("a", at(15), 2) == :handed_back(2, :between_windows)
  expect totals.key_count() == 0 and taken(edit totals).is_empty()
}

expect Reason.too_late.message == "it's behind the watermark by more than the allowed lateness"
expect Reason.between_windows.message == "it's in a gap between two hopping windows"
