// Examples of session windows.

import windows { Options }
import ./helpers { add, at, sums, taken }

test "a session grows at both ends, and a whole gap starts another" {
  var totals = sums(Options { shape: :session(10s) })
  add(edit totals, "a", 20, 1)
  add(edit totals, "a", 29, 2)
  add(edit totals, "a", 11, 4)
  add(edit totals, "a", 39, 8)
  add(edit totals, "a", 1, 16)
  totals.finish()
  expect taken(edit totals) == ["a 1..11 = 16", "a 11..39 = 7", "a 39..49 = 8"]
}

test "a late event joins two sessions" {
  var totals = sums(Options { shape: :session(10s), allowed_lateness: 10s })
  add(edit totals, "a", 0, 1)
  add(edit totals, "a", 18, 2)
  totals.advance_watermark(at(19))
  add(edit totals, "a", 9, 4)
  totals.advance_watermark(at(37))
  expect taken(edit totals).is_empty()
  totals.advance_watermark(at(38))
  expect taken(edit totals) == ["a 0..28 = 7"]
}

test "an event that's too late doesn't join a session that's still open" {
  var totals = sums(Options { shape: :session(10s) })
  add(edit totals, "a", 0, 1)
  totals.advance_watermark(at(5))
  expect totals.add("a", at(4), 2) == :handed_back(2, :too_late)
  totals.finish()
  expect taken(edit totals) == ["a 0..10 = 1"]
}
