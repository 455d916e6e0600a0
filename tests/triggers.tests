import windows { Options, Trigger }
import ./helpers { add, at, sums, taken }

const on_watermark = Trigger { on_watermark: true }

test "a late event revises the result that was given on time" {
  var totals = sums(Options { shape: :tumbling(10s), allowed_lateness: 5s, trigger: on_watermark })
  add(edit totals, "a", 1, 1)
  totals.advance_watermark(at(10))
  expect taken(edit totals) == ["a 0..10 = 1 on_time"]
  add(edit totals, "a", 9, 2)
  expect taken(edit totals) == ["retract a 0..10 = 1 on_time", "a 0..10 = 3 late"]
  totals.advance_watermark(at(15))
  expect taken(edit totals) == ["retract a 0..10 = 3 late", "a 0..10 = 3"]
}

test "a watermark that passes the lateness too gives only the final result" {
  var totals = sums(Options { shape: :tumbling(10s), allowed_lateness: 5s, trigger: on_watermark })
  add(edit totals, "a", 1, 1)
  totals.advance_watermark(at(15))
  expect taken(edit totals) == ["a 0..10 = 1"]
}

test "sessions that merge have both of their results retracted" {
  var totals = sums(Options { shape: :session(10s), allowed_lateness: 1m, trigger: on_watermark })
  add(edit totals, "a", 0, 1)
  add(edit totals, "a", 18, 2)
  totals.advance_watermark(at(30))
  expect taken(edit totals) == ["a 0..10 = 1 on_time", "a 18..28 = 2 on_time"]
  add(edit totals, "a", 9, 4)
  expect taken(edit totals)
    == ["retract a 0..10 = 1 on_time", "retract a 18..28 = 2 on_time", "a 0..28 = 7 late"]
}

test "a session that grows past the watermark keeps its result until the next" {
  var totals = sums(Options { shape: :session(10s), allowed_lateness: 1m, trigger: on_watermark })
  add(edit totals, "a", 0, 1)
  totals.advance_watermark(at(12))
  add(edit totals, "a", 9, 2)
  expect taken(edit totals) == ["a 0..10 = 1 on_time"]
  totals.advance_watermark(at(19))
  expect taken(edit totals) == ["retract a 0..10 = 1 on_time", "a 0..19 = 3 on_time"]
}
