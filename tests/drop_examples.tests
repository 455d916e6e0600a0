// Examples of dropping a key.

import windows { Options, Source, Trigger }
import ./helpers { add, add_too_late, at, restore, sums, taken, tens, via_bytes, via_json }

test "a dropped key's windows give no result" {
  var totals = sums(tens)
  add(edit totals, "a", 5, 1)
  add(edit totals, "a", 15, 2)
  add(edit totals, "b", 6, 4)
  expect totals.drop_key("a") == 2
  expect totals.key_count() == 1
  expect totals.drop_key("a") == 0
  expect totals.drop_key("c") == 0

  totals.advance_watermark(at(20))
  expect taken(edit totals) == ["b 0..10 = 4"]

  totals.finish()
  expect totals.drop_key("b") == 0
  expect taken(edit totals).is_empty()
}

test "a dropped key comes back as a new one" {
  var totals = sums(tens)
  add(edit totals, "a", 5, 1)
  add(edit totals, "b", 6, 2)
  expect totals.drop_key("a") == 1

  add(edit totals, "a", 7, 4)
  totals.advance_watermark(at(10))
  expect taken(edit totals) == ["b 0..10 = 2", "a 0..10 = 4"]
}

test "a drop counts each event of its open windows once, and leaves final results waiting" {
  var totals = sums(Options { shape: :hopping(10s, 5s) })
  add(edit totals, "a", 2, 1)
  add(edit totals, "a", 7, 2)
  add(edit totals, "a", 12, 4)
  totals.advance_watermark(at(10))
  expect totals.drop_key("a") == 2
  expect taken(edit totals) == ["a -5..5 = 1", "a 0..10 = 3"]

  add_too_late(edit totals, 9, 8)
  add(edit totals, "a", 11, 16)
  totals.finish()
  expect taken(edit totals) == ["a 5..15 = 16", "a 10..20 = 16"]
}

test "a key whose merge would overflow can be dropped" {
  var totals = sums(Options { shape: :hopping(10s, 5s) })
  add(edit totals, "a", 2, Int.max_value())
  add(edit totals, "a", 7, 1)
  add(edit totals, "b", 2, 4)
  expect totals.drop_key("a") == 2

  totals.advance_watermark(at(10))
  expect taken(edit totals) == ["b -5..5 = 4", "b 0..10 = 4"]
}

test "a dropped session doesn't come back after a restart" {
  var totals = sums(Options { shape: :session(10s) })
  add(edit totals, "a", 0, 1)
  add(edit totals, "a", 8, 2)
  expect totals.drop_key("a") == 2

  totals = restore(via_json(totals.checkpoint()))
  expect totals.key_count() == 0
  totals = restore(via_bytes(totals.checkpoint()))
  expect totals.key_count() == 0

  add(edit totals, "a", 12, 4)
  totals.finish()
  expect taken(edit totals) == ["a 12..22 = 4"]
}

test "dropped events don't count toward a trigger" {
  var totals = sums(Options { ..tens, trigger: Trigger { every_events: 3, every_period: 60s } })
  totals.advance_clock(at(0))
  add(edit totals, "a", 5, 1)
  add(edit totals, "a", 6, 2)
  expect totals.drop_key("a") == 2

  totals.advance_clock(at(60))
  add(edit totals, "a", 7, 4)
  expect taken(edit totals).is_empty()

  totals.advance_watermark(at(10))
  expect taken(edit totals) == ["a 0..10 = 4"]
}

test "dropping a key leaves a source of the same name" {
  var totals = sums(tens)
  totals.open_source("a")
  totals.report_progress("a", at(8))
  add(edit totals, "a", 9, 1)
  expect totals.drop_key("a") == 1
  expect totals.sources() == [Source { name: "a", progress: at(8), timeout: none, is_idle: false }]

  totals.report_progress("a", at(10))
  expect totals.watermark() == :at(at(10))
  expect taken(edit totals).is_empty()
}

test "a drop retracts the key's standing results, earliest first, after the waiting outputs" {
  trigger = Trigger { on_watermark: true, every_events: 2 }
  var totals = sums(Options { ..tens, allowed_lateness: 1m, trigger })
  add(edit totals, "a", 25, 1)
  add(edit totals, "a", 26, 2)
  add(edit totals, "a", 15, 4)
  totals.advance_watermark(at(20))
  expect taken(edit totals) == ["a 20..30 = 3 early", "a 10..20 = 4 on_time"]

  add(edit totals, "a", 5, 8)
  expect totals.drop_key("a") == 4
  expect taken(edit totals) == [
    "a 0..10 = 8 late",
    "retract a 0..10 = 8 late",
    "retract a 10..20 = 4 on_time",
    "retract a 20..30 = 3 early",
  ]

  add(edit totals, "a", 27, 16)
  totals.finish()
  expect taken(edit totals) == ["a 20..30 = 16"]
}
