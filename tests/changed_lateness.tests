// Changing the allowed lateness in a checkpoint.

import windows { Options, Trigger }
import ./helpers {
  Sums, add, add_too_late, at, change_lateness, restart, sums, taken, taken_at_finish, tens,
}

fn taken_at(edit totals: Sums, watermark: Int) -> List<Text> {
  totals.advance_watermark(at(watermark))
  taken(edit totals)
}

test "a longer lateness takes effect gradually" {
  var totals = sums(tens)
  add(edit totals, "a", 1, 1)
  add(edit totals, "a", 2, 2)
  expect taken_at(edit totals, 12) == ["a 0..10 = 3"]

  change_lateness(edit totals, 10s)
  add_too_late(edit totals, 5, 4)
  add_too_late(edit totals, 11, 8)
  add(edit totals, "a", 12, 16)
  expect taken_at(edit totals, 25).is_empty()

  add(edit totals, "a", 15, 32)
  add_too_late(edit totals, 14, 64)
  expect taken_at(edit totals, 30) == ["a 10..20 = 48"]
}

test "a shorter lateness takes effect at the restore" {
  var totals = sums(Options { shape: :hopping(10s, 5s), allowed_lateness: 5s })
  add(edit totals, "a", 7, 1)
  expect taken_at(edit totals, 12).is_empty()

  change_lateness(edit totals, 0s)
  expect taken(edit totals) == ["a 0..10 = 1"]
  expect taken_at_finish(edit totals) == ["a 5..15 = 1"]
}

test "a longer lateness doesn't reopen a window whose slice is still kept" {
  var totals = sums(Options { shape: :hopping(10s, 5s) })
  add(edit totals, "a", 7, 1)
  expect taken_at(edit totals, 12) == ["a 0..10 = 1"]

  change_lateness(edit totals, 10s)
  expect taken_at_finish(edit totals) == ["a 5..15 = 1"]
}

test "a shorter lateness gives its outputs after those that were waiting" {
  trigger = Trigger { on_watermark: true }
  var totals = sums(Options { ..tens, allowed_lateness: 5s, trigger })
  add(edit totals, "b", 7, 1)
  add(edit totals, "a", 8, 2)
  totals.advance_watermark(at(12))

  change_lateness(edit totals, 0s)
  expect taken(edit totals) == [
    "b 0..10 = 1 on_time",
    "a 0..10 = 2 on_time",
    "retract b 0..10 = 1 on_time",
    "b 0..10 = 1",
    "retract a 0..10 = 2 on_time",
    "a 0..10 = 2",
  ]
  expect totals.key_count() == 0
  expect totals.watermark() == :at(at(12))
}

test "the cutoff outlasts further restarts" {
  var totals = sums(Options { shape: :session(10s) })
  add(edit totals, "a", 0, 1)
  expect taken_at(edit totals, 12) == ["a 0..10 = 1"]

  change_lateness(edit totals, 10s)
  restart(edit totals)

  add_too_late(edit totals, 5, 2)
  add(edit totals, "a", 12, 4)
  expect taken_at_finish(edit totals) == ["a 12..22 = 4"]
}

test "a longer lateness keeps the cutoff that a shorter one reached" {
  var totals = sums(Options { ..tens, allowed_lateness: 10s })
  add(edit totals, "a", 7, 1)
  add(edit totals, "a", 13, 2)
  expect taken_at(edit totals, 14).is_empty()

  change_lateness(edit totals, 2s)
  expect taken(edit totals) == ["a 0..10 = 1"]

  change_lateness(edit totals, 20s)
  add_too_late(edit totals, 11, 4)
  add(edit totals, "a", 12, 8)
  expect taken_at_finish(edit totals) == ["a 10..20 = 10"]
}
