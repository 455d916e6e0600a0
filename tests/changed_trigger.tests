// Changing the trigger in a checkpoint.

import windows { Options, Shape, Trigger }
import ./helpers {
  Saved, Sums, add, at, change_trigger, clock, first_moment, last_moment, restore, sums, taken,
  tens,
}

const every_ten = Trigger { every_period: 10s }

test "a changed period neither skips a result nor adds one" {
  var totals = sums(Options { shape: :tumbling(1h), trigger: every_ten })
  expect clock(edit totals, 15).is_empty()
  add(edit totals, "a", 5, 1)
  change_trigger(edit totals, Trigger { every_period: 20s })
  expect clock(edit totals, 25) == ["a 0..3600 = 1 early"]

  expect clock(edit totals, 1799280015).is_empty()
  add(edit totals, "a", 6, 2)
  change_trigger(edit totals, every_ten)
  expect clock(edit totals, 1799280016).is_empty()
  expect clock(edit totals, 1799280020) == ["retract a 0..3600 = 1 early", "a 0..3600 = 3 early"]
}

test "the last clock time counts though the period was off" {
  var totals = sums(Options { shape: :tumbling(1h), trigger: Trigger { every_events: 9 } })
  expect clock(edit totals, 15).is_empty()
  add(edit totals, "a", 5, 1)
  change_trigger(edit totals, every_ten)
  expect clock(edit totals, 16).is_empty()
  expect clock(edit totals, 20) == ["a 0..3600 = 1 early"]
}

test "a period that's turned on reports the events from before" {
  var totals = sums(Options { shape: :tumbling(24h) })
  add(edit totals, "a", 5, 1)
  change_trigger(edit totals, every_ten)
  expect clock(edit totals, 0) == ["a 0..86400 = 1 early"]

  change_trigger(edit totals, Trigger {})
  add(edit totals, "a", 6, 2)
  expect clock(edit totals, 15).is_empty()
  change_trigger(edit totals, every_ten)
  expect clock(edit totals, 16).is_empty()
  expect clock(edit totals, 20) == ["retract a 0..86400 = 1 early", "a 0..86400 = 3 early"]
}

test "a count that's turned on includes the events from before, and waits for the next" {
  var totals = sums(Options { shape: :hopping(10s, 5s) })
  for (second, amount) in [(2, 1), (7, 2), (8, 4)] { add(edit totals, "a", second, amount) }
  change_trigger(edit totals, Trigger { every_events: 3 })
  add(edit totals, "a", 12, 8)
  expect taken(edit totals) == ["a 5..15 = 14 early"]
  add(edit totals, "a", 3, 16)
  expect taken(edit totals) == ["a 0..10 = 23 early"]
}

test "results on the watermark are turned on without one for a window that it has passed" {
  var totals = sums(Options { ..tens, allowed_lateness: 1m })
  add(edit totals, "a", 5, 1)
  add(edit totals, "a", 15, 2)
  totals.advance_watermark(at(12))
  change_trigger(edit totals, Trigger { on_watermark: true })
  totals.advance_watermark(at(13))
  expect taken(edit totals).is_empty()

  add(edit totals, "a", 6, 4)
  expect taken(edit totals) == ["a 0..10 = 5 late"]
  totals.advance_watermark(at(20))
  expect taken(edit totals) == ["a 10..20 = 2 on_time"]
}

test "a window that has no saved count gives its result in its turn" {
  var totals = sums(Options { shape: :hopping(10s, 5s), trigger: Trigger { every_events: 9 } })
  add(edit totals, "a", 10, 1)
  var saved = totals.checkpoint()
  saved.options.trigger.every_events = 1
  totals = restore(saved)
  add(edit totals, "a", 5, 2)
  expect taken(edit totals) == ["a 0..10 = 2 early", "a 5..15 = 3 early"]
}

test "a session can still be restored after its trigger was turned off" {
  var totals = sums(Options { shape: :session(10s), trigger: Trigger { every_events: 5 } })
  add(edit totals, "a", 5, 1)
  var saved = totals.checkpoint()
  saved.options.trigger = Trigger {}
  totals = restore(saved)
  add(edit totals, "a", 1, 2)

  totals = restore(totals.checkpoint())
  totals.finish()
  expect taken(edit totals) == ["a 1..15 = 3"]
}

// Restores a checkpoint with an unreported event, as if it had only recorded its period's number.
fn from_period(period: Int, trigger: Trigger) -> Sums {
  var totals = sums(Options { shape: :tumbling(1h), trigger })
  add(edit totals, "a", 5, 1)
  restore(Saved { ..totals.checkpoint(), saved_with: none, period })
}

// A period's number may be for an earlier length, and so for no time that a Moment can hold.
test "an older checkpoint goes on from its period's number" {
  times = [
    first_moment,
    first_moment + 10s,
    at(-10) - 1us,
    at(-10),
    at(0) - 1us,
    at(0),
    at(10) - 1us,
    at(10),
    last_moment,
  ]
  periods = times.map(time => time.micros().floor_div(10_000_000))
  for period in periods + [periods[0] - 1, periods[8] + 1, Int.min_value(), Int.max_value()] {
    for i, now in times {
      var totals = from_period(period, every_ten)
      change_trigger(edit totals, every_ten)
      totals.advance_clock(now)
      expect taken(edit totals).is_empty() == (periods[i] == period)
    }
  }
}

// It may have been saved with no trigger, or by a version that missed the events from before one.
test "an older checkpoint's events are all counted, whatever counts it has" {
  var totals = sums(Options {
    shape: each(Shape.tumbling(1h), :session(1h)),
    trigger: Trigger { every_events: 9 },
  })

  for amount in [1, 2] { add(edit totals, "a", 0, amount) }
  var saved = totals.checkpoint()
  saved.saved_with = none
  saved.options.trigger.every_events = 3
  if each(false, true) {
    saved.keys[0].unreported.clear()
  } else {
    saved.keys[0].unreported[0].count = 1
  }

  totals = restore(saved)
  expect taken(edit totals).is_empty()
  add(edit totals, "a", 0, 4)
  expect taken(edit totals) == ["a 0..3600 = 7 early"]
}
