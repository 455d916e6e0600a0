// Changing the trigger in a checkpoint.

import windows { Options, Trigger }
import ./helpers { Sums, add, add_to, at, itself, sums, taken }

const every_ten = Trigger { every_period: 10s }

// A restore that only changes the trigger never gives an output.
fn restore_with(edit totals: Sums, trigger: Trigger) {
  var saved = totals.checkpoint()
  saved.options.trigger = trigger
  totals = Sums.restore(saved, itself, add_to)
  expect taken(edit totals).is_empty()
}

// Supplies a clock time, and takes all the outputs that are waiting.
fn clock(edit totals: Sums, seconds: Int) -> List<Text> {
  totals.advance_clock(at(seconds))
  taken(edit totals)
}

test "a changed period neither skips a result nor adds one" {
  var totals = sums(Options { shape: :tumbling(1h), trigger: every_ten })
  expect clock(edit totals, 15).is_empty()
  add(edit totals, "a", 5, 1)
  restore_with(edit totals, Trigger { every_period: 20s })
  expect clock(edit totals, 25) == ["a 0..3600 = 1 early"]

  expect clock(edit totals, 1799280015).is_empty()
  add(edit totals, "a", 6, 2)
  restore_with(edit totals, every_ten)
  expect clock(edit totals, 1799280016).is_empty()
  expect clock(edit totals, 1799280020) == ["retract a 0..3600 = 1 early", "a 0..3600 = 3 early"]
}

test "the last clock time counts though the period was off" {
  var totals = sums(Options { shape: :tumbling(1h), trigger: Trigger { every_events: 9 } })
  expect clock(edit totals, 15).is_empty()
  add(edit totals, "a", 5, 1)
  restore_with(edit totals, every_ten)
  expect clock(edit totals, 16).is_empty()
  expect clock(edit totals, 20) == ["a 0..3600 = 1 early"]
}
