// Checks that a restart goes unnoticed in generated streams, by comparing with one that has none.

import ./scenarios {
  Lists, NearStep, Setup, Slack, Step, finished, long_stream, read_back, restore_lists, take_step,
  with_drops, with_restarts,
}

// One copy runs straight through, and the other is restarted before every `interval` steps, from
// JSON and bytes by turns. Outputs are often left waiting at a restart.
fn check_restarts(start: Lists, steps: [Step], interval: Int) {
  var steady = copy start, restarted = copy start
  for id, step in steps {
    if id % interval == 0 {
      saved = restarted.checkpoint()
      expect saved == steady.checkpoint()
      restarted = restore_lists(read_back(saved, id))
    }

    expect take_step(edit restarted, id, step) == take_step(edit steady, id, step)
    expect restarted.watermark() == steady.watermark()
    if id % 3 == 0 { expect restarted.take_outputs() == steady.take_outputs() }
  }

  expect restore_lists(restarted.checkpoint()).checkpoint() == steady.checkpoint()
}

test "a restart goes unnoticed" (setup: Setup, steps: List<NearStep>) {
  check_restarts(setup.start(), finished(steps), 1)
}

test "a restart goes unnoticed in a long stream" (setup: Setup, seed: u64) {
  check_restarts(setup.start(), long_stream(seed), 7)
}

test "a restart goes unnoticed after any change of lateness" (setup: Setup, seed: u64) {
  steps = with_restarts(long_stream(seed), [setup.trigger()], seed)
  check_restarts(setup.start(), steps, 3)
}

test "a restart goes unnoticed when keys are dropped" (setup: Setup, seed: u64) {
  check_restarts(setup.start(), with_drops(long_stream(seed), seed), 3)
}

// The checkpoint is given other options, and an earlier watermark. If it's accepted, every later
// restart has to go unnoticed, as in any other stream. Only an older one gets by with another
// shape.
test "a mismatched checkpoint is refused or runs on" (
  setup: Setup,
  other: Setup,
  seed: u64,
  back: Slack,
) {
  steps = long_stream(seed)
  var lists = setup.start()
  for id, step in steps[..40] { _ = take_step(edit lists, id, step) }

  var saved = lists.checkpoint()
  saved.options.trigger = other.trigger()
  saved.options.allowed_lateness = other.lateness * 1us
  if seed % 2 == 0 {
    saved.saved_with = none
    saved.options.shape = other.options().shape
  }

  if saved.watermark is :at(time) { saved.watermark = :at(time - back * 1us) }

  var restored = restore_lists(saved) catch _ { return }
  check_restarts(restored, steps[40..], 1)
  for id, step in steps[40..] { _ = take_step(edit restored, 40 + id, step) }
  expect restored.key_count() == 0
}

test "restarts go unnoticed after any change of trigger" (setup: Setup, other: Setup, seed: u64) {
  steps = long_stream(seed)
  var lists = setup.start()
  for id, step in steps {
    if id % 10 == 0 {
      var saved = lists.checkpoint()
      saved.options.trigger = (if id % 20 == 0 { setup } else { other }).trigger()
      lists = restore_lists(saved)
      check_restarts(lists, steps[id..].first_items(10), 1)
    }

    _ = take_step(edit lists, id, step)
  }
}
