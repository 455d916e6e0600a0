import windows { BadCheckpoint, Options, Problem, SavedKey, Trigger, Window }
import ./helpers { Saved, add, at, half_reported, restore, sums, taken }
import ./scenarios {
  Lists, NearStep, Setup, Slack, Step, finished, long_stream, read_back, restore_lists, take_step,
  with_drops, with_restarts,
}

// One copy runs straight through, and the other is restarted before every `interval` steps, from
// JSON and bytes by turns. Outputs are often left waiting at a restart.
fn check_restarts(start: Lists, steps: [Step], interval: Int) {
  var steady = copy start, restarted = copy start
  for id, step in steps {
    if id % interval == 0 {
      saved = restarted.checkpoint()
      expect saved == steady.checkpoint()
      restarted = restore_lists(read_back(saved, id))
    }

    expect take_step(edit restarted, id, step) == take_step(edit steady, id, step)
    expect restarted.watermark() == steady.watermark()
    if id % 3 == 0 { expect restarted.take_outputs() == steady.take_outputs() }
  }

  expect restore_lists(restarted.checkpoint()).checkpoint() == steady.checkpoint()
}

test "a restart goes unnoticed" (setup: Setup, steps: List<NearStep>) {
  check_restarts(setup.start(), finished(steps), 1)
}

test "a restart goes unnoticed in a long stream" (setup: Setup, seed: u64) {
  check_restarts(setup.start(), long_stream(seed), 7)
}

test "a restart goes unnoticed after any change of lateness" (setup: Setup, seed: u64) {
  steps = with_restarts(long_stream(seed), [setup.trigger()], seed)
  check_restarts(setup.start(), steps, 3)
}

test "a restart goes unnoticed when keys are dropped" (setup: Setup, seed: u64) {
  check_restarts(setup.start(), with_drops(long_stream(seed), seed), 3)
}

fn problem_after(damage: fn(edit Saved)) -> Problem? {
  var saved = half_reported().checkpoint()
  damage(edit saved)
  _ = restore(saved) catch e { return e.problem }
  none
}

test "a checkpoint that contradicts itself is refused" {
  expect problem_after((edit _saved) => {}) is none
  expect problem_after((edit saved) => saved.keys.push(saved.keys[0])) == :repeated_key
  expect problem_after((edit saved) => saved.keys[0].slices.clear()) == :no_slices
  expect problem_after((edit saved) => saved.keys[0].slices[0].count = Int.max_value())
    == :too_many_events
  expect problem_after((edit saved) => saved.keys[0].slices.reverse()) == :bad_slice
  expect problem_after((edit saved) => saved.options.shape = :tumbling(7s)) == :changed_shape
  expect problem_after((edit saved) => saved.options.origin = at(1)) == :changed_origin
  expect problem_after((edit saved) => saved.watermark = :finished) == :bad_slice
  expect problem_after((edit saved) => saved.keys[0].standing[0].key = "b") == :bad_result
  expect problem_after((edit saved) => saved.keys[0].standing[0].timing = :final) == :bad_result
  expect problem_after((edit saved) => saved.keys[0].standing[0].window.end = at(6)) == :bad_result
  expect problem_after((edit saved) => saved.keys[0].unreported[0].start = at(10))
    == :bad_unreported
  expect problem_after((edit saved) => saved.keys[0].unreported[0].start = at(5)) == :bad_unreported
}

test "an older checkpoint's shape is refused if its slices don't fit" {
  problem = problem_after((edit saved) => {
    saved.saved_with = none
    saved.options.shape = :tumbling(7s)
  })

  expect problem == :bad_slice
}

// The checkpoint is given other options, and an earlier watermark. If it's accepted, every later
// restart has to go unnoticed, as in any other stream. Only an older one gets by with another
// shape.
test "a mismatched checkpoint is refused or runs on" (
  setup: Setup,
  other: Setup,
  seed: u64,
  back: Slack,
) {
  steps = long_stream(seed)
  var lists = setup.start()
  for id, step in steps[..40] { _ = take_step(edit lists, id, step) }

  var saved = lists.checkpoint()
  saved.options.trigger = other.trigger()
  saved.options.allowed_lateness = other.lateness * 1us
  if seed % 2 == 0 {
    saved.saved_with = none
    saved.options.shape = other.options().shape
  }

  if saved.watermark is :at(time) { saved.watermark = :at(time - back * 1us) }

  var restored = restore_lists(saved) catch _ { return }
  check_restarts(restored, steps[40..], 1)
  for id, step in steps[40..] { _ = take_step(edit restored, 40 + id, step) }
  expect restored.key_count() == 0
}

test "restarts go unnoticed after any change of trigger" (setup: Setup, other: Setup, seed: u64) {
  steps = long_stream(seed)
  var lists = setup.start()
  for id, step in steps {
    if id % 10 == 0 {
      var saved = lists.checkpoint()
      saved.options.trigger = (if id % 20 == 0 { setup } else { other }).trigger()
      lists = restore_lists(saved)
      check_restarts(lists, steps[id..].first_items(10), 1)
    }

    _ = take_step(edit lists, id, step)
  }
}

test "a checkpoint can't repeat a standing result, or overflow a count" {
  expect problem_after((edit saved) => saved.keys[0].standing.push(saved.keys[0].standing[0]))
    == :bad_result
  expect problem_after((edit saved) => saved.keys[0].standing[0].count = each(0, Int.min_value()))
    == :bad_result
  expect problem_after((edit saved) => saved.keys[0].unreported[0].count = Int.max_value())
    == :too_many_events
}

// The window -5..5 is final at 65 s, though its slice is still needed for 0..10.
test "a saved result or count is refused once its window has finished" {
  is_finished = each(false, true)
  watermark = if is_finished { at(65) } else { at(65) - 1us }
  result_problem = problem_after((edit saved) => saved.watermark = :at(watermark))
  count_problem = problem_after((edit saved) => {
    saved.watermark = :at(watermark)
    saved.keys[0].standing.clear()
    saved.keys[0].unreported[0].start = at(-5)
  })

  expect result_problem == if is_finished { some(:bad_result) } else { none }
  expect count_problem == if is_finished { some(:bad_unreported) } else { none }
}

// The second key has the sessions 0..12 and 12..23, each with a result, and one unreported event.
fn session_problem(damage: fn(edit SavedKey<Text, Int>), watermark: Int = 11) -> Problem? {
  var totals = sums(Options { shape: :session(10s), trigger: Trigger { every_events: 2 } })
  add(edit totals, "first", 100, 1)
  for second in [0, 1, 2, 12, 13] { add(edit totals, "second", second, 1) }

  var saved = totals.checkpoint()
  saved.watermark = :at(at(watermark))
  damage(edit saved.keys[1])
  _ = restore(saved) catch e {
    expect e.position == 1
    return e.problem
  }

  none
}

test "a saved session is refused if it's finished, short, overlapping or out of order" {
  expect session_problem((edit _key) => {}) is none
  expect session_problem((edit _key) => {}, watermark: 12) == :bad_slice
  expect session_problem((edit key) => key.slices[1].span.end = at(22) - 1us) == :bad_slice
  expect session_problem((edit key) => key.slices[0].span.end = at(12) + 1us) == :bad_slice
  expect session_problem((edit key) => key.slices.reverse()) == :bad_slice
}

test "a saved result or count is refused unless it's a session's only one" {
  expect session_problem((edit key) => key.standing[0].window.end = at(13)) == :bad_result
  expect session_problem((edit key) => key.standing[0].window.end = at(0)) == :bad_result
  expect session_problem((edit key) => key.standing[0].window.start = at(-1)) == :bad_result
  expect session_problem((edit key) => key.standing[1].window = key.standing[0].window)
    == :bad_result
  expect session_problem((edit key) => key.standing[1].window = Window {
    start: at(1),
    end: at(12),
  }) == :bad_result

  expect session_problem((edit key) => key.unreported[0].start = at(1)) == :bad_unreported
}

test "a window that has no saved count gives its result in its turn" {
  var totals = sums(Options { shape: :hopping(10s, 5s), trigger: Trigger { every_events: 9 } })
  add(edit totals, "a", 10, 1)
  var saved = totals.checkpoint()
  saved.options.trigger.every_events = 1
  totals = restore(saved)
  add(edit totals, "a", 5, 2)
  expect taken(edit totals) == ["a 0..10 = 2 early", "a 5..15 = 3 early"]
}

test "a session can still be restored after its trigger was turned off" {
  var totals = sums(Options { shape: :session(10s), trigger: Trigger { every_events: 5 } })
  add(edit totals, "a", 5, 1)
  var saved = totals.checkpoint()
  saved.options.trigger = Trigger {}
  totals = restore(saved)
  add(edit totals, "a", 1, 2)

  totals = restore(totals.checkpoint())
  totals.finish()
  expect taken(edit totals) == ["a 1..15 = 3"]
}

expect "{BadCheckpoint { position: 1, problem: :repeated_key }}"
  == "key 1 of the checkpoint is there twice"
