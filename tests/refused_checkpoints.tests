// Checkpoints that `restore` refuses: those whose shape or origin was changed, and then those that
// contradict themselves.

import windows { BadCheckpoint, Options, Problem, SavedKey, Trigger, Window }
import ./helpers { Saved, add, at, half_reported, restore, sums, taken, tens, via_bytes, via_json }
import ./scenarios { SavedLists, Setup, long_stream, read_back, restore_lists, take_step }

const changed_shape = "the checkpoint's shape isn't the one that it was saved with"
const changed_origin = "the checkpoint's origin isn't the one that it was saved with"

// Returns the reason that's given, if the checkpoint is refused with these options.
fn refusal(saved: Saved, options: Options) -> Text? {
  _ = restore(Saved { ..saved, options }) catch e { return "{e}" }
  none
}

test "another shape is refused, though the saved slices would fit it" {
  var totals = sums(tens)
  add(edit totals, "a", 5, 1)
  add(edit totals, "a", 15, 2)
  totals.advance_watermark(at(10))
  expect taken(edit totals) == ["a 0..10 = 1"]

  saved = totals.checkpoint()
  expect refusal(saved, Options { shape: :hopping(20s, 10s) }) == changed_shape
  totals = restore(saved)
  totals.finish()
  expect taken(edit totals) == ["a 10..20 = 2"]
}

test "another shape or origin is refused with no keys, even if it has the same windows" {
  var totals = sums(tens)
  add(edit totals, "a", 5, 1)
  totals.advance_watermark(at(10))
  expect taken(edit totals) == ["a 0..10 = 1"] and totals.key_count() == 0

  saved = totals.checkpoint()
  expect refusal(saved, Options { shape: :tumbling(60s) }) == changed_shape
  expect refusal(saved, Options { shape: :hopping(10s, 10s) }) == changed_shape
  expect refusal(saved, Options { ..tens, origin: at(5) }) == changed_origin
  expect refusal(saved, Options { ..tens, origin: at(10) }) == changed_origin
}

test "a session's gap can't be changed, though its lateness and trigger can" {
  options = Options { shape: :session(10s) }
  var totals = sums(options)
  add(edit totals, "a", 0, 1)
  add(edit totals, "a", 8, 2)

  var saved = each(via_json(totals.checkpoint()), via_bytes(totals.checkpoint()))
  expect refusal(saved, Options { shape: :session(5s) }) == changed_shape
  expect refusal(saved, Options { ..options, origin: at(1) }) == changed_origin

  saved.options = Options { ..options, allowed_lateness: 30s, trigger: Trigger { every_events: 3 } }
  totals = restore(saved)
  expect taken(edit totals).is_empty()
  add(edit totals, "a", 17, 4)
  expect taken(edit totals) == ["a 0..27 = 7 early"]
  totals.finish()
  expect taken(edit totals) == ["retract a 0..27 = 7 early", "a 0..27 = 7"]
}

test "a changed shape is reported first, then a changed origin, and then any other problem" {
  var totals = sums(tens)
  add(edit totals, "a", 5, 1)
  var saved = totals.checkpoint()
  saved.keys.push(saved.keys[0])

  saved.options = Options { shape: :tumbling(20s), origin: at(5) }
  expect restore(saved) fails BadCheckpoint { position: 0, problem: :changed_shape }

  saved.options.shape = tens.shape
  expect restore(saved) fails BadCheckpoint { position: 0, problem: :changed_origin }

  saved.options.origin = tens.origin
  expect restore(saved) fails BadCheckpoint { position: 1, problem: :repeated_key }
}

// Every mix of the two setups' options is tried, from before the first event to after the finish.
test "a checkpoint is refused exactly when its shape or origin was changed" (
  setup: Setup,
  other: Setup,
  seed: u64,
) {
  own = setup.options()
  var lists = setup.start()
  for id, step in long_stream(seed) + [:finish] {
    if id % 11 == 0 {
      var saved = read_back(lists.checkpoint(), id)
      for shape in [own.shape, other.options().shape] {
        for origin in [own.origin, other.options().origin] {
          saved.options = Options { ..other.options(), shape, origin }
          expect is_restored(saved) == (shape == own.shape and origin == own.origin)
        }
      }
    }

    _ = take_step(edit lists, id, step)
  }
}

fn is_restored(saved: SavedLists) -> Bool {
  _ = restore_lists(saved) catch _ { return false }
  true
}

fn problem_after(damage: fn(edit Saved)) -> Problem? {
  var saved = half_reported().checkpoint()
  damage(edit saved)
  _ = restore(saved) catch e { return e.problem }
  none
}

test "a checkpoint that contradicts itself is refused" {
  expect problem_after((edit _saved) => {}) is none
  expect problem_after((edit saved) => saved.keys.push(saved.keys[0])) == :repeated_key
  expect problem_after((edit saved) => saved.keys[0].slices.clear()) == :no_slices
  expect problem_after((edit saved) => saved.keys[0].slices[0].count = Int.max_value())
    == :too_many_events
  expect problem_after((edit saved) => saved.keys[0].slices.reverse()) == :bad_slice
  expect problem_after((edit saved) => saved.options.shape = :tumbling(7s)) == :changed_shape
  expect problem_after((edit saved) => saved.options.origin = at(1)) == :changed_origin
  expect problem_after((edit saved) => saved.watermark = :finished) == :bad_slice
  expect problem_after((edit saved) => saved.keys[0].standing[0].key = "b") == :bad_result
  expect problem_after((edit saved) => saved.keys[0].standing[0].timing = :final) == :bad_result
  expect problem_after((edit saved) => saved.keys[0].standing[0].window.end = at(6)) == :bad_result
  expect problem_after((edit saved) => saved.keys[0].unreported[0].start = at(10))
    == :bad_unreported
  expect problem_after((edit saved) => saved.keys[0].unreported[0].start = at(5)) == :bad_unreported
}

test "an older checkpoint's shape is refused if its slices don't fit" {
  problem = problem_after((edit saved) => {
    saved.saved_with = none
    saved.options.shape = :tumbling(7s)
  })

  expect problem == :bad_slice
}

test "a checkpoint can't repeat a standing result, or overflow a count" {
  expect problem_after((edit saved) => saved.keys[0].standing.push(saved.keys[0].standing[0]))
    == :bad_result
  expect problem_after((edit saved) => saved.keys[0].standing[0].count = each(0, Int.min_value()))
    == :bad_result
  expect problem_after((edit saved) => saved.keys[0].unreported[0].count = Int.max_value())
    == :too_many_events
}

// The window -5..5 is final at 65 s, though its slice is still needed for 0..10.
test "a saved result or count is refused once its window has finished" {
  is_finished = each(false, true)
  watermark = if is_finished { at(65) } else { at(65) - 1us }
  result_problem = problem_after((edit saved) => saved.watermark = :at(watermark))
  count_problem = problem_after((edit saved) => {
    saved.watermark = :at(watermark)
    saved.keys[0].standing.clear()
    saved.keys[0].unreported[0].start = at(-5)
  })

  expect result_problem == if is_finished { some(:bad_result) } else { none }
  expect count_problem == if is_finished { some(:bad_unreported) } else { none }
}

// The second key has the sessions 0..12 and 12..23, each with a result, and one unreported event.
fn session_problem(damage: fn(edit SavedKey<Text, Int>), watermark: Int = 11) -> Problem? {
  var totals = sums(Options { shape: :session(10s), trigger: Trigger { every_events: 2 } })
  add(edit totals, "first", 100, 1)
  for second in [0, 1, 2, 12, 13] { add(edit totals, "second", second, 1) }

  var saved = totals.checkpoint()
  saved.watermark = :at(at(watermark))
  damage(edit saved.keys[1])
  _ = restore(saved) catch e {
    expect e.position == 1
    return e.problem
  }

  none
}

test "a saved session is refused if it's finished, short, overlapping or out of order" {
  expect session_problem((edit _key) => {}) is none
  expect session_problem((edit _key) => {}, watermark: 12) == :bad_slice
  expect session_problem((edit key) => key.slices[1].span.end = at(22) - 1us) == :bad_slice
  expect session_problem((edit key) => key.slices[0].span.end = at(12) + 1us) == :bad_slice
  expect session_problem((edit key) => key.slices.reverse()) == :bad_slice
}

test "a saved result or count is refused unless it's a session's only one" {
  expect session_problem((edit key) => key.standing[0].window.end = at(13)) == :bad_result
  expect session_problem((edit key) => key.standing[0].window.end = at(0)) == :bad_result
  expect session_problem((edit key) => key.standing[0].window.start = at(-1)) == :bad_result
  expect session_problem((edit key) => key.standing[1].window = key.standing[0].window)
    == :bad_result
  expect session_problem((edit key) => key.standing[1].window = Window {
    start: at(1),
    end: at(12),
  }) == :bad_result

  expect session_problem((edit key) => key.unreported[0].start = at(1)) == :bad_unreported
}

expect "{BadCheckpoint { position: 1, problem: :repeated_key }}"
  == "key 1 of the checkpoint is there twice"

test "a checkpoint is refused if it has a source twice, or one after the finish" {
  var totals = sums(tens)
  for name in ["east", "west", "north"] { totals.open_source(name) }
  var saved = totals.checkpoint()
  expect restore(Saved { ..saved, watermark: :finished }) fails BadCheckpoint {
    position: 0,
    problem: :unclosed_source,
  }

  saved.sources[2].name = "east"
  expect restore(saved) fails BadCheckpoint { position: 2, problem: :repeated_source }
}

expect "{BadCheckpoint { position: 2, problem: :repeated_source }}"
  == "source 2 of the checkpoint is there twice"
