// A checkpoint's shape and origin can't be changed.

import windows { BadCheckpoint, Options, Trigger }
import ./helpers { Saved, add, at, restore, sums, taken, tens, via_bytes, via_json }
import ./scenarios { SavedLists, Setup, long_stream, read_back, restore_lists, take_step }

const changed_shape = "the checkpoint's shape isn't the one that it was saved with"
const changed_origin = "the checkpoint's origin isn't the one that it was saved with"

// Returns the reason that's given, if the checkpoint is refused with these options.
fn refusal(saved: Saved, options: Options) -> Text? {
  _ = restore(Saved { ..saved, options }) catch e { return "{e}" }
  none
}

test "another shape is refused, though the saved slices would fit it" {
  var totals = sums(tens)
  add(edit totals, "a", 5, 1)
  add(edit totals, "a", 15, 2)
  totals.advance_watermark(at(10))
  expect taken(edit totals) == ["a 0..10 = 1"]

  saved = totals.checkpoint()
  expect refusal(saved, Options { shape: :hopping(20s, 10s) }) == changed_shape
  totals = restore(saved)
  totals.finish()
  expect taken(edit totals) == ["a 10..20 = 2"]
}

test "another shape or origin is refused with no keys, even if it has the same windows" {
  var totals = sums(tens)
  add(edit totals, "a", 5, 1)
  totals.advance_watermark(at(10))
  expect taken(edit totals) == ["a 0..10 = 1"] and totals.key_count() == 0

  saved = totals.checkpoint()
  expect refusal(saved, Options { shape: :tumbling(60s) }) == changed_shape
  expect refusal(saved, Options { shape: :hopping(10s, 10s) }) == changed_shape
  expect refusal(saved, Options { ..tens, origin: at(5) }) == changed_origin
  expect refusal(saved, Options { ..tens, origin: at(10) }) == changed_origin
}

test "a session's gap can't be changed, though its lateness and trigger can" {
  options = Options { shape: :session(10s) }
  var totals = sums(options)
  add(edit totals, "a", 0, 1)
  add(edit totals, "a", 8, 2)

  var saved = each(via_json(totals.checkpoint()), via_bytes(totals.checkpoint()))
  expect refusal(saved, Options { shape: :session(5s) }) == changed_shape
  expect refusal(saved, Options { ..options, origin: at(1) }) == changed_origin

  saved.options = Options { ..options, allowed_lateness: 30s, trigger: Trigger { every_events: 3 } }
  totals = restore(saved)
  expect taken(edit totals).is_empty()
  add(edit totals, "a", 17, 4)
  expect taken(edit totals) == ["a 0..27 = 7 early"]
  totals.finish()
  expect taken(edit totals) == ["retract a 0..27 = 7 early", "a 0..27 = 7"]
}

test "a changed shape is reported first, then a changed origin, and then any other problem" {
  var totals = sums(tens)
  add(edit totals, "a", 5, 1)
  var saved = totals.checkpoint()
  saved.keys.push(saved.keys[0])

  saved.options = Options { shape: :tumbling(20s), origin: at(5) }
  expect restore(saved) fails BadCheckpoint { position: 0, problem: :changed_shape }

  saved.options.shape = tens.shape
  expect restore(saved) fails BadCheckpoint { position: 0, problem: :changed_origin }

  saved.options.origin = tens.origin
  expect restore(saved) fails BadCheckpoint { position: 1, problem: :repeated_key }
}

// Every mix of the two setups' options is tried, from before the first event to after the finish.
test "a checkpoint is refused exactly when its shape or origin was changed" (
  setup: Setup,
  other: Setup,
  seed: u64,
) {
  own = setup.options()
  var lists = setup.start()
  for id, step in long_stream(seed) + [:finish] {
    if id % 11 == 0 {
      var saved = read_back(lists.checkpoint(), id)
      for shape in [own.shape, other.options().shape] {
        for origin in [own.origin, other.options().origin] {
          saved.options = Options { ..other.options(), shape, origin }
          expect is_restored(saved) == (shape == own.shape and origin == own.origin)
        }
      }
    }

    _ = take_step(edit lists, id, step)
  }
}

fn is_restored(saved: SavedLists) -> Bool {
  _ = restore_lists(saved) catch _ { return false }
  true
}
