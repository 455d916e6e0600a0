// Applies every output to a table, as a user would, and compares each step's outputs with what the
// triggers call for. The model groups all of the events afresh at every step.

import windows { Result, Timing }
import ./batch { Bounds, Model, bounds_of, group }
import ./scenarios { Animal, NearStep, Setup, Step, finished, long_stream, take_step }

type Given = Result<Animal, List<Int>>
type Table = Map<Bounds, Given>

// The results in the table that have any of a window's events and are for that window, or for a
// session that it has grown from.
fn shown_for(table: Table, setup: Setup, bounds: Bounds, ids: [Int]) -> Table {
  table.filter((other, given) => {
    if setup.kind == :session { given.value.any(id => ids.has(id)) } else { other == bounds }
  })
}

// Returns the result that a step has to give for a window, if any.
fn due_timing(
  before: Model,
  after: Model,
  id: Int,
  bounds: Bounds,
  ids: [Int],
  shown: Table,
) -> Timing? {
  setup = after.setup
  if before.is_finished(bounds) { return none }
  if after.is_finished(bounds) { return :final }
  has_ended = bounds.end <= after.watermark
  if setup.on_watermark and has_ended and bounds.end > before.watermark { return :on_time }

  timing = if has_ended { Timing.late } else { :early }
  unreported = ids.size - shown.values().sum(given => given.count)
  if before.period != after.period and unreported > 0 { return timing }
  if not ids.has(id) { return none }
  if setup.every_events is some(limit) and unreported >= limit { return timing }
  if setup.on_watermark and has_ended { return timing }
  if setup.kind != :session or shown.is_empty() { return none }
  sessions_joined = group(setup, before.events.filter(event => ids.has(event.id))).size
  if sessions_joined > 1 { timing } else { none }
}

fn check_outputs(setup: Setup, steps: [Step]) {
  var lists = setup.start(), model = Model { setup }, table = Table()
  for id, step in steps {
    before = model
    expect take_step(edit lists, id, step) == model.take_step(id, step)

    var due = Map<Bounds, (Timing, List<Int>)>(), to_retract = Table()
    for bounds, ids in group(setup, model.events) {
      if before.is_finished(bounds) { continue }
      shown = shown_for(table, setup, bounds, ids)
      timing = due_timing(before, model, id, bounds, ids, shown) else continue
      due[bounds] = (timing, ids)
      for replaced, given in shown { to_retract[replaced] = given }
    }

    for output in lists.take_outputs() {
      match output {
        :retraction(given) => {
          expect given.timing != :final
          expect table.swap_remove(bounds_of(given)) == given
          expect to_retract.swap_remove(bounds_of(given)) == given
        }
        :result(given) => {
          expect due.swap_remove(bounds_of(given)) == (given.timing, given.value)
          expect given.count == given.value.size
          expect shown_for(table, setup, bounds_of(given), given.value).is_empty()
          table[bounds_of(given)] = given
        }
      }
    }

    expect due.is_empty() and to_retract.is_empty()
  }

  expect Map.of_pairs(table.map((bounds, given) => (bounds, given.value)))
    == group(setup, model.events)
}

test "outputs are those that the triggers call for" (setup: Setup, steps: List<NearStep>) {
  check_outputs(setup, finished(steps))
}

test "outputs are those that the triggers call for in a long stream" (setup: Setup, seed: u64) {
  check_outputs(setup, long_stream(seed))
}
