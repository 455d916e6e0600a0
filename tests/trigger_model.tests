// Applies every output to a table, as a user would, and compares each step's outputs, in order,
// with what the triggers call for. The model groups all of the events afresh at every step.

import windows { Output, Result, Timing, Trigger, Window }
import ./batch_model { Bounds, Model, bounds_of, group }
import ./scenarios {
  Animal, NearStep, Setup, Step, finished, long_stream, moment, take_step, triggers_of, with_drops,
  with_restarts,
}

type Given = Result<Animal, List<Int>>
type Change = Output<Animal, List<Int>>
type Table = Map<Bounds, Given>

// The results in the table that have any of a window's events and are for that window, or for a
// session that it has grown from.
fn shown_for(table: Table, setup: Setup, bounds: Bounds, ids: [Int]) -> Table {
  table.filter((other, given) => {
    if setup.kind == :session { given.value.any(id => ids.has(id)) } else { other == bounds }
  })
}

// Returns the result that a step has to give for a window, if any.
fn due_timing(
  before: Model,
  after: Model,
  id: Int,
  step: Step,
  bounds: Bounds,
  ids: [Int],
  shown: Table,
) -> Timing? {
  setup = after.setup
  if before.is_finished(bounds) { return none }
  if after.is_finished(bounds) { return :final }
  has_ended = bounds.end <= after.watermark
  if setup.on_watermark and has_ended and bounds.end > before.watermark { return :on_time }

  timing = if has_ended { Timing.late } else { :early }
  unreported = ids.size - shown.values().sum(given => given.count)
  if before.starts_period(step) and unreported > 0 { return timing }
  if not ids.has(id) { return none }
  if setup.every_events is some(limit) and unreported >= limit { return timing }
  if setup.on_watermark and has_ended { return timing }
  if setup.kind != :session or shown.is_empty() { return none }
  sessions_joined = group(setup, before.events.filter(event => ids.has(event.id))).size
  if sessions_joined > 1 { timing } else { none }
}

// The order in NOTES.md. `keys` has those with an open window, in the order that they came in.
fn place_in_step(step: Step, keys: [Animal], given: Given) -> (Int, Int, Int) {
  rank = keys.find(given.key) else panic("a key with a result has an open window")
  end = given.window.end.micros()
  if step is :clock(_) { return (0, rank, end) }
  (if given.timing == :final { 0 } else { 1 }, end, rank)
}

// Returns the results that a step has to give, in no particular order.
fn due_results(before: Model, after: Model, id: Int, step: Step, table: Table) -> List<Given> {
  var due = List<Given>()
  for bounds, ids in after.groups() {
    if before.is_finished(bounds) { continue }
    shown = shown_for(table, after.setup, bounds, ids)
    timing = due_timing(before, after, id, step, bounds, ids, shown) else continue
    window = Window { start: moment(bounds.start), end: moment(bounds.end) }
    due.push(Given { key: bounds.animal, window, value: ids, count: ids.size, timing })
  }

  due
}

// Puts the retractions of what each result replaces just before it, earliest first.
fn with_retractions(results: [Given], setup: Setup, table: Table) -> List<Change> {
  results.flat_map(given => {
    retractions(shown_for(table, setup, bounds_of(given), given.value)) + [:result(given)]
  })
}

fn retractions(withdrawn: Table) -> List<Change> {
  withdrawn.values().sorted_by(shown => shown.window.start).map(shown => Change.retraction(shown))
}

// Returns the results in the table that are for windows which this step discards.
fn discarded(table: Table, step: Step) -> Table {
  table.filter((_, given) => step == :drop(given.key) and given.timing != :final)
}

// No retraction may miss, and no event may be shown twice for one window.
fn apply(edit table: Table, setup: Setup, output: Change) {
  match output {
    :retraction(given) => {
      expect given.timing != :final
      expect table.swap_remove(bounds_of(given)) == given
    }
    :result(given) => {
      expect shown_for(table, setup, bounds_of(given), given.value).is_empty()
      table[bounds_of(given)] = given
    }
  }
}

fn check_outputs(setup: Setup, steps: [Step]) {
  var lists = setup.start(), model = Model { setup }, table = Table(), keys = List<Animal>()
  for id, step in steps {
    before = model
    expect take_step(edit lists, id, step) == model.take_step(id, step)
    if step is :add(animal, _) { keys.push_unique(animal) }

    due = due_results(before, model, id, step, table)
      .sorted_by(given => place_in_step(step, keys, given))
    outputs = lists.take_outputs()
    expect outputs == retractions(discarded(table, step)) + with_retractions(due, setup, table)
    for output in outputs { apply(edit table, setup, output) }

    open = model.groups().keys().filter(bounds => not model.is_finished(bounds))
    keys.retain(animal => open.any(bounds => bounds.animal == animal))
  }

  expect Map.of_pairs(table.map((bounds, given) => (bounds, given.value))) == model.groups()
}

test "outputs are those that the triggers call for" (setup: Setup, steps: List<NearStep>) {
  check_outputs(setup, finished(steps))
}

test "outputs are those that the triggers call for in a long stream" (setup: Setup, seed: u64) {
  check_outputs(setup, long_stream(seed))
}

test "outputs are those that are called for, however the lateness changes" (
  setup: Setup,
  seed: u64,
) {
  check_outputs(setup, with_restarts(long_stream(seed), [setup.trigger()], seed))
}

test "outputs are those that are called for when keys are dropped" (
  setup: Setup,
  steps: List<NearStep>,
  seed: u64,
) {
  check_outputs(setup, with_drops(finished(steps), seed))
  check_outputs(setup, with_drops(long_stream(seed), seed))
}

// The count stays on, so these restarts keep the saved counts, and don't work them out again.
test "outputs are those that are called for, however the period changes" (
  setup: Setup,
  other: Setup,
  seed: u64,
) {
  counting = Setup { ..setup, every_events: 4 }
  trigger = counting.trigger()
  triggers = [trigger, Trigger { ..trigger, every_period: other.trigger().every_period }]
  check_outputs(counting, with_restarts(long_stream(seed), triggers, seed))
}

test "outputs are those that are called for, however the trigger changes" (
  setup: Setup,
  other: Setup,
  steps: List<NearStep>,
  seed: u64,
) {
  triggers = triggers_of(setup, other) + [Trigger {}]
  check_outputs(setup, with_restarts(finished(steps), triggers, seed))
  check_outputs(setup, with_restarts(with_drops(long_stream(seed), seed), triggers, seed))
}

// This asks only what a user would see, and not which trigger should have fired before.
test "a new period leaves every window showing all of its events, whatever the trigger was" (
  setup: Setup,
  other: Setup,
  seed: u64,
) {
  triggers = triggers_of(setup, other) + [Trigger {}]
  steps = with_restarts(long_stream(seed), triggers, seed)[..60 + Int(seed % 60)]
    + [:restart(setup.lateness, Trigger { every_period: 7us }), :clock(30_000)]
  var lists = setup.start(), model = Model { setup }, table = Table()
  for id, step in steps {
    expect take_step(edit lists, id, step) == model.take_step(id, step)
  }

  for output in lists.take_outputs() { apply(edit table, setup, output) }
  expect Map.of_pairs(table.map((bounds, given) => (bounds, given.value))) == model.groups()
}

test "applying the outputs leaves the final results, however the lateness and trigger change" (
  setup: Setup,
  other: Setup,
  seed: u64,
) {
  triggers = triggers_of(setup, other)
  var lists = setup.start(), model = Model { setup }, table = Table()
  for id, step in with_restarts(long_stream(seed), triggers, seed) {
    expect take_step(edit lists, id, step) == model.take_step(id, step)
  }

  for output in lists.take_outputs() { apply(edit table, setup, output) }
  expect table.all((_, given) => given.timing == :final)
  expect Map.of_pairs(table.map((bounds, given) => (bounds, given.value))) == model.groups()
}

test "outputs are the same however long they wait to be taken" (setup: Setup, seed: u64) {
  var prompt = setup.start(), patient = setup.start(), taken = List<Change>()
  for id, step in long_stream(seed) {
    expect take_step(edit prompt, id, step) == take_step(edit patient, id, step)
    taken += prompt.take_outputs()
  }

  expect patient.take_outputs() == taken
}
