// What a drop must never do, in generated streams. These tests use no model of the windows.

import windows { Output, Result }
import ./scenarios {
  Animal, SavedLists, Setup, Step, long_stream, take_step, triggers_of, with_drops, with_restarts,
}

type Change = Output<Animal, List<Int>>

fn result_in(output: Change) -> Result<Animal, List<Int>> {
  match output {
    :result(given) | :retraction(given) => given
  }
}

// A stream with drops, and restarts that change the lateness and the trigger.
fn stream(setup: Setup, other: Setup, seed: u64) -> List<Step> {
  triggers = triggers_of(setup, other)
  with_restarts(with_drops(long_stream(seed), seed), triggers, seed)
}

test "no result after a drop has an event from before it" (setup: Setup, other: Setup, seed: u64) {
  var lists = setup.start(), last_drops = Map<Animal, Int>()
  for id, step in stream(setup, other, seed) {
    if step is :drop(animal) { last_drops[animal] = id }
    _ = take_step(edit lists, id, step)
    for output in lists.take_outputs() {
      if output is :result(given) and last_drops.get(given.key) is some(dropped) {
        expect given.value.all(event => event > dropped)
      }
    }
  }
}

test "dropping a key changes no other key's outputs" (setup: Setup, other: Setup, seed: u64) {
  var dropping = setup.start(), keeping = setup.start()
  for id, step in stream(setup, other, seed) {
    is_accepted = take_step(edit dropping, id, step)
    if step != :drop(:fox) { expect take_step(edit keeping, id, step) == is_accepted }
  }

  expect dropping.take_outputs().filter(output => result_in(output).key != :fox)
    == keeping.take_outputs().filter(output => result_in(output).key != :fox)
}

test "a drop changes nothing in a checkpoint but its key, and adds only retractions" (
  setup: Setup,
  other: Setup,
  seed: u64,
) {
  var lists = setup.start()
  lists.open_source("fox", 5us)
  for id, step in stream(setup, other, seed) {
    :drop(animal) = step else {
      _ = take_step(edit lists, id, step)
      continue
    }

    before = lists.checkpoint()
    own = before.keys.filter(saved => saved.key == animal)
    expect (lists.drop_key(animal) == 0) == own.is_empty()

    retractions = own.flat_map(saved => saved.standing.map(given => Change.retraction(given)))
    keys = before.keys.filter(saved => saved.key != animal)
    expect lists.checkpoint()
      == SavedLists { ..before, keys, outputs: before.outputs + retractions }
  }
}
